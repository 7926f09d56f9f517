test cell_hides_rows {
  "\n2026-01-02,,", 0, 3             => true
  "\n2026-01-02,", 0, 3              => false
  "\n2026-01-02,,,", 0, 3            => false
  "2026-01-02,b,600\n", 0, 3         => false
  "a\n\nb,600, 2026-01-02\r\n", 2, 3 => true
  "\n2026-01-02,b,600", 1, 3         => false
  "\n2026-02-30,b,600", 0, 3         => false
  "\n\"2026-01-02\",b,600", 0, 3     => false
  "\n2026-01-02,\"b,c\",600", 0, 3   => false
}
