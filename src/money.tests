test parse {
  "12.5"                   => 12_500_000_000
  "-0.07"                  => -70_000_000
  "1.2E-7"                 => 120
  "0.30000000000000004"    => 300_000_000
  "0.9999999995"           => 1_000_000_000
  "-0.0000000005"          => -1
  "0.00000000049"          => 0
  "1e-30"                  => 0
  "9000000000"             => 9_000_000_000_000_000_000
  "9000000000.000000001"   => none
  "99999999999.0000000001" => none
  "1e30"                   => none
  "1e99999"                => none
  "$5"                     => none
  "1,000"                  => none
  "NaN"                    => none
  ""                       => none
}

test "a cost that's written in full reads back the same" (cost: Cost) {
  expect parse(decimal.text(cost, places)) == cost
  expect parse(decimal.text(cost, places) + "4999") == cost
}

test text {
  0                 => "0.00"
  120               => "0.00000012"
  10_000_000        => "0.01"
  1_234_565_000_000 => "1,234.57"
}

type Digit = u8 where it <= 9
type Digits = List<Digit> where it.size <= 11

test "a plain number is read as the decimal library reads it" (whole: Digits, fraction: Digits) {
  (before, after) =
    (whole.map(digit => "{digit}").join(""), fraction.map(digit => "{digit}").join(""))
  written = each("", "-") + before + each("", ".") + after + each("", "5", "49")
  expect parse(written) == read_any(written)
}

test "an exact total has its cents, and any digits beyond them" {
  expect exact_text(0) == "0.00" and exact_text(3650 * one + one / 2) == "3,650.50"
  expect exact_text(8) == "0.000000008" and exact_text(one / 8) == "0.125"
  expect exact_text(10_000 * one / 3) == "3,333.333333333"
}

test "every spelling of zero is zero, and no huge cost is" (leading: Digits, trailing: Digits) {
  sign = each("", "-", "+")
  zeros = each("0", "000", "0.", ".0", "0.0", "00." + "0".repeat(30))
  marker = each("e", "E", "e+", "e-")
  exponent = (leading + trailing).map(digit => "{digit}").join("")
  expect parse(sign + zeros) == 0 and parse("{sign}{zeros}{marker}0{exponent}") == 0
  expect parse("{sign}{zeros}1{marker}100{exponent}") == if marker == "e-" { 0 } else { none }
}
