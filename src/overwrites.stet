// Refuses outputs that would overwrite an input, or each other.
part of main

fn refuse_overwrites(options: Options) {
  outputs = [options.chart.path(), options.key.path()]
  if outputs.any(output => is_bill(output, options.bill)) { fail Refusal.overwrites_bill }
  if options.spread is some(file) and outputs.any(output => io.is_same_file(file.path(), output)) {
    fail Refusal.overwrites_spread_file
  }

  if is_one_file(options.chart.path(), options.key.path()) { fail Refusal.overwrites_chart }
}

fn is_bill(output: Path, input: cli.FileOrDash) -> Bool {
  if input.path() is some(path) { return io.is_same_file(path, output) }

  // A terminal can be both read and written, with nothing lost.
  io.stat("/dev/stdin")?.kind == :file and io.is_same_file("/dev/stdin", output)
}

// If other runs replace the outputs between two looks, a new key may have an old chart's inode. So
// their sizes and times are compared too.
fn is_one_file(chart_path: Path, key_path: Path) -> Bool {
  io.is_same_file(chart_path, key_path) and io.stat(chart_path) == io.stat(key_path)
}
