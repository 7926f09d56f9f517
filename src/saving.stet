// Writes the chart and the key, so that a run that fails changes neither.
part of main

// The chart or the key, ready to be saved.
type Output {
  path: Path,   // This is as the user wrote it.
  file: Path?,  // The file to replace, or none for a pipe, a device or a standard stream.
  parts: [[u8]],
}

fn Output.new(path: Path, parts: [[u8]]) -> Output {
  Output { path, file: file_to_replace(path), parts }
}

// Returns where an output's links lead, or none if that's not a file.
fn file_to_replace(output: Path) -> Path? {
  target = file_details.resolve_link(output) catch e {
    // This is a link to a standard stream, or else a forbidden one, which `send` refuses.
    if e.reason is :denied { return none }
    if e.reason is :not_folder { return output }  // The save fails too, and says where it leads.
    fail e
  }

  // /dev/stdout is still a link here, even if it's redirected to a file.
  stat = io.stat_no_follow(target) else return target
  if stat.kind is :file | :folder { target } else { none }
}

// Another run may replace the same files meanwhile. Each run looks at them after its own last
// replacement, and starts again if just one is its own. So whichever run replaces a file last has
// both in place. A lock would need a file of its own, or access to the outputs' whole folders.
fn save_outputs(png: Output, page: Output) {
  var retries = Backoff(first_delay: 2ms)
  loop {
    write_both(png, page)
    refuse_one_new_file(png, page)
    if not is_just_one_replaced(png, page) { break }
    _ = tasks.sleep(retries.next_delay())  // It's random, or two runs could collide every time.
  }

  // These waits for the disk come last, so that none falls between the two replacements.
  for output in [png, page] {
    if output.file is some(file) { io.sync_parent(file) }
  }
}

// Replaces no file until both outputs have been written in full.
fn write_both(png: Output, page: Output) {
  png.replace_after(() => page.replace_after(() => {
    // What's sent can't be taken back, so it waits until the files are ready.
    for output in [png, page] {
      if output.file is none { output.send() }
    }
  }))
}

// Two names for a new file can only be compared once it exists, since a disk may ignore case or be
// mounted twice. An old file was refused by `refuse_overwrites`, so this one is ours to remove.
fn refuse_one_new_file(png: Output, page: Output) {
  if not is_one_file(png.path, page.path) { return }
  if png.file is some(file) { io.remove(file) }
  fail Refusal.overwrites_chart
}

// A pipe or a device can't be read back, so this only looks if both outputs are files.
fn is_just_one_replaced(png: Output, page: Output) -> Bool {
  png.file is not none and page.file is not none and png.was_replaced() != page.was_replaced()
}

// Whether its file is seen to hold something else.
fn Output.was_replaced(self) -> Bool {
  file = @file else return false

  // A file that has been moved away, or may only be written, isn't a reason to fail.
  input = io.open(file) catch io.Error { reason: :missing | :denied, .. } { return false }
  found = input.reader().read_all()  // io.read fails if the file keeps being replaced.
  var rest = found[..]
  for part in @parts { rest = rest.strip_prefix(part) else return true }
  not rest.is_empty()
}

// Writes a hidden draft, which replaces its file if `work` succeeds, and is removed if not. With no
// file, it only does the work.
fn Output.replace_after<E>(self, work: fn() fails E | io.Error) {
  file = @file else return work()
  file_changes.save_by_writer(file, durable: false, draft => {
    for part in @parts { draft.add(part) }
    draft.sync()  // A full disk may not show until now.
    work()
  })
}

fn Output.send(self) {
  if @path.display() is not "/dev/stdout" | "/dev/fd/1" {
    return io.save_or_print(@path, add => for part in @parts { add(part) })
  }

  // If the reader had gone, save_or_print would end the program at once, and leave a draft behind.
  for part in @parts {
    io.write_stdout(part) catch error {
      if error.reason is :closed { fail ClosedStdout { error } }
      fail error
    }
  }
}
