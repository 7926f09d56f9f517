// Writes the chart and the key, so that a run that fails changes neither.
part of main

// Replaces no file until both outputs have been written in full.
//
// Another run may replace the same files meanwhile. Each run looks at them after its own last
// replacement, and starts again if just one is its own. So whichever run replaces a file last has
// both in place. A lock would need a file of its own, or access to the outputs' whole folders.
fn save_outputs(chart_path: Path, png: [[u8]], key_path: Path, page: [[u8]]) {
  (chart_file, key_file) = (file_to_replace(chart_path), file_to_replace(key_path))
  var retries = Backoff(first_delay: 2ms)
  loop {
    replace_after(chart_file, png, () => replace_after(key_file, page, () => {
      // What's sent can't be taken back, so it waits until the files are ready.
      if chart_file is none { send(chart_path, png) }
      if key_file is none { send(key_path, page) }
    }))

    // Two names for a new file can only be compared now that it exists, since a disk may ignore
    // case or be mounted twice. An old file was refused by `run`, so this one is ours to remove.
    if is_one_file(chart_path, key_path) {
      if chart_file is some(file) { io.remove(file) }
      fail Refusal.overwrites_chart
    }

    (some(saved_chart), some(saved_key)) = (chart_file, key_file) else break
    if was_replaced(saved_chart, png) == was_replaced(saved_key, page) { break }
    _ = tasks.sleep(retries.next_delay())  // It's random, or two runs could collide every time.
  }

  // These waits for the disk come last, so that none falls between the two replacements.
  if chart_file is some(file) { io.sync_parent(file) }
  if key_file is some(file) { io.sync_parent(file) }
}

// Whether a file that was saved with `parts` is seen to hold something else.
fn was_replaced(file: Path, parts: [[u8]]) -> Bool {
  // A file that has been moved away, or may only be written, isn't a reason to fail.
  input = io.open(file) catch io.Error { reason: :missing | :denied, .. } { return false }
  found = input.reader().read_all()  // io.read fails if the file keeps being replaced.
  var rest = found[..]
  for part in parts { rest = rest.strip_prefix(part) else return true }
  not rest.is_empty()
}

// Returns where an output's links lead, or none if it's a pipe, a device or a standard stream.
fn file_to_replace(output: Path) -> Path? {
  target = file_details.resolve_link(output) catch e {
    // This is a link to a standard stream, or else a forbidden one, which `send` refuses.
    if e.reason is :denied { return none }
    if e.reason is :not_folder { return output }  // The save fails too, and says where it leads.
    fail e
  }

  // /dev/stdout is still a link here, even if it's redirected to a file.
  stat = io.stat_no_follow(target) else return target
  if stat.kind is :file | :folder { target } else { none }
}

// Writes `parts` to a hidden draft, which replaces `file` if `work` succeeds, and is removed if
// not. With no file, it only does the work.
fn replace_after<E>(file: Path?, parts: [[u8]], work: fn() fails E | io.Error) {
  path = file else return work()
  file_changes.save_by_writer(path, durable: false, draft => {
    for part in parts { draft.add(part) }
    draft.sync()  // A full disk may not show until now.
    work()
  })
}

type ClosedStdout { error: io.Error }

fn send(stream: Path, parts: [[u8]]) {
  if stream.display() is not "/dev/stdout" | "/dev/fd/1" {
    return io.save_or_print(stream, add => for part in parts { add(part) })
  }

  // If the reader had gone, save_or_print would end the program at once, and leave a draft behind.
  for part in parts {
    io.write_stdout(part) catch error {
      if error.reason is :closed { fail ClosedStdout { error } }
      fail error
    }
  }
}
