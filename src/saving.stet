// Saves a large file while the disk keeps up, so that little is left for the sync at its end, or
// sends it to a stream that the other result may share.
import file_changes { Writer }
import file_details
import io
import system { Stdout }
import tasks

// Does what `io.save_or_print` does. That leaves all of the disk's work to the end in a program
// that runs on several cores, where this starts a sync after every `sync_bytes`. That also buffers
// a stream, where this has written all of a piece by the time that adding it returns. So if two
// results come in whole lines, they can share a stream.
pub fn save_or_print<E>(
  out: Path?,
  sync_bytes: Size = 16 << 20,
  fill: fn(fn([u8]) fails io.Error) fails E | io.Error,
) {
  path = out else return print(fill)

  // Opening one of these would empty the file that standard output is redirected to.
  if path.display() is "/dev/stdout" | "/dev/fd/1" { return print(fill) }
  if not is_ordinary(path) {
    return if is_stream(path) { send(path, fill) } else { io.save_or_print(path, fill) }
  }

  var has_begun = false
  file_changes.save_by_writer(path, (edit writer) => {
    has_begun = true
    var synced = 0
    fill(bytes => {
      write(edit writer, bytes)
      if writer.position() - synced >= sync_bytes {
        start_sync(edit writer)
        synced = writer.position()
      }
    })
  }) catch io.Error(failure) {
    if has_begun { fail failure }

    // It may be in /dev or /sys, and so be written directly. If not, this fails in the same way.
    io.save_or_print(path, fill)
  }
}

fn print<E>(fill: fn(fn([u8]) fails io.Error) fails E | io.Error) {
  io.with_stdout(add => fill(bytes => {
    add(bytes)
    _ = Stdout.flush()  // If this fails, so does `with_stdout`.
  }))
}

// Whether a path that isn't ordinary leads to a pipe, a device or a standard stream's file.
fn is_stream(path: Path) -> Bool {
  found = io.stat(path) else return false
  found.kind != :file
    or io.is_same_file(path, "/dev/stdout")
    or io.is_same_file(path, "/dev/stderr")
}

// `io.save_or_print` decides what may be written to, but its buffer can't be flushed, so the stream
// is opened again. A pipe is only opened once, since that waits for a reader.
fn send<E>(path: Path, fill: fn(fn([u8]) fails io.Error) fails E | io.Error) {
  if io.stat(path)?.kind == :pipe { return send_unbuffered(path, fill) }
  io.save_or_print(path, _ => send_unbuffered(path, fill))
}

fn send_unbuffered<E>(path: Path, fill: fn(fn([u8]) fails io.Error) fails E | io.Error) {
  stream = file_changes.create(path)
  fill(bytes => stream.add(bytes))
}

// Whether a path is free, or is itself a regular file. A link may lead to standard output, and
// trying to replace that prints a complaint.
pub fn is_ordinary(path: Path) -> Bool {
  found = file_details.metadata(path, false) catch _ { return false }
  found is none or found?.kind == :file
}

// A writer takes this much at a time, and only writes it without a copy if its buffer is empty.
const block_bytes = 1 << 18

fn write(edit writer: Writer, bytes: [u8]) {
  if bytes.size >= block_bytes { writer.flush() }
  writer.add(bytes)
}

// A sync goes on when the wait for it is canceled, which this does at once. If the sync then fails,
// so does the save's last one.
fn start_sync(edit writer: Writer) {
  writer.flush()
  tasks.cancel_when(() => writer.sync(), () => { _ = tasks.sleep(0s) }) catch io.Error {
    reason: :busy | :canceled,
    ..,
  } {}
}
