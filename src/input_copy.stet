// Gives each attempt a copy of its input. The file itself won't do, since Linux lets a program open
// it again, to write, through /dev/stdin.
import file_changes
import file_details
import io
import tasks

// The copy has no name, and is open only to read.
pub fn make(input: Path) -> io.File {
  original = file_details.open_regular_file(input)
  (writer, reader) = tasks.uncanceled(forever, create_unnamed)
  original.read_with(chunk => writer.add(chunk))
  reader
}

// Returns one temporary file, opened to write and to read. It's gone once both are closed.
fn create_unnamed() -> (io.File, io.File) {
  folder = io.temp_folder()
  (name, writer) = file_changes.create_temp(folder)
  path: Path = "{folder}/{name}"
  reader = io.open(path) catch failure {
    io.remove(path, durable: false)
    fail failure
  }

  io.remove(path, durable: false)
  (writer, reader)
}
