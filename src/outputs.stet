// Holds a program's output files to their allowance.
//
// The program writes straight to them, and they're cut afterward. A pipe would make it wait for the
// grader, which looks like sleep, and RLIMIT_FSIZE would also limit the files that it opens itself.
import io
import tasks
import ./redirects { Redirects }

// The files are kept open for the whole run, since the program could rename or remove them.
pub type Outputs { files: List<io.File> }

pub fn Outputs.new() -> Outputs { Outputs { files: [] } }

pub fn Outputs.open(redirects: Redirects) -> Outputs {
  var files = List<io.File>()
  for named in [redirects.output, redirects.errors] {
    if named is some(path) { files.push(io.open_to_write(path, durable: false)) }
  }

  Outputs { files }
}

pub fn Outputs.opened_as(self, path: Path) -> read io.File? {
  @files.first_where(file => file.name == path.display())
}

pub fn Outputs.is_any_over(self, max_bytes: Size) -> Bool {
  claim if succeeds {
    result == any io.File.size(_) returned length { length > max_bytes }
  }

  @files.any(file => file.size() > max_bytes)
}

// Returns whether any file had to be cut. It works even once the grader has been interrupted.
pub fn Outputs.cut_to(self, max_bytes: Size) -> Bool {
  claim if succeeds {
    result == any io.File.size(_) returned length { length > max_bytes }
  }

  claim if succeeds { io.File.size.calls.size == @files.size }
  claim after io.File.size(measured) returned length {
    length <= max_bytes
      or io.File.resize(_, _) failed _
      or any io.File.resize(cut, kept) returned _ {
        cut.name == measured.name and kept == max_bytes
      }
  }

  tasks.uncanceled(forever, () => {
    var was_over = false
    for file in @files {
      if file.size() > max_bytes {
        file.resize(max_bytes)
        was_over = true
      }
    }

    was_over
  })
}
