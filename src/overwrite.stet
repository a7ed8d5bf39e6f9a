// Finds whether saving a command's outputs would overwrite one of its inputs.
import io

// A file's device and inode, which are the same by whatever name it's reached.
pub type Identity = (Int, Int)

// The files that a command will save. A link counts as what it leads to, wherever that is.
pub type Outputs =
  | one(Path)            // looked up after each input, so that an input's own fault is named first
  | many(Set<Identity>)  // looked up beforehand, since a large kit has too many pairs to compare

// The system has said that these are different files, or that one of them is missing.
pub spec fn were_told_apart(input: Path, out: Path) -> Bool {
  any io.stat(input_path) returned input_file {
    input_path == input
      and if input_file is some(first) {
        any io.stat(out_path) returned out_file {
          out_path == out.any_links()
            and not (out_file is some(second)
              and first.device == second.device
              and first.inode == second.inode)
        }
      }
  }
}

spec fn was_noted(out: Path, noted: Set<Identity>) -> Bool {
  any io.stat(path) returned found {
    path == out.any_links() and if found is some(file) { noted.has((file.device, file.inode)) }
  }
}

spec fn was_cleared(input: Path, outputs: Outputs) -> Bool {
  match outputs {
    :one(out) => were_told_apart(input, out)
    :many(noted) => any io.stat(path) returned found {
      path == input and if found is some(file) { not noted.has((file.device, file.inode)) }
    }
  }
}

// Each file that has been read was found not to be among `outputs`.
pub spec fn were_all_cleared(outputs: Outputs) -> Bool {
  not any io.read(input, _) returned _ { not was_cleared(input, outputs) }
}

// Leaves out the outputs that don't exist yet.
pub fn Outputs.look_up(paths: [Path]) -> Outputs {
  claim if succeeds {
    result is :many(noted) and every path in paths { was_noted(path, noted) }
  }

  var noted = Set<Identity>()
  for path in paths {
    if identity(path.any_links()) is some(file) { noted.add(file) }
  }

  :many(noted)
}

pub fn Outputs.would_overwrite(self, input: Path) -> Bool {
  file = identity(input) else return false
  match self {
    :one(out) => identity(out.any_links()) == file
    :many(noted) => noted.has(file)
  }
}

fn identity(path: Path) -> Identity? {
  file = try io.stat(path)
  (file.device, file.inode)
}
