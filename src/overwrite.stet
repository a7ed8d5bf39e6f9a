// Finds whether an input is one of many outputs. Each file is looked at once, since a large kit has
// too many pairs for `io.is_same_file`.
import io

// A file's device and inode, which are the same by whatever name it's reached.
pub type Identity = (Int, Int)

// The system has said that these are different files, or that one of them is missing.
pub spec fn were_told_apart(input: Path, out: Path) -> Bool {
  any io.stat(input_path) returned input_file {
    any io.stat(out_path) returned out_file {
      input_path == input
        and out_path == out.any_links()
        and not (input_file is some(first)
          and out_file is some(second)
          and first.device == second.device
          and first.inode == second.inode)
    }
  }
}

spec fn was_noted(out: Path, outputs: Set<Identity>) -> Bool {
  any io.stat(path) returned found {
    path == out.any_links() and if found is some(file) { outputs.has((file.device, file.inode)) }
  }
}

spec fn was_cleared(input: Path, outputs: Set<Identity>) -> Bool {
  any io.stat(path) returned found {
    path == input and if found is some(file) { not outputs.has((file.device, file.inode)) }
  }
}

// Each file that has been read was found not to be among `outputs`.
pub spec fn were_all_cleared(outputs: Set<Identity>) -> Bool {
  not any io.read(input, _) returned _ { not was_cleared(input, outputs) }
}

// Leaves out the outputs that don't exist yet. A link counts as what it leads to, wherever that is.
pub fn identities(paths: [Path]) -> Set<Identity> {
  claim if succeeds {
    every path in paths { was_noted(path, result) }
  }

  var found = Set<Identity>()
  for path in paths {
    if io.stat(path.any_links()) is some(file) { found.add((file.device, file.inode)) }
  }

  found
}

pub fn is_among(path: Path, outputs: Set<Identity>) -> Bool {
  io.stat(path) is some(file) and outputs.has((file.device, file.inode))
}
