// Reads a file that the user named, once it's known that the command won't overwrite it.
import cli
import glue
import io
import system
import ./kit_list { Source }
import ./overwrite { Outputs }
import ./picture { Picture }
import ./picture_file
import ./refusal { Refusal }

// Where the file was named, which decides its path and how it's refused.
pub type Input = argument(cli.File) | listed(list: cli.File, source: Source)

// `image` has the pixels that were found in the bytes that were read from `file`.
pub spec fn was_read_from(file: Path, image: Picture) -> Bool {
  any io.read(path, _) returned bytes { path == file and picture_file.was_decoded_as(bytes, image) }
}

// The list is the user's own, and may name a picture anywhere.
pub fn listed_path(list: cli.File, source: Source) -> Path {
  is_absolute = source.path.starts_with("/")
  folder = list.setting().parent_folder()
  system.any_path(if is_absolute { "{source.path}" } else { "{folder}/{source.path}" })
}

pub fn Input.read_picture(self, outputs: Outputs) -> Picture {
  claim if succeeds { was_read_from(@path(), result) }

  picture_file.decode(@read_bytes(outputs)) catch glue.LibraryError(error) {
    fail @undecodable(error)
  }
}

pub fn Input.read_bytes(self, outputs: Outputs) -> List<u8> {
  path = @path()
  is_overwritten = outputs.would_overwrite(path) catch e { fail @refusal("{e}") }
  if is_overwritten { fail @overwritten() }
  io.read(path) catch e { fail @refusal("{e}") }
}

pub fn Input.undecodable(self, error: glue.LibraryError) -> Refusal {
  reason = system.unquoted_line(error.message)
  match self {
    :argument(file) => @refusal("{file}: {reason}")
    :listed(_, source) => @refusal("can't read {source.path}: {reason}")
  }
}

fn Input.overwritten(self) -> Refusal {
  match self {
    :argument(file) => @refusal("--out would overwrite {file}")
    :listed(_, source) => @refusal("--out would overwrite {source.path}")
  }
}

fn Input.refusal(self, take reason: LogLine) -> Refusal {
  match self {
    :argument(_) => Refusal { reason }
    :listed(_, source) => source.refusal(reason)
  }
}

fn Input.path(self) -> Path {
  match self {
    :argument(file) => file.path()
    :listed(list, source) => listed_path(list, source)
  }
}
