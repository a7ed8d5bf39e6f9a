// The `kit` command, which packs each button in a list, and saves them only once all have passed.
import cli
import io
import ./kit_button { Packed }
import ./kit_folder { KitFolder }
import ./kit_list { Button }
import ./outcome { Outcome, flush_report }
import ./overwrite { Outputs }
import ./refusal { Refusal }

spec fn came_from(list: cli.File, button: Button, packed: Packed) -> Bool {
  any kit_button.pack(given_list, given, _) returned made {
    identical(given_list, list) and identical(given, button) and identical(made, packed)
  }
}

pub fn run(list: cli.File, out: Path) -> Outcome {
  // The buttons are those in the user's list.
  claim before kit_list.parse(text) {
    any io.read(path, _) returned bytes { path == list.path() and bytes == text }
  }

  // What's saved is just what was packed from each of them.
  claim before KitFolder.save(saved_folder, results) {
    saved_folder.path == out and any kit_list.parse(_) returned listed {
      results.size == listed.size
        and every at, button in listed { came_from(list, button, results[at]) }
    }
  }

  // Nothing is saved before this kit's turn has come.
  claim before io.save(_, _, _) { io.Folder.lock returned _ }

  // A refused kit changes nothing, and prints nothing.
  claim never uses files except [files.read, io.Folder.open_to_edit, io.Folder.lock, KitFolder.save]
  claim if fails { KitFolder.save never called or KitFolder.save failed _ }
  claim before Console.print(_) { KitFolder.save returned _ }

  // Otherwise it's saved, and each button's report is printed.
  claim if succeeds {
    any KitFolder.save(_, results) returned _ {
      every done in results { Console.print(done.summary) called }
    }
  }

  claim before io.save(path, _, _) {
    every io.read(input, _) returned _ { overwrite.were_told_apart(input, path) }
  }

  buttons = kit_list.parse(io.read(list.path()))
  if buttons.is_empty() { fail Refusal { reason: "the list has no button" } }

  var folder = KitFolder(out)
  folder.prepare_to_read(list, buttons)
  paths = folder.output_paths(buttons)
  outputs = Outputs.look_up(paths)
  if outputs.would_overwrite(list.path()) {
    fail Refusal { reason: "--out would overwrite the list" }
  }

  var packed = List<Packed>()
  for index, button in buttons {
    invariant packed.size == index
      and every at, done in packed { came_from(list, buttons[at], done) }
    invariant overwrite.were_all_cleared(outputs)
    invariant every done in packed {
      every file in done.files { paths.has(kit_folder.output_path(out, file.name)) }
    }

    packed.push(kit_button.pack(list, button, outputs))
  }

  folder.save(packed)
  for index, button in packed {
    invariant every done in packed[..index] { Console.print(done.summary) called }

    Console.print(button.heading)
    Console.print(button.summary)
  }

  flush_report()
}
