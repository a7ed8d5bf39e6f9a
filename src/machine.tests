// Runs the real main, with the real C code, on a simulated machine that has some artwork on it.
import server/scenarios { CommandResult, main_host, read_file_bytes, run_command, write_file }
import ./main
import ./old_writer { old_panel }
import ./png_file
import ./sketches { sketch }

pub const dashed = "a-=-=-=b |xxxxxx| |xxxxxx| c------d"

// A gem sits on this button's top edge, and the hovered state has a glint below it, to the left.
const plain_row = "|bbbbbbbbbbbbbbbb| "
pub const normal = "<=======GG=======> {"|aaaaaaaaaaaaaaaa| ".repeat(6)} (----------------)"
pub const hover = "<=======GG=======> |b*+bbbbbbbbbbbbb| {plain_row.repeat(5)} (----------------)"
const gem = "........GG........ {".................. ".repeat(7)}"
pub const ok_list = "button ok\nstate normal normal.old\nstate hover hover.old\nornament gem.old\n"

// `list` is written as kit.txt.
pub fn with_artwork(list: Str = ok_list, scene: fn()) {
  scenarios.run(main.main, autostart: false, () => {
    write_png("art.png", dashed)
    write_png("marks.png", "........ ......#. ........ ........")
    write_png("dot.png", "a")
    write_old_panel("normal.old", normal, 1)
    write_old_panel("hover.old", hover, 1)
    write_old_panel("gem.old", gem, 1)
    write_old_panel("tick.old", "ab cd")
    write_file("kit.txt", list)
    write_file("notes", "hello")
    scene()
  })
}

pub fn write_png(name: Str, art: Str) { write_file(name, png_file.encode(sketch(art))) }

pub fn write_old_panel(name: Str, art: Str, border: u32 = 0) {
  write_file(name, old_panel(sketch(art), border))
}

pub fn saved(name: Str) -> List<u8> { read_file_bytes(name) else panic("{name} wasn't saved") }

// The command has to be refused without so much as trying to change the disk.
pub fn expect_refusal(command: Str, message: Str) {
  before = disk_changes()
  expect run_command(command) == CommandResult { exit_code: 1, stderr: "panels: {message}\n" }
  expect disk_changes() == before
}

fn disk_changes() -> Int { main_host().edit_disk(disk => disk.changes_tried) }
