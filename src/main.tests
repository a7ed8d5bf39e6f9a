import server/scenarios { CommandResult, read_file_bytes, run_command, write_file }
import ./machine { dashed, with_artwork, write_png }
import ./panel { Panel }
import ./panel_file
import ./sketches { sketch }

test "an option that's given twice is refused, so that neither value is lost" with scenarios {
  (option, command) = each(
    ("--ornament", "pack art.png --ornament marks.png --ornament blank.png -o out"),
    ("--border", "pack art.png --border 2 --border 0 -o out"),
    ("--out", "pack art.png --out other --out out"),
    ("--width", "draw panel --width 9 --width 11 -o out"),
  )

  with_artwork(() => {
    write_png("blank.png", "........ ".repeat(4))
    write_file("panel", panel_file.encode(Panel(sketch(dashed), none, none)))
    expect run_command(command)
      == CommandResult { exit_code: 2, stderr: "panels: {option} was given twice (see --help)\n" }
    expect read_file_bytes("out") is none
  })
}
