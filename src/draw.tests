import server/scenarios {
  CommandResult, check_all_or_nothing, read_file_bytes, run_command, write_file,
}
import ./machine { dashed, expect_refusal, saved, with_artwork }
import ./panel { Panel }
import ./panel_file
import ./sketches { sketch }

test "draw shows a panel at its original size, or at another" with scenarios {
  with_artwork(() => {
    expect run_command("pack art.png -o panel").exit_code == 0
    expect run_command("draw panel -o out") == CommandResult {}
    expect png_file.decode(saved("out")) == sketch(dashed)
    expect run_command("draw panel --width 11 --height 3 -o out") == CommandResult {}
    expect png_file.decode(saved("out")) == sketch("a-=-=-=-=-b |xxxxxxxxx| c---------d")
  })
}

test "draw refuses bad input, and saves nothing" with scenarios {
  with_artwork(() => {
    expect run_command("pack art.png -o panel").exit_code == 0
    expect_refusal(
      "draw panel --width 3 -o out",
      "can't draw panel (minimum 4x3) at 3x4: that's below the panel's minimum size",
    )
    expect_refusal("draw notes -o out", "notes: it isn't a panel file, or it's damaged")
    expect_refusal("draw panel -o panel", "--out would overwrite panel")
    expect run_command("draw panel --height 0 -o out").exit_code == 2
    expect read_file_bytes("out") is none
  })
}

test "whatever fails, draw's output is the old file or the new one" with scenarios {
  with_artwork(() => {
    write_file("panel", panel_file.encode(Panel(sketch(dashed), none, none)))
    check_all_or_nothing("draw panel -o notes")
  })
}
