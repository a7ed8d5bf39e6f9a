import server/scenarios {
  CommandResult, check_all_or_nothing, check_concurrent, read_file_bytes, run_command,
}
import ./machine { dashed, expect_refusal, saved, with_artwork, write_old_panel, write_png }
import ./old_module { OldModule }
import ./picture { Dimensions }
import ./png_file
import ./sketches { sketch }

test "pack saves a panel, and reports its bands and minimum size" with scenarios {
  expected = """
    original size 8x4, minimum size 4x3, 86 bytes
    columns
      0           fixed
      1-6         repeated every 2
      7           fixed
    rows
      0           fixed
      1-2         stretched
      3           fixed

    """
  with_artwork(() => {
    expect run_command("pack art.png -o out") == CommandResult { stdout: expected }
    expect old_module.draw(saved("out"), sketch(dashed).size()) == sketch(dashed)
  })
}

test "pack keeps ornament fixed, and says if that leaves nothing to resize" with scenarios {
  expected = """
    original size 8x4, minimum size 6x4, 124 bytes
    columns
      0           fixed
      1-4         repeated every 2
      5-7         fixed
    rows (nothing stretches or repeats, so the height can't change)
      0-3         fixed

    """
  with_artwork(() => {
    expect run_command("pack art.png --ornament marks.png -o out")
      == CommandResult { stdout: expected }
  })
}

test "pack keeps a border fixed" with scenarios {
  with_artwork(() => {
    expect run_command("pack art.png --border 2 -o out").stdout.contains("2-5         repeated")
  })
}

test "the saved panel keeps both the ornament and the border when it's drawn wider" with scenarios {
  with_artwork(() => {
    write_png("strip.png", "[[[[aaGGbb]]]]")
    write_png("gem.png", "......##......")
    expect run_command("pack strip.png --ornament gem.png --border 4 -o out").exit_code == 0
    expect old_module.draw(saved("out"), Dimensions { width: 20, height: 1 })
      == sketch("[[[[aaaaaGGbbbbb]]]]")
  })
}

test "a panel is packed with a layer and a border, unless the layer is at fault" with scenarios {
  expected = """
    original size 22x9, minimum size 9x5, 228 bytes
    columns
      0-1         fixed
      2-9         repeated every 2
      10-11       fixed
      12-19       stretched
      20-21       fixed
    rows
      0-1         fixed
      2-6         stretched
      7-8         fixed

    """
  art = "[[ababababGGcccccccc]] ".repeat(2)
    + "[[xxxxxxxxxxxxxxxxxx]] ".repeat(5)
    + "[[------------------]] ".repeat(2)
  layer = "..........mm.......... ".repeat(2) + "...................... ".repeat(7)
  with_artwork(() => {
    write_old_panel("art.panel", art, 1)
    write_old_panel("gem.panel", layer, 1)
    write_old_panel("tick.panel", "ab cd")
    expect run_command("pack art.panel --ornament gem.panel --border 2 -o out.panel")
      == CommandResult { stdout: expected }
    expect_refusal(
      "pack art.panel --ornament gem.panel -o ./gem.panel",
      "--out would overwrite gem.panel",
    )
    expect_refusal(
      "pack art.panel --ornament tick.panel -o out.panel",
      "the ornament layer is 2x2, but the artwork is 22x9",
    )
  })
}

// Packs a row of artwork as out.panel, and expects this report of its sizes and its columns.
fn expect_row_report(row: Str, options: Str, sizes_and_columns: Str) {
  rows = "rows (nothing stretches or repeats, so the height can't change)\n  0           fixed"
  write_old_panel("art.panel", row)
  expect run_command("pack art.panel -o out.panel {options}")
    == CommandResult { stdout: "{sizes_and_columns}\n{rows}\n" }
}

const pause = "#..............XXXX......XXXX..............#"

test "a pause icon stays whole, since each plain side saves more than its motif" with scenarios {
  expected = """
    original size 44x1, minimum size 18x1, 110 bytes
    columns
      0           fixed
      1-14        stretched
      15-28       fixed
      29-42       stretched
      43          fixed
    """
  with_artwork(() => {
    expect_row_report(pause, "", expected)
    expect run_command("draw out.panel --width 18 -o small.png") == CommandResult {}
    expect png_file.decode(saved("small.png")) == sketch("#.XXXX......XXXX.#")
  })
}

test "a motif competes with the whole copies that it has left" with scenarios {
  trimmed = """
    original size 20x1, minimum size 5x1, 48 bytes
    columns
      0-5         stretched
      6-11        repeated every 3
      12-19       stretched
    """
  beaten = """
    original size 19x1, minimum size 5x1, 58 bytes
    columns
      0-7         stretched
      8           fixed
      9-13        stretched
      14          fixed
      15-18       stretched
    """
  tied = """
    original size 18x1, minimum size 5x1, 58 bytes
    columns
      0-6         stretched
      7           fixed
      8-12        stretched
      13          fixed
      14-17       stretched
    """
  with_artwork(() => {
    expect_row_report("aaaaaaccaccacccccccc", "--border 0", trimmed)
    expect_row_report("bbbbbbbbcbbbbbcbbbb", "--border 0", beaten)
    expect_row_report("bbbbbbbcbbbbbcbbbb", "--border 0", tied)
  })
}

test "symmetric artwork grows on both sides of its gem, or on neither" with scenarios {
  both = """
    original size 37x1, minimum size 29x1, 154 bytes
    columns
      0           fixed
      1-8         repeated every 4
      9-25        fixed
      26-33       repeated every 4
      34-36       fixed
    """
  neither = """
    original size 45x1, minimum size 45x1, 198 bytes
    columns (nothing stretches or repeats, so the width can't change)
      0-44        fixed
    """
  with_artwork(() => {
    expect_row_report("#..==..==..abcdefg*gfedcba..==..==..#", "", both)
    expect_row_report("#..==..==..abcdefghijk*kjihgfedcba..==..==..#", "", neither)
  })
}

test "pack refuses bad input, and saves nothing" with scenarios {
  with_artwork(() => {
    expect_refusal("pack x -o out", "\"x\": no such file or folder")
    expect_refusal("pack notes -o out", "notes: it isn't a PNG file")
    expect_refusal(
      "pack art.png --ornament dot.png -o out",
      "the ornament layer is 1x1, but the artwork is 8x4",
    )
    expect_refusal("pack art.png -o ./art.png", "--out would overwrite art.png")
    expect_refusal(
      "pack art.png --ornament marks.png -o marks.png",
      "--out would overwrite marks.png",
    )
    expect run_command("pack art.png --border -1 -o out").exit_code == 2
    expect read_file_bytes("out") is none
  })
}

test "a panel that the old module draws wrongly isn't saved" with scenarios {
  OldModule.draw_pixels.answer_next(List.filled(32, u32(0)))
  with_artwork(() => {
    expect_refusal(
      "pack art.png -o out",
      "the panel failed its check, and wasn't saved: the old module draws it wrongly at 8x4",
    )
    expect read_file_bytes("out") is none
  })
}

test "whatever fails, the output is the old file or the new one" with scenarios {
  with_artwork(() => check_all_or_nothing("pack art.png -o notes"))
}

test "two runs with one output act as if one ran after the other" with scenarios {
  with_artwork(() => check_concurrent("pack art.png -o out", "pack dot.png -o out"))
}
