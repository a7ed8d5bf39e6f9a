// Kits whose lists say where a button stretches.
import server/scenarios { CommandResult, read_file, run_command, write_file }
import ./machine { expect_refusal, hover, ok_list, saved, with_artwork, write_old_panel }
import ./old_module
import ./picture { Dimensions }
import ./report
import ./sketches { sketch }

fn with_strips(list: Str, scene: fn()) {
  with_artwork(list, () => {
    write_old_panel("dash.panel", "oxyxyxyxyo {"oaaaaaaaao ".repeat(6)} oxyxyxyxyo", 1)
    write_old_panel("flat.panel", "aaaaaaaaaaaaaaaa ".repeat(4), 1)
    write_old_panel("bar.panel", "ooaaaaaaoo ".repeat(3), 1)
    scene()
  })
}

test "equal ranges keep a gem in the middle, and a glint isn't tiled" with scenarios {
  expected = """
    ok: normal, hover
    original size 18x8, minimum size 14x4, 272 bytes
    columns
      0-4         fixed
      5-7         stretched
      8-9         fixed
      10-12       stretched
      13-17       fixed
    rows
      0-1         fixed
      2-6         stretched
      7           fixed

    """
  with_artwork(() => {
    // With no ranges, a glint that repeats is taken for a motif.
    write_old_panel("hover.old", hover.replace("b*+b", "*+*+"), 1)
    expect run_command("kit kit.txt --out ship").stdout.contains("1-4         repeated every 2")

    write_file("kit.txt", "{ok_list}stretch columns 5-7\nstretch columns 10-12\n")
    expect run_command("kit kit.txt --out ship") == CommandResult { stdout: expected }
    expect read_file("ship/sizes.csv")
      == "{report.sizes_header}ok.normal.panel,18,8,14,4,both\nok.hover.panel,18,8,14,4,both\n"

    wide = old_module.draw(saved("ship/ok.hover.panel"), Dimensions { width: 30, height: 8 })
    expect wide.rows[..2]
      == sketch("<=============GG=============> |*+*+bbbbbbbbbbbbbbbbbbbbbbbb|").rows
  })
}

test "a range changes neither the other axis nor another button" with scenarios {
  list = "button dashed\n  stretch\trows  3-4\r\n  state normal dash.panel\n"
    + "button found\n  state normal dash.panel\n"
  expected = """
    dashed: normal
    original size 10x8, minimum size 4x7, 150 bytes
    columns
      0           fixed
      1-8         repeated every 2
      9           fixed
    rows
      0-2         fixed
      3-4         stretched
      5-7         fixed
    found: normal
    original size 10x8, minimum size 4x3, 86 bytes
    columns
      0           fixed
      1-8         repeated every 2
      9           fixed
    rows
      0           fixed
      1-6         stretched
      7           fixed

    """
  with_strips(list, () => {
    expect run_command("kit kit.txt --out ship") == CommandResult { stdout: expected }
    expect run_command("pack dash.panel -o alone").exit_code == 0
    expect saved("ship/found.normal.panel") == saved("alone")
  })
}

test "ranges may come in any order, touch, and lie in the outer quarter" with scenarios {
  list = "button flat\nstretch columns 12-15\nstate normal flat.panel\nstretch columns 0-1\n"
    + "stretch rows 0-1\nstretch columns 4-11\n"
  expected = """
    flat: normal
    original size 16x4, minimum size 5x3, 98 bytes
    columns
      0-1         stretched
      2-3         fixed
      4-11        stretched
      12-15       stretched
    rows
      0-1         stretched
      2-3         fixed

    """
  with_strips(list, () => {
    expect run_command("kit kit.txt --out ship") == CommandResult { stdout: expected }
  })
}

test "a range may fill the room between the borders" with scenarios {
  list = "button bar\nstate normal bar.panel\nborder 3 0 2 0\nstretch columns 3-7\nstretch rows 0-2"
  expected = """
    bar: normal
    original size 10x3, minimum size 6x1, 52 bytes
    columns
      0-2         fixed
      3-7         stretched
      8-9         fixed
    rows
      0-2         stretched

    """
  with_strips(list, () => {
    expect run_command("kit kit.txt --out ship") == CommandResult { stdout: expected }
  })
}

const has_detail =
  "the range's columns or rows aren't identical in every state, so it can't stretch"

test "a wrong range refuses the kit, by its line" with scenarios {
  flat = "button flat\nstate normal flat.panel\n"
  (list, message): (Text, Text) = each(
    (
      "{flat}stretch columns 8-11\nstretch rows 1-2\nstretch columns 4-8\n",
      "line 5: the range overlaps an earlier one",
    ),
    (
      "button good\nstate normal flat.panel\n\nbutton flat\nstretch rows 2-4\nstate normal flat.panel",
      "line 5: the range runs past the artwork",
    ),
    (
      "button bar\nstate normal bar.panel\nstretch columns 3-7\nborder 2 0 3 0\n",
      "line 3: the range reaches into the border",
    ),
    (
      "{flat}stretch rows 1-2\nstretch columns 5-5\n",
      "line 4: expected columns or rows, then FIRST-LAST, with FIRST below LAST",
    ),
    ("{ok_list}stretch columns 8-9", "line 5: the range holds ornament, which has to stay fixed"),
    ("{ok_list}stretch columns 10-12\nstretch columns 3-7", "line 6: {has_detail}"),
    ("{ok_list}stretch rows 6-7", "line 5: {has_detail}"),
  )

  with_strips(list, () => expect_refusal("kit kit.txt -o out", message))
}

test "of the ranges that hold ornament or detail, the first in the list is named" with scenarios {
  (first, message) = each(
    ("11-12", "line 6: the range holds ornament, which has to stay fixed"),
    ("3-5", "line 5: {has_detail}"),
  )

  with_artwork("{ok_list}stretch columns {first}\nstretch columns 7-9\n", () => {
    expect_refusal("kit kit.txt -o out", message)
  })
}
