import file_details
import server/scenarios {
  CommandResult, check_concurrent, main_host, read_file, read_file_bytes, run_command, write_file,
}
import ./machine {
  expect_refusal, hover, normal, ok_list, saved, with_artwork, write_old_panel, write_png,
}
import ./old_module { OldModule }
import ./picture { Dimensions }
import ./picture_file
import ./png_chunks { Chunk, chunk, png_of, row_stream }
import ./png_file
import ./report
import ./sketches { sketch }

test "a button's states share their bands, so its gem doesn't jump" with scenarios {
  together = """
    ok: normal, hover
    original size 18x8, minimum size 9x4, 192 bytes
    columns
      0-3         fixed
      4-7         stretched
      8-9         fixed
      10-16       stretched
      17          fixed
    rows
      0-1         fixed
      2-6         stretched
      7           fixed

    """
  alone = """
    original size 18x8, minimum size 6x3, 120 bytes
    columns
      0           fixed
      1-7         stretched
      8-9         fixed
      10-16       stretched
      17          fixed
    rows
      0           fixed
      1-6         stretched
      7           fixed

    """
  with_artwork(() => {
    expect run_command("kit kit.txt --out out") == CommandResult { stdout: together }
    for (name, art) in [("normal", normal), ("hover", hover)] {
      file = saved("out/ok.{name}.panel")
      expect picture_file.decode(file) == sketch(art)
      expect old_module.draw(file, Dimensions { width: 29, height: 4 }).rows[0]
        == sketch("<===========GG==============>").rows[0]
    }

    expect_refusal(
      "draw out/ok.normal.panel --width 8 -o small.png",
      "can't draw out/ok.normal.panel (minimum 9x4) at 8x8: that's below the panel's minimum size",
    )

    expect run_command("pack out/ok.normal.panel --ornament gem.old -o alone.panel")
      == CommandResult { stdout: alone }
  })
}

test "each button is packed in order, from paths beside the list" with scenarios {
  list = "# My kit\r\n\r\nbutton rope\r\n\tborder 0\r\n\tstate on art/rope on.old\r\n"
    + "\tstate off   art/rope off.old  \r\nbutton card_2\r\n  ornament art/left.old\r\n"
    + "  state normal art/card.old\r\n  border 2 1 3 0\r\n  ornament art/right.old\r\n"
    + "button tick-box\r\n  state on art/tick.old"
  expected = """
    rope: on, off
    original size 20x2, minimum size 8x1, 60 bytes
    columns
      0           fixed
      1-18        repeated every 6
      19          fixed
    rows
      0-1         stretched
    card_2: normal
    original size 16x8, minimum size 10x4, 223 bytes
    columns
      0-1         fixed
      2-5         stretched
      6           fixed
      7-9         stretched
      10          fixed
      11-12       stretched
      13-15       fixed
    rows
      0           fixed
      1-3         stretched
      4           fixed
      5-7         stretched
    tick-box: on
    original size 2x2, minimum size 2x2, 34 bytes
    columns (nothing stretches or repeats, so the width can't change)
      0-1         fixed
    rows (nothing stretches or repeats, so the height can't change)
      0-1         fixed

    """
  sizes = """
    file,width,height,minimum_width,minimum_height,grows
    rope.on.panel,20,2,8,1,both
    rope.off.panel,20,2,8,1,both
    card_2.normal.panel,16,8,10,4,both
    tick-box.on.panel,2,2,2,2,neither

    """
  clear = "................ "
  with_artwork(() => {
    write_file("work/kit.txt", list)
    write_old_panel("work/art/rope on.old", "[ababababababababab] ".repeat(2))
    write_old_panel("work/art/rope off.old", "[cdecdecdecdecdecde] ".repeat(2))
    write_old_panel("work/art/card.old", "aaaaaaaaaaaaaaaa ".repeat(8), 1)
    for (name, row) in [("left", "......m........."), ("right", "..........m.....")] {
      write_old_panel("work/art/{name}.old", "{clear.repeat(4)}{row} {clear.repeat(3)}", 1)
    }

    write_old_panel("work/art/tick.old", "ab cd")
    expect run_command("kit work/kit.txt -o ship/v1") == CommandResult { stdout: expected }
    expect read_file("ship/v1/sizes.csv") == sizes
    expect picture_file.decode(saved("ship/v1/rope.off.panel")).rows[1]
      == sketch("[cdecdecdecdecdecde]").rows[0]
    expect picture_file.decode(saved("ship/v1/tick-box.on.panel")) == sketch("ab cd")
  })
}

test "an icon that runs down a button's states isn't tiled" with scenarios {
  expected = """
    pause: normal, hover
    original size 3x44, minimum size 3x18, 254 bytes
    columns (nothing stretches or repeats, so the width can't change)
      0-2         fixed
    rows
      0           fixed
      1-14        stretched
      15-28       fixed
      29-42       stretched
      43          fixed

    """
  (side, bar) = ("... ".repeat(14), "XXX ".repeat(4))
  art = "### {side}{bar}{"... ".repeat(6)}{bar}{side}###"
  with_artwork(
    "button pause\nstate normal normal.panel\nstate hover hover.panel\nborder 1\n",
    () => {
      write_old_panel("normal.panel", art, 1)
      write_old_panel("hover.panel", art.replace("X", "Y"), 1)
      expect run_command("kit kit.txt -o ship") == CommandResult { stdout: expected }
    },
  )
}

test "a lone state gives the same bytes and report as pack" with scenarios {
  (lines, options) = each(
    ("", ""),
    ("border 3", "--border 3"),
    ("ornament ../gem.old\nborder 2 2 2 2", "--ornament gem.old --border 2"),
  )

  with_artwork(() => {
    write_png("hover.png", hover)
    write_file("work/kit.txt", "button ok\nstate on /here/hover.png\n{lines}")
    alone = run_command("pack hover.png {options} -o alone").stdout
    expect run_command("kit work/kit.txt -o out") == CommandResult { stdout: "ok: on\n{alone}" }
    expect saved("out/ok.on.panel") == saved("alone")
  })
}

test "a kit replaces files of its own names, and leaves others alone" with scenarios {
  with_artwork(() => {
    for name in ["ok.hover.panel", "ok.pressed.panel"] { write_file("out/{name}", "old") }
    expect run_command("kit kit.txt -o out").exit_code == 0
    expect picture_file.decode(saved("out/ok.hover.panel")) == sketch(hover)
    expect saved("out/ok.pressed.panel") == "old".bytes
  })
}

test "a kit may read a picture from its own folder" with scenarios {
  expected = """
    bar: on
    original size 8x2, minimum size 3x2, 52 bytes
    columns
      0           fixed
      1-6         stretched
      7           fixed
    rows (nothing stretches or repeats, so the height can't change)
      0-1         fixed

    """
  rigid = "the panel has no band that can grow in that direction"
  with_artwork("button bar\nstate on ship/old.panel\n", () => {
    write_old_panel("ship/old.panel", "<aaaaaa> (bbbbbb)")
    expect run_command("kit kit.txt -o ship") == CommandResult { stdout: expected }
    expect_refusal(
      "draw ship/bar.on.panel --height 3 -o tall.png",
      "can't draw ship/bar.on.panel (minimum 3x2) at 8x3: {rigid}",
    )
  })
}

test "however late its fault, a refused kit prints nothing and changes nothing" with scenarios {
  (lines, message) = each(
    (
      "state normal normal.old\nstate hover tick.old",
      "line 6: the picture is 2x2, but the button's first state is 18x8",
    ),
    (
      "ornament normal.old\nstate on tick.old",
      "line 5: the picture is 18x8, but the button's first state is 2x2",
    ),
    (
      "state on normal.old\n# Again\nstate on hover.old",
      "line 7: the button already has a state on",
    ),
    ("state on tick.old\nornament x", "line 6: \"./x\": no such file or folder"),
    ("state on kit.txt", "line 5: can't read kit.txt: it isn't a PNG file"),
    ("state on cut.old", "line 5: can't read cut.old: it isn't a panel file, or it's damaged"),
    (
      "state on wide.png",
      "line 5: the artwork is 65536x1, but a panel's sides are from 1 to 65535 pixels",
    ),
    ("ornament gem.old", "line 4: the button cancel has no state"),
  )

  with_artwork("button ok\nstate normal normal.old\n\nbutton cancel\n{lines}\n", () => {
    write_file("cut.old", "PANL")
    write_png("wide.png", "a".repeat(65_536))
    expect_refusal("kit kit.txt -o out", message)
    expect_refusal(
      "draw out/ok.normal.panel -o ok.png",
      "\"out/ok.normal.panel\": no such file or folder",
    )
  })
}

test "a PNG whose checksum is wrong or cut short is refused, in any later chunks" with scenarios {
  var damaged = row_stream([0xff, 0, 0])
  end = damaged.size - 4
  damaged.swap(end - 3, end - 1)  // The red pixel turns blue.
  (pixel, half) = (chunk("IDAT", damaged[..end]), chunk("IDAT", damaged[end..end + 2]))
  (chunks, reason): (List<Chunk>, Text) = each(
    ([chunk("IDAT", damaged)], "IDAT: incorrect data check"),
    ([pixel, half, chunk("IDAT", damaged[end + 2..])], "IDAT: incorrect data check"),
    ([pixel, half], "Not enough image data"),
    (damaged.map(byte => chunk("IDAT", [byte])), "IDAT: incorrect data check"),
  )

  with_artwork("button a\nstate on bad.png", () => {
    write_file("bad.png", png_of(:rgb, 1, chunks))
    write_old_panel("dot.old", "a")
    expect_refusal("pack bad.png -o out", "bad.png: {reason}")
    expect_refusal("pack dot.old --ornament bad.png -o out", "bad.png: {reason}")
    expect_refusal("kit kit.txt -o out", "line 2: can't read bad.png: {reason}")
    write_file("kit.txt", "button a\nstate on dot.old\nornament bad.png")
    expect_refusal("kit kit.txt -o out", "line 3: can't read bad.png: {reason}")
  })
}

test "a list that's unreadable, or has no button, is refused" with scenarios {
  with_artwork("# Nothing yet\n", () => {
    expect_refusal("kit kit.txt -o out", "the list has no button")
    expect_refusal("kit x -o out", "\"x\": no such file or folder")
  })
}

test "if the last state fails its check, nothing is saved" with scenarios {
  tick = sketch("ab cd")
  png = png_file.encode(tick)
  for _ in 0..8 { OldModule.draw_pixels.answer_next(tick.flat()) }
  OldModule.draw_pixels.answer_next(List.filled(4, u32(0)))
  with_artwork("button a\nstate on t.png\nbutton b\nstate on t.png\nstate off t.png", () => {
    write_file("t.png", png)
    expect_refusal(
      "kit kit.txt -o out",
      "line 5: the panel failed its check, and nothing was saved: the old module draws it wrongly at 2x2",
    )
  })
}

test "an output that's the list or any of its pictures is refused" with scenarios {
  list = "button ok\nstate normal normal.old\nbutton cancel\n"
  with_artwork(() => {
    write_old_panel("out/ok.normal.panel", hover, 1)
    for (line, lines) in [(4, "state normal"), (5, "state on hover.old\nornament")] {
      for path in ["out/ok.normal.panel", "/here/out/../out/ok.normal.panel"] {
        write_file("kit.txt", "{list}{lines} {path}\n")
        expect_refusal("kit kit.txt -o out", "line {line}: --out would overwrite {path}")
      }
    }

    write_old_panel("out/sizes.csv", hover, 1)
    write_file("kit.txt", "button a\nstate on out/sizes.csv")
    expect_refusal("kit kit.txt -o out", "line 2: --out would overwrite out/sizes.csv")

    write_file("kit.txt", ok_list)
    expect_refusal("kit kit.txt -o kit.txt", "--out would overwrite the list")
    for name in ["ok.hover.panel", "sizes.csv"] {
      write_file(name, ok_list)
      expect_refusal("kit {name} -o .", "--out would overwrite the list")
    }
  })
}

test "sizes.csv gives the sizes that the old module draws, and the ways it grows" with scenarios {
  (art, line) = each(
    ("aaa aaa", "3,2,1,1,both"),
    ("abab cdcd", "4,2,2,2,width"),
    ("ab ab ab", "2,3,2,1,height"),
    ("abc def", "3,2,3,2,neither"),
  )

  with_artwork("button a\nstate on art", () => {
    write_old_panel("art", art)
    expect run_command("kit kit.txt -o out").exit_code == 0
    expect read_file("out/sizes.csv") == "{report.sizes_header}a.on.panel,{line}\n"

    sizes = OldModule.measure(saved("out/a.on.panel"))
    expect line.starts_with("{sizes.original},{sizes.minimum},".replace("x", ","))
    for side in ["width", "height"] {
      grows = run_command("draw out/a.on.panel --{side} 9 -o big.png").exit_code == 0
      expect grows == (line.ends_with(side) or line.ends_with("both"))
    }
  })
}

test "a save that fails stops the kit, and names its file" with scenarios {
  names = ["ok.normal.panel", "ok.hover.panel", "sizes.csv"]
  blocked = each(0..3)
  with_artwork(() => {
    write_file("out/{names[blocked]}/inside", "")
    expect run_command("kit kit.txt -o out")
      == CommandResult { exit_code: 1, stderr: "panels: \"out/{names[blocked]}\": it's a folder\n" }
    for at, name in names {
      expect (read_file_bytes("out/{name}") is not none) == (at < blocked)
    }
  })
}

test "whatever fails, each file is old or new, and a new sizes.csv has new panels" with scenarios {
  names = ["ok.normal.panel", "ok.hover.panel", "sizes.csv"]
  with_artwork(() => {
    expect run_command("kit kit.txt -o right").exit_code == 0
    for name in names { write_file("out/{name}", "old") }

    finished = simulate(() => run_command("kit kit.txt -o out")).exit_code == 0
    for name in names {
      expect saved("out/{name}") == saved("right/{name}")
        or (saved("out/{name}") == "old".bytes
          and read_file("out/sizes.csv") == "old"
          and not finished)
    }
  })
}

test "two runs of one kit can share a folder" with scenarios {
  with_artwork(() => check_concurrent("kit kit.txt -o out", "kit kit.txt -o out"))
}

test "two kits with different borders leave one kit's states, and not a mix" with scenarios {
  with_artwork(() => {
    write_file("wide.txt", "{ok_list}border 3\n")
    check_concurrent("kit kit.txt -o out", "kit wide.txt -o out")
  })
}

test "kits take turns by any name for their folder, whether or not it's there yet" with scenarios {
  (name, is_there) = each(("link", true), ("/here/out/../out/", true), ("./out/.", false))
  with_artwork(() => {
    write_file("wide.txt", "{ok_list}border 3\n")
    if is_there { write_file("out/notes", "mine") }
    main_host().run_function(() => file_details.make_symlink("out", "link"))
    check_concurrent("kit kit.txt -o out", "kit wide.txt -o {name}")
    expect run_command("kit wide.txt -o {name}").exit_code == 0
  })
}

test "a kit that reads from its own folder sees all of another's saves, or none" with scenarios {
  set_time_limit(120s)
  (list, name) = each(
    ("button again\nstate a out/ok.normal.panel\nstate b out/ok.hover.panel", "out"),
    ("button again\nstate a tick.old\nornament link/ok.hover.panel", "out"),
    ("button ok\nstate normal out/ok.hover.panel\nstate hover hover.old", "link"),
  )

  commands = ["kit kit.txt -o out", "kit again.txt -o {name}"]
  first = each(0, 1)
  with_artwork(() => {
    write_file("again.txt", list)
    for state in ["normal", "hover"] { write_old_panel("out/ok.{state}.panel", "aa bb") }
    main_host().run_function(() => file_details.make_symlink("out", "link"))
    check_concurrent(commands[first], commands[1 - first])
  })
}

test "a kit never overwrites its input, though another makes the folder meanwhile" with scenarios {
  with_artwork(() => {
    write_file("again.txt", "button ok\nstate hover out/ok.hover.panel\nborder 3")
    expect_refusal(
      "kit again.txt -o out",
      "line 2: \"./out/ok.hover.panel\": no such file or folder",
    )
    check_concurrent("kit again.txt -o out", "kit kit.txt -o out")
  })
}

test "however a kit ends, the next one saves its files, and no others are left" with scenarios {
  with_artwork(() => {
    write_file("wide.txt", "{ok_list}border 3\n")
    expect run_command("kit wide.txt -o right").exit_code == 0
    _ = simulate(() => run_command("kit kit.txt -o out"))
    expect run_command("kit wide.txt -o out").exit_code == 0

    names = main_host().run_function(() => io.list_names("out"))
    expect names == ["ok.hover.panel", "ok.normal.panel", "sizes.csv"]
    for name in names { expect saved("out/{name}") == saved("right/{name}") }
  })
}

fn with_strips(list: Str, scene: fn()) {
  with_artwork(list, () => {
    write_old_panel("dash.panel", "oxyxyxyxyo {"oaaaaaaaao ".repeat(6)} oxyxyxyxyo", 1)
    write_old_panel("flat.panel", "aaaaaaaaaaaaaaaa ".repeat(4), 1)
    write_old_panel("bar.panel", "ooaaaaaaoo ".repeat(3), 1)
    scene()
  })
}

test "equal ranges keep a gem in the middle, and a glint isn't tiled" with scenarios {
  expected = """
    ok: normal, hover
    original size 18x8, minimum size 14x4, 272 bytes
    columns
      0-4         fixed
      5-7         stretched
      8-9         fixed
      10-12       stretched
      13-17       fixed
    rows
      0-1         fixed
      2-6         stretched
      7           fixed

    """
  with_artwork(() => {
    // With no ranges, a glint that repeats is taken for a motif.
    write_old_panel("hover.old", hover.replace("b*+b", "*+*+"), 1)
    expect run_command("kit kit.txt --out ship").stdout.contains("1-4         repeated every 2")

    write_file("kit.txt", "{ok_list}stretch columns 5-7\nstretch columns 10-12\n")
    expect run_command("kit kit.txt --out ship") == CommandResult { stdout: expected }
    expect read_file("ship/sizes.csv")
      == "{report.sizes_header}ok.normal.panel,18,8,14,4,both\nok.hover.panel,18,8,14,4,both\n"

    wide = old_module.draw(saved("ship/ok.hover.panel"), Dimensions { width: 30, height: 8 })
    expect wide.rows[..2]
      == sketch("<=============GG=============> |*+*+bbbbbbbbbbbbbbbbbbbbbbbb|").rows
  })
}

test "a range changes neither the other axis nor another button" with scenarios {
  list = "button dashed\n  stretch\trows  3-4\r\n  state normal dash.panel\n"
    + "button found\n  state normal dash.panel\n"
  expected = """
    dashed: normal
    original size 10x8, minimum size 4x7, 150 bytes
    columns
      0           fixed
      1-8         repeated every 2
      9           fixed
    rows
      0-2         fixed
      3-4         stretched
      5-7         fixed
    found: normal
    original size 10x8, minimum size 4x3, 86 bytes
    columns
      0           fixed
      1-8         repeated every 2
      9           fixed
    rows
      0           fixed
      1-6         stretched
      7           fixed

    """
  with_strips(list, () => {
    expect run_command("kit kit.txt --out ship") == CommandResult { stdout: expected }
    expect run_command("pack dash.panel -o alone").exit_code == 0
    expect saved("ship/found.normal.panel") == saved("alone")
  })
}

test "ranges may come in any order, touch, and lie in the outer quarter" with scenarios {
  list = "button flat\nstretch columns 12-15\nstate normal flat.panel\nstretch columns 0-1\n"
    + "stretch rows 0-1\nstretch columns 4-11\n"
  expected = """
    flat: normal
    original size 16x4, minimum size 5x3, 98 bytes
    columns
      0-1         stretched
      2-3         fixed
      4-11        stretched
      12-15       stretched
    rows
      0-1         stretched
      2-3         fixed

    """
  with_strips(list, () => {
    expect run_command("kit kit.txt --out ship") == CommandResult { stdout: expected }
  })
}

test "a range may fill the room between the borders" with scenarios {
  list = "button bar\nstate normal bar.panel\nborder 3 0 2 0\nstretch columns 3-7\nstretch rows 0-2"
  expected = """
    bar: normal
    original size 10x3, minimum size 6x1, 52 bytes
    columns
      0-2         fixed
      3-7         stretched
      8-9         fixed
    rows
      0-2         stretched

    """
  with_strips(list, () => {
    expect run_command("kit kit.txt --out ship") == CommandResult { stdout: expected }
  })
}

const has_detail =
  "the range's columns or rows aren't identical in every state, so it can't stretch"

test "a wrong range refuses the kit, by its line" with scenarios {
  flat = "button flat\nstate normal flat.panel\n"
  (list, message): (Text, Text) = each(
    (
      "{flat}stretch columns 8-11\nstretch rows 1-2\nstretch columns 4-8\n",
      "line 5: the range overlaps an earlier one",
    ),
    (
      "button good\nstate normal flat.panel\n\nbutton flat\nstretch rows 2-4\nstate normal flat.panel",
      "line 5: the range runs past the artwork",
    ),
    (
      "button bar\nstate normal bar.panel\nstretch columns 3-7\nborder 2 0 3 0\n",
      "line 3: the range reaches into the border",
    ),
    (
      "{flat}stretch rows 1-2\nstretch columns 5-5\n",
      "line 4: expected columns or rows, then FIRST-LAST, with FIRST below LAST",
    ),
    ("{ok_list}stretch columns 8-9", "line 5: the range holds ornament, which has to stay fixed"),
    ("{ok_list}stretch columns 10-12\nstretch columns 3-7", "line 6: {has_detail}"),
    ("{ok_list}stretch rows 6-7", "line 5: {has_detail}"),
  )

  with_strips(list, () => expect_refusal("kit kit.txt -o out", message))
}

test "of the ranges that hold ornament or detail, the first in the list is named" with scenarios {
  (first, message) = each(
    ("11-12", "line 6: the range holds ornament, which has to stay fixed"),
    ("3-5", "line 5: {has_detail}"),
  )

  with_artwork("{ok_list}stretch columns {first}\nstretch columns 7-9\n", () => {
    expect_refusal("kit kit.txt -o out", message)
  })
}
