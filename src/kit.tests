// What a good kit saves and prints. See also kit_refusals, kit_ranges and kit_folder.
import server/scenarios { CommandResult, read_file, run_command, write_file }
import ./machine { expect_refusal, hover, normal, saved, with_artwork, write_old_panel, write_png }
import ./old_module { OldModule }
import ./picture { Dimensions }
import ./picture_file
import ./report
import ./sketches { sketch }

test "a button's states share their bands, so its gem doesn't jump" with scenarios {
  together = """
    ok: normal, hover
    original size 18x8, minimum size 9x4, 192 bytes
    columns
      0-3         fixed
      4-7         stretched
      8-9         fixed
      10-16       stretched
      17          fixed
    rows
      0-1         fixed
      2-6         stretched
      7           fixed

    """
  alone = """
    original size 18x8, minimum size 6x3, 120 bytes
    columns
      0           fixed
      1-7         stretched
      8-9         fixed
      10-16       stretched
      17          fixed
    rows
      0           fixed
      1-6         stretched
      7           fixed

    """
  with_artwork(() => {
    expect run_command("kit kit.txt --out out") == CommandResult { stdout: together }
    for (name, art) in [("normal", normal), ("hover", hover)] {
      file = saved("out/ok.{name}.panel")
      expect picture_file.decode(file) == sketch(art)
      expect old_module.draw(file, Dimensions { width: 29, height: 4 }).rows[0]
        == sketch("<===========GG==============>").rows[0]
    }

    expect_refusal(
      "draw out/ok.normal.panel --width 8 -o small.png",
      "can't draw out/ok.normal.panel (minimum 9x4) at 8x8: that's below the panel's minimum size",
    )

    expect run_command("pack out/ok.normal.panel --ornament gem.old -o alone.panel")
      == CommandResult { stdout: alone }
  })
}

test "each button is packed in order, from paths beside the list" with scenarios {
  list = "# My kit\r\n\r\nbutton rope\r\n\tborder 0\r\n\tstate on art/rope on.old\r\n"
    + "\tstate off   art/rope off.old  \r\nbutton card_2\r\n  ornament art/left.old\r\n"
    + "  state normal art/card.old\r\n  border 2 1 3 0\r\n  ornament art/right.old\r\n"
    + "button tick-box\r\n  state on art/tick.old"
  expected = """
    rope: on, off
    original size 20x2, minimum size 8x1, 60 bytes
    columns
      0           fixed
      1-18        repeated every 6
      19          fixed
    rows
      0-1         stretched
    card_2: normal
    original size 16x8, minimum size 10x4, 223 bytes
    columns
      0-1         fixed
      2-5         stretched
      6           fixed
      7-9         stretched
      10          fixed
      11-12       stretched
      13-15       fixed
    rows
      0           fixed
      1-3         stretched
      4           fixed
      5-7         stretched
    tick-box: on
    original size 2x2, minimum size 2x2, 34 bytes
    columns (nothing stretches or repeats, so the width can't change)
      0-1         fixed
    rows (nothing stretches or repeats, so the height can't change)
      0-1         fixed

    """
  sizes = """
    file,width,height,minimum_width,minimum_height,grows
    rope.on.panel,20,2,8,1,both
    rope.off.panel,20,2,8,1,both
    card_2.normal.panel,16,8,10,4,both
    tick-box.on.panel,2,2,2,2,neither

    """
  clear = "................ "
  with_artwork(() => {
    write_file("work/kit.txt", list)
    write_old_panel("work/art/rope on.old", "[ababababababababab] ".repeat(2))
    write_old_panel("work/art/rope off.old", "[cdecdecdecdecdecde] ".repeat(2))
    write_old_panel("work/art/card.old", "aaaaaaaaaaaaaaaa ".repeat(8), 1)
    for (name, row) in [("left", "......m........."), ("right", "..........m.....")] {
      write_old_panel("work/art/{name}.old", "{clear.repeat(4)}{row} {clear.repeat(3)}", 1)
    }

    write_old_panel("work/art/tick.old", "ab cd")
    expect run_command("kit work/kit.txt -o ship/v1") == CommandResult { stdout: expected }
    expect read_file("ship/v1/sizes.csv") == sizes
    expect picture_file.decode(saved("ship/v1/rope.off.panel")).rows[1]
      == sketch("[cdecdecdecdecdecde]").rows[0]
    expect picture_file.decode(saved("ship/v1/tick-box.on.panel")) == sketch("ab cd")
  })
}

test "an icon that runs down a button's states isn't tiled" with scenarios {
  expected = """
    pause: normal, hover
    original size 3x44, minimum size 3x18, 254 bytes
    columns (nothing stretches or repeats, so the width can't change)
      0-2         fixed
    rows
      0           fixed
      1-14        stretched
      15-28       fixed
      29-42       stretched
      43          fixed

    """
  (side, bar) = ("... ".repeat(14), "XXX ".repeat(4))
  art = "### {side}{bar}{"... ".repeat(6)}{bar}{side}###"
  with_artwork(
    "button pause\nstate normal normal.panel\nstate hover hover.panel\nborder 1\n",
    () => {
      write_old_panel("normal.panel", art, 1)
      write_old_panel("hover.panel", art.replace("X", "Y"), 1)
      expect run_command("kit kit.txt -o ship") == CommandResult { stdout: expected }
    },
  )
}

test "a lone state gives the same bytes and report as pack" with scenarios {
  (lines, options) = each(
    ("", ""),
    ("border 3", "--border 3"),
    ("ornament ../gem.old\nborder 2 2 2 2", "--ornament gem.old --border 2"),
  )

  with_artwork(() => {
    write_png("hover.png", hover)
    write_file("work/kit.txt", "button ok\nstate on /here/hover.png\n{lines}")
    alone = run_command("pack hover.png {options} -o alone").stdout
    expect run_command("kit work/kit.txt -o out") == CommandResult { stdout: "ok: on\n{alone}" }
    expect saved("out/ok.on.panel") == saved("alone")
  })
}

test "sizes.csv gives the sizes that the old module draws, and the ways it grows" with scenarios {
  (art, line) = each(
    ("aaa aaa", "3,2,1,1,both"),
    ("abab cdcd", "4,2,2,2,width"),
    ("ab ab ab", "2,3,2,1,height"),
    ("abc def", "3,2,3,2,neither"),
  )

  with_artwork("button a\nstate on art", () => {
    write_old_panel("art", art)
    expect run_command("kit kit.txt -o out").exit_code == 0
    expect read_file("out/sizes.csv") == "{report.sizes_header}a.on.panel,{line}\n"

    sizes = OldModule.measure(saved("out/a.on.panel"))
    expect line.starts_with("{sizes.original},{sizes.minimum},".replace("x", ","))
    for side in ["width", "height"] {
      grows = run_command("draw out/a.on.panel --{side} 9 -o big.png").exit_code == 0
      expect grows == (line.ends_with(side) or line.ends_with("both"))
    }
  })
}
