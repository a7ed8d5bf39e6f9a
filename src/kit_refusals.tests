// Kits that are refused, and so change nothing. Wrong ranges are in kit_ranges.tests.
import server/scenarios { write_file }
import ./machine { expect_refusal, hover, ok_list, with_artwork, write_old_panel, write_png }
import ./old_module { OldModule }
import ./png_file
import ./sketches { sketch }

test "a list that's unreadable, or has no button, is refused" with scenarios {
  with_artwork("# Nothing yet\n", () => {
    expect_refusal("kit kit.txt -o out", "the list has no button")
    expect_refusal("kit x -o out", "\"x\": no such file or folder")
  })
}

test "however late its fault, a refused kit prints nothing and changes nothing" with scenarios {
  (lines, message) = each(
    (
      "state normal normal.old\nstate hover tick.old",
      "line 6: the picture is 2x2, but the button's first state is 18x8",
    ),
    (
      "ornament normal.old\nstate on tick.old",
      "line 5: the picture is 18x8, but the button's first state is 2x2",
    ),
    (
      "state on normal.old\n# Again\nstate on hover.old",
      "line 7: the button already has a state on",
    ),
    ("state on tick.old\nornament x", "line 6: \"./x\": no such file or folder"),
    ("state on kit.txt", "line 5: can't read kit.txt: it isn't a PNG file"),
    ("state on cut.old", "line 5: can't read cut.old: it isn't a panel file, or it's damaged"),
    (
      "state on wide.png",
      "line 5: the artwork is 65536x1, but a panel's sides are from 1 to 65535 pixels",
    ),
    ("ornament gem.old", "line 4: the button cancel has no state"),
  )

  with_artwork("button ok\nstate normal normal.old\n\nbutton cancel\n{lines}\n", () => {
    write_file("cut.old", "PANL")
    write_png("wide.png", "a".repeat(65_536))
    expect_refusal("kit kit.txt -o out", message)
    expect_refusal(
      "draw out/ok.normal.panel -o ok.png",
      "\"out/ok.normal.panel\": no such file or folder",
    )
  })
}

test "if the last state fails its check, nothing is saved" with scenarios {
  tick = sketch("ab cd")
  png = png_file.encode(tick)
  for _ in 0..8 { OldModule.draw_pixels.answer_next(tick.flat()) }
  OldModule.draw_pixels.answer_next(List.filled(4, u32(0)))
  with_artwork("button a\nstate on t.png\nbutton b\nstate on t.png\nstate off t.png", () => {
    write_file("t.png", png)
    expect_refusal(
      "kit kit.txt -o out",
      "line 5: the panel failed its check, and nothing was saved: the old module draws it wrongly at 2x2",
    )
  })
}

test "an output that's the list or any of its pictures is refused" with scenarios {
  list = "button ok\nstate normal normal.old\nbutton cancel\n"
  with_artwork(() => {
    write_old_panel("out/ok.normal.panel", hover, 1)
    for (line, lines) in [(4, "state normal"), (5, "state on hover.old\nornament")] {
      for path in ["out/ok.normal.panel", "/here/out/../out/ok.normal.panel"] {
        write_file("kit.txt", "{list}{lines} {path}\n")
        expect_refusal("kit kit.txt -o out", "line {line}: --out would overwrite {path}")
      }
    }

    write_old_panel("out/sizes.csv", hover, 1)
    write_file("kit.txt", "button a\nstate on out/sizes.csv")
    expect_refusal("kit kit.txt -o out", "line 2: --out would overwrite out/sizes.csv")

    write_file("kit.txt", ok_list)
    expect_refusal("kit kit.txt -o kit.txt", "--out would overwrite the list")
    for name in ["ok.hover.panel", "sizes.csv"] {
      write_file(name, ok_list)
      expect_refusal("kit {name} -o .", "--out would overwrite the list")
    }
  })
}
