// How a kit saves its files, and how kits take turns.
import file_details
import server/scenarios {
  CommandResult, check_concurrent, main_host, read_file, read_file_bytes, run_command, write_file,
}
import ./machine { expect_refusal, hover, ok_list, saved, with_artwork, write_old_panel }
import ./picture_file
import ./sketches { sketch }

test "a kit replaces files of its own names, and leaves others alone" with scenarios {
  with_artwork(() => {
    for name in ["ok.hover.panel", "ok.pressed.panel"] { write_file("out/{name}", "old") }
    expect run_command("kit kit.txt -o out").exit_code == 0
    expect picture_file.decode(saved("out/ok.hover.panel")) == sketch(hover)
    expect saved("out/ok.pressed.panel") == "old".bytes
  })
}

test "a kit may read a picture from its own folder" with scenarios {
  expected = """
    bar: on
    original size 8x2, minimum size 3x2, 52 bytes
    columns
      0           fixed
      1-6         stretched
      7           fixed
    rows (nothing stretches or repeats, so the height can't change)
      0-1         fixed

    """
  rigid = "the panel has no band that can grow in that direction"
  with_artwork("button bar\nstate on ship/old.panel\n", () => {
    write_old_panel("ship/old.panel", "<aaaaaa> (bbbbbb)")
    expect run_command("kit kit.txt -o ship") == CommandResult { stdout: expected }
    expect_refusal(
      "draw ship/bar.on.panel --height 3 -o tall.png",
      "can't draw ship/bar.on.panel (minimum 3x2) at 8x3: {rigid}",
    )
  })
}

test "a save that fails stops the kit, and names its file" with scenarios {
  names = ["ok.normal.panel", "ok.hover.panel", "sizes.csv"]
  blocked = each(0..3)
  with_artwork(() => {
    write_file("out/{names[blocked]}/inside", "")
    expect run_command("kit kit.txt -o out")
      == CommandResult { exit_code: 1, stderr: "panels: \"out/{names[blocked]}\": it's a folder\n" }
    for at, name in names {
      expect (read_file_bytes("out/{name}") is not none) == (at < blocked)
    }
  })
}

test "whatever fails, each file is old or new, and a new sizes.csv has new panels" with scenarios {
  names = ["ok.normal.panel", "ok.hover.panel", "sizes.csv"]
  with_artwork(() => {
    expect run_command("kit kit.txt -o right").exit_code == 0
    for name in names { write_file("out/{name}", "old") }

    finished = simulate(() => run_command("kit kit.txt -o out")).exit_code == 0
    for name in names {
      expect saved("out/{name}") == saved("right/{name}")
        or (saved("out/{name}") == "old".bytes
          and read_file("out/sizes.csv") == "old"
          and not finished)
    }
  })
}

test "however a kit ends, the next one saves its files, and no others are left" with scenarios {
  with_artwork(() => {
    write_file("wide.txt", "{ok_list}border 3\n")
    expect run_command("kit wide.txt -o right").exit_code == 0
    _ = simulate(() => run_command("kit kit.txt -o out"))
    expect run_command("kit wide.txt -o out").exit_code == 0

    names = main_host().run_function(() => io.list_names("out"))
    expect names == ["ok.hover.panel", "ok.normal.panel", "sizes.csv"]
    for name in names { expect saved("out/{name}") == saved("right/{name}") }
  })
}

test "two runs of one kit can share a folder" with scenarios {
  with_artwork(() => check_concurrent("kit kit.txt -o out", "kit kit.txt -o out"))
}

test "two kits with different borders leave one kit's states, and not a mix" with scenarios {
  with_artwork(() => {
    write_file("wide.txt", "{ok_list}border 3\n")
    check_concurrent("kit kit.txt -o out", "kit wide.txt -o out")
  })
}

test "kits take turns by any name for their folder, whether or not it's there yet" with scenarios {
  (name, is_there) = each(("link", true), ("/here/out/../out/", true), ("./out/.", false))
  with_artwork(() => {
    write_file("wide.txt", "{ok_list}border 3\n")
    if is_there { write_file("out/notes", "mine") }
    main_host().run_function(() => file_details.make_symlink("out", "link"))
    check_concurrent("kit kit.txt -o out", "kit wide.txt -o {name}")
    expect run_command("kit wide.txt -o {name}").exit_code == 0
  })
}

test "a kit that reads from its own folder sees all of another's saves, or none" with scenarios {
  set_time_limit(120s)
  (list, name) = each(
    ("button again\nstate a out/ok.normal.panel\nstate b out/ok.hover.panel", "out"),
    ("button again\nstate a tick.old\nornament link/ok.hover.panel", "out"),
    ("button ok\nstate normal out/ok.hover.panel\nstate hover hover.old", "link"),
  )

  commands = ["kit kit.txt -o out", "kit again.txt -o {name}"]
  first = each(0, 1)
  with_artwork(() => {
    write_file("again.txt", list)
    for state in ["normal", "hover"] { write_old_panel("out/ok.{state}.panel", "aa bb") }
    main_host().run_function(() => file_details.make_symlink("out", "link"))
    check_concurrent(commands[first], commands[1 - first])
  })
}

test "a kit never overwrites its input, though another makes the folder meanwhile" with scenarios {
  with_artwork(() => {
    write_file("again.txt", "button ok\nstate hover out/ok.hover.panel\nborder 3")
    expect_refusal(
      "kit again.txt -o out",
      "line 2: \"./out/ok.hover.panel\": no such file or folder",
    )
    check_concurrent("kit again.txt -o out", "kit kit.txt -o out")
  })
}
