// How each command reads its inputs.
import file_details
import server/scenarios { main_host, run_command, write_file }
import ./machine { expect_refusal, saved, with_artwork, write_old_panel }
import ./old_writer { old_panel }
import ./png_chunks { Chunk, chunk, png_of, row_stream }
import ./png_file

test "pack takes panels as artwork and as ornament, whatever their names" with scenarios {
  with_artwork(() => {
    for name in ["art.png", "marks.png"] {
      write_file("old-{name}", old_panel(png_file.decode(saved(name)), 1))
    }

    from_pngs = run_command("pack art.png --ornament marks.png -o out")
    expect run_command("pack old-art.png --ornament old-marks.png -o again") == from_pngs
    expect saved("again") == saved("out")
  })
}

test "a PNG whose checksum is wrong or cut short is refused, in any later chunks" with scenarios {
  var damaged = row_stream([0xff, 0, 0])
  end = damaged.size - 4
  damaged.swap(end - 3, end - 1)  // The red pixel turns blue.
  (pixel, half) = (chunk("IDAT", damaged[..end]), chunk("IDAT", damaged[end..end + 2]))
  (chunks, reason): (List<Chunk>, Text) = each(
    ([chunk("IDAT", damaged)], "IDAT: incorrect data check"),
    ([pixel, half, chunk("IDAT", damaged[end + 2..])], "IDAT: incorrect data check"),
    ([pixel, half], "Not enough image data"),
    (damaged.map(byte => chunk("IDAT", [byte])), "IDAT: incorrect data check"),
  )

  with_artwork("button a\nstate on bad.png", () => {
    write_file("bad.png", png_of(:rgb, 1, chunks))
    write_old_panel("dot.old", "a")
    expect_refusal("pack bad.png -o out", "bad.png: {reason}")
    expect_refusal("pack dot.old --ornament bad.png -o out", "bad.png: {reason}")
    expect_refusal("kit kit.txt -o out", "line 2: can't read bad.png: {reason}")
    write_file("kit.txt", "button a\nstate on dot.old\nornament bad.png")
    expect_refusal("kit kit.txt -o out", "line 3: can't read bad.png: {reason}")
  })
}

test "an input's path is blamed before the output's, and that before its contents" with scenarios {
  command = each("pack", "draw")
  invalid = "the path or the operation is invalid"
  with_artwork(() => {
    main_host().run_function(() => {
      file_details.make_symlink("in", "in")
      file_details.make_symlink("out", "out")
    })

    expect_refusal("{command} x -o out", "\"x\": no such file or folder")
    expect_refusal("{command} in -o out", "\"in\": {invalid}")
    expect_refusal("{command} notes -o out", "\"out\": {invalid}")
  })
}
