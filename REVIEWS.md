# Reviews

## 2027-01-08, of a8e59f1

One bug was found. Artwork is sketched below as one letter for each column.

### Bug: a run that saves fewer lines wins, and a pause icon is tiled

The input is a 44-wide button with a two-bar icon in the middle, and no ornament layer:

    #..............XXXX......XXXX..............#

    python3 -c "import sys; s = b'#' + b'.'*14 + b'XXXX......XXXX' + b'.'*14 + b'#'
    sys.stdout.buffer.write(b'PANL\0\1\0\0\54\0\54\0\1\0\0\1\0\1' + b''.join(bytes([c, c, c, 255]) for c in s))" > pause.art
    tmp/main pack pause.art -o pause.panel
    tmp/main draw pause.panel --width 80 -o pause.png

**The right answer** is that columns 1-14 and 29-42 are stretched, the icon is fixed, and the minimum width is 18. NOTES.md says that where runs overlap "the one that saves the most lines wins", and that a leftover part of a motif is fixed. Each plain side saves 13 columns. The bars' motif overlaps both sides, and has two whole copies of 10, so it saves only 10.

**The program** exits with 0, and saves `9-28 repeated every 10` with everything else fixed, and a minimum width of 34. Drawn 80 wide, the icon has five bars, off centre:

    #..............XXXX......XXXX......XXXX......XXXX......XXXX....................#

A PNG, `--border 1` and `kit` give the same bands. With 17 plain columns on each side, the answer is right. A small case is `bbbbbbbbcbbbbbcbbbb`, where a repeat that saves 6 beats a stretch that saves 7.

### For the owner to decide

These are known gaps or documented choices. Each was tried, and each could hurt.

- **Without a border, an outline can grow.** `#...............#...............#` gets `0-31 repeated every 16`, which holds the left edge. Drawn 40 wide, it has a second divider. `--border 1` avoids that. Should the outermost lines stay fixed by default?
- **A state that's taken off the list stays in the folder, with its old bands.** If the button's border changes too, that file no longer lines up with the others. sizes.csv leaves it out, but nothing warns of it. Should `kit` name the panels in its folder that it didn't save?
- **An input that's moved to the output's name during a run is overwritten,** as README.md says. That was seen in a ten-second `pack`, and it takes another program to do it.

A failed save also leaves new panels beside old ones and the old sizes.csv, with exit code 1. The owner has settled that already.

### What else was tried, with no bug

- 700 generated PNGs, of every color type and depth up to 8 bits, with and without interlacing, transparency and odd chunks. Each panel gave back every pixel, through a separate reader.
- 1,500 generated kits with states, layers, borders and ranges, against a separate model: the bands, pixels, report, sizes.csv and refused line, and `draw` for a sample. Only the bug above differs from NOTES.md, on 26 axes.
- Lists with CRLF, tabs, odd paths and huge numbers. Outputs that are inputs, or that are reached through links or `..`. Pipes from `pack` to `draw` and back, and a full disk.
- Three kits at once in one folder, and kits that were killed while saving. No panel was left half written.
- 4096x4096 (up to 3 s and 36 bytes a pixel), 12000x12000 (18 s), 2,000 buttons (18 s) and 2,000 states (7 s). A side of 65,535 random two-color lines took 10 s, or 15 s with scattered ornament, where README.md says up to 7. That was `stet build`'s program, and a release wasn't timed.
