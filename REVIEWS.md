# Reviews

## 2027-01-08, of a8e59f1

One bug was found. Artwork is sketched below as one letter for each column.

### Bug: a run that saves fewer lines wins, and a pause icon is tiled

The input is a 44-wide button with a two-bar icon in the middle, and no ornament layer:

    #..............XXXX......XXXX..............#

    python3 -c "import sys; s = b'#' + b'.'*14 + b'XXXX......XXXX' + b'.'*14 + b'#'
    sys.stdout.buffer.write(b'PANL\0\1\0\0\54\0\54\0\1\0\0\1\0\1' + b''.join(bytes([c, c, c, 255]) for c in s))" > pause.art
    tmp/main pack pause.art -o pause.panel
    tmp/main draw pause.panel --width 80 -o pause.png

**The right answer** is that columns 1-14 and 29-42 are stretched, the icon is fixed, and the minimum width is 18. NOTES.md says that where runs overlap "the one that saves the most lines wins", and that a leftover part of a motif is fixed. Each plain side saves 13 columns. The bars' motif overlaps both sides, and has two whole copies of 10, so it saves only 10.

**The program** exits with 0, and saves `9-28 repeated every 10` with everything else fixed, and a minimum width of 34. Drawn 80 wide, the icon has five bars, off centre:

    #..............XXXX......XXXX......XXXX......XXXX......XXXX....................#

A PNG, `--border 1` and `kit` give the same bands. With 17 plain columns on each side, the answer is right. A small case is `bbbbbbbbcbbbbbcbbbb`, where a repeat that saves 6 beats a stretch that saves 7.

### For the owner to decide

These are known gaps or documented choices. Each was tried, and each could hurt.

- **Without a border, an outline can grow.** `#...............#...............#` gets `0-31 repeated every 16`, which holds the left edge. Drawn 40 wide, it has a second divider. `--border 1` avoids that. Should the outermost lines stay fixed by default?
- **A state that's taken off the list stays in the folder, with its old bands.** If the button's border changes too, that file no longer lines up with the others. sizes.csv leaves it out, but nothing warns of it. Should `kit` name the panels in its folder that it didn't save?
- **An input that's moved to the output's name during a run is overwritten,** as README.md says. That was seen in a ten-second `pack`, and it takes another program to do it.

A failed save also leaves new panels beside old ones and the old sizes.csv, with exit code 1. The owner has settled that already.

### What else was tried, with no bug

- 700 generated PNGs, of every color type and depth up to 8 bits, with and without interlacing, transparency and odd chunks. Each panel gave back every pixel, through a separate reader.
- 1,500 generated kits with states, layers, borders and ranges, against a separate model: the bands, pixels, report, sizes.csv and refused line, and `draw` for a sample. Only the bug above differs from NOTES.md, on 26 axes.
- Lists with CRLF, tabs, odd paths and huge numbers. Outputs that are inputs, or that are reached through links or `..`. Pipes from `pack` to `draw` and back, and a full disk.
- Three kits at once in one folder, and kits that were killed while saving. No panel was left half written.
- 4096x4096 (up to 3 s and 36 bytes a pixel), 12000x12000 (18 s), 2,000 buttons (18 s) and 2,000 states (7 s). A side of 65,535 random two-color lines took 10 s, or 15 s with scattered ornament, where README.md says up to 7. That was `stet build`'s program, and a release wasn't timed.

## 2027-01-08, of 55b992f

This review looked where the one above didn't, and found two more bugs. The code hasn't changed, so the bug above is still there. Both new ones were seen in `stet build`'s program and in a release.

### Bug: a crash that saves nothing exits with 101, which means "saved"

The input is large artwork, when there's too little memory for the C code's process. `STET_FOREIGN_MB` is the runtime's limit on that memory.

    tmp/main pack samples/button.png -o button.panel
    tmp/main draw button.panel --width 4096 --height 4096 -o big.png
    STET_FOREIGN_MB=150 tmp/main pack big.png -o big.panel; echo $?; ls big.panel

**The right answer** is a message and exit code 1, or at least any failing code but 101. README.md gives 101 one meaning: "the panels were saved but the report couldn't be printed". A script that trusts it would ship the old panels, or none.

**The program** panics with "A call of foreign code failed", and exits with 101. Nothing is saved, and an older file at `--out` stays. The same happened to `pack` under `ulimit -d 200000`, and to `kit` when its C process was killed, as the system may do when memory runs out. It needs no setting, either: on a 24 GiB machine, `draw` and `pack` both did it at 41000x41000, which is an allowed size, after using 13 GB. With other limits, `pack` exits with 1, or with 102, which README.md doesn't list.

### Bug: a PNG with damaged pixels is packed, if its checksum is split over later chunks

The input is one red pixel, changed to blue after its compressed data's checksum was worked out. The chunks' own CRCs are right, and the checksum is in two more IDAT chunks. A split like that is legal, but rare.

    python3 -c "import sys, zlib
    def c(t, b): return len(b).to_bytes(4, 'big') + t + b + zlib.crc32(t + b).to_bytes(4, 'big')
    z = zlib.compress(b'\0\377\0\0', 0).replace(b'\0\377\0\0', b'\0\0\0\377')
    sys.stdout.buffer.write(b'\x89PNG\r\n\x1a\n' + c(b'IHDR', b'\0\0\0\1\0\0\0\1\10\2\0\0\0')
      + b''.join(c(b'IDAT', p) for p in (z[:-4], z[-4:-2], z[-2:])) + c(b'IEND', b''))" > bad.png
    tmp/main pack bad.png -o bad.panel; echo $?; tail -c 4 bad.panel | od -An -tx1

**The right answer** is a refusal, with exit code 1. NOTES.md says that a malformed PNG is refused "if that leaves any pixel's color or transparency in doubt". The same data in one chunk, or in two, is refused with "incorrect data check".

**The program** exits with 0, and saves the blue pixel, `00 00 ff ff`, with no warning. `kit` accepts the file too. So does `pack` if the last chunk is left out, so that the data is cut short, or if a damaged 40x40 picture has one byte in each chunk.

### For the owner to decide

Each was tried, and each could hurt. None breaks a rule as it's written.

- **Two runs of `kit` in one folder can leave states that don't line up, though both exit with 0.** That happened in 17 of 60 tries, with lists that differed only in their border, as when a list is edited and run again too soon. README.md warns only of a failed save. Should the second run wait, or be refused?
- **Symmetric artwork can grow on one side alone.** `#..==..==..abcdefg*gfedcba..==..==..#` gets only `26-33 repeated every 4`, so its gem leaves the middle. A motif's leftover is always at the right, which puts just the left band in the outer quarter. It happened to 21 of 240 such buttons. Should both sides be treated alike?
- **Packing a panel again forgets its ornament.** The sample's panel keeps columns 32-59 fixed. Packed again with no layer, its gem has `39-56 repeated every 6`. Should `pack` warn when it frees lines that a panel had fixed?
- **`--out` replaces other artwork without asking.** `pack button.png -o hover.png` turns hover.png into a panel. Should `pack` refuse to replace a PNG?
- **A second list that's saved in the same folder replaces the first one's sizes.csv,** while the first one's panels stay.
- **A PNG's gamma is dropped with no warning.** A gray of 128 at a gamma of 1.0 is saved as 128, so it will look darker than in a viewer that applies gamma.
- **A PNG with more rows than its header says is cropped with no warning.** The tests allow extra data on purpose.

### What else was tried, with no bug

- About 45 odd PNGs: 1,500 animation frames, 6,000 text chunks, editors' private chunks, empty and flushed IDAT chunks, small windows, padding bits, and two files joined.
- Closed and full output streams, and reports sent onto an output. An input reached as /dev/stdin or /dev/fd/3 isn't overwritten. `-o >(command)` is refused with exit code 1. `-o /dev/stdout 2>&1` puts the report on the panel's end, and `draw` refuses the result.
- Folder names that aren't UTF-8, or that hold a newline, a backslash or braces. Lists in UTF-16, with bare CRs, or with a NUL. An empty environment, and the program reached by a link. An interrupted kit left no folder and no process.
- Pictures of over 2 GiB: 23200x23200 was drawn in 45 s and packed in 34 s, at 16 bytes a pixel. The worst 4096x4096 took 39 bytes a pixel, with a layer. Memory didn't grow from 10 buttons to 200.
- Sides of 65,535 that are plain, periodic or full of nested repeats took 2 to 3 s. Random two-color lines took 9 s in a release too, where README.md says up to 7.
