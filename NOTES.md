# Notes

## Open questions
None.

## Rules that must always hold
A panel is one that `pack` saves, or one state's in a kit.

1. Drawn at its original size, my panel matches my artwork pixel for pixel.
2. A band stretches only if its rows or columns are identical, and repeats only if it's whole copies of one motif.
3. A pixel that I marked as ornament, in any of its button's layers, is in a fixed band, both across and down.
4. The minimum size that I'm told is the smallest at which the old module draws my panel.
5. No panel is saved until the old module has drawn it correctly.
6. A command never overwrites its own input, or leaves half a file.
7. Drawn at any one size, my button's states line up: each takes every pixel from the same place in its own artwork.
8. A refused kit changes nothing on disk.
9. The panel format and the old module's drawing never change, since my customers have them.
10. On an axis where I give ranges, nothing outside them ever grows or shrinks.
11. Of overlapping runs that may become bands, the one that saves the most wins. A run saves the lines of its whole copies, less one copy. A tie goes to the shorter motif, then to the earlier run. A winner takes its leftover part too, and a run that has lost lines competes with what it has left.
12. Kits that are saved at once leave the folder as if they had run one after another.
13. Exit code 0 or 3 means that every file was saved.

## Other rules

### Which runs may become bands, on an axis that has no range
- Two lines are identical only if all four channels of their pixels are, in every state. So transparent pixels with different hidden colors differ.
- A band needs at least two identical lines, or two whole copies of a motif. A part of a motif that's left over is fixed.
- A band is left fixed if it's less than half as long as the axis's best band, which is the first winner's.
- With no border, a run is left fixed if all that it has left lies in the outer quarter at either end of its axis, counting any leftover part of its motif. Any border, even 0, turns that guess off on both axes.

### Pictures
- A file that begins with `PANL` is read as a panel, whatever its name, and its own bands are ignored.
- A malformed PNG is refused if that leaves any pixel's color or transparency in doubt, even if a viewer shows it. That includes compressed data that's cut short or fails its checksum, however it's split into chunks.
- A PNG's gamma and color profile are neither applied nor kept, and an animated one gives only its still picture.

### The command line
- `--out` replaces an existing file without asking, unless that file is an input.
- An option that's given twice is refused.
- If `pack`'s `--out` is the same file as standard output, the report goes to standard error, and the exit code is 3 if it can't be printed there.

### Kits
- A kit's list is UTF-8, apart from its comments, and may begin with a byte-order mark. `#` begins a comment only at the start of a line.
- A kit's refusal names the button's line if it has no state, a picture's line if that's unreadable, has the wrong size or would be overwritten, and a state's line if its check fails.
- A range's numbers are digits alone, with no sign, and no blank beside the `-`.
- Of a button's wrong ranges, a refusal names the first that's malformed, or else the first that runs past the artwork, reaches into the border or overlaps an earlier one, or else the first whose lines differ or hold ornament.
- A kit waits for its turn with no time limit, and waiting kits go in no set order. Its turn begins before it reads its pictures if any is in or below its folder, and otherwise once they're packed. It ends before the report is printed.
- A kit has to be allowed to read its folder, to lock it. `pack` and `draw` each save one whole file, and don't wait.
