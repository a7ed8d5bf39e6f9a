# Notes

## Open questions
- **Should a kit's save replace a symbolic link?** If an output's name in FOLDER is a link, its save fails, since following the link would change a file that should be left alone. FOLDER itself may be a link.
- **Should a failed save undo the earlier ones?** It doesn't, so FOLDER can then hold a button's new `normal` beside its old `hover`, and the old sizes.csv, until the kit is packed again.

## Rules that must always hold
1. Drawn at its original size, my panel matches my artwork pixel for pixel.
2. A band stretches only if its rows or columns are identical, and repeats only if it's whole copies of one motif.
3. A pixel that I marked as ornament is in a fixed band, both across and down.
4. The minimum size that I'm told is the smallest at which the old module draws my panel.
5. No panel is saved until the old module has drawn it correctly.
6. A run never overwrites its own input, or leaves half a file.
7. Drawn at any one size, my button's states line up: each takes every pixel from the same place in its own artwork.
8. Rules 1 to 6 hold for each state's panel in a kit, with the marks of all its button's layers.
9. A refused kit changes nothing on disk.
10. The panel format and the old module's drawing never change, since my customers have them.

## Other rules
- Pixels are identical only if all four channels are, so transparent pixels with different hidden colors differ.
- A button's states share one set of bands. Two lines are identical only if they are in every state, and then the rules below choose the bands. A lone state gives the same bytes as `pack`.
- A band needs at least two identical lines, or two whole copies of a motif. A part of a motif that's left over is fixed.
- Where runs overlap, the one that saves the most lines wins, then the shorter motif, then the earlier run. The other keeps what's left of it.
- A band is left fixed if it's less than half as long as the axis's best band.
- With no border, a band that lies wholly in the outer quarter of its axis is left fixed. Any border, even 0, turns that guess off on both axes.
- A file that begins with `PANL` is read as a panel, whatever its name, and means its drawing at its original size. Its own bands are ignored.
- A malformed PNG is refused if that leaves any pixel's color or transparency in doubt, even if a viewer shows it.
- A PNG's gamma and color profile are neither applied nor kept, and an animated one gives only its still picture.
- `--out` replaces an existing file without asking, unless that file is an input.
- An option that's given twice is refused.
- If `pack`'s `--out` is the same file as standard output, the report goes to standard error.
- A kit's list is UTF-8, apart from its comments, and may begin with a byte-order mark. `#` begins a comment only at the start of a line.
- A kit's refusal names the button's line if it has no state, a picture's line if that's unreadable, has the wrong size or would be overwritten, and a state's line if its check fails.
- A kit's report is printed only after every file has been saved.
