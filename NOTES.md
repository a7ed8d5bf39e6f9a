# Notes

## Open questions
- **What does artwork arrive as?** SPEC.md says only "grids of colored pixels". We take PNG files.
- **How does a designer mark ornament?** We take a second PNG of the same size, such as the exported ornament layer. Every pixel in it that isn't fully transparent is a mark, whatever its color. We take one layer, and refuse a second. Should several be combined?
- **What is a corner?** SPEC.md doesn't say, and a thick outline has identical columns too. We guess from where a strip lies, unless the designer gives `--border`. Should `--border` be required? The guess goes wrong, with no warning, in these rows of pixels:
  - In `###aa###` the outline stretches, and in `......[aaaaaa]......` the clear margins do, since they reach past the outer quarter.
  - In `##aaaaaa##aaaaaa##` the divider looks like the outline, so the left edge is part of a repeated band. One pixel wider, it's drawn as `##aaaaaa##aaaaaa###`.
- **Should a motif win over stretching?** It does if it saves more lines, so the three cells of `[aaaaaaa|aaaaaaa|aaaaaaa]` don't widen equally. The panel gains cells, and one has the wrong width. Marking the dividers as ornament makes the cells stretch.
- **Should hidden colors count?** They do, so a clear margin with stray colors under it can leave a panel unable to grow. Clearing them would cure that, but the panel would no longer hold the artwork's exact values.
- **Are there panel files in use already?** SPEC.md gives no layout, so legacy/panel.h defines one. It holds up to 65,535 pixels a side.

## Rules that must always hold
1. Drawn at its original size, my panel matches my artwork pixel for pixel.
2. A band stretches only if its rows or columns are identical, and repeats only if it's whole copies of one motif.
3. A pixel that I marked as ornament is in a fixed band, both across and down.
4. The minimum size that I'm told is the smallest at which the old module draws my panel.
5. No panel is saved until the old module has drawn it correctly.
6. A run never overwrites its own input, or leaves half a file.

## Other rules
- Pixels are identical only if all four channels are, so transparent pixels with different hidden colors differ.
- A band needs at least two identical lines, or two whole copies of a motif. A part of a motif that's left over is fixed.
- Where runs overlap, the one that saves the most lines wins, then the shorter motif, then the earlier run. The other keeps what's left of it.
- A band is left fixed if it's less than half as long as the axis's best band.
- With no `--border`, a band that lies wholly in the outer quarter of its axis is left fixed.
- A malformed PNG is refused if that leaves any pixel's color or transparency in doubt, even if a viewer shows it.
- A PNG's gamma and color profile are neither applied nor kept, and an animated one gives only its still picture.
- `--out` replaces an existing file without asking, unless that file is an input.
- An option that's given twice is refused.
- If `pack`'s `--out` is the same file as standard output, the report goes to standard error.
