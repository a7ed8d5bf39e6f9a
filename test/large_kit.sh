#!/bin/sh
# Packs a kit whose states have the longest side or make a large square, and one of many buttons.
set -eu

"$PROGRAM" pack "$(dirname "$0")/../samples/button.png" -o button.panel > report

for size in 65535x40 96x65535 4096x4096; do
  "$PROGRAM" draw button.panel --width "${size%x*}" --height "${size#*x}" -o "$size.png"
  printf 'button %s\nstate on %s.png\nstate off %s.png\n' "$size" "$size" "$size" >> large.txt
done

"$PROGRAM" kit large.txt -o large > report
for size in 65535x40 96x65535 4096x4096; do
  "$PROGRAM" draw "large/$size.off.panel" -o drawn.png
  cmp "$size.png" drawn.png
done

for number in $(seq 500); do
  printf 'button b%s\nstate on button.panel\nstate off button.panel\n' "$number"
done > many.txt

"$PROGRAM" kit many.txt -o many > report
test "$(wc -l < many/sizes.csv)" = 1001
cmp many/b500.off.panel button.panel
