#!/bin/sh
# Packs the longest sides that a panel can have, and a large square, and draws each back.
set -eu
. "$(dirname "$0")/helpers.sh"

"$PROGRAM" pack "$(dirname "$0")/../samples/button.png" -o button.panel > report

for size in 65535x40 96x65535 4096x4096; do
  "$PROGRAM" draw button.panel --width "${size%x*}" --height "${size#*x}" -o art.png
  "$PROGRAM" pack art.png -o art.panel > report
  grep -qF "original size $size" report
  "$PROGRAM" draw art.panel -o drawn.png
  cmp art.png drawn.png
  test "$(wc -c < art.panel)" -lt 10000
done

"$PROGRAM" draw button.panel --width 65536 -o art.png
expect_exit 1 "$PROGRAM" pack art.png -o art.panel
expect_text stderr 'from 1 to 65535 pixels'
