#!/bin/sh
# Packs the longest sides with as many ranges as they can hold, and a large square with one each way.
set -eu
. "$(dirname "$0")/helpers.sh"

# A plain panel of one pixel, which stretches both ways.
printf 'PANL\0\1\1\0\1\0\1\0\1\1\0\1\0\1aaaa' > plain.panel

# Prints a range for each pair of lines, from the last pair to the first.
pairs() {
  seq 65532 -2 0 | awk -v axis="$1" '{ print "stretch " axis " " $1 "-" $1 + 1 }'
}

for size in 65535x40 40x65535 4096x4096; do
  "$PROGRAM" draw plain.panel --width "${size%x*}" --height "${size#*x}" -o "$size.png"
  printf 'button %s\nstate on %s.png\nstate off %s.png\n' "$size" "$size" "$size"
  case $size in
    65535x40) pairs columns ;;
    40x65535) pairs rows ;;
    4096x4096) printf 'stretch columns 1-4094\nstretch rows 0-4095\n' ;;
  esac
done > kit.txt

"$PROGRAM" kit kit.txt -o ship > report
grep -qx '65535x40.off.panel,65535,40,32768,1,both' ship/sizes.csv
grep -qx '40x65535.off.panel,40,65535,1,32768,both' ship/sizes.csv
grep -qx '4096x4096.off.panel,4096,4096,3,1,both' ship/sizes.csv
test "$(grep -c stretched report)" = $((2 * (32767 + 1) + 2))
for size in 65535x40 40x65535 4096x4096; do
  "$PROGRAM" draw "ship/$size.off.panel" -o drawn.png
  cmp "$size.png" drawn.png
done

{ printf 'button wide\nstate on 65535x40.png\n'; pairs columns; pairs columns; } > twice.txt
expect_exit 1 "$PROGRAM" kit twice.txt -o refused
expect_text stderr 'line 32770: the range overlaps'
test ! -e refused
