#!/bin/sh
# Tests the output and exit codes of the built program, $PROGRAM. It runs in an empty folder.
set -eu
. "$(dirname "$0")/helpers.sh"

cp "$(dirname "$0")"/../samples/*.png .

expect_exit 0 "$PROGRAM" pack button.png --ornament button-ornament.png -o button.panel
expect_text stdout 'original size 96x40'
expect_text stdout 'repeated every 6'
expect_text stdout 'stretched'

# Drawn and packed again, the panel comes out the same.
expect_exit 0 "$PROGRAM" draw button.panel -o drawn.png
expect_exit 0 "$PROGRAM" pack drawn.png --ornament button-ornament.png -o again.panel
cmp button.panel again.panel

ln -s button.png link.png
expect_exit 1 "$PROGRAM" pack button.png -o link.png
expect_text stderr 'would overwrite'

ln -s button.panel link.panel
expect_exit 1 "$PROGRAM" draw link.panel -o button.panel
expect_text stderr 'would overwrite'
cmp button.panel again.panel

expect_exit 1 "$PROGRAM" pack missing.png -o button.panel
expect_text stderr 'no such file or folder'

expect_exit 0 "$PROGRAM" --help
expect_text stdout usage

# A panel that goes to standard output has nothing else mixed into it.
expect_exit 0 "$PROGRAM" pack button.png --ornament button-ornament.png -o /dev/stdout
cmp stdout button.panel
expect_text stderr 'original size 96x40'
"$PROGRAM" pack button.png --ornament button-ornament.png -o /dev/fd/1 2> stderr | cmp - button.panel

# A kit's pictures may be anywhere, and its folder is made, or reached by a link.
mkdir lists
cat > lists/kit.txt <<END
button ok
  state normal ../link.png
  state hover $PWD/again.panel
  ornament ../button-ornament.png
END
expect_exit 0 "$PROGRAM" kit lists/kit.txt -o ship/v1
expect_text stdout 'ok: normal, hover'
expect_text ship/v1/sizes.csv 'ok.hover.panel,96,40,60,19,both'
cmp ship/v1/ok.normal.panel button.panel
ln -s ship/v1 latest
expect_exit 0 "$PROGRAM" kit lists/kit.txt -o latest

# An output that's a link to an input is refused, before anything is saved.
for link in 'ln' 'ln -s'; do
  for input in button.png button-ornament.png lists/kit.txt; do
    for output in ok.hover.panel sizes.csv; do
      mkdir linked
      $link "$PWD/$input" "linked/$output"
      expect_exit 1 "$PROGRAM" kit lists/kit.txt -o linked
      expect_text stderr 'would overwrite'
      test "$(ls -A linked)" = "$output"
      rm -r linked
    done
  done
done

# A picture may come through a pipe.
printf 'button ok\nstate normal /dev/stdin\n' > piped.txt
cat button.png | expect_exit 0 "$PROGRAM" kit piped.txt -o piped

# No other file is changed through a link.
echo mine > ship/v1/notes
ln -sf notes ship/v1/sizes.csv
expect_exit 1 "$PROGRAM" kit lists/kit.txt -o ship/v1
expect_text stderr sizes.csv
expect_text ship/v1/notes mine
