#!/bin/sh
# Runs kits at once into one folder, by several names, and kills one while it's saving.
set -eu

"$PROGRAM" pack "$(dirname "$0")/../samples/button.png" -o button.panel > report
for border in 2 12 14; do
  {
    printf 'button ok\nborder %s\n' "$border"
    seq -f 'state s%g button.panel' 40
  } > "$border.txt"
  "$PROGRAM" kit "$border.txt" -o "alone$border" > report
done

is_like() { diff -r ship "alone$1" > differences; }

ln -s ship link
for _ in $(seq 10); do
  rm -rf ship
  mkdir ship
  "$PROGRAM" kit 2.txt -o ship > report & first=$!
  "$PROGRAM" kit 12.txt -o link > report & second=$!
  "$PROGRAM" kit 14.txt -o "$PWD/ship/." > report
  wait "$first"
  wait "$second"
  is_like 2 || is_like 12 || is_like 14
done

for _ in $(seq 5); do
  rm -rf ship
  "$PROGRAM" kit 2.txt -o ship > report & killed=$!
  timeout 60 sh -c 'until test -e ship/ok.s1.panel; do :; done'
  kill -9 "$killed" || true  # It may have finished already.
  wait "$killed" || true
  timeout 60 "$PROGRAM" kit 12.txt -o ship > report
  is_like 12
done

# A kit's turn is over before it prints. This report is more than a pipe holds, so it has to wait.
seq 400 | awk '{ print "button b" $1 "\nstate on button.panel" }' > many.txt
"$PROGRAM" kit many.txt -o ship | {
  read -r _
  timeout 60 "$PROGRAM" kit 12.txt -o ship > report
  test "$(wc -c)" -gt 65536
}
