#!/bin/sh
# Runs each command with broken streams and too little memory. It exits with 0 or 3 only if it saved.
set -eu
. "$(dirname "$0")/helpers.sh"

cp "$(dirname "$0")/../samples/button.png" .
printf 'button ok\nstate on button.png\n' > kit.txt
printf 'button ok\nstate on big.png\n' > big.txt
mkdir right
"$PROGRAM" pack button.png -o right/panel > report
"$PROGRAM" kit kit.txt -o right/kit > report
"$PROGRAM" draw right/panel -o right/png
"$PROGRAM" draw right/panel --width 4096 --height 4096 -o big.png

# Takes the exit code, the file or folder that `out` should then be like, or else nothing, and a line
# for the shell.
expect_exit_and_out() {
  rm -rf out
  expect_exit "$1" eval "$3"
  if [ "$2" = nothing ]; then test ! -e out; else diff -r "right/$2" out; fi
}

panels() { "$PROGRAM" "$@"; }

for broken in '> /dev/full' '>&-' '< /dev/null'; do
  expect_exit_and_out 3 panel "panels pack button.png -o out 1$broken"
  expect_exit_and_out 3 kit "panels kit kit.txt -o out 1$broken"
  expect_exit_and_out 3 kit "panels kit kit.txt -o out 1$broken 2$broken"

  # Here the report goes to standard error.
  expect_exit_and_out 3 panel "panels pack button.png -o /dev/stdout > out 2$broken"

  # No report is lost in these.
  expect_exit_and_out 0 panel "panels pack button.png -o out > report 2$broken"
  expect_exit_and_out 0 png "panels draw right/panel -o out 1$broken"

  # Nothing is saved in these.
  expect_exit_and_out 1 nothing "panels pack missing.png -o out 1$broken 2$broken"
  expect_exit_and_out 1 nothing "panels kit missing.txt -o out 1$broken 2$broken"
  expect_exit_and_out 2 nothing "panels pack 1$broken 2$broken"
  expect_exit_and_out 101 nothing "panels --help 1$broken"
done

expect_exit_and_out 1 nothing 'panels pack button.png -o /dev/stdout > /dev/full'
expect_exit_and_out 1 nothing 'panels draw right/panel -o /dev/stdout > /dev/full'

# The C code's process crashes when it reaches this limit.
for command in 'pack big.png' 'kit big.txt'; do
  expect_exit_and_out 101 nothing "export STET_FOREIGN_MB=150; panels $command -o out > /dev/full"
done
