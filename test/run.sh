#!/bin/sh
# Tests the output and exit codes of the built program, $PROGRAM. It runs in an empty folder.
set -eu

# Runs a command, saves what it prints in the files out and err, and checks its exit code.
expect_exit() {
  expected_code=$1
  shift
  code=0
  "$@" > out 2> err || code=$?
  if [ "$code" != "$expected_code" ]; then
    echo "$*: expected exit code $expected_code, but got $code: $(cat err)"
    exit 1
  fi
}

expect_text() {
  grep -qF -- "$2" "$1" || { echo "expected '$2' in $1, but got: $(cat "$1")"; exit 1; }
}

from_london() { "$PROGRAM" "$@" --lat 51.5 --lon -0.1 --time 2027-01-01T00:00:00Z; }

printf 'Sirius 06h45m08.9s -16d42m58s -1.5\nCanopus 06h23m57.1s -52d41m44s -0.7\n' > stars
printf 'Post: Sirius, Canopus\n' > figures

expect_exit 0 from_london stars figures
expect_text out 'Sirius: 06h45m08.9s'
from_london stars figures -o chart.svg
cmp out chart.svg

expect_exit 1 from_london figures stars
expect_text err 'figures:1: expected a name'

ln -s stars link
expect_exit 2 from_london stars figures -o link
expect_text err 'would overwrite'

ln -s loop loop
expect_exit 3 from_london stars figures -o loop
expect_text err "couldn't write the chart"

expect_exit 2 from_london missing figures
expect_text err 'no such file or folder'

expect_exit 2 from_london stars figures --title "$(printf 'Caf\351')"
expect_text err '--title must be one line of UTF-8'

expect_exit 2 from_london stars figures --title "$(printf '%0130000d' 0)"
expect_text err '--title is too long'

expect_exit 0 "$PROGRAM" --help
expect_text out usage
