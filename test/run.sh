#!/bin/sh
# Tests the output and exit codes of the built program, $PROGRAM. It runs in an empty folder.
set -eu

# Runs a command, saves what it prints in the files out and err, and checks its exit code.
expect_exit() {
  expected_code=$1
  shift
  code=0
  "$@" > out 2> err || code=$?
  if [ "$code" != "$expected_code" ]; then
    echo "$*: expected exit code $expected_code, but got $code: $(cat err)"
    exit 1
  fi
}

expect_text() {
  grep -qF -- "$2" "$1" || { echo "expected '$2' in $1, but got: $(cat "$1")"; exit 1; }
}

# The example in README.md.
taps=$(dirname "$0")/../examples/karsilama.taps
expect_exit 0 "$PROGRAM" new dance.beats --length 0:34 --bpm 128
expect_exit 0 "$PROGRAM" cue dance.beats "Gelin çıkışı" --beat 5.1
expect_exit 0 "$PROGRAM" cue dance.beats speech --at 0:20
expect_exit 0 "$PROGRAM" loop dance.beats circle --beats 9.1 15.1
expect_exit 0 "$PROGRAM" fit dance.beats "$taps" --pattern 2+2+2+3
cat > expected <<'END'
2+2+2+3 fits 72 taps. The first is beat 1.3, and the grid has 11 anchors.

kind  name          was       now       moved
cue   Gelin çıkışı  5.1       5.1       +285 ms
loop  circle        9.1-15.1  9.1-15.4  -91 ms, -169 ms

Loop "circle" (0:14.909-0:26.081) no longer spans whole bars. It was 6 bars.
END
diff expected out

expect_exit 0 "$PROGRAM" fit dance.beats "$taps" --pattern 2+2+2+3 --resize-loops
cat > expected <<'END'
2+2+2+3 fits 72 taps. The first is beat 1.3, and the grid has 11 anchors.

kind  name    was       now       moved
loop  circle  9.1-15.4  9.1-16.1  +0 ms, +537 ms

Resized loop "circle" (0:14.909-0:26.618) to 7 bars.
END
diff expected out

expect_exit 0 "$PROGRAM" show dance.beats
expect_text out 'pattern 2+2+2+3'
expect_text out 'speech        fixed     882000 '

# Two bars taken as one can start on either, so it asks, and leaves the file alone.
cp dance.beats before
expect_exit 3 "$PROGRAM" fit dance.beats - --pattern 2+2+2+3+2+2+2+3 < "$taps"
expect_text err 'Mark a first beat, perhaps on line 4 or 8'
cmp before dance.beats
expect_exit 0 "$PROGRAM" fit dance.beats "$taps" --pattern 2+2+2+3+2+2+2+3 --first-beat 8

expect_exit 2 "$PROGRAM" show missing
expect_text err 'no such file or folder'

expect_exit 0 "$PROGRAM" --help
expect_text out usage
