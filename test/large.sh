#!/bin/sh
# Runs the built program on a million taps, and on the longest track that a file can hold.
set -eu

# The pulse swings slowly between 7,000 and 9,000 samples.
awk 'BEGIN {
  for (beat = 0; beat < 1000000; beat++) {
    printf "%.0f\n", now
    now += (beat % 4 == 3 ? 3 : 2) * int(8000 + 1000 * sin(beat / 500))
  }
}' > taps

"$PROGRAM" new night.beats --length "$(tail -n 1 taps)"
"$PROGRAM" loop night.beats all --beats 1.1 200000.1
"$PROGRAM" fit night.beats taps --pattern 2+2+2+3 --tolerance 0 | grep -q 'fits 1000000 taps'
"$PROGRAM" beats night.beats | cut -f 2 | cmp - taps

"$PROGRAM" fit night.beats taps --pattern 2+2+2+3 > /dev/null
"$PROGRAM" beats night.beats | cut -f 2 | paste - taps > pairs
awk '$1 - $2 > 1103 || $2 - $1 > 1103 { print "over 25 ms from its tap:", $0; exit 1 }' pairs
"$PROGRAM" show night.beats > /dev/null

# Refitting the start of the night leaves the rest of a steady grid where it was.
"$PROGRAM" new steady.beats --length "$(tail -n 1 taps)" --bpm 130
"$PROGRAM" beats steady.beats | tail -n 800000 | cut -f 2 > kept
head -n 100 taps | "$PROGRAM" fit steady.beats - --pattern 2+2+2+3 --keep-after > /dev/null
"$PROGRAM" beats steady.beats | tail -n 800000 | cut -f 2 | cmp - kept

# After a million beats, the next dance comes in late by nearly a quarter of a beat.
end=$(tail -n 1 taps)
"$PROGRAM" new medley.beats --length "$((end + 100000))"
"$PROGRAM" fit medley.beats taps --pattern 2+2+2+3 --tolerance 0 > /dev/null
"$PROGRAM" loop medley.beats all --beats 1.1 250001.1
printf '%s *\n%s\n' "$((end + 33000))" "$((end + 49000))" > late
"$PROGRAM" fit medley.beats late --pattern 2+3 --keep-before | grep -q 'It was 250,000 bars'

# Resizing takes that loop back by a bar, to stop short of the late beat.
"$PROGRAM" fit medley.beats late --pattern 2+3 --keep-before --resize-loops > report
grep -q '^Resized loop "all" .* to 249,999 bars' report

"$PROGRAM" new longest.beats --length 281474976710655
"$PROGRAM" cue longest.beats far --beat 3000000000.1
"$PROGRAM" cue longest.beats end --at 281474976710655
"$PROGRAM" fit longest.beats taps --pattern 2+2+2+3 | grep -q 'far .* outside the taps'
"$PROGRAM" show longest.beats | grep -q 'end  *fixed  *281474976710655 '

# A loop of billions of bars is resized without counting them out.
"$PROGRAM" loop longest.beats most --beats 1.1 3000000000.2
"$PROGRAM" fit longest.beats taps --pattern 2+2+2+3 --resize-loops > report
grep -q '^Resized loop "most" .* to 2,999,999,999 bars' report

# A pause of a minute at each end of the taps doesn't slow the rest of that track.
awk '{ printf "%.0f\n", 44100000 + $1 + 2646000 * ((NR > 5) + (NR > 999995)) }' taps > paused
"$PROGRAM" fit longest.beats paused --pattern 2+2+2+3 --allow-strays > /dev/null
"$PROGRAM" show longest.beats | awk 'NF == 4 && $1 ~ /^[0-9]/ { print $4 }' > tempos
test "$(head -n 1 tempos) $(tail -n 1 tempos)" = "330.1 296.1"

# One tap in every 200 is missed, doubled or 200 ms late. Each is mended to within 25 ms.
awk 'NR % 600 == 100 { next }
  { printf "%.0f\n", $1 + 8820 * (NR % 600 == 300) }
  NR % 600 == 500 { printf "%.0f\n", $1 + 1500 }' taps > slips
"$PROGRAM" fit night.beats slips --pattern 2+2+2+3 --tolerance 0 --mend > report
grep -q 'fits 1000000 taps' report
test "$(grep -c '^Added' report) $(grep -c '^Dropped' report)" = "3334 3333"
"$PROGRAM" beats night.beats | cut -f 2 | paste - taps > pairs
awk '$1 - $2 > 1103 || $2 - $1 > 1103 { print "mended to over 25 ms from its beat:", $0; exit 1 }' pairs

# A tap that's missed early puts half of the later beats astray. Each is listed, and so is the dance
# that the fit erases.
sed 10d taps > missed
"$PROGRAM" fit medley.beats missed --pattern 2+2+2+3 --first-beat 1 --allow-strays > report
test "$(grep -c '^Left a stray' report) $(grep -c '^Erased the 2+3 dance' report)" = "499995 1"
