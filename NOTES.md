# Notes

## Open questions about the spec
- **Where does a cue that's tied to a beat go when the grid is replaced?** It could keep its number
  (bar 12, beat 3) or its place in the music. The old grid is wrong, so its numbers mean little, and
  the cue goes to the new beat that's nearest in time.
- **How close is "equally well"?** Taps by hand never tie exactly, so a near tie counts as a tie.
- **Must a loop of whole bars begin on a bar's first beat?** Here it needn't. One from beat 2 to
  beat 2 of a later bar keeps the dancers in step too.
- **What is the file's layout?** The spec gives none, so this program defines it, and reads no other.

## Rules that must always hold
1. Every beat is on a whole sample, later than the beat before it.
2. Every anchor is hit exactly.
3. A cue or a loop that I fixed to samples never moves.
4. A new grid loses none of my cues or loops, and a cue that's tied to a beat lands on the nearest one.
5. When my taps fit two starting beats equally well, I'm asked to mark one. It never guesses.
6. After a fit, I'm told of every loop that doesn't span whole bars.
7. My file is never left half changed, and a damaged one is never taken for a good one.
