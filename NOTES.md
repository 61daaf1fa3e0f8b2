# Notes

## Rules that must always hold
1. Every beat is on a whole sample, later than the beat before it, and every anchor is hit exactly.
2. A new grid loses none of my cues or loops. One that I fixed to samples never moves, and a cue
   that's tied to a beat lands on the nearest one.
3. When my taps fit two starting beats equally well, I'm asked to mark one. It never guesses.
4. After a fit, I'm told of every loop that doesn't span whole bars, including one that plays a
   dance's last beat that isn't full.
5. My file is never left half changed, and a damaged one is never taken for a good one.
6. I'm told of every stray that's let through. It never counts toward the tempo beyond my taps, unless
   all of the beats at that end are strays.
7. From my first tap to my last, every beat is for a tap that I made, or one that I'm told was added.
   I'm told of every tap that's dropped, and that's never my first, my last or a marked one.
8. Taps that fit without a flaw give the same map with or without `--mend`.
9. `--resize-loops` changes no beat, no cue, and no loop that already spans whole bars on the new
   grid. Every loop that I'm told was resized spans whole bars, and starts where it would without it.
10. Apart from the one beat next to an end tap, a keep option drops only beats that fall inside what
    becomes a full beat.
11. I'm told of every dance that's erased, unless it's in 1+1+1+1 or the pattern being fitted.

## Other rules

### Starts and strays
- A start is scored by how much the pulse changes from beat to beat, squared and added up. Another
  start ties with the best if it scores no more than twice as much, plus one slip of 5%. With
  `--allow-strays`, a change of over a third counts as a third, so a pause's length picks no start.
- A stray is judged by the median pulse of the seven beats around it, and both its length and the
  pattern's shortest beat are taken at that pulse. With fewer than seven beats, the median is of them
  all, and of two in the middle it's the slower. So with only three taps and a pause, the other beat
  is the stray, and the pause sets the tempo.
- A mark doesn't excuse a flaw. Unless the mark is called wrong, the refusal mentions `--mend`, and
  names the line of the first stray from the start that holds out longest. That may be too late by a
  bar or so. If no start has a stray, it's where the start that stays even for longest stops being so.

### Mending
- Nothing is mended if any start leaves my taps no flaw, even a start that a mark rules out.
- `--mend --allow-strays` treats a few uneven taps as `--mend` alone does.
- For the usual pulse at a tap, each tap in range is timed to the one a bar's worth later, if that's
  in range too. The median, or the longer of two middle ones, is divided by the pattern's pulses, and
  isn't rounded.
- A reading gives my first tap a step, and follows the pattern to my last. The stretch from one kept
  tap to the next is due to last its beats' pulses, at its first tap's usual pulse. It's off if it
  misses that by more than a mended stretch may.
- The best reading has the fewest mends plus off stretches, then the fewest off stretches, then the
  fewest dropped taps, then the least sum of the squares of its stretches' misses, in samples.
- Marks that no reading obeys are refused first, then too many mends, and then best readings that
  differ. The line to correct is the first where they do. Two readings that drop different lines
  differ, even if they add them back on the same samples.
- Added taps share their stretch by pulses, each rounded down to a sample. One that lands on the tap
  before it is refused, as one out of order would be.
- An added tap is blamed as the next kept line. It's never suggested for a mark: a tap whole bars
  later is. A request for a mark adds that a marked tap is never dropped.
- Mends are reported in order of time, and the dropped tap comes first if two are at the same time.

### Beats and medleys
- A beat between two anchors is rounded down to a whole sample. A clock time is rounded to the nearest.
- Bar 1 is the first whole bar, and a pickup is bar 0. A change of pattern begins a new bar, and so
  does a refitted stretch that's out of step with the beats before it.
- A stretch that's refitted in the same pattern, and in step, stays part of its dance, so the beat
  where they meet isn't a dance's last. Two dances become one in the same way when the old beats
  between them are dropped.
- Old beats that are left over are only dropped next to my taps, so those beyond kept beats that my
  taps join in step stay. They're dropped before my taps first, and then after them.
- Where a keep option cuts between two anchors, it adds anchors to hold the kept beats still, perhaps
  one every few bars.

### Cues and loops
- Within one dance, a loop of whole bars needn't begin on a bar's first beat. It may run from beat 2
  to beat 2 of a later bar.
- A fixed loop spans whole bars only if both its ends are exactly on beats. A loop across a change of
  pattern has to run from bar line to bar line, with no bar cut short. The beat at a loop's end isn't
  played, so a loop that ends on the next dance's first beat doesn't cross the change.
- A tied cue, or either end of a tied loop, goes to the earlier of two new beats that are as near.
- A resized loop's new end is after its start. The bar's worth that it may move by is counted on the
  new grid, on through a change of dance, whatever the beats' lengths.
- A resized loop's line stands where its warning would. Its row in the table, and whether that says
  "outside the taps", go by where it ends up.
- Cues and loops share one set of names, compared byte for byte. A name that's taken is refused.

### Files
- `new` never overwrites a file.
- A file holds sample numbers below 2^48, rates below 2^32 and beats of 1 to 255 pulses. Each pulse
  needs at least one sample. A cue, a beat or a loop's end may be at the very end of the track.
