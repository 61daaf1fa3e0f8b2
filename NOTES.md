# Notes

## Rules that must always hold
1. Every beat is on a whole sample, later than the beat before it.
2. Every anchor is hit exactly.
3. A cue or a loop that I fixed to samples never moves.
4. A new grid loses none of my cues or loops, and a cue that's tied to a beat lands on the nearest one.
5. When my taps fit two starting beats equally well, I'm asked to mark one. It never guesses.
6. After a fit, I'm told of every loop that doesn't span whole bars, including one that plays a
   dance's last beat that isn't full.
7. My file is never left half changed, and a damaged one is never taken for a good one.
8. A stray never counts toward the tempo beyond my taps, unless all of the beats at that end are
   strays.
9. From my first tap to my last, every beat is for a tap that I made, or one that I'm told was added.
   I'm told of every tap that's dropped.
10. `--mend` never drops my first tap, my last or a marked one.
11. Taps that fit without a stray give the same map with or without `--mend`.
12. Every loop that I'm told was resized spans whole bars, and starts where it would without
    `--resize-loops`.
13. `--resize-loops` changes no beat, no cue, and no loop that already spans whole bars on the new
    grid.
14. Apart from the one beat next to an end tap, a keep option drops only beats that fall inside what
    becomes a full beat.
15. I'm told of every stray that's let through.
16. I'm told of every dance that's erased, unless it's in 1+1+1+1 or the pattern being fitted.

## Other rules
- A start is scored by how much the pulse changes from beat to beat, squared and added up. Another
  start ties with the best if it scores no more than twice as much, plus one slip of 5%. With
  `--allow-strays`, a change of over a third counts as a third, so a pause's length picks no start.
- A near tie counts as a tie, since taps by hand never tie exactly. If each of the tied starts has a
  stray, the stray is reported first. Once it's mended or allowed, the mark is asked for.
- A mark wins unless it makes a stray, even over taps that fit another start far better. So with
  beats as alike as 3+3+4, a mark on the wrong line may be accepted.
- A tap is a stray if its pulse is over a third longer, or a quarter shorter, than the median of the
  seven beats around it. So is a beat that's too long by over half the pattern's shortest beat, both
  taken at that median pulse. A mark doesn't excuse a stray, and `--allow-strays` doesn't settle a tie.
- With eight taps or fewer, a start also counts as having a stray if any beat's pulse is over a third
  longer than any other's. That goes for ties, marks and `--mend` too. It makes no beat a stray, so
  nothing is listed for it, or left out of a tempo. If no start has a beat that's a stray, the line
  that's named is where the start that stays even for longest stops being so.
- With fewer than seven beats, the median is of them all, and of two in the middle it's the slower.
  So with only three taps and a pause, the other beat is the stray, and the pause sets the tempo.
- A mark is blamed for a stray only if another start has none, and fits clearly better. Otherwise
  the line that's named is where the start that holds out longest goes wrong. That may be too late
  by a bar or so. The refusal mentions `--mend`.
- There have to be two taps or more, in order and inside the track. They're all sample numbers or
  all clock times. Several marks have to be whole bars apart.
- Between two anchors the pulse is steady, and a beat is rounded down to a whole sample. A clock time
  is rounded to the nearest sample.
- The report says "outside the taps" of a cue or a loop that was moved to a new beat beyond them.
- A tied cue keeps its place in the music, and not its number: it goes to the new beat that's
  nearest in time, or the earlier of two that are as near. A tied loop's ends move as cues do. If
  they'd meet, the loop keeps one beat.
- Within one dance, a loop of whole bars needn't begin on a bar's first beat. It may run from beat 2
  to beat 2 of a later bar.
- A fixed loop spans whole bars only if both its ends are exactly on beats. A loop across a change of
  pattern has to run from bar line to bar line, with no bar cut short. The beat at a loop's end isn't
  played, so a loop that ends on the next dance's first beat doesn't cross the change.
- A stretch that's refitted in the same pattern, and in step, stays part of its dance. So the beat
  where they meet isn't a dance's last, and a loop over it can pass however long it is.
- Bar 1 is the first whole bar, and a pickup is bar 0. A change of pattern begins a new bar, and so
  does a refitted stretch that's out of step with the beats before it.
- Old beats that are left over are only dropped next to my taps, so those beyond kept beats that my
  taps join in step stay. They're dropped before my taps first, and then after them. If that leaves
  two dances in the same pattern and in step, they become one.
- Where a keep option cuts between two anchors, it adds anchors to hold the kept beats still, perhaps
  one every few bars.
- Cutting years of steady grid may run out of memory. The map has to be unharmed, and README.md has
  to say so.
- Cues and loops share one set of names, compared byte for byte. A name that's taken is refused, and
  `new` never overwrites a file.
- This program defines the file's layout, which README.md gives, and reads no other.
- A file holds sample numbers below 2^48, rates below 2^32 and beats of 1 to 255 pulses. Each pulse
  needs at least one sample. A cue, a beat or a loop's end may be at the very end of the track.

## Rules of `--mend`
- A bar's worth is as many taps as the pattern has beats. Nothing is mended under three bars' worth,
  or if any start leaves my taps no stray, even a start that a mark rules out.
- `--mend --allow-strays` treats a few uneven taps as `--mend` alone does.
- The usual pulse at a tap comes from my taps up to six bars' worth either side of it. Among those,
  each is timed to the one a bar's worth later. The median, or the longer of two middle ones, is
  divided by the pattern's pulses, and isn't rounded.
- A reading gives my first tap a step, and follows the pattern to my last. Between one kept tap and
  the next it may make one mend: drop one tap, add up to eight, or both. It keeps every marked tap,
  on a bar's first beat.
- The stretch from one kept tap to the next is due to last its beats' pulses, at its first tap's usual
  pulse. It's off if it misses that by over a quarter of the pattern's shortest beat, at that pulse.
  A mended stretch may not be off. Added taps share it by pulses, each rounded down to a sample.
- The best reading has the fewest mends plus off stretches, then the fewest off stretches, then the
  fewest dropped taps, then the least sum of the squares of its stretches' misses, in samples.
- It refuses if no reading obeys the marks, or else if the best has more than one mend for each full
  three bars' worth of my taps. Otherwise, if the best readings give different taps, it asks for a
  mark if they start on different steps, and else names the first line where they differ.
- Two readings that drop different lines give different taps, even if they add them back on the same
  samples.
- An added tap that's rounded down onto the tap before it is refused, as one out of order would be.
- The mended taps are fitted as if I'd tapped them, so their start is chosen afresh, and the added
  ones count. An added tap is blamed as the next kept line. It's never suggested for a mark: a tap
  whole bars later is.
- The report begins with each tap dropped or added, in order of time, and the dropped one first if
  they're equal. The strays come next, and then the erased dances.
- With `--mend`, a request for a mark adds that a marked tap is never dropped.
- My tap file is never written.

## Rules of `--resize-loops`
- The fit is done first. Each tied loop that then isn't whole bars gets a new end, even if it was
  broken before. The end is a beat after its start that makes it whole bars, at most a bar's worth of
  beats from where the fit put the end.
- That bar is of the dance in which the loop starts, on the new grid. The beats are counted on
  through a change of dance, whatever their lengths.
- Of those beats, it takes the nearest in time to where the end was before the fit, or the earlier of
  two that are as near. If there's none, the loop is left as the fit left it, with its warning.
- A resized loop's line stands where its warning would. Its row in the table, and whether that says
  "outside the taps", go by where it ends up.
