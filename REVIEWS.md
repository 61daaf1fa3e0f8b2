# Reviews

## 2027-01-09, at 1f6e975

### What was tried
All of it was run on the built program, and only the bug below was found.
- 6,000 random fits of medleys, with every mix of `--keep-before`, `--keep-after` and
  `--resize-loops`. Cues, loops, table rows, warnings and dry runs matched a model written from
  README.md and NOTES.md. So did the mends and refusals of 3,000 runs of `--mend`.
- 24,000 runs of taps with a known answer, with an unsteady hand, slips and changes of tempo.
- Maps that were cut short, doubled, empty or linked; 180 edits at once; a full disk for the report;
  `beats` piped into `fit`; odd names; taps with a BOM, CR LF or decimal commas; the largest numbers.
- A million taps with `--mend`, and cutting ten days of grid. Each took about a second or less, but
  for 64 beats to the bar, which took 5 s.

The examples use a map from `new m.beats --length 40000 --rate 1000`, with one tap on each line.

### Bug: among seven taps or fewer, a missed one can give a wrong grid with no warning
- Input: `fit m.beats - --pattern 2+2+2+3` on `1000 1400 1800 2400 3200 3600 4200`. That's a steady
  dance at 300 pulses a minute, from beat 2, with the tap at 2800 missed.
- Right answer: a refusal. README.md says that missed taps are refused, and gives no least number of
  taps. With 2800 put back, the first tap is beat 1.2.
- What it did: it printed "2+2+2+3 fits 7 taps. The first is beat 1.1", saved, and exited with 0.
  The bar lines are on the wrong beats, and the rest of the track runs at 244 pulses a minute. With
  a correct mark on 2400 it refuses, but says that the mark is wrong.
- How often: with one tap missed and a hand that's within 15 ms, it accepted 13% of runs of four
  taps, 6% of five, 3% of six and 2% of seven, and none of 7,000 runs of eight to thirteen.
- NOTES.md's exact rule for a stray lets these taps through, so the two pages disagree.

### For the owner to decide
Each of these follows README.md or NOTES.md, but could hurt.
1. **`--mend` can rewrite good taps at a sudden change of tempo.** Take 65 exact taps of 2+2+2+3
   from a marked 1000, with 200 to the pulse, and 140 for the last nine beats. They fit as they are.
   Leave out the tenth, and `--mend` adds it back, but also drops four good taps in the fast ending
   and adds two. Bar 16 then begins at 27827 and not 27280. The report lists each change, but
   README.md only warns of pauses and of short runs.
2. **A loop can limp where a refit meets the same pattern, and pass.** Add a loop at 2.1-3.2, and fit
   1+1+1+1 to `4240* 4740 5240 5740 6240` with `--keep-before --resize-loops`. The loop is "Resized
   ... to 1 bar", though its last beat lasts 740 ms and the others 500. At a change of pattern, a
   beat that's off by over an eighth gets a warning. A loop over an allowed pause passes too.
3. **`--allow-strays` lets a missed tap or a wrong mark through, and says nothing** unless `--mend`
   is given too. With `0* 400 800 1200 1800 2600 3000 3600 4000 4400 4800 5400` in 2+2+2+3, every
   beat from 2600 on is on the wrong step. Should the strays always be listed?
4. **Alike beats hide a wrong pattern or mark.** Taps of 2+2+3 fit 3+3+4 with no warning. So do
   `0 600* 1200 2000 2600 3200 4000 4600 5200 6000`, which fit exactly if the mark is a line earlier.
5. **With three taps and a pause, the pause sets the tempo.** `0* 400 3000` in 2+2+2+3 with
   `--allow-strays` runs the rest of the track at 46 pulses a minute, and not 300.
6. **`--mend` can ask for a mark that's already there.** For 1+1+1+1 on `1000 1100 1200 1500*` and
   then every 200 to 3500, it exits with 3 and says "Mark a first beat, perhaps on line 4". It takes
   an exact tie before the first mark, so it's rare. Naming the line to correct would help more.
