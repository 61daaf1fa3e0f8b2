# Reviews

## 2027-01-09, at 1f6e975

### What was tried
All of it was run on the built program, and only the bug below was found.
- 6,000 random fits of medleys, with every mix of `--keep-before`, `--keep-after` and
  `--resize-loops`. Cues, loops, table rows, warnings and dry runs matched a model written from
  README.md and NOTES.md. So did the mends and refusals of 3,000 runs of `--mend`.
- 24,000 runs of taps with a known answer, with an unsteady hand, slips and changes of tempo.
- Maps that were cut short, doubled, empty or linked; 180 edits at once; a full disk for the report;
  `beats` piped into `fit`; odd names; taps with a BOM, CR LF or decimal commas; the largest numbers.
- A million taps with `--mend`, and cutting ten days of grid. Each took about a second or less, but
  for 64 beats to the bar, which took 5 s.

The examples use a map from `new m.beats --length 40000 --rate 1000`, with one tap on each line.

### Bug: among seven taps or fewer, a missed one can give a wrong grid with no warning
- Input: `fit m.beats - --pattern 2+2+2+3` on `1000 1400 1800 2400 3200 3600 4200`. That's a steady
  dance at 300 pulses a minute, from beat 2, with the tap at 2800 missed.
- Right answer: a refusal. README.md says that missed taps are refused, and gives no least number of
  taps. With 2800 put back, the first tap is beat 1.2.
- What it did: it printed "2+2+2+3 fits 7 taps. The first is beat 1.1", saved, and exited with 0.
  The bar lines are on the wrong beats, and the rest of the track runs at 244 pulses a minute. With
  a correct mark on 2400 it refuses, but says that the mark is wrong.
- How often: with one tap missed and a hand that's within 15 ms, it accepted 13% of runs of four
  taps, 6% of five, 3% of six and 2% of seven, and none of 7,000 runs of eight to thirteen.
- NOTES.md's exact rule for a stray lets these taps through, so the two pages disagree.

### For the owner to decide
Each of these follows README.md or NOTES.md, but could hurt.
1. **`--mend` can rewrite good taps at a sudden change of tempo.** Take 65 exact taps of 2+2+2+3
   from a marked 1000, with 200 to the pulse, and 140 for the last nine beats. They fit as they are.
   Leave out the tenth, and `--mend` adds it back, but also drops four good taps in the fast ending
   and adds two. Bar 16 then begins at 27827 and not 27280. The report lists each change, but
   README.md only warns of pauses and of short runs.
2. **A loop can limp where a refit meets the same pattern, and pass.** Add a loop at 2.1-3.2, and fit
   1+1+1+1 to `4240* 4740 5240 5740 6240` with `--keep-before --resize-loops`. The loop is "Resized
   ... to 1 bar", though its last beat lasts 740 ms and the others 500. At a change of pattern, a
   beat that's off by over an eighth gets a warning. A loop over an allowed pause passes too.
3. **`--allow-strays` lets a missed tap or a wrong mark through, and says nothing** unless `--mend`
   is given too. With `0* 400 800 1200 1800 2600 3000 3600 4000 4400 4800 5400` in 2+2+2+3, every
   beat from 2600 on is on the wrong step. Should the strays always be listed?
4. **Alike beats hide a wrong pattern or mark.** Taps of 2+2+3 fit 3+3+4 with no warning. So do
   `0 600* 1200 2000 2600 3200 4000 4600 5200 6000`, which fit exactly if the mark is a line earlier.
5. **With three taps and a pause, the pause sets the tempo.** `0* 400 3000` in 2+2+2+3 with
   `--allow-strays` runs the rest of the track at 46 pulses a minute, and not 300.
6. **`--mend` can ask for a mark that's already there.** For 1+1+1+1 on `1000 1100 1200 1500*` and
   then every 200 to 3500, it exits with 3 and says "Mark a first beat, perhaps on line 4". It takes
   an exact tie before the first mark, so it's rare. Naming the line to correct would help more.

## 2027-01-09, second review, at 64dce91

### What was tried
This looked where the review above didn't. All of it was run on the built program, and only the bug
below was found. The bug above is still there, since no code has changed.
- 30,000 runs of nine taps or more in 20 patterns, clean or with missed or extra taps, most often
  next to an end. Over 8,000 runs of `--mend` with a rough hand, or a long beat that's 12% off.
- 4,000 fits, four to a map, at 8 to 192 kHz, with pauses and five ways to write a time. The beats
  beyond the taps, the bar numbers, and `show`'s anchors and tempos matched an independent model.
- 400 medleys, each fitted a dance at a time in three ways, and then with one dance fitted twice.
  Also four hours of 300 dances and 1,000 loops, where no fit took over half a second.
- 200 fits that were sent a signal to stop, and 60 whose map was replaced meanwhile. Hard links,
  dangling links, pipes, file modes, long file names, emoji in names, and odd options and numbers.

The examples use the same map as above, unless they say otherwise.

### Bug: in a pattern such as 3+1+2+2, a missed tap next to an end is accepted, however many there are
- Input: `fit m.beats - --pattern 3+1+2+2` on `1000* 1600 1800 2200 2600 3200 3400 3800 4200 4800
  5000 5400 5800 6400 6600 7000 7400 8200`. That's a steady dance at 300 pulses a minute, with the tap
  at 8000 missed.
- Right answer: a refusal. README.md says that missed taps are refused, and excepts only runs of
  seven taps or fewer. With 8000 put back, 8200 is beat 5.3, and bar 6 begins at 9000.
- What it did: it printed "3+1+2+2 fits 18 taps", saved, and exited with 0. 8200 is beat 5.2, bar 6
  begins at 9231, and the rest of the track runs at 290.9 pulses a minute. A cue at 16000 moves by
  169 ms, where it should stay put. `--mend` mends nothing, and says nothing.
- How often: it takes a missed second or second-last tap, which joins the end's short beat to one
  that's three times as long. With a hand that's within 15 ms, 60% of such runs of 202 taps
  were accepted. It was seen in 3+1+2+2, 2+2+1+3 and 3+1, and in no pattern of just 2s and 3s, or of
  1s and 2s. So it's rarer than the bug above, but a cure for short runs alone would leave it.
- NOTES.md's exact rule for a stray lets these taps through too.

### For the owner to decide
Each of these follows README.md or NOTES.md, but could hurt. In 7 to 9, dance A is 2+2+2+3 on
`200* 600 1000 1400 2000 2400 2800 3200`. Dance B follows at once, in 2+2+3 from `3800* 4200 4600 5200`.

7. **`--keep-after` can leave a beat of the wrong grid between two dances.** Fit A with
   `--keep-after`, and B with `--keep-before`. The old beat at 3500 stays, as a bar of its own in
   1+1+1+1, and halves A's last beat. A loop over A's two bars isn't whole bars. The report doesn't
   name the extra beat. With both options on every fit, 207 of 400 medleys kept such a beat.
8. **Without `--keep-after`, cues in later dances move twice, and can end up a beat off.** Tie a cue
   to 7.1, at 12000. Fit A with no option, and B, tapped on to 14400, with `--keep-before`. The cue
   goes to 11800 on A's guessed grid, and then to 11600, though B has a beat at 12200. About three in
   ten of the later dances' cues landed on another beat than with `--keep-after`. So with 7, each way
   to fit a medley has a catch, and README.md gives no advice.
9. **A forgotten `--keep-before` erases the dances that were fitted earlier.** Fit A, and then B
   with no option. A's grid is gone. The report doesn't say so, and there's no undo.
10. **Taps in whole milliseconds are taken for samples, and saved.** On `new m.beats --length 3:00`,
    fit 2+2+2+3 to `1000 1400 1800 2200 2800 3200 3600 4000 4600`. It "fits 9 taps", and the track
    runs at 13,230 pulses a minute. The report gives no tempo, so only `show` reveals it.
11. **`--mend` moves good taps too in a quick dance, once any tap has slipped.** With 2+2+3 at 100 ms
    to the pulse, a long beat that's played 12% short, a hand that's good to about 10 ms, and one
    slip, 72 of 120 runs had more than the one change. Each change is reported, and the steps were
    right. If a stray is left after mending, the refusal says "use --mend", though it was given.
