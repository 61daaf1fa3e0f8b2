// Grids and taps that several modules' tests share.
import random
import ./grids { Beat, Grid }
import ./patterns { BeatNumber, Pattern }
import ./sections { Anchor, Sample, Section }
import ./taps { Tap, Taps }

pub fn pattern(text: Str) -> Pattern { Pattern.read(text) else panic("not a pattern") }

// Real dances. The last has beats that are nearly alike.
pub table Dance | pulses: Str {
  karsilama     | "2+2+2+3"
  roman         | "3+2+2+2"
  laz           | "2+2+3"
  turk_aksagi   | "2+3"
  curcuna       | "3+2+2+3"
  kopanitsa     | "2+2+3+2+2"
  subtle        | "3+3+4"
}

pub fn section(pulses: Str, anchors: [(BeatNumber, Sample)]) -> Section {
  Section.of(pattern(pulses), anchors.map(((beat, sample)) => Anchor { beat, sample }))
    else panic("not a section")
}

pub fn grid(take in_order: List<Section>) -> Grid { Grid.of(in_order) else panic("not a grid") }

// A beat of a grid's first section.
pub fn on(number: u8) -> Beat { Beat { section: 0, number } }

pub data ListedBeat { sample: Int, pattern: Pattern, step: Int }

// Each beat of these sections, where the program says that it is.
pub fn beats_of(run: [Section]) -> List<ListedBeat> {
  var beats = List<ListedBeat>()
  for current in run {
    bar = current.pattern
    for beat in current.first().beat..=current.last().beat {
      beats.push(ListedBeat {
        sample: current.sample_of(beat),
        pattern: bar,
        step: bar.step_of(beat),
      })
    }
  }

  beats
}

pub fn beat_samples(run: [Section]) -> List<Int> { beats_of(run).map(beat => beat.sample) }

// A pickup and two bars of 2+2+2+3, and then two bars of 3+2+2 and one more beat.
// The beats are on 0 | 300 500 700 900 | 1200 1400 1600 1800 || 2100 2250 2350 | 2450 2600 2700 |
// 2800.
pub fn medley() -> Grid {
  grid([section("2+2+2+3", [(3, 0), (11, 1800)]), section("3+2+2", [(0, 2100), (6, 2800)])])
}

// Puts the taps on lines 1, 2, 3 and so on.
pub fn taps_at(samples: [Int], marked_lines: [Int] = []) -> Taps {
  List.filled_by(samples.size, index => {
    Tap { line: index + 1, sample: samples[index], is_marked: marked_lines.has(index + 1) }
  })
}

// The samples that are these gaps apart, and the other way round.
pub fn samples_apart(gaps: [Int], first: Int = 0) -> List<Int> {
  List.filled_by(gaps.size + 1, at => first + gaps[..at].sum())
}

pub fn gaps_between(tapped: Taps) -> List<Int> {
  List.filled_by(tapped.size - 1, at => tapped[at + 1].sample - tapped[at].sample)
}

// The lines of a report that have these words, which are given in lower case.
pub fn lines_about(report: Str, words: Str) -> List<Text> {
  report.lines().filter(line => line.lower_ascii().contains(words)).map(line => "{line}")
}

// A band that plays `count` beats from the step `start`. Its pulse is 8,000 samples at first, and
// is `quickening` shorter in each beat. The hand that taps along is off by up to `jitter`.
pub data Band {
  pulses: Text,
  start: Size = 0,
  count: Size = 40,
  quickening: Int = 0,
  jitter: Size = 0,
  seed: u64 = 1,
}

pub fn Band.tapped(self) -> List<Int> {
  lengths = pattern(@pulses).pulses
  var rng = random.new(@seed), samples = List<Int>(), now = 100_000
  for index in 0..@count {
    samples.push(now + rng.below(2 * @jitter + 1) - @jitter)
    now += lengths[(@start + index) % lengths.size] * (8000 - @quickening * index)
  }

  samples
}

pub type BeatLength = Int where 1 <= it <= 7
pub type Lengths = List<BeatLength> where 1 <= it.size <= 4

// A slow model of each tapped beat's pulse. Every beat's length has to divide 420, so that a pulse
// is a whole number of 420ths of a sample.
pub fn plain_pulses(lengths: [Int], gaps: [Int], start: Int) -> List<Int> {
  List.filled_by(gaps.size, at => gaps[at] * 420 / lengths[(start + at) % lengths.size])
}

// Whether each of those beats is a stray.
pub fn plain_stray_flags(lengths: [Int], gaps: [Int], start: Int) -> List<Bool> {
  pulses = plain_pulses(lengths, gaps, start)
  List.filled_by(pulses.size, at => {
    around = if at < 3 { pulses.first_items(7) } else { pulses.first_items(at + 4).last_items(7) }
    median = around.sorted()[around.size / 2]
    excess = (pulses[at] - median) * lengths[(start + at) % lengths.size]
    3 * pulses[at] > 4 * median
      or 4 * pulses[at] < 3 * median
      or 2 * excess > lengths.sorted()[0] * median
  })
}

// The first tap that ends a stray.
pub fn plain_first_stray(lengths: [Int], gaps: [Int], start: Int) -> Int? {
  1 + try plain_stray_flags(lengths, gaps, start).find(true)
}

// Whether the taps have a flaw from that start: a stray, or a few uneven beats.
pub fn plain_has_flaw(lengths: [Int], gaps: [Int], start: Int) -> Bool {
  pulses = plain_pulses(lengths, gaps, start).sorted()
  plain_stray_flags(lengths, gaps, start).has(true)
    or (gaps.size + 1 <= 8 and 3 * pulses[pulses.size - 1] > 4 * pulses[0])
}

// A slow model of the usual bar at one tap, which is the usual pulse times the pattern's pulses.
pub fn plain_usual_bar(samples: [Int], steps: Int, at: Int) -> Int {
  near = samples[max(at - 6 * steps, 0)..min(at + 6 * steps + 1, samples.size)]
  bars = List.filled_by(near.size - steps, index => near[index + steps] - near[index])
  bars.sorted()[bars.size / 2]
}
