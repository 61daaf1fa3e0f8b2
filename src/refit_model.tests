// A slow model of a grid and the rules of a refit, which works on a plain list of beats. It calls
// none of the code that it checks.
import ./beat_maps { BeatMap }
import ./patterns { Pattern }

pub data PlainBeat {
  sample: Int,
  section: Int,
  pattern: Pattern,
  step: Int,
  steps: Int,
  pulses: Int,
}

fn plain_beat(map: BeatMap, index: Int, number: Int, sample: Int) -> PlainBeat {
  bar = map.grid.sections[index].pattern
  steps = bar.pulses.size
  step = number % steps
  PlainBeat { sample, section: index, pattern: bar, step, steps, pulses: bar.pulses[step] }
}

// Walks from each anchor to the next, a pulse at a time.
pub fn plain_beats(map: BeatMap) -> List<PlainBeat> {
  var beats = List<PlainBeat>()
  for index, current in map.grid.sections {
    lengths = current.pattern.pulses
    steps = lengths.size
    for at, from in current.anchors {
      beats.push(plain_beat(map, index, from.beat, from.sample))
      to = current.anchors.get(at + 1) else continue
      var whole = 0, elapsed = 0
      for beat in from.beat..to.beat { whole += lengths[beat % steps] }
      for beat in from.beat + 1..to.beat {
        elapsed += lengths[(beat - 1) % steps]
        sample = from.sample + (to.sample - from.sample) * elapsed / whole
        beats.push(plain_beat(map, index, beat, sample))
      }
    }
  }

  beats
}

// Whether both ends are on beats, and what's played between them is whole bars that don't limp.
pub fn is_plainly_whole(beats: [PlainBeat], start: Int, end: Int) -> Bool {
  beats.count(beat => beat.sample == start or beat.sample == end) == 2
    and are_bars(beats.filter(beat => start <= beat.sample < end))
    and not limping_samples(beats).any(sample => start <= sample < end)
}

// Where each section's last beat is, if it isn't full.
fn limping_samples(beats: [PlainBeat]) -> List<Int> {
  var limping = List<Int>()
  for at, beat in beats {
    next = beats.get(at + 1) else break
    if next.section != beat.section and not ends_full(beats[..=at], next.sample) {
      limping.push(beat.sample)
    }
  }

  limping
}

// Whether the last of these beats is full, if it's its section's last and lasts until this sample.
pub fn ends_full(beats: [PlainBeat], until: Int) -> Bool {
  beat = beats.last() else return false
  earlier = beats[..beats.size - 1].filter(other => other.section == beat.section)
  bar = earlier.last_items(beat.steps)
  first = bar.first() else return false
  due = beat.pulses * (beat.sample - first.sample)
  8 * ((until - beat.sample) * bar.sum(other => other.pulses) - due).abs() <= due
}

// Whether these beats can be taken a whole bar at a time. Within one section, they may start
// anywhere.
fn are_bars(played: [PlainBeat]) -> Bool {
  if played.all(beat => beat.section == played[0].section) {
    return played.size % played[0].steps == 0
  }

  played
    .chunks_by(beat => beat.section)
    .all(run => run[0].step == 0 and run.size % run[0].steps == 0)
}

// Whether one beat carries on the other's dance. That takes a sample for each pulse between them.
pub fn is_in_step(earlier: PlainBeat, later: PlainBeat) -> Bool {
  later.pattern == earlier.pattern
    and later.step == (earlier.step + 1) % earlier.steps
    and later.sample - earlier.sample >= earlier.pulses
}

pub data PlainGap { samples: Int, pulses: Int, is_stray: Bool }

// The total samples and pulses of the beats that count toward the tempo at one end.
pub fn plain_tempo(edge: [PlainGap]) -> (Int, Int) {
  counted = edge.filter(gap => not gap.is_stray or edge.all(other => other.is_stray))
  (counted.sum(gap => gap.samples), counted.sum(gap => gap.pulses))
}

pub fn without_twin(beats: [PlainBeat], tap: Int, beat_length: Int) -> List<PlainBeat> {
  nearest = nearest_sample(beats, tap)
  beats.filter(beat => beat.sample != nearest or 2 * (nearest - tap).abs() >= beat_length)
}

pub fn steps_in(beats: [PlainBeat], low: Int, high: Int) -> List<(Int, Int, Int)> {
  beats.filter(beat => low <= beat.sample <= high).map(beat => (beat.sample, beat.step, beat.steps))
}

pub fn nearest_sample(beats: [PlainBeat], sample: Int) -> Int {
  (beats.min_by(beat => (beat.sample - sample).abs()) else panic("a grid has beats")).sample
}

// The end that a broken loop is given, if any will do.
pub fn plain_new_end(beats: [PlainBeat], start: Int, end: Int, old_end: Int) -> Int? {
  first = beats.count(beat => beat.sample < start)
  last = beats.count(beat => beat.sample < end)
  var best: Int? = none
  for at in first + 1..beats.size {
    sample = beats[at].sample
    if (at - last).abs() > beats[first].steps { continue }
    if best is some(other) and (other - old_end).abs() <= (sample - old_end).abs() { continue }
    if is_plainly_whole(beats, start, sample) { best = sample }
  }

  best
}
