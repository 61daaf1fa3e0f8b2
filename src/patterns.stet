// Bar patterns, such as 2+2+2+3: how many pulses each beat of a bar lasts.

pub type Pulses = Int where 1 <= it <= 255

// Counts beats from the start of some bar. The range leaves room for a beat on every sample.
pub type BeatNumber = Int where 0 <= it <= 1 << 50

pub data Pattern { pulses: List<Pulses> } where pulses.size >= 1

// A file holds the numbers, and not their text.
pub Pattern is StandIn {
  fn stand_in(self) -> List<Pulses> { copy @pulses }

  fn from_stand_in(take pulses: List<Pulses>) -> Pattern? {
    if pulses.is_empty() { none } else { Pattern { pulses } }
  }
}

pub Pattern is Shown, FromText {
  misfit = "must be each beat's pulses, from 1 to 255, as in 2+2+2+3"

  fn text(self) -> Text { @pulses.map(count => "{count}").join("+") }

  fn read(text: Str) -> Pattern? {
    var pulses = List<Pulses>()
    for part in text.split('+') { pulses.push(try Pulses.of(try part.parse_digits(10))) }
    if pulses.is_empty() { none } else { Pattern { pulses } }
  }
}

// The pattern of a new map, as most programs would guess it.
pub fn four_beats() -> Pattern { Pattern { pulses: [1, 1, 1, 1] } }

pub fn Pattern.beats_per_bar(self) -> Int { @pulses.size }

pub fn Pattern.shortest_beat(self) -> Pulses { @pulses.min() else panic("a pattern has a beat") }

// A beat's place in its bar, where the first is 0.
pub fn Pattern.step_of(self, beat: BeatNumber) -> Size { beat % @pulses.size }

pub fn Pattern.length_of(self, beat: BeatNumber) -> Pulses { @pulses[@step_of(beat)] }

// What `pulse_of` means: the lengths of all the earlier beats, added up one by one.
pub spec fn Pattern.pulses_before(self, beat: Int) -> Int {
  claim if beat >= 0 { beat <= result <= 255 * beat }

  if beat <= 0 {
    0
  } else {
    @pulses_before(beat - 1) + @pulses[(beat - 1) % @pulses.size]
  }
}

// The pulse on which a beat begins.
pub fn Pattern.pulse_of(self, beat: BeatNumber) -> Int {
  claim never panics
  claim result == @pulses_before(beat)

  proof adds_up_by_bars(self, beat)
  bars = beat / @pulses.size
  bars * @pulses.sum() + @pulses[..@step_of(beat)].sum()
}

pub proof fn adds_up_by_bars(pattern: Pattern, beat: Int) {
  require beat >= 0
  claim pattern.pulses_before(beat)
    == beat / pattern.pulses.size * pattern.pulses.sum()
      + pattern.pulses[..beat % pattern.pulses.size].sum()

  if beat > 0 { adds_up_by_bars(pattern, beat - 1) }
}

// A run of whole bars has each bar's pulses, whichever step it begins on.
pub proof fn whole_bars_add_up(pattern: Pattern, from: Int, to: Int) {
  require from >= 0, to >= 0
  claim if (to - from) % pattern.pulses.size == 0 {
    pattern.pulses_before(to) - pattern.pulses_before(from)
      == (to - from) / pattern.pulses.size * pattern.pulses.sum()
  }

  // Both ends are on the same step, so the parts of a bar before them cancel out.
  adds_up_by_bars(pattern, from)
  adds_up_by_bars(pattern, to)
}

// Every beat lasts at least one pulse.
pub proof fn pulses_rise(pattern: Pattern, earlier: Int, later: Int) {
  require 0 <= earlier <= later
  claim pattern.pulses_before(later) - pattern.pulses_before(earlier) >= later - earlier

  if earlier < later { pulses_rise(pattern, earlier, later - 1) }
}

// Renumbering beats by whole bars keeps their steps.
pub proof fn bars_keep_steps(pattern: Pattern, beat: Int, shift: Int) {
  require beat >= 0, beat + shift >= 0, shift % pattern.pulses.size == 0
  claim (beat + shift) % pattern.pulses.size == beat % pattern.pulses.size
}

// So it keeps the pulses between them too.
pub proof fn bars_keep_pulses(pattern: Pattern, earlier: Int, later: Int, shift: Int) {
  require 0 <= earlier <= later, earlier + shift >= 0, shift % pattern.pulses.size == 0
  claim pattern.pulses_before(later + shift) - pattern.pulses_before(earlier + shift)
    == pattern.pulses_before(later) - pattern.pulses_before(earlier)

  if earlier < later { bars_keep_pulses(pattern, earlier, later - 1, shift) }
}

// The beat that a pulse is part of.
pub fn Pattern.beat_at(self, pulse: BeatNumber) -> BeatNumber {
  bar_pulses = @pulses.sum()
  var beat = pulse / bar_pulses * @pulses.size, left = pulse % bar_pulses
  for length in @pulses {
    if left < length { break }
    left -= length
    beat += 1
  }

  beat
}
