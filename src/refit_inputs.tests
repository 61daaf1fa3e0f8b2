// The maps and requests that refits and their reports are tested on, both fixed and drawn.
import ./beat_maps { BeatMap }
import ./fixtures { Dance, grid, pattern, samples_apart, section, taps_at }
import ./patterns { Pattern }
import ./refits { Request }

// Six seconds with a beat every 250 ms, where the band really plays a bar of 2+2+2+3 in 900 ms.
pub fn wrong_map() -> BeatMap {
  BeatMap(1000, 6000, grid([section("1+1+1+1", [(0, 0), (24, 6000)])]))
}

pub fn request() -> Request {
  tapped = taps_at([900, 1100, 1300, 1500, 1800, 2000, 2200, 2400, 2700, 2900, 3100, 3300, 3600])
  Request { pattern: pattern("2+2+2+3"), tapped, tolerance: 0 }
}

pub type FirstTap = Int where 0 <= it <= 2000
pub type BeatCount = Int where 1 <= it <= 40

pub type Gap = Int where 3 <= it <= 400
pub type Gaps = List<Gap> where 1 <= it.size <= 10
pub type ShortLengths = List<ShortBeat> where 1 <= it.size <= 4
pub type ShortBeat = Int where 1 <= it <= 3

// Taps with any gaps at all, whose first is marked.
pub data Attempt {
  lengths: ShortLengths,
  first: FirstTap,
  gaps: Gaps,
  tolerance: u8,
  keeps_before: Bool,
  keeps_after: Bool,
}

pub fn Attempt.request(self) -> Request {
  samples = samples_apart(@gaps.map(gap => Int(gap)), @first)
  Request {
    pattern: Pattern { pulses: @lengths.map(length => patterns.Pulses(length)) },
    tapped: taps_at(samples, [1]),
    tolerance: @tolerance,
    allows_strays: true,
    keeps_before: @keeps_before,
    keeps_after: @keeps_after,
  }
}

pub type CommonDance = Dance where it is :karsilama | :laz | :turk_aksagi | :curcuna
pub type Pulse = Int where 40 <= it <= 80
pub type Wobble = Int where 0 <= it <= 2
pub type Wobbles = List<Wobble> where 8 <= it.size <= 14

// Taps that really follow a dance, so that they need no mark and have no stray.
pub data Take {
  dance: CommonDance,
  step: u8,
  first: FirstTap,
  pulse: Pulse,
  wobbles: Wobbles,
  is_marked: Bool,
  tolerance: Wobble,
  keeps_before: Bool,
  keeps_after: Bool,
}

pub fn Take.request(self) -> Request {
  lengths = pattern(@dance.pulses).pulses
  var samples = List<Int>(), marked_lines = List<Int>(), now: Int = @first
  for at, wobble in @wobbles {
    step = (at + @step) % lengths.size
    samples.push(now + wobble)
    if @is_marked and step == 0 { marked_lines.push(at + 1) }
    now += lengths[step] * @pulse
  }

  Request {
    pattern: pattern(@dance.pulses),
    tapped: taps_at(samples, marked_lines),
    tolerance: @tolerance,
    keeps_before: @keeps_before,
    keeps_after: @keeps_after,
  }
}

pub type MedleyPulse = Int where 60 <= it <= 400  // the samples in a pulse
pub type BarCount = Int where 2 <= it <= 3

// One dance of a medley. Those with a lower `turn` are fitted first.
pub data Number { dance: CommonDance, step: u8, bars: BarCount, pulse: MedleyPulse, turn: u8 }
