// Where a cue or a loop is. Each is either tied to beats or fixed to samples.
import ./bars
import ./grids { Beat, Grid }
import ./sections { Sample }

// A loop's end is where it jumps back, so the beat there isn't played.
pub type Place =
  | tied_cue(Beat)
  | fixed_cue(Sample)
  | tied_loop(start: Beat, end: Beat)
  | fixed_loop(start: Sample, end: Sample)

// Whether its beats are the grid's, its samples are in the track, and a loop isn't empty.
pub fn Place.fits(self, grid: Grid, length: Sample) -> Bool {
  match self {
    :tied_cue(beat) => grid.has(beat)
    :fixed_cue(sample) => sample <= length
    :tied_loop(start, end) => grid.has(start) and grid.has(end) and start.is_before(end)
    :fixed_loop(start, end) => start < end <= length
  }
}

pub fn Place.is_loop(self) -> Bool { self is :tied_loop(_, _) | :fixed_loop(_, _) }
pub fn Place.is_fixed(self) -> Bool { self is :fixed_cue(_) | :fixed_loop(_, _) }

// A cue's one sample, or a loop's two.
pub fn Place.samples(self, grid: Grid) -> List<Sample> {
  match self {
    :tied_cue(beat) => [grid.sample_of(beat)]
    :fixed_cue(sample) => [sample]
    :tied_loop(start, end) => [grid.sample_of(start), grid.sample_of(end)]
    :fixed_loop(start, end) => [start, end]
  }
}

// How many bars a loop spans, or none if they aren't whole. A fixed loop's ends have to be on
// beats.
pub fn Place.whole_bars(self, grid: Grid) -> Int? {
  match self {
    :tied_cue(_) | :fixed_cue(_) => none
    :tied_loop(start, end) => bars.whole_bars(grid, start, end)
    :fixed_loop(start, end) => bars.whole_bars(grid, try grid.beat_on(start), try grid.beat_on(end))
  }
}
