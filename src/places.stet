// Where a cue or a loop is. Each is either tied to beats or fixed to samples.
import ./bars
import ./grids { Beat, Grid }
import ./sections { Sample }

// A loop's end is where it jumps back, so the beat there isn't played.
pub type Place =
  | tied_cue(Beat)
  | fixed_cue(Sample)
  | tied_loop(start: Beat, end: Beat)
  | fixed_loop(start: Sample, end: Sample)

// Whether its beats are the grid's, its samples are in the track, and a loop isn't empty.
pub fn Place.fits(self, grid: Grid, length: Sample) -> Bool {
  match self {
    :tied_cue(beat) => grid.has(beat)
    :fixed_cue(sample) => sample <= length
    :tied_loop(start, end) => grid.has(start) and grid.has(end) and start.is_before(end)
    :fixed_loop(start, end) => start < end <= length
  }
}

pub fn Place.is_loop(self) -> Bool { self is :tied_loop(_, _) | :fixed_loop(_, _) }
pub fn Place.is_fixed(self) -> Bool { self is :fixed_cue(_) | :fixed_loop(_, _) }

// A cue's one sample, or a loop's two.
pub fn Place.samples(self, grid: Grid) -> List<Sample> {
  match self {
    :tied_cue(beat) => [grid.sample_of(beat)]
    :fixed_cue(sample) => [sample]
    :tied_loop(start, end) => [grid.sample_of(start), grid.sample_of(end)]
    :fixed_loop(start, end) => [start, end]
  }
}

// Whether it's a loop that doesn't span whole bars.
pub spec fn Place.is_broken(self, grid: Grid) -> Bool {
  match self {
    :tied_cue(_) | :fixed_cue(_) => false
    :tied_loop(start, end) => not bars.are_whole_bars(grid, start, end)
    :fixed_loop(low, high) => not any start: Beat {
      any end: Beat {
        grid.position(start) == low
          and grid.position(end) == high
          and bars.are_whole_bars(grid, start, end)
      }
    }
  }
}

// How many bars a loop spans, or none if they aren't whole. A fixed loop's ends have to be on
// beats.
pub fn Place.whole_bars(self, grid: Grid) -> Int? {
  claim (@is_loop() and result is none) == @is_broken(grid)

  match self {
    :tied_cue(_) | :fixed_cue(_) => none
    :tied_loop(start, end) => bars.whole_bars(grid, start, end)
    :fixed_loop(start, end) => bars.whole_bars(grid, try grid.beat_on(start), try grid.beat_on(end))
  }
}

// Where a cue or a loop goes when a grid is replaced. `to` needs two beats, to have room for a
// loop.
pub fn Place.carried(self, from: Grid, to: Grid, length: Sample) -> Place {
  require @fits(from, length)
  claim result.fits(to, length) and is_carried(self, from, result, to)

  match self {
    :fixed_cue(_) | :fixed_loop(_, _) => self
    :tied_cue(beat) => :tied_cue(to.nearest(from.sample_of(beat)))
    :tied_loop(start, end) => {
      new_start = to.nearest(from.sample_of(start))
      new_end = to.nearest(from.sample_of(end))
      proof grids.beats_rise(from, start, end)
      proof nearest_keeps_order(to, new_start, new_end, from.position(start), from.position(end))
      loop_between(to, new_start, new_end)
    }
  }
}

// A loop whose ends have met on one beat is opened up to last a beat.
fn loop_between(grid: Grid, start: Beat, end: Beat) -> Place {
  require grid.has(start), grid.has(end)

  if start.is_before(end) { return :tied_loop(start, end) }
  if grid.next(start) is some(next) { return :tied_loop(start, next) }
  :tied_loop(grid.previous(end) else panic("the grid has two beats"), end)
}

// What's fixed stays put, and what's tied goes to the nearest beat. So do both ends of a tied loop,
// unless one beat is nearest to both. The loop then lasts for one beat, from that one or up to it.
pub spec fn is_carried(was: Place, from: Grid, now: Place, to: Grid) -> Bool {
  match was {
    :fixed_cue(_) | :fixed_loop(_, _) => now == was
    :tied_cue(beat) => now is :tied_cue(new_beat) and to.is_nearest(new_beat, from.position(beat))
    :tied_loop(start, end) => now is :tied_loop(new_start, new_end) and {
      low = from.position(start)
      high = from.position(end)
      meet_at_start = to.is_nearest(new_start, low) and to.is_nearest(new_start, high)
      meet_at_end = to.is_nearest(new_end, low) and to.is_nearest(new_end, high)
      (to.is_nearest(new_start, low) and to.is_nearest(new_end, high))
        or ((meet_at_start or meet_at_end) and to.next(new_start) == new_end)
    }
  }
}

// Gives a tied loop that isn't whole bars the end nearest to `target` that makes it so, or the
// earlier of two. The end moves by a bar's worth of beats at most. All else is left as it is.
pub fn Place.resized(self, grid: Grid, target: Sample) -> Place {
  claim result == self or is_resized(self, result, grid)
  claim is_best_resize(self, result, grid, target)

  :tied_loop(start, end) = self else return self
  if bars.whole_bars(grid, start, end) is not none { return self }

  reach = grid.sections[start.section].pattern.beats_per_bar()
  ends = grid.around(end, reach)
    .filter(beat => start.is_before(beat) and bars.whole_bars(grid, start, beat) is not none)
  nearest = ends.min_by(beat => (grid.sample_of(beat) - target).abs()) else return self
  prove every other: Beat {
    if is_possible_end(grid, start, end, other) { ends.has(other) }
  }

  prove every other in ends {
    (grid.position(nearest) - target).abs() <= (grid.position(other) - target).abs()
  }

  :tied_loop(start, nearest)
}

// Whether a tied loop that wasn't whole bars now is, from the same start.
pub spec fn is_resized(was: Place, now: Place, grid: Grid) -> Bool {
  was is :tied_loop(start, _)
    and now is :tied_loop(new_start, new_end)
    and new_start == start
    and start.is_before(new_end)
    and was.is_broken(grid)
    and not now.is_broken(grid)
}

// Whether a tied loop may be given this end: it makes whole bars, and it's within a bar's worth of
// beats.
spec fn is_possible_end(grid: Grid, start: Beat, end: Beat, beat: Beat) -> Bool {
  bars.are_whole_bars(grid, start, beat)
    and start.is_before(beat)
    and (grid.rank(beat) - grid.rank(end)).abs() <= grid.sections[start.section].pattern.pulses.size
}

// A broken tied loop gets a possible end if it has one, and no other is nearer to the target.
pub spec fn is_best_resize(was: Place, now: Place, grid: Grid, target: Int) -> Bool {
  opaque

  :tied_loop(start, end) = was else return now == was
  :tied_loop(_, new_end) = now else return false
  (now == was or is_possible_end(grid, start, end, new_end)) and every other: Beat {
    if was.is_broken(grid) and is_possible_end(grid, start, end, other) {
      now != was
        and (grid.position(new_end) - target).abs() <= (grid.position(other) - target).abs()
    }
  }
}

// The nearest beats to two samples are never in the opposite order.
proof fn nearest_keeps_order(grid: Grid, start: Beat, end: Beat, low: Int, high: Int) {
  require grid.is_nearest(start, low), grid.is_nearest(end, high), low < high
  claim not end.is_before(start)

  if end.is_before(start) { grids.beats_rise(grid, end, start) }
}
