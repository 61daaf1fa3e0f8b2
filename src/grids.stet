// All the beats of a track. A medley has a section for each of its dances.
import bytes { Bytes }
import ./patterns { BeatNumber }
import ./sections { Played, Sample, Section }

// One of a grid's beats. It means nothing in another grid.
pub data Beat { section: Size, number: BeatNumber }

pub type Grid { pub readonly sections: List<Section> }
  claim @sections.size >= 1
  claim every i in 1..@sections.size { follows(@sections[i - 1], @sections[i]) }

pub Grid is Bytes

fn follows(earlier: Section, later: Section) -> Bool {
  earlier.last().sample < later.first().sample
}

// Returns none if there are no sections, or they overlap.
pub fn Grid.of(take in_order: List<Section>) -> Grid? {
  claim if result is some(grid) { grid.sections == old in_order }

  if in_order.is_empty() { return none }
  for i in 1..in_order.size {
    if not follows(in_order[i - 1], in_order[i]) { return none }
  }

  Grid { sections: in_order }
}

pub fn Grid.last_sample(self) -> Sample { @sections[@sections.size - 1].last().sample }

pub fn Grid.has(self, beat: Beat) -> Bool {
  beat.section < @sections.size and @sections[beat.section].has(beat.number)
}

pub fn Beat.is_before(self, other: Beat) -> Bool {
  @section < other.section or (@section == other.section and @number < other.number)
}

pub fn Grid.sample_of(self, beat: Beat) -> Sample {
  require @has(beat)
  claim result == @position(beat)

  @sections[beat.section].sample_of(beat.number)
}

pub spec fn Grid.position(self, beat: Beat) -> Int {
  if @has(beat) { @sections[beat.section].position(beat.number) } else { 0 }
}

pub spec fn played_in(run: [Section]) -> [Played] { run.flat_map(section => section.played()) }

// All of its beats, in order.
pub spec fn Grid.played(self) -> [Played] { played_in(@sections) }

// Whether this is one of the grid's beats, and no other is nearer to the sample.
pub spec fn Grid.is_nearest(self, beat: Beat, sample: Int) -> Bool {
  @has(beat) and every other: Beat {
    if @has(other) {
      (@position(beat) - sample).abs() <= (@position(other) - sample).abs()
    }
  }
}

// Of two beats that are as near, this returns the earlier.
pub fn Grid.nearest(self, sample: Sample) -> Beat {
  claim @is_nearest(result, sample)

  var best = Beat { section: 0, number: @sections[0].nearest(sample) }
  for index in 1..@sections.size {
    beat = Beat { section: index, number: @sections[index].nearest(sample) }
    if (@sample_of(beat) - sample).abs() < (@sample_of(best) - sample).abs() { best = beat }
  }

  best
}

// The beat that's exactly on a sample, if there is one.
pub fn Grid.beat_on(self, sample: Sample) -> Beat? {
  claim if result is some(beat) { @has(beat) and @position(beat) == sample }
  claim every other: Beat {
    if @has(other) and @position(other) == sample { result == other }
  }

  beat = @nearest(sample)
  prove every other: Beat {
    if @has(other) and @position(other) == @position(beat) { other == beat }
  } by {
    if other.is_before(beat) { beats_rise(self, other, beat) }
    if beat.is_before(other) { beats_rise(self, beat, other) }
  }

  if @sample_of(beat) == sample { beat } else { none }
}

// The beat after this one, or none at the end of the grid.
pub fn Grid.next(self, beat: Beat) -> Beat? {
  require @has(beat)
  claim if result is some(next) { @has(next) and beat.is_before(next) }
  claim if result is some(next) { @rank(next) == @rank(beat) + 1 }
  claim every other: Beat {
    if @has(other) and beat.is_before(other) { result is some(next) and not other.is_before(next) }
  }

  if beat.number < @sections[beat.section].last().beat {
    return Beat { ..beat, number: beat.number + 1 }
  }

  section = try @sections.get(beat.section + 1)
  Beat { section: beat.section + 1, number: section.first().beat }
}

// The beat before this one, or none at the start of the grid.
pub fn Grid.previous(self, beat: Beat) -> Beat? {
  require @has(beat)
  claim if result is some(previous) { @has(previous) and previous.is_before(beat) }
  claim if result is some(previous) { @rank(previous) == @rank(beat) - 1 }
  claim every other: Beat {
    if @has(other) and other.is_before(beat) {
      result is some(previous) and not previous.is_before(other)
    }
  }

  if beat.number > @sections[beat.section].first().beat {
    return Beat { ..beat, number: beat.number - 1 }
  }

  section = try @sections.get(beat.section - 1)
  Beat { section: beat.section - 1, number: section.last().beat }
}

// How many of the grid's beats come before this one.
pub spec fn Grid.rank(self, beat: Beat) -> Int {
  if not @has(beat) { return 0 }
  beats_in(@sections[..beat.section]) + beat.number - @sections[beat.section].first().beat
}

spec fn beats_in(run: [Section]) -> Int {
  run.sum(section => section.last().beat - section.first().beat + 1)
}

// This beat and up to `reach` on each side of it, in order, whichever sections they're in.
pub fn Grid.around(self, beat: Beat, reach: Size) -> List<Beat> {
  require @has(beat)
  claim every other: Beat {
    result.has(other) == (@has(other) and (@rank(other) - @rank(beat)).abs() <= reach)
  }

  var beats: List<Beat> = [beat]
  proof ranks_rise(self)
  for done in 0..reach {
    invariant beats.size == done + 1 and beats[0] == beat
    invariant @has(beats[done]) and @rank(beats[done]) == @rank(beat) - done
    invariant every other: Beat {
      beats.has(other) == (@has(other) and 0 <= @rank(beat) - @rank(other) <= done)
    }

    previous = @previous(beats[beats.size - 1]) else break
    beats.push(previous)
  }

  beats.reverse()
  for done in 0..reach {
    invariant @rank(beats[beats.size - 1]) == @rank(beat) + done
    invariant every other: Beat {
      beats.has(other) == (@has(other) and -reach <= @rank(other) - @rank(beat) <= done)
    }

    next = @next(beats[beats.size - 1]) else break
    beats.push(next)
  }

  beats
}

// Beats are on strictly increasing samples, from one section to the next too.
pub proof fn beats_rise(grid: Grid, earlier: Beat, later: Beat) {
  require grid.has(earlier), grid.has(later), earlier.is_before(later)
  claim grid.position(earlier) < grid.position(later)

  from = grid.sections[earlier.section]
  if earlier.section == later.section {
    sections.beats_rise(from, earlier.number, later.number)
  } else {
    is_between_ends(from, earlier.number)
    sections_rise(grid, earlier.section, later.section)
  }
}

// What's played is the grid's own beats, so it's inside the grid.
pub proof fn played_are_beats(grid: Grid) {
  claim every played in grid.played() {
    0 <= played.sample <= grid.last_sample()
      and any beat: Beat { grid.has(beat) and grid.position(beat) == played.sample }
  }

  prove every index in 0..grid.sections.size {
    every i in 0..grid.sections[index].played().size {
      0 <= grid.sections[index].played()[i].sample <= grid.last_sample() and any beat: Beat {
        grid.has(beat) and grid.position(beat) == grid.sections[index].played()[i].sample
      }
    }
  } by {
    found = Beat { section: index, number: grid.sections[index].first().beat + i }
    prove grid.has(found) and grid.position(found) == grid.sections[index].played()[i].sample
    is_between_ends(grid.sections[index], found.number)
    if index < grid.sections.size - 1 {
      sections_rise(grid, index, grid.sections.size - 1)
      is_between_ends(
        grid.sections[grid.sections.size - 1],
        grid.sections[grid.sections.size - 1].first().beat,
      )
    }
  }
}

proof fn ranks_rise(grid: Grid) {
  claim every earlier: Beat {
    every later: Beat {
      if grid.has(earlier) and grid.has(later) and earlier.is_before(later) {
        grid.rank(earlier) < grid.rank(later)
      }
    }
  } by {
    if earlier.section < later.section { counts_rise(grid, earlier.section + 1, later.section) }
  }
}

proof fn counts_rise(grid: Grid, fewer: Int, more: Int) {
  require 0 <= fewer <= more <= grid.sections.size
  claim beats_in(grid.sections[..fewer]) <= beats_in(grid.sections[..more])

  if fewer < more { counts_rise(grid, fewer, more - 1) }
}

proof fn is_between_ends(section: Section, beat: Int) {
  require section.has(beat)
  claim section.first().sample <= section.position(beat) <= section.last().sample

  sections.anchors_are_hit(section, section.anchors.size - 1)
  sections.beats_rise(section, section.first().beat, beat)
  sections.beats_rise(section, beat, section.last().beat)
}

proof fn sections_rise(grid: Grid, earlier: Int, later: Int) {
  require 0 <= earlier < later < grid.sections.size
  claim grid.sections[earlier].last().sample < grid.sections[later].first().sample

  if earlier < later - 1 { sections_rise(grid, earlier, later - 1) }
}
