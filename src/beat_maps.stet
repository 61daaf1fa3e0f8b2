// All that a file says about one track.
import bytes { Bytes }
import ./grids { Grid }
import ./places { Place, is_best_resize, is_carried, is_resized }
import ./sections { Sample }
import ./times { Rate }

pub type Name = Text where is_name(it), "can't be blank, or hold a control character"

fn is_name(text: Str) -> Bool {
  not text.is_blank() and not text.chars.any(char => char.is_unsafe_to_print())
}

pub type BeatMap {
  pub readonly rate: Rate,
  pub readonly length: Sample,  // the sample at which the track ends
  pub readonly grid: Grid,
  pub readonly places: Map<Name, Place>,  // the cues and loops
}
  claim @grid.last_sample() <= @length
  claim every _, place in @places { place.fits(@grid, @length) }

pub BeatMap is Bytes { is_saved = true }

pub table Refusal | message: Str {
  name_taken      | "there's already a cue or a loop of that name"
  unknown_name    | "there's no cue or loop of that name"
  misplaced       | "it has to be inside the track, and a loop has to end after it starts"
}

pub fn BeatMap.new(rate: Rate, length: Sample, take grid: Grid) -> BeatMap {
  require grid.last_sample() <= length

  BeatMap { rate, length, grid, places: Map() }
}

pub fn BeatMap.add(edit self, name: Name, place: Place) {
  claim fails == ((old @places).has(name) or not place.fits(@grid, @length))
  claim if succeeds { @places.get(name) == place }
  claim every other, was in old @places { @places.get(other) == was }

  if @places.has(name) { fail Refusal.name_taken }
  if not place.fits(@grid, @length) { fail Refusal.misplaced }
  @places[name] = place
}

pub fn BeatMap.remove(edit self, name: Name) {
  claim not @places.has(name)
  claim every other, was in old @places { other == name or @places.get(other) == was }

  if not @places.has(name) { fail Refusal.unknown_name }
  @places.retain((other, _) => other != name)
}

pub fn BeatMap.with_grid(self, grid: Grid) -> BeatMap {
  require grid.last_sample() <= @length
  claim result.grid == grid and result.rate == @rate and result.length == @length

  // No cue or loop is lost or made up, and each is where it should be.
  claim every name, _ in result.places { @places.has(name) }
  claim every name, was in @places {
    result.places.get(name) is some(now) and is_carried(was, @grid, now, grid)
  }

  // What's fixed to samples never moves.
  claim every name, was in @places {
    if was.is_fixed() { result.places.get(name) == was }
  }

  var carried = Map<Name, Place>()
  for name, place in @places {
    invariant every done, now in carried {
      @places.get(done) is some(was)
        and now.fits(grid, @length)
        and is_carried(was, @grid, now, grid)
    }

    invariant every done, _ in @places { _rest.has(done) or carried.has(done) }

    carried[name] = place.carried(@grid, grid, @length)
  }

  BeatMap { ..self, grid, places: carried }
}

// Resizes each tied loop that isn't whole bars, aiming for where it ended in `was`, which is this
// map before its grid was replaced.
pub fn BeatMap.resize_loops(edit self, was: BeatMap) {
  claim @grid == old @grid and @rate == old @rate and @length == old @length
  claim every name, _ in @places { (old @places).has(name) }
  claim every name, place in old @places {
    @places.get(name) is some(now) and (now == place or is_resized(place, now, @grid))
  }

  claim every name, place in old @places {
    if was.places.get(name) is some(:tied_loop(_, old_end)) {
      @places.get(name) is some(now)
        and is_best_resize(place, now, @grid, was.grid.position(old_end))
    }
  }

  var resized = Map<Name, Place>()
  for name, place in @places {
    invariant every done, now in resized {
      @places.get(done) is some(fitted) and (now == fitted or is_resized(fitted, now, @grid))
    }

    invariant every done, now in resized {
      if was.places.get(done) is some(:tied_loop(_, old_end)) {
        @places.get(done) is some(fitted)
          and is_best_resize(fitted, now, @grid, was.grid.position(old_end))
      }
    }

    invariant every done, _ in @places { _rest.has(done) or resized.has(done) }

    resized[name] = if was.places.get(name) is some(:tied_loop(_, old_end)) {
      place.resized(@grid, was.grid.sample_of(old_end))
    } else {
      place
    }
  }

  @places = resized
}
