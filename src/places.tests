import ./fixtures { grid, medley, on, section }

test "a fixed loop spans whole bars only if both ends are exactly on beats" {
  expect Place.fixed_loop(300, 1200).whole_bars(medley()) == 1
  expect Place.fixed_loop(300, 2800).whole_bars(medley()) == 4
  expect Place.fixed_loop(300, each(900, 1199, 1201)).whole_bars(medley()) is none
  expect Place.fixed_loop(301, 1201).whole_bars(medley()) is none
}

test "a fixed loop isn't whole bars if it plays a last beat that isn't full" {
  late = grid([section("2+3", [(0, 0), (3, 700)]), section("2+2", [(0, 1100), (2, 1500)])])
  expect Place.fixed_loop(0, 500).whole_bars(late) == 1
  expect Place.fixed_loop(0, each(1100, 1500)).whole_bars(late) is none
}

// Carries a place from a beat every 100 samples to the medley, and returns its samples there.
fn carry(place: Place) -> List<Sample> {
  even = grid([section("1+1+1+1", [(0, 0), (30, 3000)])])
  place.carried(even, medley(), 3000).samples(medley())
}

test "what's tied goes to the nearest beat, and what's fixed stays" {
  expect carry(:tied_cue(on(11))) == [1200]
  expect carry(:tied_cue(on(30))) == [2800]
  expect carry(:tied_loop(on(4), on(20))) == [300, 2100]
  expect carry(:fixed_cue(1100)) == [1100]
  expect carry(:fixed_loop(400, 2000)) == [400, 2000]
}

test "a loop whose ends meet keeps one beat" {
  expect carry(:tied_loop(on(11), on(12))) == [1200, 1400]
  expect carry(:tied_loop(on(18), on(19))) == [1800, 2100]
  expect carry(:tied_loop(on(29), on(30))) == [2700, 2800]
}

// Resizes the loop between the medley's beats on two samples, and returns its samples.
fn resize(start: Sample, end: Sample, target: Sample) -> List<Sample> {
  track = medley()
  Place.tied_loop(track.nearest(start), track.nearest(end)).resized(track, target).samples(track)
}

test "a resized loop ends on the nearest beat that makes whole bars, or the earlier of two" {
  expect resize(300, 1600, target: each(1600, 1650)) == [300, 1200]
  expect resize(300, 1600, target: 1651) == [300, 2100]
  expect resize(0, 500, target: 500) == [0, 900]
}

test "a loop is never resized to nothing" {
  expect resize(1200, 1400, target: each(0, 1200)) == [1200, 2100]
}

test "an end moves by at most a bar's worth of beats, in the dance where the loop starts" {
  // That's four beats, though these ends are in a dance of three.
  expect resize(300, 2350, target: 2800) == [300, 2800]
  expect resize(300, 2250, target: 2800) == [300, 2450]

  // From a bar's second beat, no end in the next dance will do.
  expect resize(500, 2250, target: 2250) == [500, 1400]
  expect resize(500, 2350, target: 2350) == [500, 2350]
}

test "a loop isn't resized past the end of the grid, or over a last beat that isn't full" {
  expect resize(2600, 2700, target: 2700) == [2600, 2700]

  late = grid([section("2+3", [(0, 0), (3, 700)]), section("2+2", [(0, 1100), (2, 1500)])])
  expect Place.tied_loop(on(0), on(3)).resized(late, 1100).samples(late) == [0, 500]
  expect Place.tied_loop(on(2), on(3)).resized(late, 1100).samples(late) == [500, 700]
}

test "cues, fixed loops and loops of whole bars aren't resized" {
  place: Place =
    each(:tied_cue(on(5)), :fixed_cue(500), :fixed_loop(300, 1400), :tied_loop(on(4), on(8)))
  expect place.resized(medley(), 2100) == place
}
