import ./fixtures { grid, medley, section }

test "a fixed loop spans whole bars only if both ends are exactly on beats" {
  expect Place.fixed_loop(300, 1200).whole_bars(medley()) == 1
  expect Place.fixed_loop(300, 2800).whole_bars(medley()) == 4
  expect Place.fixed_loop(300, each(900, 1199, 1201)).whole_bars(medley()) is none
  expect Place.fixed_loop(301, 1201).whole_bars(medley()) is none
}

test "a fixed loop isn't whole bars if it plays a last beat that isn't full" {
  late = grid([section("2+3", [(0, 0), (3, 700)]), section("2+2", [(0, 1100), (2, 1500)])])
  expect Place.fixed_loop(0, 500).whole_bars(late) == 1
  expect Place.fixed_loop(0, each(1100, 1500)).whole_bars(late) is none
}

// Carries a place from a beat every 100 samples to the medley, and returns its samples there.
fn carry(place: Place) -> List<Sample> {
  even = grid([section("1+1+1+1", [(0, 0), (30, 3000)])])
  place.carried(even, medley(), 3000).samples(medley())
}

fn on(number: u8) -> Beat { Beat { section: 0, number } }

test "what's tied goes to the nearest beat, and what's fixed stays" {
  expect carry(:tied_cue(on(11))) == [1200]
  expect carry(:tied_cue(on(30))) == [2800]
  expect carry(:tied_loop(on(4), on(20))) == [300, 2100]
  expect carry(:fixed_cue(1100)) == [1100]
  expect carry(:fixed_loop(400, 2000)) == [400, 2000]
}

test "a loop whose ends meet keeps one beat" {
  expect carry(:tied_loop(on(11), on(12))) == [1200, 1400]
  expect carry(:tied_loop(on(18), on(19))) == [1800, 2100]
  expect carry(:tied_loop(on(29), on(30))) == [2700, 2800]
}
