import ./fixtures { medley }

test "a fixed loop spans whole bars only if both ends are exactly on beats" {
  expect Place.fixed_loop(300, 1200).whole_bars(medley()) == 1
  expect Place.fixed_loop(300, 2800).whole_bars(medley()) == 4
  expect Place.fixed_loop(300, each(900, 1199, 1201)).whole_bars(medley()) is none
  expect Place.fixed_loop(301, 1201).whole_bars(medley()) is none
}
