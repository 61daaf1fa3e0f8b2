import ./fixtures { medley, section }

test "sections can't overlap, or share a sample" {
  first = section("1+1", [(0, 0), (2, 100)])
  expect Grid.of([]) is none
  expect Grid.of([first, section("1+1", [(0, each(50, 100)), (2, 200)])]) is none
  expect Grid.of([first, section("1+1", [(0, 101), (2, 200)])]) is not none
}

test "the nearest beat may be in either section" {
  expect medley().nearest(1950) == Beat { section: 0, number: 11 }
  expect medley().nearest(1951) == Beat { section: 1, number: 0 }
  expect medley().sample_of(medley().nearest(2560)) == 2600
}

test "next and previous cross from one section to the other, and stop at the ends" {
  track = medley()
  end_of_first = Beat { section: 0, number: 11 }
  start_of_second = Beat { section: 1, number: 0 }
  expect track.next(end_of_first) == start_of_second
  expect track.previous(start_of_second) == end_of_first
  expect track.previous(Beat { section: 0, number: 3 }) is none
  expect track.next(Beat { section: 1, number: 6 }) is none
}
