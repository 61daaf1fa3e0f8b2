import ./fixtures { medley, section }

test "sections can't overlap, or share a sample" {
  first = section("1+1", [(0, 0), (2, 100)])
  expect Grid.of([]) is none
  expect Grid.of([first, section("1+1", [(0, each(50, 100)), (2, 200)])]) is none
  expect Grid.of([first, section("1+1", [(0, 101), (2, 200)])]) is not none
}

test "the nearest beat may be in either section" {
  expect medley().nearest(1950) == Beat { section: 0, number: 11 }
  expect medley().nearest(1951) == Beat { section: 1, number: 0 }
  expect medley().sample_of(medley().nearest(2560)) == 2600
}

test "next and previous cross from one section to the other, and stop at the ends" {
  track = medley()
  end_of_first = Beat { section: 0, number: 11 }
  start_of_second = Beat { section: 1, number: 0 }
  expect track.next(end_of_first) == start_of_second
  expect track.previous(start_of_second) == end_of_first
  expect track.previous(Beat { section: 0, number: 3 }) is none
  expect track.next(Beat { section: 1, number: 6 }) is none
}

fn samples_around(sample: Sample, reach: Size) -> List<Sample> {
  track = medley()
  track.around(track.nearest(sample), reach).map(beat => track.sample_of(beat))
}

test "the beats around one are counted across sections, and stop at the ends" {
  expect samples_around(900, 0) == [900]
  expect samples_around(1800, 2) == [1400, 1600, 1800, 2100, 2250]
  expect samples_around(2100, 2) == [1600, 1800, 2100, 2250, 2350]
  expect samples_around(300, 3) == [0, 300, 500, 700, 900]
  expect samples_around(2800, 3) == [2450, 2600, 2700, 2800]
}
