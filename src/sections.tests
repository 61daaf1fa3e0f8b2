import ./fixtures { beat_samples }

const karsilama = Pattern { pulses: [2, 2, 2, 3] }

fn section_of(pattern: Pattern, anchors: [(BeatNumber, Sample)]) -> Section? {
  Section.of(pattern, anchors.map(((beat, sample)) => Anchor { beat, sample }))
}

test "beats share the time between anchors by their pulses" {
  section = section_of(karsilama, [(0, 100), (4, 1000), (8, 1450)]) else panic("it has room")
  expect beat_samples([section]) == [100, 300, 500, 700, 1000, 1100, 1200, 1300, 1450]
}

test "a section may begin partway through a bar, and rounding doesn't build up" {
  section = section_of(karsilama, [(3, 0), (7, 100)]) else panic("it has room")
  expect beat_samples([section]) == [0, 33, 55, 77, 100]
}

test "anchors need an order, and a sample for each pulse" {
  expect section_of(karsilama, []) is none
  expect section_of(karsilama, [(4, 0), (4, 100)]) is none
  expect section_of(karsilama, [(0, 100), (4, 0)]) is none
  expect section_of(karsilama, [(0, 0), (4, 8)]) is none
  expect section_of(karsilama, [(0, 0), (4, 9)]) is some(tightest)
    and beat_samples([tightest]) == [0, 2, 4, 6, 9]
}

test "the longest section doesn't overflow" {
  end = (1 << 48) - 1
  section = section_of(karsilama, [(0, 0), (1 << 46, end)]) else panic("it has room")
  expect section.sample_of((1 << 46) - 1) == end - 6
}

test "the nearest beat is the earlier of a tie, and is never outside the section" {
  section = section_of(karsilama, [(0, 100), (4, 1000)]) else panic("it has room")
  samples: List<Sample> = [0, 200, 201, 850, 851, 5000]
  expect samples.map(sample => section.nearest(sample)) == [0, 0, 1, 3, 4, 4]
}
