import ./fixtures { grid, medley, section }

fn find_in(track: Grid, address: Str) -> Beat? {
  find(track, Address.read(address) else panic("not an address"))
}

fn bars_between(track: Grid, start: Str, end: Str) -> Int? {
  whole_bars(
    track,
    find_in(track, start) else panic("no start"),
    find_in(track, end) else panic("no end"),
  )
}

test "what isn't an address is refused" {
  expect Address.read(each("", "3", "3.", ".1", "3.0", "-1.1", "1.2.3")) is none
}

test "bars are numbered from the pickup, and on through a change of pattern" {
  track = medley()
  var addresses = List<Text>()
  for index, current in track.sections {
    for number in current.first().beat..=current.last().beat {
      beat = Beat { section: index, number }
      addresses.push("{address_of(track, beat)}")
      expect find(track, address_of(track, beat)) == beat
    }
  }

  expect addresses.join(" ") == "0.4 1.1 1.2 1.3 1.4 2.1 2.2 2.3 2.4 3.1 3.2 3.3 4.1 4.2 4.3 5.1"
}

test "a beat that the grid doesn't have isn't found" {
  expect find_in(medley(), each("0.3", "1.5", "3.4", "5.2", "6.1", "72057594037927936.1")) is none
}

test "whole bars run from a step to the same step" {
  expect bars_between(medley(), "1.1", "2.1") == 1
  expect bars_between(medley(), "0.4", "2.4") == 2
  expect bars_between(medley(), "1.1", "2.4") is none
}

test "across a change of pattern, whole bars run from bar line to bar line" {
  expect bars_between(medley(), "2.1", "5.1") == 3
  expect bars_between(medley(), "2.2", "3.2") is none

  cut_short = grid([section("2+3", [(0, 0), (2, 500)]), section("2+2", [(0, 700), (2, 1100)])])
  expect bars_between(cut_short, "1.1", "3.1") is none

  begun_late = grid([section("2+3", [(0, 0), (1, 200)]), section("2+2", [(1, 500), (2, 700)])])
  expect bars_between(begun_late, "1.1", "3.1") is none
}

test "the beat at a loop's end isn't played, so it may be any step of the next dance" {
  track = grid([section("2+3", [(0, 0), (4, 1000)]), section("2+2+3", [(2, 1200), (6, 2200)])])
  expect bars_between(track, "1.2", "4.3") == 2
  expect bars_between(track, "1.1", "4.3") is none

  three = grid(
    medley().sections[..1]
      + [section("2+3", [(0, 2100), (1, 2300)])]
      + [section("2+2", [(1, 2600), (2, 2800)])]
  )
  expect bars_between(three, "1.1", "4.2") == 3
}

// A section that's followed, from the sample `until`, by a bar of 2+2 and one more beat.
fn followed(first: Section, until: Int) -> Grid {
  grid([first, section("2+2", [(0, until), (2, until + 400)])])
}

test "a dance's last beat is full within an eighth, either way, of its own pulses" {
  // Its three pulses are due to take 240.
  length = each(1, 160, 209, 210, 240, 270, 271, 5000)
  track = followed(section("2+3", [(0, 0), (3, 560)]), 560 + length)
  is_full = 210 <= length <= 270
  expect bars_between(track, "1.1", "3.1") == if is_full { 2 } else { none }
  expect bars_between(track, "2.1", "4.1") == if is_full { 2 } else { none }

  // These don't play it.
  expect bars_between(track, "1.2", "2.2") == 1 and bars_between(track, "3.1", "4.1") == 1
}

test "the last beat is timed by just the bar before it, as total time over total pulses" {
  // After a pause, 3 pulses take 600 and 2 take 200. That's 160 each, so 3 are due to take 480.
  length = each(419, 420, 540, 541)
  track = followed(section("2+3", [(0, 0), (1, 9000), (2, 9600), (3, 9800)]), 9800 + length)
  expect bars_between(track, "1.1", "3.1") == if 420 <= length <= 540 { 2 } else { none }
}

test "with less than a bar before it, the last beat is timed by what there is" {
  length = each(209, 210, 270, 271)
  track = followed(section("2+2+3", [(0, 0), (1, 100), (2, 320)]), 320 + length)
  expect bars_between(track, "1.1", "2.1") == if 210 <= length <= 270 { 1 } else { none }
}

test "a dance's only beat is never full, even at the tempo of both its neighbors" {
  track = grid([
    section("2", [(0, 0), (1, 200)]),
    section("2", [(0, 400)]),
    section("2", [(0, 600), (1, 800)]),
  ])
  expect bars_between(track, "1.1", "3.1") == 2
  expect bars_between(track, each("1.1", "3.1"), each("4.1", "5.1")) is none
}

test "a last beat is timed exactly in the longest track, with the longest beats" {
  until = 17 * (1 << 43) + each(0, 1)
  track = followed(section("255+255", [(0, 0), (1, 1 << 46)]), until)
  expect bars_between(track, "1.1", "2.1") == if until % 2 == 0 { 1 } else { none }
}
