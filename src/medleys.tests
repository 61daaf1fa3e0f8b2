import ./fixtures { grid, medley, section }

// Each beat's sample, pattern and step.
fn beats_of(parts: [Section]) -> List<(Int, Text, Int)> {
  var beats = List<(Int, Text, Int)>()
  for part in parts {
    for beat in part.first().beat..=part.last().beat {
      beats.push((part.sample_of(beat), "{part.pattern}", part.pattern.step_of(beat)))
    }
  }

  beats
}

fn samples_of(track: Grid) -> List<Int> { beats_of(track.sections).map(beat => beat.0) }

test "an old beat that a new one stands in for is dropped" {
  spliced = splice(medley(), section("1+1", [(0, 720), (3, 1380)]), true, true)
  expect samples_of(spliced).first_items(9) == [0, 300, 500, 720, 940, 1160, 1380, 1600, 1800]
  expect spliced.sections.size == 4
}

test "a slow dance doesn't swallow the last beats of a quick one" {
  spliced = splice(medley(), section("1+1", [(0, 2710), (1, 9000)]), true, false)
  expect samples_of(spliced).last_items(4) == [2450, 2600, 2710, 9000]
}

test "an old beat near the first new one stays if it would be full, to exactly an eighth" {
  // The beat on 1000 is due to last 80, and the next old one is far off.
  old_grid = grid([section("2+2+3", [(0, 720), (3, 1000), (4, 5000)])])
  length = each(69, 70, 90, 91)
  spliced = splice(old_grid, section("1+1", [(0, 1000 + length), (1, 9000)]), true, false)
  expect samples_of(spliced).has(1000) == (70 <= length <= 90)
}

test "a dance's first beat is never full, so it's dropped if it's near" {
  spliced = splice(medley(), section("1+1", [(0, 2150), (1, 9000)]), true, false)
  expect samples_of(spliced).last_items(3) == [1800, 2150, 9000]
}

test "a stretch that's tapped again in step stays part of its dance" {
  spliced = splice(medley(), section("2+2+2+3", [(2, 710), (5, 1410)]), true, true)
  expect spliced.sections.size == 2
  expect samples_of(spliced).first_items(8) == [0, 300, 500, 710, 910, 1210, 1410, 1600]
}

test "a cut that has none of the old anchors keeps its beats still" {
  uneven = section("2+2+2+3", [(1, 100), (18, 1001)])
  expect beats_of([cut(uneven, 4, 15)]) == beats_of([uneven])[3..15]
}

type Position = Int where 0 <= it <= 3000

test "the beats that are kept don't move or change step" (
  from: Position,
  length: Position,
  step: u8,
  keeps_before: Bool,
  keeps_after: Bool,
) {
  // No span here divides evenly, so that a careless cut would round differently.
  old_grid = grid([
    section("2+2+2+3", [(1, 100), (18, 1001), (35, 2003)]),
    section("3+2+2", [(0, 2100), (20, 3333)]),
  ])
  to = from + 9 + length
  new_part = section("2+2+2+3", [(step, from), (Int(step) + 4, to)])
  old_beats = beats_of(old_grid.sections)
  before = if keeps_before { old_beats.filter(beat => beat.0 < from) } else { [] }
  after = if keeps_after { old_beats.filter(beat => beat.0 > to) } else { [] }

  // Only the old beat next to each end may be missing.
  beats = beats_of(splice(old_grid, new_part, keeps_before, keeps_after).sections)
  head = beats.count(beat => beat.0 < from)
  tail = beats.count(beat => beat.0 > to)
  expect before.size - 1 <= head <= before.size and after.size - 1 <= tail <= after.size
  expect beats == before.first_items(head) + beats_of([new_part]) + after.last_items(tail)
}
