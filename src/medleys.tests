import ./fixtures { beat_samples, beats_of, grid, medley, section }

test "an old beat that a new one stands in for is dropped" {
  spliced = splice(medley(), section("1+1", [(0, 720), (3, 1380)]), true, true)
  expect beat_samples(spliced.sections).first_items(9)
    == [0, 300, 500, 720, 940, 1160, 1380, 1600, 1800]
  expect spliced.sections.size == 4
}

test "a slow dance doesn't swallow the last beats of a quick one" {
  spliced = splice(medley(), section("1+1", [(0, 2710), (1, 9000)]), true, false)
  expect beat_samples(spliced.sections).last_items(4) == [2450, 2600, 2710, 9000]
}

test "an old beat near the first new one stays if it would be full, to exactly an eighth" {
  // The beat on 1000 is due to last 80, and the next old one is far off.
  old_grid = grid([section("2+2+3", [(0, 720), (3, 1000), (4, 5000)])])
  length = each(69, 70, 90, 91)
  spliced = splice(old_grid, section("1+1", [(0, 1000 + length), (1, 9000)]), true, false)
  expect beat_samples(spliced.sections).has(1000) == (70 <= length <= 90)
}

test "a dance's first beat is never full, so it's dropped if it's near" {
  spliced = splice(medley(), section("1+1", [(0, 2150), (1, 9000)]), true, false)
  expect beat_samples(spliced.sections).last_items(3) == [1800, 2150, 9000]
}

test "a stretch that's tapped again in step stays part of its dance" {
  spliced = splice(medley(), section("2+2+2+3", [(2, 710), (5, 1410)]), true, true)
  expect spliced.sections.size == 2
  expect beat_samples(spliced.sections).first_items(8) == [0, 300, 500, 710, 910, 1210, 1410, 1600]
}

// A bar of 2+3, whose last beat is due to last from 160 to 400.
fn opening() -> Section { section("2+3", [(0, 0), (1, 160)]) }

fn patterns_of(track: Grid) -> Text { track.sections.map(current => "{current.pattern}").join(" ") }

test "old beats between two dances all go if the earlier ends on a full beat, or else all stay" {
  old_beats = section("1+1+1+1", [(0, 260), (2, 280)])
  length = each(209, 210, 270, 271)
  closing = section("2+2", [(0, 160 + length), (1, 260 + length)])
  spliced = if each(false, true) {
    splice(grid([opening(), old_beats]), closing, true, false)
  } else {
    splice(grid([old_beats, closing]), opening(), false, true)
  }

  expect spliced.sections
    == if 210 <= length <= 270 { [opening(), closing] } else { [opening(), old_beats, closing] }
}

test "old beats with no dance beyond them stay" {
  old_beats = section("1+1+1+1", [(0, 260), (2, 280)])
  expect splice(grid([old_beats]), opening(), true, true).sections == [opening(), old_beats]
}

test "only the dance that's next to the new one can be left over" {
  old_grid = grid([opening(), section("1", [(0, 250)]), section("1+1", [(0, 300)])])
  spliced = splice(old_grid, section("2+2", [(0, 400), (1, 500)]), true, false)
  expect patterns_of(spliced) == "2+3 1 1+1 2+2"
}

test "old beats that are in step with the new ones are part of that dance, and stay" {
  before = grid([opening(), section("1+1+1+1", [(3, 300)])])
  expect beat_samples(
    splice(before, section("1+1+1+1", [(0, 400), (1, 500)]), true, false).sections
  ) == [0, 160, 300, 400, 500]

  after = grid([section("1+1+1+1", [(2, 170)]), section("2+3", [(0, 200), (1, 400)])])
  expect beat_samples(splice(after, section("1+1+1+1", [(0, 0), (1, 100)]), false, true).sections)
    == [0, 100, 170, 200, 400]
}

test "two dances that are in step become one when the old beats between them go" {
  old_grid = grid([opening(), section("1+1+1+1", [(0, 260)])])
  spliced = splice(old_grid, section("2+3", [(0, 400), (1, 560)]), true, false)
  expect patterns_of(spliced) == "2+3" and beat_samples(spliced.sections) == [0, 160, 400, 560]
}

test "the new dance's last beat is timed by its whole bar, with the old beats that it joined" {
  // The bar before it takes 500, so it's due to last 300. By the new beats alone, it would be 390.
  until = each(800, 890)
  old_grid = grid([
    section("2+3", [(1, 0)]),
    section("1+1+1+1", [(0, 700)]),
    section("2+2", [(0, until), (1, 2000)]),
  ])
  spliced = splice(old_grid, section("2+3", [(0, 240), (1, 500)]), true, true)
  expect beat_samples(spliced.sections).has(700) == (until == 890)
}

test "a cut that has none of the old anchors keeps its beats still" {
  uneven = section("2+2+2+3", [(1, 100), (18, 1001)])
  expect beats_of([cut(uneven, 4, 15)]) == beats_of([uneven])[3..15]
}

type Position = Int where 0 <= it <= 3000

test "the beats that are kept don't move or change step" (
  from: Position,
  length: Position,
  step: u8,
  keeps_before: Bool,
  keeps_after: Bool,
) {
  // No span here divides evenly, so that a careless cut would round differently.
  old_grid = grid([
    section("2+2+2+3", [(1, 100), (18, 1001), (35, 2003)]),
    section("3+2+2", [(0, 2100), (20, 3333)]),
  ])
  to = from + 9 + length
  new_section = section("2+2+2+3", [(step, from), (Int(step) + 4, to)])
  old_beats = beats_of(old_grid.sections)
  before = if keeps_before { old_beats.filter(beat => beat.sample < from) } else { [] }
  after = if keeps_after { old_beats.filter(beat => beat.sample > to) } else { [] }

  // Only the old beat next to each end may be missing, and the rest of the first dance if the new
  // one ends on a full beat without it.
  spliced = splice(old_grid, new_section, keeps_before, keeps_after)
  beats = beats_of(spliced.sections)
  head = beats.count(beat => beat.sample < from)
  tail = beats.count(beat => beat.sample > to)
  due = new_section.pattern.length_of(step) * (to - from)  // times the bar's 9 pulses
  is_full = 8 * (9 * (2100 - to) - due).abs() <= due
  expect before.size - 1 <= head <= before.size
  expect after.size - 1 <= tail <= after.size
    or (is_full and tail == after.count(beat => beat.sample >= 2100))
  expect beats == before.first_items(head) + beats_of([new_section]) + after.last_items(tail)
}
