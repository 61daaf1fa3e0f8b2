import ./fixtures { Band, pattern, taps_at }

fn mend_of(pulses: Str, samples: [Int], marked_lines: [Int] = []) -> Mended {
  mend(pattern(pulses), taps_at(samples, marked_lines))
}

fn Mended.samples(self) -> List<Int> { @tapped.map(tap => Int(tap.sample)) }

fn without(samples: [Int], at: Size) -> List<Int> { samples[..at] + samples[at + 1..] }

test "a missed tap is added, and has the next line" {
  played = Band { pulses: "2+2+2+3", start: 2 }.tapped()
  at = each(1..39)
  mended = mend_of("2+2+2+3", without(played, at))
  expect mended.samples() == played
  expect mended.changes == [:added(played[at], at)]
  expect mended.tapped[at] == Tap { line: at + 1, sample: played[at], is_added: true }
}

test "a doubled tap is dropped, unless it's marked, and then its twin is" {
  played = Band { pulses: "2+2+2+3" }.tapped()
  doubled = played[..9] + [played[8] + 900] + played[9..]
  expect mend_of("2+2+2+3", doubled).samples() == played
  expect mend_of("2+2+2+3", doubled).changes == [:dropped(Tap { line: 10, sample: doubled[9] })]
  expect mend_of("2+2+2+3", doubled, [10]).samples() == without(doubled, 8)
}

test "a mistimed tap is replaced, and the changes are in order of time" {
  played = Band { pulses: "2+2+3" }.tapped()
  error = each(-7000, 7000)
  dropped = Change.dropped(Tap { line: 11, sample: played[10] + error })
  added = Change.added(played[10], 10)
  mended = mend_of("2+2+3", played[..10] + [played[10] + error] + played[11..])
  expect mended.samples() == played
  expect mended.changes == if error < 0 { [dropped, added] } else { [added, dropped] }
}

test "a dropped tap comes before one that's added at the same time" {
  tapped = taps_at([0, 200, 400])
  expect changes_in(tapped, 0, Move { added: [100, 200, 300], to: 2 })
    == [:added(100, 1), :dropped(tapped[1]), :added(200, 1), :added(300, 1)]
}

test "each full three bars' worth of taps allows one mend" {
  played = Band { pulses: "2+2+2+3" }.tapped()
  once = without(played, 2)
  expect mend_of("2+2+2+3", once[..11]) == Mended { tapped: taps_at(once[..11]) }
  expect mend_of("2+2+2+3", once[..12]).samples() == played[..13]

  twice = without(once, 17)
  expect mend_of("2+2+2+3", twice[..23]) fails Problem(:too_many(2, 1))
  expect mend_of("2+2+2+3", twice[..24]).samples() == played[..26]
}

test "nothing is mended if a start has no stray, even one that a mark rules out" {
  // This tap is late enough to be off, but not to be a stray.
  var samples = Band { pulses: "2+2+2+3" }.tapped()
  samples[10] += 4400
  samples[11] += 2000
  marked_lines = each([], [2])
  expect mend_of("2+2+2+3", samples, marked_lines)
    == Mended { tapped: taps_at(samples, marked_lines) }
}

test "if the best readings differ, a mark is asked for, and then a line is named" {
  // Either of the two taps around 500 could be the doubled one.
  samples = [0, 100, 200, 300, 400, 490, 510, 600, 700]
  expect mend_of("1+1+1", samples) fails starts.Problem(:tie([1, 2, 3]))
  expect mend_of("1+1+1", samples, [1]) fails Problem(:readings_differ(6))
}

test "an added tap that has no sample of its own is refused" {
  // A pulse is just under a sample, so the tap that was missed at 721 is rounded down to 720.
  expect mend_of("1+255", [0, 1, 240, 241, 480, 481, 720, 960, 961, 1200, 1201]) fails taps.BadTap {
    line: 8,
    problem: :out_of_order,
  }
}
