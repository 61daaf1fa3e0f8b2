// Decides which step of the pattern the first tap is on, which is called the start.
//
// From the right start, a pulse lasts about as long in each beat as in the one before, however the
// tempo drifts. From a wrong one, it seems to stretch and shrink in every bar.
import ./patterns { Pattern }
import ./strays { is_playable }
import ./taps { Taps, gap_after }

pub type Problem =
  | tie(lines: List<Size>)  // a bar could begin on any of these lines
  | flawed_tap(line: Size)
  | wrong_mark(line: Size)
  | marks_disagree(line: Size, other_line: Size)

pub fn Problem.message(self) -> Text {
  match self {
    :tie(lines) => "the taps fit more than one starting beat equally well. " + advice(lines)
    :flawed_tap(line) => "taps, line {line}: this tap doesn't fit the pattern. Was one missed or doubled near here? If not, use --allow-strays. If so, correct the taps or use --mend"
    :wrong_mark(line) =>
      "taps, line {line}: this tap is marked as a first beat, but the taps only fit if it isn't"
    :marks_disagree(line, other_line) =>
      "taps, line {other_line}: this mark isn't a whole number of bars after the one on line {line}"
  }
}

fn advice(lines: [Size]) -> Text {
  if lines.is_empty() {
    return "Tap a whole bar or more, and mark a first beat with a * after its time"
  }

  choices = lines.map(line => "{line}").join(" or ")
  "Mark a first beat, perhaps on line {choices}, with a * after its time or with --first-beat LINE"
}

// The change from a pulse to one that's a third longer. Where strays are allowed, no change counts
// for more, since the length of a pause says nothing about which step it's on.
const stray_change = 285

// Adds up how much the pulse changes from each beat to the next, in thousandths, squared. It's
// in integers, so that starts which fit equally well get equal numbers.
fn roughness(pattern: Pattern, tapped: Taps, start: Size, allows_strays: Bool) -> Size {
  var total = 0
  for index in 1..tapped.size - 1 {
    before = gap_after(tapped, index - 1) * pattern.length_of(start + index)
    after = gap_after(tapped, index) * pattern.length_of(start + index - 1)
    change = Int(i128(after - before) * 2000 / (after + before)).abs()
    counted = if allows_strays { min(change, stray_change) } else { change }
    total += counted * counted
  }

  total
}

// The roughness of a single slip of 5%, which is as well as anyone taps.
const slip = 50 * 50

// A hand adds roughness of its own, so a start has to win by a wide margin.
fn is_clearly_worse(rough: Size, smooth: Size) -> Bool { rough > 2 * smooth + slip }

// Whether no other start fits clearly better.
spec fn is_contender(pattern: Pattern, tapped: Taps, start: Size, allows_strays: Bool) -> Bool {
  every other in 0..pattern.pulses.size {
    roughness(pattern, tapped, start, allows_strays)
      <= 2 * roughness(pattern, tapped, other, allows_strays) + slip
  }
}

fn contenders(pattern: Pattern, tapped: Taps, allows_strays: Bool) -> List<Size> {
  claim every start in result { start < pattern.pulses.size }
  claim every start in 0..pattern.pulses.size {
    result.has(start) == is_contender(pattern, tapped, start, allows_strays)
  }

  claim every i in 1..result.size { result[i - 1] < result[i] }

  scores =
    List.filled_by(pattern.pulses.size, start => roughness(pattern, tapped, start, allows_strays))
  best = scores.min() else panic("a pattern has a beat")
  var found = List<Size>()
  for start, score in scores {
    if not is_clearly_worse(score, best) { found.push(start) }
  }

  found
}

// The first line that begins a bar from this start. An added tap has no line to mark, and with less
// than a bar of taps, a start may put no tap on a first beat.
fn line_to_mark(pattern: Pattern, tapped: Taps, start: Size) -> Size? {
  steps = pattern.pulses.size
  for index in (steps - start) % steps..tapped.size by steps {
    if not tapped[index].is_added { return tapped[index].line }
  }

  none
}

fn start_from_taps(pattern: Pattern, tapped: Taps, allows_strays: Bool) -> Size {
  claim if succeeds {
    is_clear_winner(pattern, tapped, result, allows_strays)
      and is_playable(pattern, tapped, result, allows_strays)
  }

  claim every start in 0..pattern.pulses.size {
    if is_clear_winner(pattern, tapped, start, allows_strays)
        and is_playable(pattern, tapped, start, allows_strays) {
      succeeds
    }
  }

  claim (fails :tie(_)) == is_tied(pattern, tapped, allows_strays)
  claim never fails :wrong_mark(_)

  found = contenders(pattern, tapped, allows_strays)
  prove if found.size > 1 {
    found[0] != found[1]
      and is_contender(pattern, tapped, found[0], allows_strays)
      and is_contender(pattern, tapped, found[1], allows_strays)
  }

  if not allows_strays and found.all(start => strays.has_flaw(pattern, tapped, start)) {
    fail Problem.flawed_tap(strays.line_to_blame(pattern, tapped))
  }

  if found.size > 1 {
    first_beats = found.filter_map(start => line_to_mark(pattern, tapped, start))
    fail Problem.tie(first_beats.sorted())
  }

  found[0]
}

// Whether every other start fits worse, and none nearly as well as the best.
spec fn is_clear_winner(pattern: Pattern, tapped: Taps, start: Size, allows_strays: Bool) -> Bool {
  start < pattern.pulses.size and every other in 0..pattern.pulses.size {
    is_contender(pattern, tapped, other, allows_strays) == (other == start)
  }
}

// Whether two starts fit about equally well. If all that tie have a flaw, then the taps fit none
// of them, and a mark wouldn't help.
spec fn is_tied(pattern: Pattern, tapped: Taps, allows_strays: Bool) -> Bool {
  any start in 0..pattern.pulses.size {
    is_contender(pattern, tapped, start, allows_strays)
      and is_playable(pattern, tapped, start, allows_strays)
      and any other in 0..pattern.pulses.size {
        other != start and is_contender(pattern, tapped, other, allows_strays)
      }
  }
}

fn start_from_mark(pattern: Pattern, tapped: Taps, mark: Size, allows_strays: Bool) -> Size {
  require mark < tapped.size
  claim if succeeds {
    result < pattern.pulses.size and obeys_marks(pattern, tapped, result)
  }

  claim if succeeds { is_playable(pattern, tapped, result, allows_strays) }
  claim never fails :tie(_)
  claim if tapped[mark].is_marked and fails :wrong_mark(_) { are_marks_beaten(pattern, tapped) }
  claim every wanted in 0..pattern.pulses.size {
    if tapped[mark].is_marked
        and obeys_marks(pattern, tapped, wanted)
        and is_playable(pattern, tapped, wanted, allows_strays) {
      succeeds and result == wanted
    }
  }

  steps = pattern.pulses.size
  start = (steps - mark % steps) % steps
  prove every wanted in 0..steps {
    if (wanted + mark) % steps == 0 { wanted == start }
  }

  for index, tap in tapped {
    if tap.is_marked and (start + index) % steps != 0 {
      fail Problem.marks_disagree(tapped[mark].line, tap.line)
    }
  }

  if allows_strays or not strays.has_flaw(pattern, tapped, start) { return start }
  score = roughness(pattern, tapped, start, false)
  for other in 0..steps {
    if is_clearly_worse(score, roughness(pattern, tapped, other, false))
        and not strays.has_flaw(pattern, tapped, other) {
      fail Problem.wrong_mark(tapped[mark].line)
    }
  }

  fail Problem.flawed_tap(strays.line_to_blame(pattern, tapped))
}

spec fn obeys_marks(pattern: Pattern, tapped: Taps, start: Size) -> Bool {
  every index in 0..tapped.size {
    if tapped[index].is_marked { (start + index) % pattern.pulses.size == 0 }
  }
}

// Whether some start has no flaw, and fits clearly better than the one that the marks call for.
spec fn are_marks_beaten(pattern: Pattern, tapped: Taps) -> Bool {
  any better in 0..pattern.pulses.size {
    is_playable(pattern, tapped, better, false) and every marked in 0..pattern.pulses.size {
      if obeys_marks(pattern, tapped, marked) {
        roughness(pattern, tapped, marked, false)
          > 2 * roughness(pattern, tapped, better, false) + slip
      }
    }
  }
}

// Whether this is the start that the marks call for, or with no mark, the clear winner.
pub spec fn is_accepted(pattern: Pattern, tapped: Taps, start: Size, allows_strays: Bool) -> Bool {
  is_playable(pattern, tapped, start, allows_strays)
    and if tapped.any(tap => tap.is_marked) {
      start < pattern.pulses.size and obeys_marks(pattern, tapped, start)
    } else {
      is_clear_winner(pattern, tapped, start, allows_strays)
    }
}

pub spec fn needs_mark(pattern: Pattern, tapped: Taps, allows_strays: Bool) -> Bool {
  not tapped.any(tap => tap.is_marked) and is_tied(pattern, tapped, allows_strays)
}

pub fn choose(pattern: Pattern, tapped: Taps, allows_strays: Bool = false) -> Size {
  // Each marked tap begins a bar.
  claim if succeeds {
    result < pattern.pulses.size and obeys_marks(pattern, tapped, result)
  }

  // With no mark, it never picks a start that another equals or comes close to.
  claim if succeeds and not tapped.any(tap => tap.is_marked) {
    every other in 0..pattern.pulses.size {
      other == result
        or roughness(pattern, tapped, other, allows_strays)
          > 2 * roughness(pattern, tapped, result, allows_strays) + slip
    }
  }

  // No beat is a stray, unless that's allowed.
  claim if succeeds and not allows_strays {
    every index in 0..tapped.size - 1 { not strays.is_stray(pattern, tapped, result, index) }
  }

  // With eight taps or fewer, no pulse is over a third longer than another, unless that's allowed.
  claim if succeeds and tapped.size <= 8 and not allows_strays {
    strays.is_even(pattern, tapped, result)
  }

  // A start that's marked, or that wins clearly, is accepted unless it has a flaw. No other is.
  claim if succeeds { is_accepted(pattern, tapped, result, allows_strays) }
  claim every start in 0..pattern.pulses.size {
    if is_accepted(pattern, tapped, start, allows_strays) { succeeds and result == start }
  }

  // It asks for a mark whenever one is needed, and at no other time.
  claim (fails :tie(_)) == needs_mark(pattern, tapped, allows_strays)

  // A mark is never blamed while it fits about as well as any other start.
  claim if fails :wrong_mark(_) { are_marks_beaten(pattern, tapped) }

  mark = tapped.find_where(tap => tap.is_marked)
    else return start_from_taps(pattern, tapped, allows_strays)
  start_from_mark(pattern, tapped, mark, allows_strays)
}
