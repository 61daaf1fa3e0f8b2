// Mends missed, doubled and mistimed taps, as the best reading of them says to.
import ./patterns { Pattern }
import ./readings { Move, Readings }
import ./sections { Sample }
import ./starts
import ./strays
import ./stretches { Ruler }
import ./taps { Tap, Taps }
import ./times { Rate }

// It takes this many bars' worth of taps to allow each mend.
const bars_per_mend = 3

pub type Change = dropped(Tap) | added(sample: Sample, after_line: Size)

pub fn Change.report_line(self, rate: Rate) -> Text {
  match self {
    :dropped(tap) => "Dropped line {tap.line} ({times.clock(tap.sample, rate)}).\n"
    :added(sample, line) => "Added {times.clock(sample, rate)} after line {line}.\n"
  }
}

// The changes are in order of time.
pub data Mended { tapped: Taps, changes: List<Change> = [] }

pub type Problem = too_many(needed: Size, allowed: Size) | readings_differ(line: Size)

pub fn Problem.message(self) -> Text {
  match self {
    :too_many(needed, allowed) => "too many mends: these taps need {needed}, and the limit is {allowed}, one for each three bars of taps. Is the pattern right?"
    :readings_differ(line) => "taps, line {line}: there's more than one equally good way to mend the taps here. Correct them by hand"
  }
}

spec fn adds_at(changes: [Change], sample: Int) -> Bool {
  any change in changes { change is :added(added, _) and added == sample }
}

// Whether the changes own up to each tap that was made up, and each that was lost.
pub spec fn is_accounted_for(tapped: [Tap], mended: [Tap], changes: [Change]) -> Bool {
  (every tap in mended { tapped.has(tap) or adds_at(changes, tap.sample) })
    and every tap in tapped { mended.has(tap) or changes.has(:dropped(tap)) }
}

pub spec fn keeps_ends_and_marks(tapped: Taps, mended: Taps) -> Bool {
  mended[0] == tapped[0]
    and mended[mended.size - 1] == tapped[tapped.size - 1]
    and every tap in tapped {
      if tap.is_marked { mended.has(tap) }
    }
}

pub fn mend(pattern: Pattern, tapped: Taps) -> Mended {
  claim if succeeds { is_accounted_for(tapped, result.tapped, result.changes) }
  claim if succeeds { keeps_ends_and_marks(tapped, result.tapped) }

  // Taps are left alone if there are too few, or if any start leaves them no flaw.
  spec is_left_alone = tapped.size < 3 * pattern.pulses.size
    or any start in 0..pattern.pulses.size { strays.is_playable(pattern, tapped, start, false) }
  claim if is_left_alone {
    succeeds and result.tapped == tapped and result.changes.is_empty()
  }

  allowed = tapped.size / (bars_per_mend * pattern.pulses.size)
  if allowed == 0 or not strays.has_flaw_from_every_start(pattern, tapped) {
    return Mended { tapped }
  }

  best = readings.best(Ruler(pattern, tapped))
  if best.mends > allowed { fail Problem.too_many(best.mends, allowed) }
  follow(best)
}

// Makes the mends that all of these readings agree on, or fails if they don't agree.
fn follow(best: Readings) -> Mended {
  claim if succeeds {
    is_accounted_for(best.ruler.tapped, result.tapped, result.changes)
  }

  claim if succeeds { keeps_ends_and_marks(best.ruler.tapped, result.tapped) }

  tapped = best.ruler.tapped
  var mended: List<Tap> = [tapped[0]], changes = List<Change>()
  var from = 0, steps = copy best.first_steps
  while from < tapped.size - 1 {
    // The mended taps so far run from the first tap to the one at `from`, with all of their marks.
    invariant 0 <= from < tapped.size
      and mended.size >= 1
      and mended[0] == tapped[0]
      and mended[mended.size - 1] == tapped[from]
    invariant every at in 0..=from {
      mended.has(tapped[at]) or (not tapped[at].is_marked and changes.has(:dropped(tapped[at])))
    }

    invariant every tap in mended { tapped.has(tap) or adds_at(changes, tap.sample) }

    move = best.shared_move(from, edit steps) else {
      if best.first_steps.size == 1 { fail Problem.readings_differ(tapped[from + 1].line) }
      lines = best.first_steps.filter_map(step => best.first_bar_line(step))
      fail starts.Problem.tie(Set.of(lines).keys().sorted())
    }

    next = tapped[move.to]
    mended.append(move.added.map(sample => Tap { line: next.line, sample, is_added: true }))
    mended.push(next)
    changes.append(changes_in(tapped, from, move))
    from = move.to
  }

  // Where a pulse is less than a sample, rounding can put an added tap on the one before it.
  for index in 1..mended.size {
    if mended[index].sample <= mended[index - 1].sample {
      fail taps.BadTap { line: mended[index].line, problem: :out_of_order }
    }
  }

  Mended { tapped: mended, changes }
}

// What a move changes, in order of time. A dropped tap comes before one that's added in its place.
fn changes_in(tapped: Taps, from: Size, move: Move) -> List<Change> {
  claim every sample in move.added { adds_at(result, sample) }
  claim if move.to > from + 1 { result.has(:dropped(tapped[from + 1])) }

  var changes = move.added.map(sample => Change.added(sample, tapped[from].line))
  if move.to > from + 1 {
    dropped = tapped[from + 1]
    changes.insert(move.added.count(sample => sample < dropped.sample), :dropped(dropped))
  }

  changes
}
