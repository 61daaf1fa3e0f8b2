// Finds the best readings of some taps. A reading gives the first tap a step, and follows the
// pattern to the last, one stretch at a time.
//
// The best way on from a kept tap depends only on its step. So the search works back from the last
// tap, and notes the best ways on from each tap on each step.
import ./sections { Sample }
import ./stretches { Ruler, Stretch, Way, may_follow }

// No reading puts the mark on this line, and all the later ones, on first beats.
pub data MarksDisagree { line: Size }

// What a reading is ranked by, in order. The sum of its squared misses may not fit in an i128, so
// it's split at bit 48.
data Cost {
  faults: Size = 0,  // mends and off stretches
  off: Size = 0,
  dropped: Size = 0,
  squares_high: i128 = 0,
  squares_low: Int = 0,
}

Cost is Ordered

const low_bits = (1 << 48) - 1

fn Cost.plus(self, way: Way, stretch: Stretch) -> Cost {
  // With miss = high * 2^48 + low, its square is high * (miss + low) * 2^48 + low * low.
  high = stretch.miss >> 48
  low = stretch.miss & low_bits
  low_sum = @squares_low + low * low
  Cost {
    faults: @faults + if way is not :as_tapped or stretch.is_off { 1 } else { 0 },
    off: @off + if stretch.is_off { 1 } else { 0 },
    dropped: @dropped + if way is :dropping { 1 } else { 0 },
    squares_high: @squares_high + high * (stretch.miss + low) + (low_sum >> 48),
    squares_low: Int(low_sum & low_bits),
  }
}

// A set of ways, with a bit for each.
type Ways = u8

fn bit(way: Way) -> Ways { u8(1) << Int(way) }

// All of the readings that tie for best.
pub type Readings {
  pub readonly ruler: Ruler,
  pub readonly first_steps: List<Size>,
  pub readonly mends: Size,  // in each of them
  best_ways: List<Ways>,     // for each tap, on each step
}

pub fn best(take ruler: Ruler) -> Readings {
  claim if succeeds { result.ruler.tapped == old ruler.tapped }

  count = ruler.tapped.size
  steps = ruler.pattern.pulses.size
  var best_ways = List.filled(count * steps, Ways(0))

  // The least cost from a tap to the end, on each step. A stretch reaches two taps on at most, so
  // three rows take turns.
  var costs = List.filled_by(3, _ => List<Cost?>.filled(steps, none))
  for from in reverse 0..count {
    tap = ruler.tapped[from]
    for step in 0..steps {
      (cost, ways) = if tap.is_marked and step != 0 {
        (none, 0)
      } else if from == count - 1 {
        (some(Cost {}), 0)
      } else {
        cheapest(ruler, costs, from, step)
      }

      costs[from % 3][step] = cost
      best_ways[from * steps + step] = ways
    }

    if tap.is_marked and costs[from % 3][0] is none { fail MarksDisagree { line: tap.line } }
  }

  least = costs[0].filter_map(cost => cost).min() else panic("only a mark rules out every step")
  first_steps = List.filled_by(steps, step => Size(step)).filter(step => costs[0][step] == least)
  Readings { ruler, first_steps, mends: least.faults - least.off, best_ways }
}

// The least cost from this tap on this step, and each way on that has it.
fn cheapest(ruler: Ruler, costs: [List<Cost?>], from: Size, step: Size) -> (Cost?, Ways) {
  var least: Cost? = none, ways: Ways = 0
  for way in Way.all {
    stretch = ruler.stretch(from, step, way) else continue
    rest = costs[stretch.to % 3][ruler.pattern.step_of(step + stretch.beats)] else continue
    cost = rest.plus(way, stretch)
    if least is some(other) and other < cost { continue }
    ways = if least == cost { ways | bit(way) } else { bit(way) }
    least = cost
  }

  (least, ways)
}

// The stretches by which the best readings go on from this tap, if they keep it on this step.
fn Readings.stretches(self, from: Size, step: Size) -> List<Stretch> {
  claim every stretch in result { may_follow(@ruler.tapped, from, stretch.to) }

  ways = @best_ways[from * @ruler.pattern.pulses.size + step]
  Way.all.filter_map(way => if (ways & bit(way)) != 0 {
    @ruler.stretch(from, step, way)
  } else {
    none
  })
}

// The taps that come after a kept one: any that are added, and then the next that's kept.
pub data Move { added: List<Sample>, to: Size }

// What all the best readings do after this tap, or none if they differ. `steps` has the steps that
// they keep it on, and is left with those of the next kept tap.
pub fn Readings.shared_move(self, from: Size, edit steps: List<Size>) -> Move? {
  claim if result is some(move) { may_follow(@ruler.tapped, from, move.to) }

  var shared: Move? = none, next_steps = List<Size>()
  for step in steps {
    for stretch in @stretches(from, step) {
      move = Move { added: @ruler.added_samples(from, step, stretch), to: stretch.to }
      if shared is some(other) and other != move { return none }
      shared = move
      next_steps.push(@ruler.pattern.step_of(step + stretch.beats))
    }
  }

  next_steps.sort()
  next_steps.dedup()
  steps = next_steps
  shared
}

// The line of the first tap that a best reading from this step keeps on a bar's first beat.
pub fn Readings.first_bar_line(self, first_step: Size) -> Size? {
  var from = 0, step = first_step
  while step != 0 {
    stretch = try @stretches(from, step).first()
    from = stretch.to
    step = @ruler.pattern.step_of(step + stretch.beats)
  }

  @ruler.tapped[from].line
}
