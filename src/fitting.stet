// Turns taps into a section.
import ./patterns { Pattern }
import ./sections { Anchor, Played, Sample, Section }
import ./starts
import ./strays
import ./taps { Taps }
import ./tempos { Tempo }

// The tap on this line leaves the beat before it less than a sample for each pulse.
pub data TooClose { line: Size }

// The tempo beyond the taps is the average of this many beats at that end, less any strays.
const edge_beats = 16

pub type Fit {
  pub readonly section: Section,  // from the first tap to the last
  opening: Tempo,
  closing: Tempo,
}

// Whether there's one beat for each tap, within the tolerance of it and on the pattern's next step.
// The first and the last are exactly on their taps.
pub spec fn follows_taps(
  beats: [Played],
  pattern: Pattern,
  tapped: Taps,
  start: Int,
  tolerance: Int,
) -> Bool {
  beats.size == tapped.size
    and beats[0].sample == tapped[0].sample
    and beats[beats.size - 1].sample == tapped[tapped.size - 1].sample
    and every i in 0..tapped.size {
      (beats[i].sample - tapped[i].sample).abs() <= tolerance
        and beats[i].pattern == pattern
        and beats[i].step == (start + i) % pattern.pulses.size
    }
}

// Whether the start is the right one, and leaves each pulse between the taps a sample.
pub spec fn can_fit(pattern: Pattern, tapped: Taps, start: Size, allows_strays: Bool) -> Bool {
  starts.is_accepted(pattern, tapped, start, allows_strays) and every i in 1..tapped.size {
    pattern.pulses[(start + i - 1) % pattern.pulses.size] <= tapped[i].sample - tapped[i - 1].sample
  }
}

// Whether a tempo is the total time over the total pulses of these tapped beats, less the strays.
// If they're all strays, they all count.
spec fn is_tempo_of(
  tempo: Tempo,
  pattern: Pattern,
  tapped: Taps,
  start: Size,
  from: Int,
  to: Int,
) -> Bool {
  0 <= from < to < tapped.size and {
    sound = range_list(from, to).filter(index => not strays.is_stray(pattern, tapped, start, index))
    counted = if sound.is_empty() { range_list(from, to) } else { sound }
    tempo.samples == counted.sum(index => strays.samples_in(tapped, index))
      and tempo.pulses == counted.sum(index => strays.pulses_in(pattern, start + index))
  }
}

// Every anchor is a tap, and every other tap is within `tolerance` samples of its beat.
pub fn fit(pattern: Pattern, tapped: Taps, tolerance: Sample, allows_strays: Bool = false) -> Fit {
  claim if succeeds {
    start = result.section.first().beat
    starts.is_accepted(pattern, tapped, start, allows_strays)
      and follows_taps(result.section.played(), pattern, tapped, start, tolerance)
  }

  claim every start in 0..pattern.pulses.size {
    if can_fit(pattern, tapped, start, allows_strays) { succeeds }
  }

  claim (fails starts.Problem(:tie(_))) == starts.needs_mark(pattern, tapped, allows_strays)

  // No beat is a stray, unless that's allowed.
  claim if succeeds and not allows_strays {
    every index in 0..tapped.size - 1 {
      not strays.is_stray(pattern, tapped, result.section.first().beat, index)
    }
  }

  // No stray counts toward the tempo at either end, unless all 16 beats there are strays.
  claim if succeeds {
    start = result.section.first().beat
    beats = tapped.size - 1
    is_tempo_of(result.opening, pattern, tapped, start, 0, min(16, beats))
      and is_tempo_of(result.closing, pattern, tapped, start, max(beats - 16, 0), beats)
  }

  start = starts.choose(pattern, tapped, allows_strays)
  points = List.filled_by(tapped.size, index => Anchor {
    beat: start + index,
    sample: tapped[index].sample,
  })

  for index in 1..points.size {
    if not sections.has_room(pattern, points[index - 1], points[index]) {
      fail TooClose { line: tapped[index].line }
    }
  }

  section = Section.of(pattern, thin(pattern, points, tolerance)) else panic("the taps have room")
  proof sections.anchors_are_hit(section, 0)
  proof sections.anchors_are_hit(section, section.anchors.size - 1)
  prove every i in 0..points.size {
    (section.position(start + i) - points[i].sample).abs() <= tolerance
  } by {
    next = section.span_of(start + i)
    sections.span_decides(section, next, start + i)
  }

  last = points.size - 1
  reach = min(edge_beats, last)
  Fit {
    section,
    opening: edge_tempo(pattern, tapped, start, 0, reach),
    closing: edge_tempo(pattern, tapped, start, last - reach, last),
  }
}

// The tempo of the beats from one tap to a later one. It's taken from the taps and not the anchors,
// so that the tolerance doesn't change it.
fn edge_tempo(pattern: Pattern, tapped: Taps, start: Size, from: Size, to: Size) -> Tempo {
  require from < to < tapped.size
  claim is_tempo_of(result, pattern, tapped, start, from, to)

  beats = List.filled_by(to - from, at => from + at)
  sound = beats.filter(index => not strays.is_stray(pattern, tapped, start, index))
  counted = if sound.is_empty() { beats } else { sound }
  Tempo {
    pulses: counted.sum(index => pattern.length_of(start + index)),
    samples: counted.sum(index => tapped[index + 1].sample - tapped[index].sample),
  }
}

pub fn Fit.extended_backward(self) -> Fit {
  Fit { ..self, section: tempos.extend_backward(@section, @opening) }
}

pub fn Fit.extended_forward(self, end: Sample) -> Fit {
  Fit { ..self, section: tempos.extend_forward(@section, @closing, end) }
}

// Whether a steady pulse between two anchors is within the tolerance of each point between them.
pub spec fn passes_near(
  pattern: Pattern,
  from: Anchor,
  to: Anchor,
  points: [Anchor],
  tolerance: Int,
) -> Bool {
  every point in points {
    if from.beat <= point.beat <= to.beat {
      (sections.steady_sample(pattern, from, to, point.beat) - point.sample).abs() <= tolerance
    }
  }
}

// Picks anchors from among the points, with both ends, so that a steady pulse between them passes
// within `tolerance` of the rest. That follows the band's tempo, and evens out the hand's wobble.
pub fn thin(pattern: Pattern, points: [Anchor], tolerance: Sample) -> List<Anchor> {
  require points.size >= 1
  proved require every i in 0..points.size { points[i].beat == points[0].beat + i }
  claim result.size >= 1
    and result[0] == points[0]
    and result[result.size - 1] == points[points.size - 1]
  claim every anchor in result { points.has(anchor) }
  claim every i in 1..result.size {
    passes_near(pattern, result[i - 1], result[i], points, tolerance)
  }

  var anchors: List<Anchor> = [points[0]], from = 0
  while from < points.size - 1 {
    // The anchors so far run from the first point to the one at `from`.
    invariant 0 <= from < points.size
      and anchors.size >= 1
      and anchors[0] == points[0]
      and anchors[anchors.size - 1] == points[from]

    // Each span that's been chosen stays good, whatever comes after it.
    invariant every i in 1..anchors.size {
      passes_near(pattern, anchors[i - 1], anchors[i], points, tolerance)
    }

    // Strides double while they fit, and then halve, so a long steady span isn't quadratic.
    var to = from + 1, stride = 1
    while stride > 0 and to < points.size - 1 {
      invariant passes_near(pattern, points[from], points[to], points, tolerance)

      further = min(to + stride, points.size - 1)
      if fits_one_span(pattern, points[from..=further], tolerance) {
        to = further
        stride *= 2
      } else {
        stride /= 2
      }
    }

    anchors.push(points[to])
    from = to
  }

  anchors
}

// Whether the points need no anchor but the first and the last.
fn fits_one_span(pattern: Pattern, points: [Anchor], tolerance: Sample) -> Bool {
  claim if result {
    passes_near(pattern, points[0], points[points.size - 1], points, tolerance)
  }

  from = points[0]
  to = points[points.size - 1]
  points.all(point => {
    (sections.interpolate(pattern, from, to, point.beat) - point.sample).abs() <= tolerance
  })
}
