// Turns taps into a section.
import ./patterns { Pattern }
import ./sections { Anchor, Sample, Section }
import ./starts
import ./taps { Taps }
import ./tempos { Tempo }

// The tap on this line leaves the beat before it less than a sample for each pulse.
pub data TooClose { line: Size }

// The tempo beyond the taps is the average of this many beats at that end.
const edge_beats = 16

pub type Fit {
  pub readonly section: Section,  // from the first tap to the last
  opening: Tempo,
  closing: Tempo,
}

// Every anchor is a tap, and every other tap is within `tolerance` samples of its beat.
pub fn fit(pattern: Pattern, tapped: Taps, tolerance: Sample, allows_strays: Bool = false) -> Fit {
  start = starts.choose(pattern, tapped, allows_strays)
  points = List.filled_by(tapped.size, index => Anchor {
    beat: start + index,
    sample: tapped[index].sample,
  })

  for index in 1..points.size {
    if not sections.has_room(pattern, points[index - 1], points[index]) {
      fail TooClose { line: tapped[index].line }
    }
  }

  last = points.size - 1
  reach = min(edge_beats, last)
  Fit {
    section: Section.of(pattern, thin(pattern, points, tolerance)) else panic("the taps have room"),
    opening: Tempo.between(pattern, points[0], points[reach]),
    closing: Tempo.between(pattern, points[last - reach], points[last]),
  }
}

pub fn Fit.extended_backward(self) -> Fit {
  Fit { ..self, section: tempos.extend_backward(@section, @opening) }
}

pub fn Fit.extended_forward(self, end: Sample) -> Fit {
  Fit { ..self, section: tempos.extend_forward(@section, @closing, end) }
}

// Picks anchors from among the points, with both ends, so that a steady pulse between them passes
// within `tolerance` of the rest. That follows the band's tempo, and evens out the hand's wobble.
pub fn thin(pattern: Pattern, points: [Anchor], tolerance: Sample) -> List<Anchor> {
  require points.size >= 1

  var anchors: List<Anchor> = [points[0]], from = 0
  while from < points.size - 1 {
    // Strides double while they fit, and then halve, so a long steady span isn't quadratic.
    var to = from + 1, stride = 1
    while stride > 0 and to < points.size - 1 {
      further = min(to + stride, points.size - 1)
      if is_steady(pattern, points[from..=further], tolerance) {
        to = further
        stride *= 2
      } else {
        stride /= 2
      }
    }

    anchors.push(points[to])
    from = to
  }

  anchors
}

fn is_steady(pattern: Pattern, points: [Anchor], tolerance: Sample) -> Bool {
  from = points[0]
  to = points[points.size - 1]
  points.all(point => {
    (sections.interpolate(pattern, from, to, point.beat) - point.sample).abs() <= tolerance
  })
}
