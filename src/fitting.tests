import ./fixtures { Band, beat_samples, pattern, samples_apart, taps_at }

fn fit_karsilama(samples: [Int], tolerance: Sample) -> Fit {
  fit(pattern("2+2+2+3"), taps_at(samples), tolerance)
}

test "a steady band needs only two anchors" {
  samples = Band { pulses: "2+2+2+3", start: 2 }.tapped()
  fitted = fit_karsilama(samples, 0)
  expect fitted.section.anchors
    == [Anchor { beat: 2, sample: samples[0] }, Anchor { beat: 41, sample: samples[39] }]
  expect beat_samples([fitted.section]) == samples
}

test "an anchor goes where the tempo changes" {
  samples = [0, 200, 400, 600, 900, 1100, 1300, 1480, 1750, 1930, 2110]
  expect fit_karsilama(samples, 0).section.anchors.map(anchor => anchor.sample) == [0, 1300, 2110]
}

test "a wobbling hand doesn't add anchors" {
  expect fit_karsilama(Band { pulses: "2+2+2+3", jitter: 400 }.tapped(), 800).section.anchors.size
    == 2
}

test "each tap gets a beat within the tolerance, and each anchor is a tap" (
  step: u8,
  quickening: i8,
  jitter: u8,
  tolerance: u8,
  seed: u64,
) {
  samples = Band { pulses: "2+2+2+3", start: step, quickening, jitter, seed }.tapped()
  fitted = fit_karsilama(samples, tolerance)
  beats = beat_samples([fitted.section])
  expect beats.size == samples.size and fitted.section.first().beat == step % 4
  for index, sample in samples { expect (beats[index] - sample).abs() <= tolerance }
  expect fitted.section.anchors.all(anchor => samples.has(anchor.sample))
}

// The samples of its beats, once it's carried on both ways through a track that ends at `end`.
fn extended_samples(fitted: Fit, end: Sample) -> List<Int> {
  beat_samples([fitted.extended_backward().extended_forward(end).section])
}

test "beyond the taps, each end keeps its own tempo and the tapped beats stay put" {
  samples = Band { pulses: "2+2+2+3", quickening: 100 }.tapped()
  fitted = fit_karsilama(samples, 0)
  beats = extended_samples(fitted, samples[39] + 25_000)

  // There's room for 13 pulses before the taps, which hold 5 beats, and for 5 pulses after them.
  expect beats[5..45] == samples and beats.size == 47
  expect 3 * 7000 < beats[5] - beats[4] < 3 * 8000
  expect 2 * 4000 < beats[46] - beats[45] < 2 * 5000
}

test "the tempo beyond the taps is the average of just the 16 beats at that end" {
  // The sixteenth beat from each end is long, and those further in are short.
  gaps = List.filled(15, 100) + [116, 90, 90, 132] + List.filled(15, 100)
  samples = samples_apart(gaps, 1010)
  end = samples[gaps.size]
  beats = extended_samples(fit(pattern("1"), taps_at(samples), 0), end + 1020)
  expect beats
    == List.filled_by(10, at => 101 * at) + samples + List.filled_by(10, at => end + 102 * (at + 1))
}

// The tempos before and after taps that are these gaps apart, with one pulse to a beat.
fn edge_tempos(gaps: [Int]) -> (Tempo, Tempo) {
  fitted = fit(pattern("1"), taps_at(samples_apart(gaps)), 0, allows_strays: true)
  (fitted.opening, fitted.closing)
}

test "a stray that's too long or too short is left out, and no other beat takes its place" {
  gaps = [100, 900] + List.filled(14, 100) + [120] + List.filled(14, 110) + [20, 110]
  expect edge_tempos(gaps)
    == (Tempo { pulses: 15, samples: 1500 }, Tempo { pulses: 15, samples: 1650 })
}

test "strays are found over all the taps, so the first beat of a new tempo isn't one" {
  gaps = List.filled(15, 100) + List.filled(15, 200)
  expect edge_tempos(gaps)
    == (Tempo { pulses: 16, samples: 1700 }, Tempo { pulses: 16, samples: 3100 })
}

test "if every beat at an end is a stray, they all count" {
  all_strays = Tempo { pulses: 9, samples: 1100 }
  expect edge_tempos([50, 200, 50, 50, 100, 200, 200, 200, 50]) == (all_strays, all_strays)

  // Here the first 16 are strays, and so are 8 of the last 16.
  gaps: List<Int> = [
    50, 50, 200, 50, 200, 100, 200, 50, 200, 50, 200, 50, 200, 50, 200, 50, 200, 50,
  ]
  expect edge_tempos(gaps + List.filled(7, 200))
    == (Tempo { pulses: 16, samples: 1900 }, Tempo { pulses: 8, samples: 1600 })
}

test "of just two beats that are far apart in tempo, the quicker is the stray" {
  slower = Tempo { pulses: 1, samples: 900 }
  expect edge_tempos(each([100, 900], [900, 100])) == (slower, slower)
}

type Pause = Int where 101 <= it <= 100_000

test "beyond the taps, a steady band keeps its tempo wherever and however long it pauses" (
  pause: Pause,
) {
  // With only two beats, nothing says which is the stray.
  for count in [3, 4, 8, 16, 17, 33] {
    for held in 0..count {
      samples = List.filled_by(count + 1, at => {
        900 + 100 * pattern("2+2+2+3").pulse_of(at) + if at > held { pause } else { 0 }
      })

      end = samples[count]
      fitted = fit(pattern("2+2+2+3"), taps_at(samples, [1]), 0, allows_strays: true)
      beats = extended_samples(fitted, end + 900)
      expect beats.first_items(5) == [0, 200, 400, 600, 900]
      expect beats.size == count + 9 and beats.last() == end + 900
    }
  }
}

test "taps that are closer than their pulses are refused" {
  expect fit(pattern("4"), taps_at([0, 4, 7]), 0) fails TooClose { line: 3 }
}
