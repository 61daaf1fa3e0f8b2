// Compares refits and their reports with the slow model.
import ./beat_maps { BeatMap, Name }
import ./fixtures { gaps_between, lines_about, on, plain_stray_flags }
import ./places { Place }
import ./refit_inputs { wrong_map }
import ./refit_model {
  PlainBeat, PlainGap, ends_full, is_in_step, is_plainly_whole, nearest_sample, plain_beats,
  plain_new_end, plain_tempo, steps_in, without_twin,
}
import ./refits { Request }
import ./reports
import ./sections { Sample }
import ./times

// A new map, and the report of how it was made.
data Reported { map: BeatMap, report: Text }

fn reported(map: BeatMap, asked: Request) -> Reported {
  outcome = refits.refit(map, asked)
  report = reports.describe(map, asked, [], outcome)
  Reported { map: outcome.map, report }
}

// Fits one request after another, and compares each outcome with the model. `first_steps` has the
// step that each request's first tap is really on.
pub fn expect_agreement(requests: [Request], first_steps: [Int]) {
  var map = wrong_map()
  for bar in 0..5 {
    map.add("cue {bar}", :tied_cue(on(u8(5 * bar))))
    map.add("loop {bar}", :tied_loop(on(u8(4 * bar)), on(u8(4 * bar + 4))))
    map.add("fixed {bar}", :fixed_loop(1000 * bar, 1000 * bar + 1000))
  }

  for index, asked in requests {
    outcome = reported(map, asked)
    expect_beats(plain_beats(map), plain_beats(outcome.map), asked, first_steps[index])
    expect_tempos(plain_beats(outcome.map), asked, first_steps[index])
    expect_strays(outcome, asked, first_steps[index])
    expect_erasures(plain_beats(map), outcome, asked)
    expect_places(map, outcome)
    expect_rows(map, outcome, asked)

    resized = reported(map, Request { ..asked, resizes_loops: true })
    expect_resizes(map, outcome, resized)
    expect_rows(map, resized, asked)
    map = outcome.map
  }
}

fn expect_beats(was: [PlainBeat], now: [PlainBeat], asked: Request, first_step: Int) {
  for at in 1..now.size { expect now[at - 1].sample < now[at].sample <= 6000 }

  first = asked.tapped[0].sample
  last = asked.tapped[asked.tapped.size - 1].sample
  tapped = now.filter(beat => first <= beat.sample <= last)
  expect tapped.size == asked.tapped.size
  for at, beat in tapped {
    expect (beat.sample - asked.tapped[at].sample).abs() <= asked.tolerance
  }

  // The new beats go through the pattern's steps in turn, beyond the taps too.
  new = now.filter(beat => {
    (beat.sample >= first or not asked.keeps_before)
      and (beat.sample <= last or not asked.keeps_after)
  })

  lead_in = new.count(beat => beat.sample < first)
  steps = asked.pattern.pulses.size
  for at, beat in new {
    expect beat.steps == steps and beat.step == (first_step + at - lead_in).floor_mod(steps)
  }

  if asked.keeps_before {
    is_full = ends_full(was.filter(beat => beat.sample < first), first)
    kept = if is_full { was } else { without_twin(was, first, tapped[1].sample - first) }
    var before = kept.filter(beat => beat.sample < first)
    if before.last() is some(next) and not is_in_step(next, tapped[0]) {
      beyond = before.filter(beat => beat.section != next.section)
      if ends_full(beyond, first) { before = beyond }
    }

    expect steps_in(now, 0, first - 1) == steps_in(before, 0, first - 1)
  }

  if asked.keeps_after {
    kept = without_twin(was, last, last - tapped[tapped.size - 2].sample)
    var after = kept.filter(beat => beat.sample > last)
    if after.first() is some(next) and not is_in_step(tapped[tapped.size - 1], next) {
      beyond = after.filter(beat => beat.section != next.section)
      if beyond.size > 0 and ends_full(now.filter(beat => beat.sample <= last), beyond[0].sample) {
        after = beyond
      }
    }

    expect steps_in(now, last + 1, 6000) == steps_in(after, last + 1, 6000)
  }
}

// Each beat beyond the taps is where the tempo of that end puts it. It's rounded twice, once for
// the anchor at the track's end and once between the anchors, so it's within two samples.
fn expect_tempos(now: [PlainBeat], asked: Request, first_step: Int) {
  taps = asked.tapped.map(tap => Int(tap.sample))
  lengths = asked.pattern.pulses.map(length => Int(length))
  times = gaps_between(asked.tapped)
  strays = plain_stray_flags(lengths, times, first_step)
  gaps = List.filled_by(times.size, at => PlainGap {
    samples: times[at],
    pulses: lengths[(first_step + at) % lengths.size],
    is_stray: strays[at],
  })

  if not asked.keeps_before {
    (samples, pulses) = plain_tempo(gaps.first_items(16))
    var elapsed = 0
    for beat in now.filter(beat => beat.sample < taps[0]).reversed() {
      elapsed += beat.pulses
      expect ((taps[0] - beat.sample) * pulses - elapsed * samples).abs() < 2 * pulses
    }
  }

  if not asked.keeps_after {
    (samples, pulses) = plain_tempo(gaps.last_items(16))
    last = taps[taps.size - 1]
    var elapsed = 0
    for beat in now.filter(beat => beat.sample >= last) {
      expect ((beat.sample - last) * pulses - elapsed * samples).abs() < 2 * pulses
      elapsed += beat.pulses
    }
  }
}

// The report lists the model's strays in order, and no others.
fn expect_strays(outcome: Reported, asked: Request, first_step: Int) {
  taps = asked.tapped.map(tap => tap.sample)
  gaps = gaps_between(asked.tapped)
  var lines = List<Text>()
  for at, is_stray in plain_stray_flags(
    asked.pattern.pulses.map(length => Int(length)),
    gaps,
    first_step,
  ) {
    span = "{times.clock(taps[at], 1000)}-{times.clock(taps[at + 1], 1000)}"
    if is_stray { lines.push("Left a stray at {span}.") }
  }

  expect lines_about(outcome.report, "stray") == lines
}

// The report lists the old sections that keep no beat in order, and no others.
fn expect_erasures(was: [PlainBeat], outcome: Reported, asked: Request) {
  now = Set.of(plain_beats(outcome.map).map(beat => (beat.sample, "{beat.pattern}")))
  var lines = List<Text>()
  for run in was.chunks_by(beat => beat.section) {
    name = "{run[0].pattern}"
    if name == "1+1+1+1" or name == "{asked.pattern}" { continue }
    if run.any(beat => now.has((beat.sample, name))) { continue }

    span = "{times.clock(run[0].sample, 1000)}-{times.clock(run[run.size - 1].sample, 1000)}"
    lines.push("Erased the {name} dance ({span}).")
  }

  expect lines_about(outcome.report, "erased") == lines
}

fn place_in(map: BeatMap, name: Name) -> Place {
  map.places.get(name) else panic("a name was lost")
}

fn expect_places(map: BeatMap, outcome: Reported) {
  beats = plain_beats(outcome.map)
  for name, was in map.places {
    from = was.samples(map.grid)
    to = place_in(outcome.map, name).samples(outcome.map.grid)
    nearest = from.map(sample => nearest_sample(beats, sample))
    if was.is_fixed() {
      expect to == from
    } else if was.is_loop() and nearest[0] == nearest[1] {
      expect to.has(nearest[0]) and beats.count(beat => to[0] <= beat.sample < to[1]) == 1
    } else {
      expect to == nearest
    }

    is_broken = was.is_loop() and not is_plainly_whole(beats, to[0], to[1])
    expect outcome.report.contains("Loop \"{name}\"") == is_broken
    if is_broken {
      was_whole = is_plainly_whole(plain_beats(map), from[0], from[1])
      verdict = if was_whole { "no longer spans" } else { "still doesn't span" }
      expect outcome.report.lines()
        .any(line => line.starts_with("Loop \"{name}\"") and line.contains(verdict))
    }
  }
}

// Compares a fit that resizes loops with the same fit that doesn't.
fn expect_resizes(map: BeatMap, plain: Reported, resized: Reported) {
  expect resized.map.grid == plain.map.grid and resized.map.places.keys() == map.places.keys()

  beats = plain_beats(plain.map)
  var lines = List<Text>()
  for name, place in plain.map.places {
    to = place.samples(plain.map.grid)
    now = place_in(resized.map, name)
    if place is :tied_loop(_, _)
        and not is_plainly_whole(beats, to[0], to[1])
        and plain_new_end(beats, to[0], to[1], place_in(map, name).samples(map.grid)[1])
          is some(end) {
      expect now is :tied_loop(_, _) and now.samples(resized.map.grid) == [to[0], Sample(end)]
      played = beats.filter(beat => to[0] <= beat.sample < end)
      length = played.count(beat => beat.step == played[0].step).with_noun("bar", "bars")
      span = "{times.clock(to[0], map.rate)}-{times.clock(end, map.rate)}"
      lines.push("Resized loop \"{name}\" ({span}) to {length}.")
    } else {
      expect now == place
      lines += lines_about(plain.report, "loop \"{name}\"")
    }
  }

  expect lines_about(resized.report, "loop \"") == lines
}

// Whatever moves has a row, which is flagged if either end is now on a beat that was guessed.
fn expect_rows(map: BeatMap, outcome: Reported, asked: Request) {
  low = if asked.keeps_before { 0 } else { asked.tapped[0].sample }
  high = if asked.keeps_after { map.length } else { asked.tapped[asked.tapped.size - 1].sample }
  lines = outcome.report.lines()
  for name, was in map.places {
    to = place_in(outcome.map, name).samples(outcome.map.grid)
    if lines.first_where(line => line.contains("  {name}  ")) is some(row) {
      expect row.ends_with("outside the taps") == (to[0] < low or to[to.size - 1] > high)
    } else {
      expect to == was.samples(map.grid)
    }
  }
}
