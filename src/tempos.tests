import ./fixtures { section }

test "a speed has to be above 0, and no faster than the samples" {
  expect Tempo.of(120, 1000) is some(tempo) and tempo.pulses_per_minute(1000) == 120.0
  expect Tempo.of(each(0, -1, 60_001), 1000) is none
}

test "a four-beat grid doesn't drift when a beat isn't a whole number of samples" {
  tempo = Tempo.of(130, 44_100) else panic("a usual speed")
  hour = four_beat_section(0, tempo, 3600 * 44_100)
  expect hour.last() == Anchor { beat: 7800, sample: 3600 * 44_100 }
  expect hour.sample_of(1) == 20_353 and hour.sample_of(130) == 60 * 44_100
}

test "a section is carried on by its pattern, as far as the end allows" {
  start = section("2+2+2+3", [(0, 0), (2, 400)])
  tempo = Tempo { pulses: 1, samples: 100 }
  expect extend_forward(start, tempo, 599).anchors == start.anchors
  expect extend_forward(start, tempo, 899).last() == Anchor { beat: 3, sample: 600 }
  expect extend_forward(start, tempo, 900).last() == Anchor { beat: 4, sample: 900 }
}

test "a section is carried back as far as the start of the track allows" (first: u16, step: u8) {
  start = section("2+2+2+3", [(step, first)])
  longer = extend_backward(start, Tempo { pulses: 1, samples: 100 })
  pattern = start.pattern
  expect longer.last().sample == first and pattern.step_of(longer.last().beat) == step % 4
  for beat in longer.first().beat..longer.last().beat {
    expect longer.sample_of(beat + 1) - longer.sample_of(beat) == 100 * pattern.length_of(beat)
  }

  expect longer.first().sample < 100 * pattern.length_of(longer.first().beat + 3)
}
