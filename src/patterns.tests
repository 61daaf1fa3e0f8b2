const karsilama = Pattern { pulses: [2, 2, 2, 3] }

expect Pattern.read("2+2+2+3") == karsilama
expect "{karsilama}" == "2+2+2+3"

test "what isn't a pattern is refused" {
  expect Pattern.read(each("", "+", "2+", "2+0", "2+256", "2,3", "-2", "2 + 3")) is none
}

test "the long beat puts off the next bar" {
  expect List.filled_by(6, beat => karsilama.pulse_of(beat)) == [0, 2, 4, 6, 9, 11]
}

test "a pulse is part of the beat that began last" (pattern: Pattern, pulse: u32) {
  beat = pattern.beat_at(pulse)
  expect pattern.pulse_of(beat) <= pulse < pattern.pulse_of(beat + 1)
}
