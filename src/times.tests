fn sample_at(text: Str) -> Sample? { (try Time.read(text)).to_sample(44_100) }

test "a bare whole number is samples, and anything else is by the clock" {
  expect sample_at("12") == 12
  expect sample_at(each("12s", "12.0", "0:12", "12000ms", "12.0000000000000002")) == 529_200
  expect sample_at(each("62.5", "1:02.5", "0:01:02.5")) == 2_756_250
  expect sample_at("1:00:00") == 158_760_000
}

test "a time goes to the nearest sample" {
  expect sample_at("0.000011") == 0
  expect sample_at("0.000012") == 1
}

test "what isn't a time is refused" {
  expect Time.read(
    each("", "s", "-1", "1.", ".5", "1,5", "1e3", "1:60", "1.5:00", "1:2:3:4", "1.ş")
  ) is none
}

test "a time that's too large is refused" {
  expect sample_at(each("281474976710656", "99999999999999999999", "9000000000s", "9000000000:00"))
    is none
}

test "any text is read without a panic" (text: Text) { _ = sample_at(text) }

test "the clock rounds to a millisecond" {
  expect clock(2_756_250, 44_100) == "1:02.500"
  expect clock(2_645_999, 44_100) == "1:00.000"
}
