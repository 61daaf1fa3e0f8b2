fn read_plain(text: Str) -> Taps { read(text, 1000, 10_000, none) }

test "taps keep their lines and marks, past comments and blank lines" {
  expect read("# karşılama\r\n0.5\r\n\r\n 1s * # the drum\r\n0:01.5*\r\n2.0", 1000, 10_000, 6) == [
    Tap { line: 2, sample: 500 },
    Tap { line: 4, sample: 1000, is_marked: true },
    Tap { line: 5, sample: 1500, is_marked: true },
    Tap { line: 6, sample: 2000, is_marked: true },
  ]
}

test "a byte-order mark is skipped" { expect read_plain("\u{feff}1\n2").size == 2 }

test "a bad tap is refused by its line" {
  expect read_plain(each("1\nx", "1\n*", "1\n2 3", "1\n2**")) fails BadTap {
    line: 2,
    problem: :not_a_time,
  }

  expect read_plain(each("1\n1.5", "0.5\n1000")) fails BadTap { line: 2, problem: :mixed_units }
  expect read_plain("10000\n10001") fails BadTap { line: 2, problem: :past_the_end }
  expect read_plain(each("5\n4", "5\n5", "1.0\n1.0001")) fails BadTap {
    line: 2,
    problem: :out_of_order,
  }

  expect read("1\n\n2", 1000, 10_000, 2) fails BadTap { line: 2, problem: :not_a_tap }
}

test "one tap gives no tempo" { expect read_plain(each("", "5")) fails TooFew {} }
