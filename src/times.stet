// Times as people write them: in samples, or by the clock.
import ./sections { Sample }

// Samples per second.
pub type Rate = Int where 1 <= it < 1 << 32

const nanos_per_second = 1_000_000_000

type Seconds = Decimal(9)

pub type Time = samples(Int) | nanoseconds(Int)

pub const hint = "a sample number such as 44100, or a time such as 12s, 62.5, 1:02.5 or 20ms"

pub Time is Shown, FromText {
  misfit = "must be {hint}"

  fn text(self) -> Text {
    match self {
      :samples(count) => "{count}"
      :nanoseconds(count) => "{Seconds.units(count).text().without_trailing_zeros()}s"
    }
  }

  fn read(text: Str) -> Time? {
    if text.parse_digits(10) is some(count) { return Time.samples(count) }
    if text.strip_suffix("ms") is some(number) {
      return Time.nanoseconds((try billionths(number)) / 1000)
    }

    if text.strip_suffix("s") is some(number) { return Time.nanoseconds(try billionths(number)) }
    Time.nanoseconds(try read_clock(text))
  }
}

// Reads 12 or 12.5. Digits past the ninth place are far less than a sample, and are dropped.
fn billionths(text: Str) -> Int? {
  (whole, after_point) = text.cut('.')
  fraction = after_point else "0"
  if fraction.is_empty() or not fraction.bytes.all(byte => byte.is_digit()) { return none }
  part = try fraction.first_bytes(9).pad_end(9, '0').parse_digits(10)
  (try (try whole.parse_digits(10)).checked_mul(nanos_per_second)).checked_add(part)
}

// Reads 62.5, 1:02.5 or 1:01:02.5 as nanoseconds.
fn read_clock(text: Str) -> Int? {
  fields = text.split(':').list()
  if fields.size > 3 { return none }
  var total = 0
  for index, field in fields {
    value = try billionths(field)
    if index > 0 and value >= 60 * nanos_per_second { return none }
    if index < fields.size - 1 and field.has('.') { return none }
    total = try (try total.checked_mul(60)).checked_add(value)
  }

  total
}

// The nearest sample, or none if no track could be that long.
pub fn Time.to_sample(self, rate: Rate) -> Sample? {
  match self {
    :samples(count) => Sample.of(count)
    :nanoseconds(count) => Sample.of(try count.mul_div(rate, nanos_per_second, :half_up))
  }
}

// Writes a sample's time to the nearest millisecond, as in 1:02.500.
pub fn clock(sample: Sample, rate: Rate) -> Text {
  millis = (sample * 1000 + rate / 2) / rate
  "{millis / 60_000}:{(millis / 1000 % 60).zero_pad(2)}.{(millis % 1000).zero_pad(3)}"
}
