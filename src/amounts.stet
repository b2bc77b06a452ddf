// Reads and writes durations and sizes, which the program counts in milliseconds and bytes.
import printf
import settings

type Number = Decimal(3)

const time_units = [("ms", 1), ("h", 3_600_000), ("m", 60_000), ("s", 1000)]
const number_chars = ascii_set("0123456789.")

// Reads a duration such as 40s, 0.4s, 1m30s or "1h 5m", and returns its milliseconds.
pub fn parse_time(text: Str) -> Size? {
  var rest = text.trim(), total: Size = 0
  if rest.is_empty() { return none }
  while not rest.is_empty() {
    number_end = rest.skip(0, number_chars)
    after_number = rest[number_end..]
    (unit, unit_ms) = try time_units.first_where(((name, _)) => after_number.starts_with(name))
    total = try Size.of(total + try scaled(rest[..number_end], unit_ms))
    rest = after_number[unit.size..].trim()
  }

  total
}

// Returns a number such as 1.5 times `unit_ms`, unless that isn't a whole number of milliseconds.
fn scaled(number: Str, unit_ms: Int) -> Size? {
  exact = try Number.read(number)
  thousandths = try exact.units.checked_mul(unit_ms)
  if thousandths % 1000 == 0 { Size.of(thousandths / 1000) } else { none }
}

// Writes the two largest units, as in 2m 05s. What's smaller is dropped.
pub fn format_time(ms: Int) -> Text {
  require ms >= 0

  seconds = ms / 1000
  if seconds >= 3600 {
    return "{seconds / 3600}h {(seconds / 60 % 60).zero_pad(2)}m"
  }

  if seconds >= 60 { return "{seconds / 60}m {(seconds % 60).zero_pad(2)}s" }
  if 0 < ms < 100 { return "{ms}ms" }
  tenths = ms / 100 % 10
  if tenths == 0 { "{seconds}s" } else { "{seconds}.{tenths}s" }
}

// As in Docker's listings, a kB is 1,000 bytes.
pub fn parse_size(text: Str) -> Size? { Size.of(try settings.SizeBase.decimal.parse_size(text)) }

// The e in 1e3 isn't a unit, so only the end counts.
pub fn is_size_with_unit(text: Str) -> Bool {
  parse_size(text) is not none and text.bytes.last() is some(last) and last.is_letter()
}

pub fn format_size(bytes: Int) -> Text { printf.format_size(bytes, :decimal) }
