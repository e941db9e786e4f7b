// Simulated time, in whole seconds. These are plain Ints because Moment and Duration clamp at the
// ends of their ranges, and a clamped deadline would let a node forget too early.

// Seconds since the start of the simulation. A slow clock can read less than zero.
pub type Time = Int

pub const minute = 60
pub const hour = 60 * minute
pub const day = 24 * hour

// This is far beyond any real use, and keeps sums and products of spans well inside an Int.
pub const max_span = 100_000 * day

pub type Span = Int where 0 <= it <= max_span

const units: [(u8, Int); 4] = [('d', day), ('h', hour), ('m', minute), ('s', 1)]

// Reads a span such as "90m" or "1d12h", whose units go from largest to smallest.
pub fn parse_span(text: Str) -> Span? {
  if text.is_empty() { return none }
  var rest = text, total: Span = 0
  for (letter, seconds) in units {
    (digits, some(after)) = rest.cut(letter) else continue
    count = try Span.of(try digits.parse_digits(10))
    total = try Span.of(total + count * seconds)
    rest = after
  }

  if rest.is_empty() { total } else { none }
}

// Writes a time or a span, as in "1d12h" or "-30m".
pub fn format(time: Int) -> Text {
  if time == 0 { return "0s" }
  var text: Text = if time < 0 { "-" } else { "" }, rest = time.abs()
  for (letter, seconds) in units {
    if rest >= seconds { text.add("{rest / seconds}{Char(letter)}") }
    rest %= seconds
  }

  text
}
