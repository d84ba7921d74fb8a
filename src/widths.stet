// Puts a span's values on a number line, so that a range of them has a width, even if they're
// texts.
import ./column_statistics { Span }
import ./fractions { Amount, Fraction }
import ./value_sets { Range }
import ./values { Value }

// How much of the way from a span's lowest value to its highest the ranges cover.
pub fn width_in(span: Span, ranges: [Range]) -> Fraction {
  bounds = span.bounds()
  low = position(span, bounds.from)
  width = Amount(position(span, bounds.to) - low)
  covered = ranges.sum(range => position(span, range.to) - position(span, range.from))

  // Texts' positions are rough, and may be out of order if they have bytes that the span's lack.
  fractions.ratio(min(max(covered, 0), width), width)
}

// The value has to be within the span's bounds. A zero byte that `evidence.span_with_gap` added
// says nothing of what the texts are like, so it's left out.
fn position(span: Span, value: Value) -> i128 {
  match (value, span.low, span.high) {
    (:int(number), _, _) => number
    (:text(text), :text(low), :text(high)) => text_position(text, low.trim_suffix("\u{0}"), high)
    // The end of a span that has the highest integer.
    (:text(_), _, _) => i128(Int.max_value()) + 1
  }
}

const alphabets: List<(u8, u8)> = [('0', '9'), ('A', 'Z'), ('a', 'z')]

// Reads the first few bytes after the bounds' shared prefix as the digits of a number. The digits
// are just the kinds of bytes that the bounds have there, so "x200" is next to "x199".
fn text_position(text: [u8], low: [u8], high: [u8]) -> Int {
  var shared = 0
  while shared < low.size and low.get(shared) == high.get(shared) { shared += 1 }

  seen = low[shared..].first_items(text_digits) + high[shared..].first_items(text_digits)
  var first = seen.min() else 0, last = seen.max() else 0
  for (from, to) in alphabets {
    if from <= first <= to { first = from }
    if from <= last <= to { last = to }
  }

  var number = 0
  for at in shared..shared + text_digits {
    digit = (text.get(at) else first).clamp(first, last) - first
    number = number * (Int(last - first) + 1) + digit
  }

  number
}

// This many bytes fit in an Int.
const text_digits = 7
