// The numbers that are printed in a pattern, and the value that each has in each size.
import ./rows { Count, Span }

// One value of a figure, and the bytes of its line that it's written in.
pub data Numeral { value: Count, start: Size, end: Size }

// "82 (90, 98)" is one figure with three numerals. A figure with just one serves every size.
// `suffix` has to follow it if it's rewritten in digits, as "twice" becomes "3 times".
pub data Figure { span: Span, numerals: List<Numeral>, suffix: Text = "" } where numerals.size > 0

pub fn Figure.is_shared(self) -> Bool { @numerals.size == 1 }

pub fn Figure.suits(self, size_count: Size) -> Bool { @is_shared() or @numerals.size == size_count }

// A figure that doesn't suit the sizes makes its line unread, so its value there is never counted.
pub fn Figure.printed(self, size: Size) -> Count { (@numerals.get(size) else @numerals[0]).value }

// No two figures start at the same place, so a saved correction can name one by where it starts.
pub spec fn are_in_order(figures: [Figure]) -> Bool {
  every later in 0..figures.size {
    every earlier in 0..later { starts_before(figures[earlier].span, figures[later].span) }
  }
}

spec fn starts_before(one: Span, other: Span) -> Bool {
  one.line < other.line or (one.line == other.line and one.start < other.start)
}
