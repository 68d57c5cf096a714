// A place in a line's tokens, and the ways to move on from it.
import ../rules/figures { Figure }
import ../rules/rows { Amount, Span }
import ./tokens { Token }

pub type Reason =
  | unknown_words(Text)
  | wrong_size_count(given: Int, wanted: Int)
  | wrong_row_count(labelled: Int, worded: List<Int>)
  | unclear(why: Text)
  | repeats_unread_row

// Why a line can't be read, and the part of it that's to blame.
pub data Problem { reason: Reason, span: Span }

// Until `size_count` is known, a figure may have any number of values.
pub data Cursor { tokens: [Token], figures: [Figure], size_count: Size?, line: Size, at: Size = 0 }

pub fn Cursor.is_done(self) -> Bool { @at >= @tokens.size }

// The next token's text, which is empty at the end.
pub fn Cursor.next(self) -> Str {
  if @is_done() { "" } else { @tokens[@at].text }
}

// Moves past a phrase such as "to the? end|beg", in which "?" follows a word that may be left out
// and "|" separates choices. It only moves if it can take at least one token.
pub fn Cursor.eat(edit self, phrase: Str) -> ignorable Bool {
  start = @at
  for word in phrase.words() {
    choices = word.trim_suffix("?")
    if not @is_done() and choices.split('|').any(choice => choice == @next()) {
      @at += 1
    } else if not word.ends_with("?") {
      @at = start
      return false
    }
  }

  @at > start
}

pub fn Cursor.eat_any(edit self, phrases: [Str]) -> ignorable Bool {
  for phrase in phrases {
    if @eat(phrase) { return true }
  }

  false
}

pub fn Cursor.sees(self, phrase: Str) -> Bool {
  var ahead = self
  ahead.eat(phrase)
}

pub fn Cursor.skip_separators(edit self) {
  while @eat(",|;|.|and|then") {}
}

// Moves past a phrase that has one "#" in it, and returns that figure.
pub fn Cursor.figure_in(edit self, phrase: Str) -> Size? {
  start = @at
  if not @eat(phrase) { return none }
  index = try @tokens[start..@at].filter_map(token => token.figure).first()
  figure = @figures[index]
  if @size_count is some(count) and not figure.suits(count) {
    fail Problem { reason: :wrong_size_count(figure.numerals.size, count), span: figure.span }
  }

  index
}

pub fn Cursor.amount_in(edit self, phrase: Str, plus: Int = 0) -> Amount? {
  Amount { figure: try @figure_in(phrase), plus }
}

// Reads a number that has to be the same in every size, such as a row's.
pub fn Cursor.plain_number(edit self) -> Int? {
  figure = @figures[try (try @tokens.get(@at)).figure]
  if not figure.is_shared() { return none }
  @at += 1
  figure.printed(0)
}

// From the token at `start` to the last one that was read. It has at least one token.
pub fn Cursor.span_from(self, start: Size) -> Span {
  last = @tokens.size - 1
  if last < 0 { return Span { line: @line, start: 0, end: 0 } }
  end = @tokens[min(max(@at - 1, start), last)].end
  Span { line: @line, start: @tokens[min(start, last)].start, end }
}

pub fn Cursor.unclear(self, why: Str, from: Size? = none) -> Problem {
  Problem { reason: :unclear(why), span: @span_from(from else @at) }
}

// Whether the phrase comes anywhere in the tokens that are left.
pub fn Cursor.has(self, phrase: Str) -> Bool {
  for at in @at..@tokens.size {
    if (Cursor { ..self, at }).sees(phrase) { return true }
  }

  false
}

pub fn Cursor.has_any(self, phrases: [Str]) -> Bool { phrases.any(phrase => @has(phrase)) }

// Where the first of these words is, among all the tokens.
pub fn Cursor.find_word(self, words: Str) -> Size? {
  @tokens.find_where(token => words.split('|').any(word => word == token.text))
}

// Whether the last token is left, and is one of these words.
pub fn Cursor.ends_with(self, words: Str) -> Bool {
  not @is_done() and (Cursor { ..self, at: @tokens.size - 1 }).sees(words)
}

pub fn Cursor.up_to(self, end: Size) -> Cursor { Cursor { ..self, tokens: @tokens[..end] } }

// Drops any of these marks, such as ".|;", from the end.
pub fn Cursor.without_last(self, marks: Str) -> Cursor {
  var end = @tokens.size
  while end > @at and (Cursor { ..self, at: end - 1 }).sees(marks) { end -= 1 }
  @up_to(end)
}

pub fn Cursor.rest_span(self) -> Span { (Cursor { ..self, at: @tokens.size }).span_from(@at) }

// A problem with all the tokens that are left.
pub fn Cursor.unclear_rest(self, why: Str) -> Problem {
  Problem { reason: :unclear(why), span: @rest_span() }
}
