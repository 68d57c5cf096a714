// Sentences such as "Change to larger needles", which leave the count as it is.
//
// A sentence is only passed over if every word of it is known to be harmless. Skipping one that
// shapes the piece would make every later count wrong without a warning.
import ./cursor { Cursor }
import ./vocabulary { full_row_word, plural_row_word, row_word, sure_unit }

const harmless_words = """
  a an the and or with in into on at to for from of until when approx approximately about more
  work working continue cont even evenly straight plain st stitch stockinette stocking reverse rev
  garter seed moss rib ribbing patt pattern established set
  piece it body sleeve cuff back front hat leg foot neck neckline armhole armholes underarm edge hem
  measures measure long length beg beginning start end ending finishing mm
  {"{sure_unit}|{full_row_word}".replace("|", " ")}
  rs ws right wrong side facing along around
  change switch using use larger smaller size us circular needle needles dpn dpns
  mc cc b c yarn color colour contrast main held double loosely provisionally
  tail method cable tubular provisional pm marker bor being careful taking care not twist
  next brim desired
  break cut leaving pull tight fasten weave ends
  """

const harmless_phrases: List<Str> = [
  "cast on edge|method",
  "tail|cable|tubular|provisional cast on",
  "from the? cast on",
  "from the? co",
  "with a k|knit|p|purl row",
  "as set|established",
  "place a? marker",
  "join to? for? work|working|knit|knitting? in the? round",
  "join mc|cc|yarn",
  "draw|thread it? through the? rem|remaining? sts|stitches",
]

const harmless_figures: List<Str> = ["# {vocabulary.harmless_unit}", "us|size #"]

// "Work as established" may go on with the shaping, so a sentence about work has to name one.
const even_fabrics =
  "even|straight|plain|stockinette|stocking|st|garter|seed|moss|rib|ribbing|patt|pattern"

pub fn is_aside(sentence: Cursor) -> Bool {
  if is_about_work(sentence) {
    if goes_to_marker(sentence) { return false }

    // "Work Rows 1–8 of the pattern" is a repeat, and may shape the piece.
    if sentence.has("{plural_row_word} # -|to|and")
        or sentence.sees("work {vocabulary.single_row_word}") {
      return false
    }

    // "Work 10 in patt" could be ten stitches.
    if sentence.sees("work # st|stitch|in|rib|patt") and not sentence.sees("work # in in") {
      return false
    }

    return sentence.has(even_fabrics) and is_harmless(sentence, allows_figures: true)
  }

  opens = "change|switch|join|pm|place|break|cut|end|ending|weave|fasten"
  sentence.sees(opens) and is_harmless(sentence, allows_figures: false)
}

// "Work in rib to marker" is part of a row, though each of its words is harmless.
pub fn goes_to_marker(words: Cursor) -> Bool { words.has("to the? next? marker") }

fn is_about_work(sentence: Cursor) -> Bool {
  sentence.sees("work|continue|cont") or sentence.sees("beg|beginning|starting with a")
}

// Whether a sentence about work gives a number of rows or a length.
pub fn is_whole_rows(sentence: Cursor) -> Bool {
  sentence.has("until|for|measures|{plural_row_word}|{sure_unit}")
    or sentence.has("# in|{row_word}")
}

// Such as "Work in pattern to end".
fn finishes_a_row(sentence: Cursor) -> Bool {
  is_about_work(sentence)
    and not is_whole_rows(sentence)
    and (sentence.has("to the? end") or sentence.has("around"))
}

// The asides such as "Work 3 rows even" that come before or after a line's stitches.
pub fn work_beside(stitches: Cursor, line: Cursor) -> List<Cursor> {
  var found = List<Cursor>(), at = line.at
  if stitches.is_done() { return found }
  while at < line.tokens.size {
    sentence = first_sentence(Cursor { ..line, at })
    at = sentence.tokens.size + 1
    is_beside = not (stitches.at <= sentence.at < stitches.tokens.size)
    if is_beside and is_about_work(sentence) { found.push(sentence) }
  }

  found
}

pub fn first_sentence(rest: Cursor) -> Cursor {
  stop = rest.tokens[rest.at..].find_where(token => token.text == ".") else return rest
  rest.up_to(rest.at + stop)
}

// Such as "These 2 rows form the rib", which only names the rows above it.
pub fn is_remark(line: Cursor) -> Bool {
  var cursor = copy line
  cursor.eat("these|this|last #? {vocabulary.remark_row_word} form|forms|set|sets")
    and is_harmless(cursor, allows_figures: false)
}

// Whether all the tokens that are left are harmless. Unless `allows_figures` is true, the only
// harmless number is a length or a needle's size.
pub fn is_harmless(rest: Cursor, allows_figures: Bool) -> Bool {
  var cursor = rest
  skip_harmless(edit cursor, allows_figures)
  cursor.is_done()
}

// Moves past the start of "With smaller needles, cast on 82 sts".
pub fn skip_lead_in(edit cursor: Cursor) {
  if not cursor.sees("with|using|loosely|provisionally") { return }
  var ahead = copy cursor
  skip_harmless(edit ahead, allows_figures: false)

  // A bracket just before the stitches opens a repeat.
  if ahead.tokens[ahead.at - 1].text == "(" { ahead.at -= 1 }

  // Some harmless words, such as "work", also begin an instruction.
  passed = cursor.tokens[cursor.at..ahead.at]
  cursor.at += passed.find_where(token => token.text is "work" | "rib" | "patt" | "pm")
    else passed.size
}

pub fn skip_harmless(edit cursor: Cursor, allows_figures: Bool) {
  names_a_rib = cursor.has("rib|ribbing")
  while not cursor.is_done() {
    if cursor.eat_any(harmless_phrases) or cursor.eat_any(harmless_figures) { continue }

    if allows_figures and (cursor.eat("# x?") or (names_a_rib and cursor.eat("k|p #"))) { continue }
    if cursor.at == cursor.tokens.size - 1 and cursor.eat("join") { return }
    token = cursor.tokens[cursor.at]
    is_measure = token.text[0].is_digit() and not token.text.has('/')
    is_mark = not token.is_word() and token.text is not "#" | "*" | "["
    if not (is_measure or is_mark or harmless_words.words().any(word => word == token.text)) {
      return
    }

    cursor.at += 1
  }
}

// Returns the tokens without the asides that come before and after the instruction.
pub fn without_asides(whole: Cursor) -> Cursor {
  var cursor = whole
  loop {
    while cursor.eat(".") {}
    sentence = first_sentence(cursor)
    if not is_aside(sentence) { break }
    cursor.at = sentence.tokens.size
  }

  loop {
    cursor = cursor.without_last(".")
    stop = cursor.tokens[cursor.at..].find_last_where(token => token.text == ".") else return cursor
    sentence = Cursor { ..cursor, at: cursor.at + stop + 1 }
    if not is_aside(sentence) or finishes_a_row(sentence) { return cursor }
    cursor = cursor.up_to(cursor.at + stop)
  }
}
