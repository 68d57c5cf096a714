// Tells a heading from a few words that may be stitches.
import unicode
import ../rules/counts { Instruction }
import ./asides
import ./cursor { Cursor }
import ./glossary { Definition }
import ./labels
import ./naming
import ./signs
import ./steps

pub fn is_heading(text: Str, whole: Cursor, definitions: [Definition]) -> Bool {
  if text.trim_start().starts_with("#") { return not whole.has("only") }
  if not labels.is_title(whole) or whole.has(":") or asides.is_aside(whole) { return false }
  if signs.has_stitches(whole, definitions)
      or signs.opens_as_row(whole, definitions)
      or signs.is_described(whole) {
    return false
  }

  _ = steps.read_row(whole, definitions) catch _ {
    return not unicode.trim(text).first_chars(1).chars.any(unicode.is_lower)
  }

  false
}

// A heading's words, without any "#". It takes more to be sure of one while `is_knitting`.
pub fn words_of(text: Str, whole: Cursor, is_knitting: Bool) -> Text {
  is_marked = text.trim_start().starts_with("#")
  if is_knitting and not is_marked and not naming.names_a_section(whole) {
    fail whole.unclear_rest(
      "It may be a heading or some stitches. If it’s a heading, begin it with “#”."
    )
  }

  unicode.trim(unicode.trim(text).trim_start_chars(ascii_set("#")))
}

// Such as "Sleeves (make 2)". One with an instruction in its brackets, as in "Front (work as for
// back)", is unread as well, and has to name a section.
pub fn bracketed(text: Str, whole: Cursor, found: Instruction, definitions: [Definition]) -> Text? {
  written = unicode.trim(text).trim_suffix(":")
  name = labels.without_brackets(written)
  if name == written { return none }
  start = (try whole.tokens.first()).start
  words = whole.up_to(whole.tokens.count(token => token.start < start + name.size))
  is_possible = found is :note or (found is :unread and naming.names_a_section(words))
  if not is_possible or labels.is_note_label(words) { return none }
  if is_heading(name, words, definitions) { written } else { none }
}
