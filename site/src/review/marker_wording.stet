// Puts what was found about markers into sentences.
import ../rules/counts
import ../rules/markers { Cause, Loss }
import ../rules/tracker { Doubt, Snag }
import ../rules/walk { Miss }
import ./review { Review, positions_where }
import ./wording { stitches }

// Such as "28 | 12 | 28 | 12".
pub fn sections(counts: [Int]) -> Text { counts.map(count => "{count}").join(" | ") }

pub fn headline(miss: Miss) -> Text {
  match miss {
    :not_there(action, _, none) => "No marker to {action.name}"
    :not_there(action, taken, some(nearest)) => {
      word = if action is :slip { "Sm" } else { "Rm" }
      where = if taken < nearest { "before" } else { "after" }
      "“{word}” comes {stitches((nearest - taken).abs())} {where} the marker"
    }
    :none_ahead(_) => "No marker to go to"
    :too_few(needs, has) => "Needs {stitches(needs)} before a marker but has {has}"
    :uneven(_, room) => "The repeat doesn’t fit the {stitches(room)} before a marker"
  }
}

// A first sentence, if the row that missed is one that the line only implies.
pub fn implied_row(review: Review, snag: Snag) -> Text {
  line = snag.implied_from else return ""
  "The row on line {line + 1} is worked again here, as “{review.lines[line].name}” says. "
}

// What's on the needle, and what the row needs. It follows "There are".
pub fn why_missed(snag: Snag, available: Int) -> Text {
  layout = if snag.places.is_empty() {
    "with no marker among them"
  } else {
    "which the row meets as {sections(markers.sections_of(snag.places, available))}"
  }

  "{stitches(available)} on the needle, {layout}. {need(snag.miss, available)}"
}

fn need(miss: Miss, available: Int) -> Text {
  match miss {
    :not_there(action, taken, nearest) => {
      found = match nearest {
        none => "there’s none"
        some(place) if place == available => "the nearest is at the end, after {place}"
        some(place) => "the nearest comes after {place}"
      }

      "The row needs a marker to {action.name} after {stitches(taken)}, but {found}."
    }
    :none_ahead(0) => "The row needs a marker to go to, but there’s none."
    :none_ahead(taken) =>
      "After {stitches(taken)} the row needs another marker to go to, but there’s none."
    :too_few(needs, has) => "The row needs {stitches(needs)} before a marker, but has {has}."
    :uneven(width, room) => "The row needs a repeat of {width} to fit the {stitches(room)} before a marker, but it goes {(room / width).with_noun("time", "times")} with {room % width} over."
  }
}

fn doubts_by_size(review: Review, line: Size) -> List<Doubt?> {
  :work(work) = review.pattern.instructions[line] else return []
  List.filled_by(review.sizes.size, size => {
    work.doubt(review.pattern.numbers[size], try counts.needle_before(review.checks[size], line))
  })
}

// What to ask the designer about a line that the markers leave unchecked.
pub fn question(review: Review, line: Size) -> Str {
  if doubts_by_size(review, line).all(doubt => doubt is none | some(:which_marker(_))) {
    "Which marker did you intend?"
  } else {
    "How many stitches should this row find between the markers?"
  }
}

// Why the markers leave a line unchecked, if they do in any size.
pub fn why_in_doubt(review: Review, line: Size) -> Text? {
  doubts = doubts_by_size(review, line)
  var sentences = List<Text>()
  for size, found in doubts {
    doubt = found else continue
    if doubts[..size].has(found) { continue }
    names = positions_where(doubts.size, other => doubts[other] == found)
      .map(other => review.sizes[other])
    lead = if names.size == doubts.size { "The" } else { "In {wording.sizes_named(names)}, the" }
    sentences.push("{lead} {reason(review, line, doubt)}")
  }

  if sentences.is_empty() { none } else { sentences.join(" ") }
}

fn reason(review: Review, line: Size, doubt: Doubt) -> Text {
  match doubt {
    :lost(loss) => why_lost(review, line, loss)
    :unknown_side =>
      "text doesn’t settle which side this row is on, so it could meet its markers from either end."
    :which_marker(implied_from) => {
      row = implied_from.map(from => "row on line {from + 1}, which is worked again here,")
        else "row"
      "{row} is already at a marker when it’s told to work to one, and doesn’t fit if that’s the one. So it isn’t clear which marker is meant, and the row may need an “sm”."
    }
  }
}

fn why_lost(review: Review, line: Size, loss: Loss) -> Text {
  place = if loss.line == line {
    "partway through this line"
  } else {
    "after {review.lines[loss.line].name}{wording.line_note(review, loss.line)}"
  }

  "markers’ places aren’t known {place}, since {cause_of(loss.cause)}."
}

table cause_of(cause: Cause) -> Str {
  :straddled    => "a stitch takes from both sides of one"
  :spaced       => "its shaping is spaced evenly"
  :to_length    => "rows that move them are repeated to a length"
  :unknown_side => "the text doesn’t settle which end was shaped"
  :stray        => "it places one without saying how many stitches come first"
  :unread       => "it has words that may move them"
}
