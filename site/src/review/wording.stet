// Puts what was found into sentences.
import ../reading/lines
import ../reading/manuscript { Line }
import ../rules/guesses { Target }
import ../rules/repairs { Repair }
import ../rules/rows { Span, Worked }
import ./job { Fault, Job, Verdict }
import ./marker_wording
import ./review { Query, Review, Spot }

const letters = ascii_set_where(c => c is 'a'..='z' | 'A'..='Z')

pub fn stitches(count: Int) -> Text { count.with_noun("st", "sts") }

// Such as "S, M and L".
pub fn listed(items: [Text]) -> Text {
  claim every item in items { result.contains(item) }

  [.., _, last] = items else return items.join("")
  "{items[..items.size - 1].join(", ")} and {last}"
}

// Such as "size M" or "sizes M and L".
pub fn sizes_named(names: [Text]) -> Text {
  "{if names.size == 1 { "size" } else { "sizes" }} {listed(names)}"
}

// Such as "Back, Row 3, size M".
pub fn spot_name(review: Review, spot: Spot) -> Text {
  place = review.lines[spot.line].place()
  if review.sizes.size == 1 { return place }
  "{place}, size {review.sizes[spot.size else return place]}"
}

// A line with no label is already named by its number.
pub fn line_note(review: Review, line: Size) -> Text {
  if review.lines[line].name == "Line {line + 1}" { "" } else { " (line {line + 1})" }
}

pub fn headline(fault: Fault) -> Text {
  match fault {
    :misfit(available, uses) if uses < available => "Uses {uses} of {stitches(available)}"
    :misfit(available, uses) if uses > available => "Needs {stitches(uses)} but has {available}"
    :misfit(available, _) => "The repeat doesn’t fit {stitches(available)}"
    :total(printed, counted) => "Says {stitches(printed)} but makes {counted}"
    :change(printed, counted) => "Says it {change(printed)} but {change(counted)}"
    :unread => "Unchecked"
    :marker(_, miss) => marker_wording.headline(miss)
  }
}

fn change(by: Int) -> Text {
  if by == 0 {
    "keeps its count"
  } else if by > 0 {
    "gains {stitches(by)}"
  } else {
    "loses {stitches(-by)}"
  }
}

pub fn explanation(review: Review, query: Query) -> Text {
  size = query.spot.size else return why_unchecked(review, query.spot.line)
  :counted(outcome) = review.checks[size][query.spot.line] else return ""
  if outcome.mismatch is some(:misfit(pass)) {
    lead = if pass == 0 {
      "There are"
    } else {
      "After {Int(pass).with_noun("row", "rows")} of this there are"
    }

    row = outcome.passes[pass]
    if row.snag is some(snag) {
      return "{marker_wording.implied_row(review, snag)}{lead} {marker_wording.why_missed(snag, row.available)}"
    }

    return "{lead} {stitches(row.available)} on the needle. {why_misfit(row)}"
  }

  counts = "It starts with {stitches(outcome.available)} and ends with {outcome.after}"
  match query.fault {
    :total(printed, _) => "{counts}, but the printed total is {printed}."
    :change(printed, _) => "{counts}, but the pattern says that it {change(printed)}."
    :misfit(_, _) | :unread | :marker(_, _) => "{counts}."
  }
}

fn why_misfit(row: Worked) -> Text {
  if row.stretches.first_where(stretch => stretch.spare != 0) is some(repeat) {
    if repeat.spare < 0 {
      return "That’s {-repeat.spare} too few to work the row even once."
    }

    room = repeat.times * repeat.uses + repeat.spare
    return "That leaves {room} for a repeat of {repeat.uses}, which goes {repeat.times.with_noun("time", "times")} with {repeat.spare} over."
  }

  gap = row.available - row.uses()
  if gap > 0 {
    "The row uses {row.uses()}, which leaves {gap} unworked."
  } else {
    "The row needs {row.uses()}, which is {-gap} more."
  }
}

fn why_unchecked(review: Review, line: Size) -> Text {
  instruction = review.pattern.instructions[line]
  if instruction is :cast_on_if_empty(_) { return lines.may_add_stitches }

  // No repair that's offered can do this, but a saved one may have.
  if instruction is :work(work) and work.range is some(range) {
    worded = review.pattern.numbers.filter_map(numbers => work.stated_rows(numbers))
    if worded.any(count => count != range.rows) { return row_counts(range.rows, worded) }
  }

  marker_wording.why_in_doubt(review, line) else why_unread(review.lines[line])
}

pub fn why_unread(line: Line) -> Text {
  problem = line.problem
    else return "The page can read it, but can’t tell what count it ends with. It may shape the piece for an unknown number of rows."

  written = line.text[problem.span.start..problem.span.end]
  match problem.reason {
    :unknown_words(_) => "The page doesn’t know “{written}”."
    :wrong_size_count(given, wanted) => {
      "“{written}” gives {given} numbers for {wanted.with_noun("size", "sizes")}."
    }
    :wrong_row_count(labelled, worded) => row_counts(labelled, worded)
    :unclear(why) => why
    :repeats_unread_row => "It repeats a row that couldn’t be read."
  }
}

// If the sizes differ, their numbers are listed as a pattern would have them.
fn row_counts(labelled: Int, worded: [Int]) -> Text {
  others = if worded.all(count => count == worded[0]) {
    ""
  } else {
    " ({worded[1..].map(count => "{count}").join(", ")})"
  }

  "The label has {labelled.with_noun("row", "rows")} and the words have {worded[0]}{others}."
}

// What the page would make of a line if it had this text.
pub fn how_it_reads(review: Review, job: Job, line: Size, text: Str) -> Text {
  var texts = review.lines.map(it => it.text[..])
  texts[line] = text

  // A new wording drops the line's own verdicts.
  vouched = job.vouched_lines().filter(other => other != line)
  reading = manuscript.read(texts, job.definitions, vouched)
  match reading.pattern.instructions[line] {
    :unread => "It would still be unchecked. {why_unread(reading.lines[line])}"
    :note => "That would be a note, with no stitches to count."
    :cast_on(_) => "That would start a new count."
    :cast_on_if_empty(_) => "That would start a new count, if every stitch above is bound off."
    :work(_) => "The page can read that."
  }
}

// Such as "5 errors follow from it".
pub fn consequence(query: Query) -> Text? {
  count = query.followers.size
  if count == 0 { return none }
  if query.fault is :unread {
    return count.with_noun("line depends on it", "lines depend on it")
  }

  count.with_noun("error follows from it", "errors follow from it")
}

// Such as "Cast on 98 instead of 89".
pub fn repair_title(review: Review, repair: Repair) -> Text {
  (from, to) = (repair.edits[0].from, repair.edits[0].to)
  others = repair.edits.size - 1
  span = review.pattern.figures[repair.edits[0].figure].span
  (stitch, unit) = words_around(review.lines[span.line].text, span)
  twin = if others == 0 { "" } else { ", and another {from} to match" }
  match repair.target {
    :cast_on if review.lines[span.line].is_pick_up => "Pick up {to} instead of {from}{twin}"
    :cast_on => "Cast on {to} instead of {from}{twin}"
    :total if others == 0 => "Print {to} instead of {from}"
    :total =>
      "Print {to} instead of {from}, and correct {others.with_noun("later total", "later totals")}"
    :other_stitches | :repeat => "Change “{stitch}{from}{unit}” to “{stitch}{to}{unit}”{twin}"
  }
}

// The "k" of "k2", or the " times" of "6 times".
fn words_around(text: Str, span: Span) -> (Str, Str) {
  before = text[..span.start]
  stitch = before[before.trim_end_chars(letters).size..]
  after = text[span.end..]
  units: List<Str> = [" more times", " times", " sts", " rows"]
  (stitch, units.first_where(unit => after.starts_with(unit)) else "")
}

pub table target_name(target: Target) -> Str {
  :total          => "Printed total"
  :cast_on        => "Starting count"
  :other_stitches => "Stitches in the row"
  :repeat         => "Repeat"
}

// What a repair does to its query, the errors that follow from that, and the rest of the size.
pub fn repair_effect(query: Query, repair: Repair) -> Text {
  cleared = query.followers.count(line => repair.clears.has(line))
  count = query.followers.size
  own = if repair.clears.has(query.spot.line) {
    "The line adds up"
  } else {
    "The row fits, but what’s printed after it doesn’t agree"
  }

  followers = if count == 0 {
    ""
  } else if cleared == count {
    if count == 1 {
      " Clears the error that follows."
    } else {
      " Clears all {count} errors that follow."
    }
  } else {
    " Leaves {count - cleared} of the {count.with_noun("error that follows", "errors that follow")}."
  }

  upset = repair.upsets.size
  "{own}.{followers}{if upset == 0 { "" } else { " Upsets {upset.with_noun("line", "lines")} that added up." }}"
}

// A question for the editor to start from.
pub fn question(review: Review, query: Query) -> Text {
  if query.fault is :unread {
    why = marker_wording.why_in_doubt(review, query.spot.line)
      else return unread_question(review.lines[query.spot.line])

    return "{why} {marker_wording.question(review, query.spot.line)}"
  }

  ask = match query.fault {
    :misfit(_, _) => "Should the row change, or the count before it?"
    :marker(_, _) => "Should the row change, or the markers before it?"
    else => "Which did you intend?"
  }

  "{explanation(review, query)} {ask}"
}

fn unread_question(line: Line) -> Text {
  general = "I couldn’t check the count here. How many stitches should there be afterward?"
  problem = line.problem else return general
  written = line.text[problem.span.start..problem.span.end]
  match problem.reason {
    :unknown_words(_) => "How is “{written}” worked, and how many stitches does it use and make?"
    :wrong_size_count(given, wanted) => {
      "“{written}” gives {given} numbers for {wanted.with_noun("size", "sizes")}. What should each size have?"
    }
    :wrong_row_count(labelled, worded) => "{row_counts(labelled, worded)} Which did you intend?"
    :unclear(_) | :repeats_unread_row => general
  }
}

// Such as "89 → 98".
pub fn decision(verdict: Verdict) -> Text {
  match verdict.decision {
    :repaired(corrections) => corrections.map(it => "{it.from} → {it.to}").join(", ")
    :reworded(_) => "Reworded"
    :asked(_) => "Asking the designer"
    :left => if verdict.fault is :unread { "Left unchecked" } else { "Left as printed" }
    :vouched => "Count stays the same"
  }
}
