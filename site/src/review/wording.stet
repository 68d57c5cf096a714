// Puts what was found into sentences.
import ../rules/rows { Worked }
import ./job { Fault }
import ./review { Query, Review, Spot }

pub fn stitches(count: Int) -> Text { count.with_noun("st", "sts") }

// Such as "S, M and L".
pub fn listed(items: [Text]) -> Text {
  [.., _, last] = items else return items.join("")
  "{items[..items.size - 1].join(", ")} and {last}"
}

// Such as "Back, Row 3, size M".
pub fn spot_name(review: Review, spot: Spot) -> Text {
  place = review.lines[spot.line].place()
  if review.sizes.size == 1 { return place }
  "{place}, size {review.sizes[spot.size else return place]}"
}

pub fn headline(fault: Fault) -> Text {
  match fault {
    :misfit(available, uses) if uses < available => "Uses {uses} of {stitches(available)}"
    :misfit(available, uses) if uses > available => "Needs {stitches(uses)} but has {available}"
    :misfit(available, _) => "The repeat doesn’t fit {stitches(available)}"
    :total(printed, counted) => "Says {stitches(printed)} but makes {counted}"
    :change(printed, counted) => "Says it {change(printed)} but {change(counted)}"
    :unread => "Unchecked"
  }
}

fn change(by: Int) -> Text {
  if by == 0 {
    "keeps its count"
  } else if by > 0 {
    "gains {stitches(by)}"
  } else {
    "loses {stitches(-by)}"
  }
}

pub fn explanation(review: Review, query: Query) -> Text {
  size = query.spot.size else return why_unread(review, query.spot.line)
  :counted(outcome) = review.checks[size][query.spot.line] else return ""
  if outcome.mismatch is some(:misfit(pass)) {
    lead = if pass == 0 {
      "There are"
    } else {
      "After {Int(pass).with_noun("row", "rows")} of this there are"
    }

    return "{lead} {stitches(outcome.passes[pass].available)} on the needle. {why_misfit(outcome.passes[pass])}"
  }

  counts = "It starts with {stitches(outcome.available)} and ends with {outcome.after}"
  match query.fault {
    :total(printed, _) => "{counts}, but the printed total is {printed}."
    :change(printed, _) => "{counts}, but the pattern says that it {change(printed)}."
    :misfit(_, _) | :unread => "{counts}."
  }
}

fn why_misfit(row: Worked) -> Text {
  if row.stretches.first_where(stretch => stretch.spare != 0) is some(repeat) {
    if repeat.spare < 0 {
      return "That’s {-repeat.spare} too few to work the row even once."
    }

    room = repeat.times * repeat.uses + repeat.spare
    return "That leaves {room} for a repeat of {repeat.uses}, which goes {repeat.times.with_noun("time", "times")} with {repeat.spare} over."
  }

  gap = row.available - row.uses()
  if gap > 0 {
    "The row uses {row.uses()}, which leaves {gap} unworked."
  } else {
    "The row needs {row.uses()}, which is {-gap} more."
  }
}

pub fn why_unread(review: Review, line: Size) -> Text {
  problem = review.lines[line].problem
    else return "The page can read it, but can’t tell what count it ends with. It may shape the piece for an unknown number of rows."

  written = review.lines[line].text[problem.span.start..problem.span.end]
  match problem.reason {
    :unknown_words(_) => "The page doesn’t know “{written}”."
    :wrong_size_count(given, wanted) =>
      "“{written}” gives {given} numbers for {wanted.with_noun("size", "sizes")}."
    :unclear(why) => why
    :repeats_unread_row => "It repeats a row that couldn’t be read."
  }
}

// Such as "5 follow from it".
pub fn consequence(query: Query) -> Text? {
  count = query.followers.size
  if count == 0 { return none }
  if query.fault is :unread {
    return count.with_noun("line depends on it", "lines depend on it")
  }

  count.with_noun("error follows from it", "errors follow from it")
}
