// The letter to the designer: the questions, the corrections, and what wasn't checked or settled.
import ./coverage { adds_up }
import ./job { Decision, Job }
import ./marker_wording
import ./overview
import ./review { Query, Review, Spot, positions_where }
import ./wording

pub data Item { heading: Text, details: List<Text> }

pub data Section { key title: Text, items: List<Item> }

// Sections with nothing in them are left out.
pub fn sections(review: Review, job: Job) -> List<Section> {
  // Every query is reported, whatever was decided, along with each line that follows from it.
  claim every query in review.queries {
    any section in result {
      section.title == section_for(query)
        and any item in section.items { reports(item, review, query) }
    }
  }

  // Each question that the editor wrote is put to the designer, even one about an unread line.
  claim every query in review.queries {
    if query.answer is some(answer) and answer.verdict.decision is :asked(words) {
      any section in result {
        any item in section.items { reports(item, review, query) and item.details.has(words) }
      }
    }
  }

  // Each line that's counted on the editor's word is named, with its number and its words.
  claim every at, line in review.lines {
    if line.vouch is :given {
      any section in result {
        section.title == "Taken to leave the count alone"
          and any item in section.items { quotes(item, review, at) }
      }
    }
  }

  asked = Section { title: "Questions for you", items: questions(review) }
  left = Section { title: "Left as printed", items: findings(review, :left) }
  unsettled = Section { title: "Not settled yet", items: findings(review, none) }
  unchecked = Section { title: "Not checked", items: unchecked_lines(review) }

  // This shows the prover which section has each query.
  prove every query in review.queries {
    section = if query.fault is :unread {
      unchecked
    } else if query.answer is some(answer) {
      if answer.verdict.decision is :left { left } else { asked }
    } else {
      unsettled
    }

    section.title == section_for(query)
      and any item in section.items { reports(item, review, query) }
  }

  all: List<Section> = [
    asked,
    Section { title: "Corrections I’ve made", items: corrections(review, job) },
    left,
    unsettled,
    unchecked,
    Section { title: "Taken to leave the count alone", items: vouched_lines(review) },
    Section {
      title: "Stitches as I’ve counted them",
      items: job.definitions.map(it => Item {
        heading: it.name.upper_ascii(),
        details: ["Uses {wording.stitches(it.uses)} and makes {it.makes}."],
      }),
    },
  ]

  all.filter(section => not section.items.is_empty())
}

spec fn section_for(query: Query) -> Str {
  if query.fault is :unread { return "Not checked" }
  answer = query.answer else return "Not settled yet"
  if answer.verdict.decision is :left { "Left as printed" } else { "Questions for you" }
}

// People count lines from 1.
spec fn reports(item: Item, review: Review, query: Query) -> Bool {
  names_spot(item.heading, review, query.spot) and every line in query.followers {
    any detail in item.details { detail.contains("{line + 1}") }
  }
}

spec fn quotes(item: Item, review: Review, line: Size) -> Bool {
  names_spot(item.heading, review, Spot { line, size: none })
    and any detail in item.details { detail.contains(review.corrected_line(line).trim()) }
}

spec fn names_spot(heading: Str, review: Review, spot: Spot) -> Bool {
  (heading.contains("Line {spot.line + 1}") or heading.contains("line {spot.line + 1}"))
    and if spot.size is some(size) and review.sizes.size > 1 {
      size < review.sizes.size and heading.contains("size {review.sizes[size]}")
    }
}

pub fn opening(review: Review) -> Text {
  // It says so just when there are rows, each adds up in every size, and none was changed.
  claim result.ends_with("every row adds up.")
    == (adds_up(review.checks)
      and review.changes.is_empty()
      and any instruction in review.pattern.instructions { instruction is not :note })

  if review.pattern.instructions.all(instruction => instruction is :note) {
    return "I found no rows to count."
  }

  sizes = if review.sizes.size == 1 { "" } else { " in {wording.sizes_named(review.sizes)}" }
  if review.queries.is_empty() and review.changes.is_empty() {
    return "I’ve counted the stitches{sizes}, and every row adds up."
  }

  "I’ve counted the stitches{sizes}, and here is what I found."
}

pub fn plain_text(review: Review, job: Job) -> Text {
  // The text that's copied has all that the page shows.
  claim if opening(review) returns words { result.contains(words) }
  claim if sections(review, job) returns all {
    every section in all {
      result.contains(section.title) and every item in section.items { has_item(result, item) }
    }
  }

  var text = "Stitch count queries: {review.title}\n\n{opening(review)}\n"
  for section in sections(review, job) { text.add(section.text()) }

  text
}

fn Section.text(self) -> Text {
  claim result.contains(@title) and every item in @items { has_item(result, item) }

  var text = "\n{@title}\n"
  for i, item in @items {
    text.add("\n{i + 1}. {item.heading}\n")
    for detail in item.details { text.add("   {detail.replace("\n", "\n   ")}\n") }
  }

  text
}

spec fn has_item(text: Str, item: Item) -> Bool {
  text.contains(item.heading)
    and every detail in item.details { text.contains(detail.replace("\n", "\n   ")) }
}

fn questions(review: Review) -> List<Item> {
  claim every query in review.queries {
    if query.answer is some(answer) and answer.verdict.decision is :asked(words) {
      any item in result { reports(item, review, query) and item.details.has(words) }
    }
  }

  // There's no item for a question that has lapsed.
  claim every item in result {
    any query in review.queries {
      query.answer is some(answer)
        and answer.verdict.decision is :asked(words)
        and item.details.has(words)
    }
  }

  review.queries.filter_map(query => {
    :asked(words) = (try query.answer).verdict.decision else return none
    lead = if query.fault is :unread { "The answer also affects" } else { "This also throws out" }
    item(review, query, words, lead)
  })
}

// The faults that have this decision, or that have none yet.
fn findings(review: Review, decision: Decision?) -> List<Item> {
  claim every query in review.queries {
    if query.fault is not :unread and query.answer?.verdict.decision == decision {
      any item in result { reports(item, review, query) }
    }
  }

  review.queries
    .filter(query => query.fault is not :unread and query.answer?.verdict.decision == decision)
    .map(query => item(review, query, wording.explanation(review, query), "This also throws out"))
}

fn unchecked_lines(review: Review) -> List<Item> {
  claim every query in review.queries {
    if query.fault is :unread {
      any item in result { reports(item, review, query) }
    }
  }

  review.queries
    .filter(query => query.fault is :unread)
    .map(query => item(review, query, not_checked(review, query.spot.line), "Nor have I checked"))
}

fn not_checked(review: Review, line: Size) -> Text {
  words = "I haven’t checked this line."
  "{words} {marker_wording.why_in_doubt(review, line) else return words}"
}

fn vouched_lines(review: Review) -> List<Item> {
  claim every at, line in review.lines {
    if line.vouch is :given {
      any item in result { quotes(item, review, at) }
    }
  }

  positions_where(review.lines.size, line => review.lines[line].vouch is :given).map(line => Item {
    heading: review.lines[line].place() + wording.line_note(review, line),
    details: ["“{review.corrected_line(line).trim()}”"],
  })
}

// `lead` introduces the lines that follow from the query.
fn item(review: Review, query: Query, words: Str, lead: Str) -> Item {
  claim reports(result, review, query) and result.details.has(words)

  Item {
    heading: wording.spot_name(review, query.spot) + wording.line_note(review, query.spot.line),
    details: ["“{review.corrected_line(query.spot.line).trim()}”", words] + also(lead, query),
  }
}

fn also(lead: Str, query: Query) -> List<Text> {
  claim every line in query.followers {
    any sentence in result { sentence.contains("{line + 1}") }
  }

  if query.followers.is_empty() { return [] }
  noun = if query.followers.size == 1 { "line" } else { "lines" }
  ["{lead} {noun} {wording.listed(query.followers.map(line => "{line + 1}"))}."]
}

// The lines that now read differently from the designer's text.
pub fn changed_lines(review: Review, job: Job) -> List<Size> {
  originals = job.text.lines()
  positions_where(originals.size, line => {
    review.changes.any(change => change.touches(line))
      and review.corrected_line(line) != originals[line]
  })
}

fn corrections(review: Review, job: Job) -> List<Item> {
  originals = job.text.lines()
  changed_lines(review, job).map(line => {
    names = positions_where(review.sizes.size, size => overview.is_corrected(review, size, line))
      .map(size => review.sizes[size])
    sizes = if names.size == review.sizes.size { "" } else { ", {wording.sizes_named(names)}" }
    Item {
      heading: "{review.lines[line].place()}{sizes}{wording.line_note(review, line)}",
      details: ["Was: {originals[line].trim()}", "Now: {review.corrected_line(line).trim()}"],
    }
  })
}
