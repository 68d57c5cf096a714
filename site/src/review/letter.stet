// The letter to the designer: the questions, the corrections, and what wasn't checked or settled.
import ./job { Job }
import ./overview
import ./review { Query, Review, positions_where }
import ./wording

pub data Item { heading: Text, details: List<Text> }

pub data Section { key title: Text, items: List<Item> }

// Sections with nothing in them are left out.
pub fn sections(review: Review, job: Job) -> List<Section> {
  faults = review.queries.filter(query => query.fault is not :unread)
  all: List<Section> = [
    Section {
      title: "Questions for you",
      items: review.queries.filter_map(query => question(review, query)),
    },
    Section { title: "Corrections I’ve made", items: corrections(review, job) },
    Section {
      title: "Left as printed",
      items: faults
        .filter(query => query.answer?.verdict.decision == :left)
        .map(query => finding(review, query)),
    },
    Section {
      title: "Not settled yet",
      items: faults.filter(query => query.is_open()).map(query => finding(review, query)),
    },
    Section {
      title: "Not checked",
      items: review.queries
        .filter(query => query.fault is :unread)
        .map(query => unchecked(review, query)),
    },
    Section {
      title: "Stitches as I’ve counted them",
      items: job.definitions.map(it => Item {
        heading: it.name.upper_ascii(),
        details: ["Uses {wording.stitches(it.uses)} and makes {it.makes}."],
      }),
    },
  ]

  all.filter(section => not section.items.is_empty())
}

pub fn opening(review: Review) -> Text {
  if review.pattern.instructions.all(instruction => instruction is :note) {
    return "I found no rows to count."
  }

  sizes = if review.sizes.size == 1 { "" } else { " in {wording.sizes_named(review.sizes)}" }
  if review.queries.is_empty() and review.changes.is_empty() {
    return "I’ve counted the stitches{sizes}, and every row adds up."
  }

  "I’ve counted the stitches{sizes}, and here is what I found."
}

pub fn plain_text(review: Review, job: Job) -> Text {
  var text = "Stitch count queries: {review.title}\n\n{opening(review)}\n"
  for section in sections(review, job) {
    text.add("\n{section.title}\n")
    for i, item in section.items {
      text.add("\n{i + 1}. {item.heading}\n")
      for detail in item.details { text.add("   {detail.replace("\n", "\n   ")}\n") }
    }
  }

  text
}

fn question(review: Review, query: Query) -> Item? {
  :asked(words) = (try query.answer).verdict.decision else return none
  lead = if query.fault is :unread { "The answer also affects" } else { "This also throws out" }
  item(review, query, [words] + also(lead, query))
}

fn finding(review: Review, query: Query) -> Item {
  item(review, query, [wording.explanation(review, query)] + also("This also throws out", query))
}

fn unchecked(review: Review, query: Query) -> Item {
  item(review, query, ["I haven’t checked this line."] + also("Nor have I checked", query))
}

fn item(review: Review, query: Query, details: [Text]) -> Item {
  Item {
    heading: wording.spot_name(review, query.spot) + line_note(review, query.spot.line),
    details: ["“{review.corrected_line(query.spot.line).trim()}”"] + details,
  }
}

fn also(lead: Str, query: Query) -> List<Text> {
  if query.followers.is_empty() { return [] }
  noun = if query.followers.size == 1 { "line" } else { "lines" }
  ["{lead} {noun} {wording.listed(query.followers.map(line => "{line + 1}"))}."]
}

// A line with no label is already named by its number.
fn line_note(review: Review, line: Size) -> Text {
  if review.lines[line].name == "Line {line + 1}" { "" } else { " (line {line + 1})" }
}

// The lines that now read differently from the designer's text.
pub fn changed_lines(review: Review, job: Job) -> List<Size> {
  originals = job.text.lines()
  positions_where(originals.size, line => {
    review.changes.any(change => change.touches(line))
      and review.corrected_line(line) != originals[line]
  })
}

fn corrections(review: Review, job: Job) -> List<Item> {
  originals = job.text.lines()
  changed_lines(review, job).map(line => {
    names = positions_where(review.sizes.size, size => overview.is_corrected(review, size, line))
      .map(size => review.sizes[size])
    sizes = if names.size == review.sizes.size { "" } else { ", {wording.sizes_named(names)}" }
    Item {
      heading: "{review.lines[line].place()}{sizes}{line_note(review, line)}",
      details: ["Was: {originals[line].trim()}", "Now: {review.corrected_line(line).trim()}"],
    }
  })
}
