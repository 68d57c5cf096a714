// Writes a pattern for a known number of sizes, and surrounds it with measurements. They must
// change nothing that the page finds.
import ../../review/job { Job }
import ../../review/offers
import ../../review/review

type Few = Int where 1 <= it <= 4

const units: List<Str> = [
  "", " cm", "cm", " CM", " in", " in.", " inch", " inches", "\"", "”", " in (cm)",
]

// Each has "@" where its numbers go.
const measurements: List<Str> = [
  "Finished size: @ in (cm)",
  "Finished chest @ inches",
  "Bust: @ cm",
  "Yarn: @ balls",
  "Needles: @ mm",
  "Gauge: @ sts = 10 cm",
  "Start with @ balls of wool.",
  "Note: it blocks to @ cm",
]

type Heading = no_list | singular | plural
data Note { wording: u8, numbers: Few }
type Notes = List<Note> where it.size <= 3

// `is_graded` is whether the instructions give a number for each of the `listed` sizes.
data Sample { heading: Heading, listed: Few, unit: u8, is_graded: Bool, above: Notes, below: Notes }

// Such as "40 (44, 48)".
fn graded(first: Int, count: Int) -> Text {
  if count == 1 { return "{first}" }
  "{first} ({List.filled_by(count - 1, size => "{first + (size + 1) * 4}").join(", ")})"
}

fn Note.text(self) -> Text {
  measurements[Int(@wording) % measurements.size].replace("@", graded(20, @numbers))
}

fn Sample.text(self, total: Int) -> Text {
  list = graded(80, @listed) + units[Int(@unit) % units.size]
  heading: List<Text> = match @heading {
    :no_list => []
    :singular => ["Size: {list}"]
    :plural => ["Sizes: {list}"]
  }

  count = if @is_graded { @listed } else { 1 }
  piece: List<Text> = [
    "Cast on {graded(40, count)} sts.",
    "Row 1: K1, m1, k to end. ({graded(total, count)} sts)",
    "Bind off.",
  ]
  lines = @above.map(note => note.text()) + heading + piece + @below.map(note => note.text())
  lines.join("\n") + "\n"
}

test "a pattern has the sizes that it was written for, and its corrected text has no others" (
  sample: Sample,
) {
  set_time_limit(120s)
  var job = Job { text: sample.text(total: 42) }
  found = review.review(job)
  count = if sample.is_graded or sample.heading is :plural { sample.listed } else { 1 }
  expect found.sizes.size == count
  expect found.queries.size == count and found.queries.all(query => query.fault is :total(_, _))
  for query in found.queries {
    total = offers.offers(found, query).first_where(offer => offer.repair.target is :total)
    job.decide((total else panic("a wrong total can be reprinted")).verdict)
  }

  expect review.review(job).corrected_text() == sample.text(total: 41)
}
