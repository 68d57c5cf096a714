// Patterns with markers, as the editor sees them reviewed.
import ./review/job { Job }
import ./review/letter
import ./review/needle
import ./review/review { Review }
import ./review/wording

fn reviewed(text: Str) -> Review { review.review(Job { text }) }

// Each query as its line, counted from 1, its size, and the lines that are listed under it.
fn queue(text: Str) -> List<Text> {
  found = reviewed(text)
  found.queries.map(query => {
    size = query.spot.size.map(size => found.sizes[size]) else "unchecked"
    "{query.spot.line + 1} {size}{query.followers.map(line => " +{line + 1}").join("")}"
  })
}

// The first query's headline and explanation.
fn said(text: Str) -> Text {
  found = reviewed(text)
  "{wording.headline(found.queries[0].fault)}: {wording.explanation(found, found.queries[0])}"
}

const turned = "Cast on 30 sts.\nRow 1 (RS): K5, pm, k25.\n"

test "a query says where the row needs a marker, and where there is one" {
  expect said(turned + "Row 2: P5, sm, p25.")
    == "“Sm” comes 20 sts before the marker: There are 30 sts on the needle, which the row meets as 25 | 5. The row needs a marker to slip after 5 sts, but the nearest comes after 25."
  expect said(turned + "Row 2: P26, rm, p4.").starts_with("“Rm” comes 1 st after the marker")
  expect said("CO 30\nRow 1: K5, sm, k25.")
    == "No marker to slip: There are 30 sts on the needle, with no marker among them. The row needs a marker to slip after 5 sts, but there’s none."
  expect said("CO 30\nRnd 1: K5, sm, k25.").ends_with("but the nearest is at the end, after 30.")
}

test "so does the letter, and the picture has the stitches as the row meets them" {
  job = Job { text: turned + "Row 2: P5, sm, p25." }
  found = review.review(job)
  expect letter.plain_text(found, job).contains("after 5 sts, but the nearest comes after 25.")
  expect wording.question(found, found.queries[0]).ends_with("or the markers before it?")
  expect needle.picture(found, 0, 2)?.bundles.map(bundle => bundle.count) == [25, 5]
}

test "a verdict on a missed marker lapses when the marker moves" {
  var job = Job { text: turned + "Row 2: P5, sm, p25." }
  job.decide(review.review(job).queries[0].verdict(:left))
  expect review.review(job).open_queries().is_empty()
  job.retype(job.text.replace("K5, pm, k25", "K6, pm, k24"))
  expect review.review(job).open_queries().size == 1
}

test "an unchecked row names the line that lost the markers, and the sizes that it's in" {
  text = "Sizes: S (M)\nCO 40\nRnd 1: K20, pm, k20.\nRnd 2: K19 (20), k2tog, k to end.\n"
    + "Rnd 3: K20, sm, k to end.\nRnd 4: Knit."
  why = "In size S, the markers’ places aren’t known after Rnd 2 (line 4), since a stitch takes from both sides of one."
  expect queue(text) == ["5 unchecked +6"] and said(text) == "Unchecked: {why}"
  found = reviewed(text)
  expect found.statuses[1][4..] == [:sound, :sound]
  expect letter.plain_text(found, Job { text }).contains("I haven’t checked this line. {why}")
  expect wording.question(found, found.queries[0]).starts_with(why)
}

test "case 8: a row whose side isn't known is unchecked" {
  text = turned + "Work even until piece measures 10 cm.\nNext row: K5, sm, k25."
  expect queue(text) == ["4 unchecked"] and said(text).contains("which side this row is on")
  expect queue(text.replace("Next row:", "Next row (RS):")) == []
  expect queue(text.replace("10 cm.", "10 cm, ending with a WS row.")) == []
  expect queue(text.replace("K5", "K15").replace("k25", "k15")) == []
  expect queue(text.replace("Next row:", "Next row (WS):")) == ["4 One size"]
}
