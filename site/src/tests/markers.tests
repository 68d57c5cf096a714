// Patterns with markers, as the editor sees them reviewed.
import ../review/job { Job }
import ../review/letter
import ../review/needle
import ../review/review
import ../review/wording
import ./helpers/counting { ends, followed }
import ./helpers/patterns { raglan }
import ./helpers/reviewing { offered, queue, repaired, reviewed, said }

const turned = "Cast on 30 sts.\nRow 1 (RS): K5, pm, k25.\n"

test "a query says where the row needs a marker, and where there is one" {
  expect said(turned + "Row 2: P5, sm, p25.")
    == "“Sm” comes 20 sts before the marker: There are 30 sts on the needle, which the row meets as 25 | 5. The row needs a marker to slip after 5 sts, but the nearest comes after 25."
  expect said(turned + "Row 2: P26, rm, p4.").starts_with("“Rm” comes 1 st after the marker")
  expect said("CO 30\nRow 1: K5, sm, k25.")
    == "No marker to slip: There are 30 sts on the needle, with no marker among them. The row needs a marker to slip after 5 sts, but there’s none."
  expect said("CO 30\nRnd 1: K5, sm, k25.").ends_with("but the nearest is at the end, after 30.")
}

test "so does the letter, and the picture has the stitches as the row meets them" {
  job = Job { text: turned + "Row 2: P5, sm, p25." }
  found = review.review(job)
  expect letter.plain_text(found, job).contains("after 5 sts, but the nearest comes after 25.")
  expect wording.question(found, found.queries[0]).ends_with("or the markers before it?")
  expect needle.picture(found, 0, 2)?.bundles.map(bundle => bundle.count) == [25, 5]
}

test "a verdict on a missed marker lapses when the marker moves" {
  var job = Job { text: turned + "Row 2: P5, sm, p25." }
  job.decide(review.review(job).queries[0].verdict(:left))
  expect review.review(job).open_queries().is_empty()
  job.retype(job.text.replace("K5, pm, k25", "K6, pm, k24"))
  expect review.review(job).open_queries().size == 1
}

test "an unchecked row names the line that lost the markers, and the sizes that it's in" {
  text = "Sizes: S (M)\nCO 40\nRnd 1: K20, pm, k20.\nRnd 2: K19 (20), k2tog, k to end.\n"
    + "Rnd 3: K20, sm, k to end.\nRnd 4: Knit."
  why = "In size S, the markers’ places aren’t known after Rnd 2 (line 4), since a stitch takes from both sides of one."
  expect queue(text) == ["5 unchecked +6"] and said(text) == "Unchecked: {why}"
  found = reviewed(text)
  expect found.statuses[1][4..] == [:sound, :sound]
  expect letter.plain_text(found, Job { text }).contains("I haven’t checked this line. {why}")
  expect wording.question(found, found.queries[0]).starts_with(why)
}

const crown = """
  Sizes: S (M, L)
  Cast on 64 (80, 96) sts. Pm and join to work in the round.
  Set-up rnd: *K8 (10, 12), pm; rep from * around.
  Dec rnd: *Knit to 2 sts before m, k2tog, sm; rep from * around. (8 sts dec'd)
  Next rnd: Knit.
  Rep last 2 rnds 5 (7, 9) more times. (16 sts)
  Next rnd: *K2tog; rep from * around. (8 sts)
  """

test "a crown that's decreased too often runs out of stitches before its markers" {
  expect queue(crown) == []
  expect followed(crown)[1..5]
    == ["8|8|8|8|8|8|8|8", "7|7|7|7|7|7|7|7", "7|7|7|7|7|7|7|7", "2|2|2|2|2|2|2|2"]
  wrong = crown.replace("5 (7, 9)", "5 (9, 9)")
  expect queue(wrong) == ["6 M +7"]
  expect said(wrong)
    == "Needs 2 sts before a marker but has 1: After 16 rows of this there are 8 sts on the needle, which the row meets as 1 | 1 | 1 | 1 | 1 | 1 | 1 | 1. The row needs 2 sts before a marker, but has 1."
  expect offered(wrong)[0] == "Change “9 more times” to “7 more times”" and repaired(wrong) == crown
}

test "a raglan's sleeve is held up to its marker" {
  expect followed(raglan, 0)[3] == "48|32|48|32" and followed(raglan, 1)[3] == "56|36|56|36"
  expect queue(raglan) == ["6 M"] and said(raglan).starts_with("“Sm” comes 2 sts before the marker")
  expect offered(raglan) == ["Change “34 sts” to “36 sts”"]
  mended = repaired(raglan)
  expect queue(mended) == [] and ends(mended, 0) == "52|52" and ends(mended, 1) == "60|60"
}

test "a wrong-side row meets its marker from the other end" {
  text = turned
    + "Row 2: P25, sm, p5.\nRow 3: K to 2 sts before m, k2tog, sm, k to end. (29 sts)\nRow 4: P4, sm, p25."
  expect followed(text) == ["30", "5|25", "5|25", "4|25", "!"]
  expect queue(text) == ["5 One size"] and offered(text) == []
  expect said(text).ends_with("after 4 sts, but the nearest comes after 25.")
  expect queue(text.replace("P4, sm, p25", "P25, sm, p4")) == []
}

test "a repair that would miss a marker isn't offered" {
  text =
    "Cast on 30 sts.\nRow 1 (RS): K5, pm, k to last 5 sts, pm, k5.\nRow 2: K5, sm, p20, sm, k6."
  expect queue(text) == ["3 One size"] and offered(text) == ["Change “k6” to “k5”"]
  bare = "Cast on 30 sts.\nRow 1 (RS): Knit.\nRow 2: K5, sm, p20, sm, k5."
  expect queue(bare) == ["3 One size"] and said(bare).starts_with("No marker to slip")
}

test "a marker that travels is followed though the count stays the same" {
  text = """
    Cast on 40 sts.
    Rnd 1: K10, pm, k30.
    Rnd 2: K to 2 sts before m, k2tog, sm, m1, k to end.
    Rep Rnd 2 9 more times. (40 sts)
    """
  expect reviewed(text).checks[0].all(check => check.after() == 40)
  expect queue(text) == ["4 One size"]
  expect said(text).starts_with("Needs 2 sts before a marker but has 1: After 8 rows")
  eight = text.replace("9 more", "8 more")
  expect queue(eight) == [] and ends(eight) == "1|39"
  to_length = text.replace("9 more times. (40 sts)", "until piece measures 10 cm.")
  expect queue(to_length) == ["4 unchecked"] and said(to_length).contains("repeated to a length")
}

test "an increase falls before a marker that the row doesn't mention" {
  text = """
    Cast on 10 sts, pm, cast on 20 sts.
    Rnd 1: K10, m1, k to end.
    Rnd 2: *K2, p2; rep from * to m, sm, k to end.
    """
  expect followed(text) == ["10|20", "11|20", "!"] and queue(text) == ["3 One size"]
  expect said(text).ends_with(
    "The row needs a repeat of 4 to fit the 11 sts before a marker, but it goes 2 times with 3 over."
  )
  twelve = text.replace("K10, m1", "K9, m1, k1, m1")
  expect followed(twelve)[1] == "12|20" and queue(twelve) == []
}

test "a cast-on with markers is repaired as any other is, in one size" {
  text = "Sizes: S (M)\nCO 10 (13), pm, CO 20.\nRnd 1: *K2, p2; rep from * to 2 sts before m, k2, sm, k20."
  expect queue(text) == ["3 M"] and repaired(text) == text.replace("(13)", "(14)")
  twins = "CO 11, pm, CO 20, pm, CO 11.\nRnd 1: K10, sm, k20, sm, k10."
  expect offered(twins).has("Cast on 10 instead of 11, and another 11 to match")
}

test "markers that are lost leave the rows that need them unchecked" {
  text = """
    Cast on 40 sts.
    Rnd 1: K20, pm, k20.
    Rnd 2: Inc 4 sts evenly.
    Rnd 3: Knit, slipping markers.
    Rnd 4: K to 2 sts before m, k2tog, sm, k to end.
    Rnd 5: Knit.
    """
  expect followed(text) == ["40", "20|20", "44", "44", "?", "~"]
  for lost in [text, text.replace("Inc 4 sts evenly", "K19, k2tog, k19")] {
    expect queue(lost) == ["5 unchecked +6"] and said(lost).contains("after Rnd 2 (line 3)")
  }

  found =
    text.replace("Knit, slipping markers.", "K to end, removing markers.\nNext rnd: K22, pm, k22.")
  expect queue(found) == [] and ends(found) == "21|22"
}

test "a row whose side isn't known is unchecked" {
  text = turned + "Work even until piece measures 10 cm.\nNext row: K5, sm, k25."
  expect queue(text) == ["4 unchecked"] and said(text).contains("which side this row is on")
  expect queue(text.replace("Next row:", "Next row (RS):")) == []
  expect queue(text.replace("10 cm.", "10 cm, ending with a WS row.")) == []
  expect queue(text.replace("K5", "K15").replace("k25", "k15")) == []
  expect queue(text.replace("Next row:", "Next row (WS):")) == ["4 One size"]
}

test "a slip in a row for all WS rows is queued once, and says where it's worked" {
  rows = "Row 3: Knit.\nRow 5: Knit.\nRow 7: Knit."
  expect queue(turned + "Row 2 and all WS rows: P5, sm, p to end.\n{rows}") == ["3 One size +5 +6"]
  late = turned
    + "Row 2 and all WS rows: P25, sm, p to end.\n{rows.replace("3: Knit", "3: K to end, m1")}"
  expect queue(late) == ["5 One size +6"]
  expect said(late)
    .contains("The row on line 3 is worked again here, as “Row 2 and all WS rows” says.")
}

test "“R2” is a round or a row, like the line before it" {
  text = "Cast on 30 sts.\nRnd 1: K5, pm, k25.\nR2: K5, sm, k25."
  expect queue(text) == []
  flat = text.replace("Rnd 1:", "R1:")
  expect queue(flat) == ["3 One size"]
  expect said(flat).starts_with("“Sm” comes 20 sts before the marker:")
}
