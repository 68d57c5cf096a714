// Patterns whose designer leaves out "sm", as the editor sees them reviewed.
import test_tabs { css }
import ../review/job { Job }
import ../review/letter
import ../review/wording
import ./helpers/counting { ends, followed }
import ./helpers/page { open_with }
import ./helpers/reviewing { offered, queue, repaired, reviewed, said }

const crown = """
  Sizes: S (M, L)
  Cast on 64 (80, 96) sts. Pm and join to work in the round.
  Set-up rnd: *K8 (10, 12), pm; rep from * around.
  Dec rnd: *Knit to 2 sts before marker, k2tog; rep from * around. (8 sts dec'd)
  Next rnd: Knit.
  Rep last 2 rnds 5 (7, 9) more times. (16 sts)
  Next rnd: *K2tog; rep from * around. (8 sts)
  """

test "a crown goes on from each marker to the next" {
  expect queue(crown) == []
  expect followed(crown)[2] == "7|7|7|7|7|7|7|7" and followed(crown)[4] == "2|2|2|2|2|2|2|2"
}

test "one that's decreased too often runs out of stitches, and is repaired" {
  wrong = crown.replace("5 (7, 9)", "5 (9, 9)")
  expect queue(wrong) == ["6 M +7"]
  expect said(wrong).starts_with("Needs 2 sts before a marker but has 1")
  expect offered(wrong)[0] == "Change “9 more times” to “7 more times”" and repaired(wrong) == crown
}

test "a repair that brings a row to its markers is judged by the same rule" {
  text = "CO 24\nRnd 1: [K8, pm] 3 times.\nRnd 2: *K to 3 sts before m, k2tog; rep from * around."
  expect queue(text) == ["3 One size"] and offered(text) == ["Change “3 sts” to “2 sts”"]

  // Only a second marker could make this row fit.
  expect offered("CO 5, pm, CO 9\nRow 1: *K1, p1; rep from * to m, k to m, k to end.") == []
}

fn six_sections(row: Str) -> Text {
  "Cast on 24 sts.\nRnd 1: [K4, pm] 6 times.\nRnd 2: {row}. (30 sts)"
}

test "an increase falls before each marker in turn" {
  text = six_sections(
    each(
      "[K to m, m1] 6 times",
      "*K to m, m1; rep from * around",
      "*K to 1 st before m, kfb; rep from * around",
    )
  )
  expect queue(text) == [] and ends(text) == "5|5|5|5|5|5"
}

test "“removing markers” removes those that a row goes on from" {
  text = six_sections("[K to m, m1] 6 times, removing markers")
  expect queue(text) == [] and ends(text) == "30"
}

test "it's a mismatch if there's no marker to go on to" {
  text = six_sections("[K to m, m1] 7 times")
  expect queue(text) == ["3 One size"] and said(text).starts_with("No marker to go to")
  expect offered(text) == ["Change “7 times” to “6 times”"]
}

test "a flat row goes on to its second marker, so a sound row below isn't blamed" {
  text = """
    Cast on 30 sts.
    Row 1 (RS): K5, pm, k20, pm, k5.
    Row 2: K to m, *k2, p2; rep from * to m, k to end.
    Row 3: K to m, m1, k to m, m1, k to end.
    Row 4: K5, sm, p21, sm, k6.
    """
  expect queue(text) == [] and followed(text)[2..] == ["5|20|5", "6|21|5", "6|21|5"]
}

test "a row stays with a marker that has a stitch before it, or that it hasn't yet gone to" {
  text = """
    Cast on 48 sts.
    Rnd 1: [K8, pm] 6 times.
    Rnd 2: K to 3 sts before m, k2tog, k to m, m1, k to end.
    Rnd 3: *Ssk, k to m; rep from * around.
    Rep Rnd 3 6 more times. (6 sts)
    """
  expect queue(text) == []
  expect followed(text)[2] == "8|8|8|8|8|8" and ends(text) == "1|1|1|1|1|1"
}

// The ways to work up to a marker, and what each adds to the stitches before it.
table Approach | words: Str                    | gain: Int {
  plain        | "k to m"                      | 0
  m1           | "k to m, m1"                  | 1
  kfb          | "k to 1 st before m, kfb"     | 1
  k2tog        | "k to 2 sts before m, k2tog"  | -1
  rib          | "*k1, p1; rep from * to m"    | 0
  eyelets      | "*yo, k2tog; rep from * to m" | 0
}

type Pairs = Int where 1 <= it <= 5
data Section { pairs: Pairs, approach: Approach, has_sm: Bool }
type Sections = List<Section> where 2 <= it.size <= 6

test "each section gets its own shaping, whichever of the row's “sm”s are left out" (
  sections: Sections,
  is_round: Bool,
) {
  cast_on = sections.map(section => "CO {section.pairs * 2}").join(", pm, ")
  phrases = sections.map(it => "{it.approach.words}{if it.has_sm { ", sm" } else { "" }}")
  meant = sections.map(section => "{section.pairs * 2 + section.approach.gain}").join("|")
  if is_round {
    expect ends("{cast_on}\nRnd 1: {phrases.join(", ")}.") == meant
  } else {
    expect ends("{cast_on}, pm, CO 3\nRow 1: Purl.\nRow 2: {phrases.join(", ")}, k3.")
      == "{meant}|3"
  }
}

const unclear = "it isn’t clear which marker is meant, and the row may need an “sm”."

const border = """
  Sizes: S (M)
  Cast on 30 (32) sts.
  Rnd 1: K5 (4), pm, k20 (23), pm, k5.
  Rnd 2: K5, p to m, k5.
  Rnd 3: Knit.
  """

test "a row that could mean either marker is unchecked in that size, with no repair" {
  expect queue(border) == ["4 unchecked +5"] and offered(border) == []
  expect followed(border, 0)[2..] == ["?", "~"] and followed(border, 1)[2..] == ["4|23|5", "4|23|5"]
  expect queue(border.replace("K5, p to m", "K5 (4), sm, p to m")) == []
}

test "its query and the letter say that it may need an “sm”" {
  found = reviewed(border)
  why = wording.explanation(found, found.queries[0])
  expect why.starts_with("In size S, ") and why.ends_with(unclear)
  expect letter.plain_text(found, Job { text: border })
    .contains("I haven’t checked this line. {why}")
  expect wording.question(found, found.queries[0]) == "{why} Which marker did you intend?"
}

test "the page shows that size unchecked, until the row is reworded with an “sm”" with test_tabs {
  set_time_limit(120s)
  tab = open_with(border)
  expect tab.texts(css(".tally li"))
    == ["0 first faults", "0 errors that follow", "2 lines unchecked"]
  expect tab.has_text(css(".explanation"), unclear)
  tab.type("Reword the line", "Rnd 2: K5 (4), sm, p to m, k5.")
  tab.click("Reword")
  expect tab.texts(css(".tally li"))[2] == "0 lines unchecked"
}

test "“removing markers” doesn't settle which is meant, and “rm” does" {
  yoke = "Cast on 80 sts.\nRnd 1: K28, pm, k12, pm, k28, pm, k12.\nRnd 2: "
  text = yoke + "[K to m, place next 12 sts on holder, CO 4 sts] twice, removing markers. (64 sts)"
  expect queue(text) == ["3 unchecked"] and said(text).ends_with(unclear)
  expect queue(yoke + "[K to m, rm, place next 12 sts on holder, CO 4 sts, rm] twice. (64 sts)")
    == []
}

test "it's still a fault if the row has an “sm”, or only its total is wrong" {
  start = "Cast on 12 sts.\nRnd 1: [K3, pm] 4 times.\nRnd 2: "
  text = start + "*K1, ssk, k to 2 sts before m, k2tog, sm; rep from * around."
  expect queue(text) == ["3 One size"]
  expect said(text).starts_with("Needs 2 sts before a marker but has 0")
  bare = text.replace(", sm", "")
  expect queue(bare) == ["3 unchecked"] and said(bare).ends_with(unclear)
  total = start + "*K1, ssk, k to m; rep from * around. (9 sts)"
  expect queue(total) == ["3 One size"] and said(total).starts_with("Says 9 sts but makes 8")
}

const edged = "Cast on 30 sts.\nRow 1 (RS): K5, pm, k20, pm, k5.\n"

test "a row that fits on the nearer marker is taken that way" {
  expect ends(edged + "Row 2: K5, p to m, m1, k to end.") == "5|20|6"
}

test "it's a fault if no marker is beyond that one, but the end of a round counts" {
  expect ends(edged + "Row 2: K25, p to m, k4.") == "!"
  expect ends(edged.replace("Row 1 (RS)", "Rnd 1") + "Rnd 2: K25, p to m, k4.") == "?"
}

test "it's a fault if the row, or an earlier row of its line, has gone wrong already" {
  expect ends(edged + "Row 2: K4, k to 2 sts before m, k1, p to m, k5.") == "!"
  rounds = "CO 7, pm, CO 23\nRnd 1: K2tog, k26, k2tog.\nRnd 2: K5, p to m, k22.\nRep Rnds 1-2 once."
  expect followed(rounds)[2..] == ["6|22", "!"]
}

test "a row is unchecked where it's repeated or implied, if it only has the choice there" {
  start = "CO 4, pm, CO 21, pm, CO 5\n"
  rounds = start + "Rnd 1: M1, k5, p to m, k5.\nRep Rnd 1 twice."
  expect followed(rounds)[1..] == ["5|21|5", "?"] and said(rounds).ends_with(unclear)
  rows = start
    + "Row 1 (RS): Knit.\nRow 2 and all WS rows: K5, p to last st before m, k to end.\nRow 3: K to end, m1.\nRow 5: Knit."
  expect queue(rows) == ["5 unchecked"]
  expect said(rows).starts_with("Unchecked: The row on line 3, which is worked again here, is")
}

// Line 3 only has a choice if the 31 sts that line 2 may have meant lie as 5 | 21 | 5.
test "a choice that a row only has with a count that may have been meant changes no blame" {
  text = """
    CO 4, pm, CO 21, pm, CO 5
    Rnd 1: Knit. (31 sts)
    Rnd 2: K5, p to m, k3.
    Rnd 3: K5, sm, k26.
    """
  expect queue(text) == ["2 One size +4", "3 One size"]
}

// One with no `approach` is knitted by its number of stitches.
data Panel { pairs: Pairs, approach: Approach? }
type Panels = List<Panel> where 2 <= it.size <= 6

test "a sound row is never called a fault, and so never repaired, for leaving out every “sm”" (
  panels: Panels,
  is_round: Bool,
) {
  cast_on = panels.map(panel => "CO {panel.pairs * 2}").join(", pm, ")
  row = panels.map(panel => "{panel.approach?.words else "k{panel.pairs * 2}"}, sm").join(", ")
  text = if is_round {
    "{cast_on}\nRnd 1: {row}."
  } else {
    "{cast_on}, pm, CO 3\nRow 1: Purl.\nRow 2: {row}, k3."
  }

  expect queue(text) == []
  bare = text.replace(", sm", "")
  expect queue(bare) == [] or said(bare).ends_with(unclear)
}
