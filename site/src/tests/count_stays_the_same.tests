// The verdict "Count stays the same", as the editor meets it.
import test_tabs { BrowserTab, css }
import ../review/job { Job, Verdict }
import ./helpers/page { copy_of, followers, open_job, open_queries, open_with }

with test_tabs

const verdict = "Count stays the same"

fn unchecked(tab: BrowserTab) -> Text { tab.texts(css(".tally li"))[2] }

// What Counts has for a line, in each size.
fn counts_at(tab: BrowserTab, line: Int) -> List<Text> {
  tab.click("Counts")
  row = tab.texts(css("td .line-number")).find("{line}") else panic("Counts has no line {line}")
  all = tab.texts(css("td .count"))
  width = all.size / tab.count(css("td .line-number"))
  tab.click("Queries")
  all[row * width..(row + 1) * width]
}

fn retype(tab: BrowserTab, from: Str, to: Str) {
  tab.click("Edit text")
  tab.type("Pattern", tab.value("Pattern").replace(from, to))
  tab.click("Check it")
}

const armhole = """
  Sizes: S (M, L)
  Cast on 60 (66, 72) sts.
  Row 1: K1, ssk, k to last 3 sts, k2tog, k1. 58 (64, 70) sts.
  Cont straight until armhole meas 20 (21, 22) cm.
  Next row: K20 (22, 24), bind off 18 (20, 22) sts, k to end. 40 (46, 48) sts.
  """

test "the lines below are checked, the text is left alone, and the letter names the line" {
  set_time_limit(120s)
  tab = open_with(armhole)
  expect open_queries(tab) == ["Line 4"] and followers(tab) == ["5"]
  tab.click(verdict)
  expect counts_at(tab, 4) == ["58", "64", "70"]
  expect tab.texts(css(".tally li"))
    == ["1 first fault", "0 errors that follow", "0 lines unchecked"]
  expect tab.texts(css(".query hgroup > *")) == ["Next row, size M", "Says 46 sts but makes 44"]
  expect copy_of(tab, "Corrected pattern") == armhole + "\n"
  tab.click("Accept: Print 44 instead of 46")
  for _ in 0..2 {
    expect counts_at(tab, 4) == ["58", "64", "70"] and unchecked(tab) == "0 lines unchecked"
    expect tab.texts(css(".settled span")) == [verdict, "46 → 44"]
    expect copy_of(tab, "Corrected pattern") == armhole.replace("(46,", "(44,") + "\n"
    expect copy_of(tab, "Letter") == """
      Stitch count queries: Untitled pattern

      I’ve counted the stitches in sizes S, M and L, and here is what I found.

      Corrections I’ve made

      1. Next row, size M (line 5)
         Was: Next row: K20 (22, 24), bind off 18 (20, 22) sts, k to end. 40 (46, 48) sts.
         Now: Next row: K20 (22, 24), bind off 18 (20, 22) sts, k to end. 40 (44, 48) sts.

      Taken to leave the count alone

      1. Line 4
         “Cont straight until armhole meas 20 (21, 22) cm.”

      """
    tab.reload()
  }
}

const fittings = """
  Cast on 40 sts.
  Try on the sweater.
  Row 1: Knit.
  Try on the sweater.
  Row 2: *K2, k2tog; rep from * to end. (30 sts)
  """

test "it's for one line, and not for another with the same words" {
  set_time_limit(120s)
  tab = open_with(fittings)
  tab.click(verdict)
  expect counts_at(tab, 3) == ["40"] and open_queries(tab) == ["Line 4"] and followers(tab) == ["5"]
  tab.click(verdict)
  expect open_queries(tab) == [] and counts_at(tab, 5) == ["40 → 30"]
  expect copy_of(tab, "Letter") == """
    Stitch count queries: Untitled pattern

    I’ve counted the stitches, and every row adds up.

    Taken to leave the count alone

    1. Line 2
       “Try on the sweater.”

    2. Line 4
       “Try on the sweater.”

    """
  tab.click("Reopen Line 2")
  expect unchecked(tab) == "4 lines unchecked"
  tab.click("Undo")
  expect unchecked(tab) == "0 lines unchecked"
}

test "it's listed under a line above that leaves its count unchecked" {
  set_time_limit(120s)
  tab = open_with(fittings)
  tab.click("Line 4")
  tab.click(verdict)
  expect open_queries(tab) == ["Line 2"] and followers(tab) == ["3", "4", "5"]
  expect counts_at(tab, 4) == ["unchecked"]
  tab.click("Letter")
  expect tab.texts(css(".letter h3, .letter strong"))
    == ["Not checked", "Line 2", "Taken to leave the count alone", "Line 4"]
}

const sleeve = """
  Sizes: S (M)
  Cast on 40 (44) sts.
  Cont straight until sleeve meas 30 cm. 40 (46) sts.
  Next row: K40 (44).
  """

test "its total is checked and repaired, and that repair is a verdict of its own" {
  set_time_limit(120s)
  tab = open_with(sleeve)
  tab.click(verdict)
  expect tab.texts(css(".tally li"))
    == ["1 first fault", "0 errors that follow", "0 lines unchecked"]
  expect tab.texts(css(".query hgroup > *")) == ["Line 3, size M", "Says 46 sts but makes 44"]
  tab.click("Accept: Print 44 instead of 46")
  expect open_queries(tab) == [] and unchecked(tab) == "0 lines unchecked"
  expect tab.texts(css(".settled span")) == [verdict, "46 → 44"]
  repaired = sleeve.replace("(46)", "(44)") + "\n"
  expect copy_of(tab, "Corrected pattern") == repaired
  tab.click("Reopen Line 3")
  expect open_queries(tab) == ["Line 3"] and copy_of(tab, "Corrected pattern") == repaired
}

const second_ball = """
  Cast on 30 sts.
  Row 1: K1, m1, k to end.
  Row 2: Purl.
  Join second ball of yarn.
  Rep last 2 rows 4 more times. (35 sts)
  """

test "a repeat that reaches back past it is unchecked, and it lasts until its line is edited" {
  set_time_limit(120s)
  tab = open_with(second_ball)
  tab.click(verdict)
  expect counts_at(tab, 4) == ["31"] and unchecked(tab) == "1 line unchecked"
  expect open_queries(tab) == ["Line 5"] and not tab.is_visible(css(".query button", text: verdict))
  expect tab.texts(css(".explanation")) == [
    "It reaches back past line 4, which may have rows of its own. Name the rows instead, as in “Rep Rows 1–2”.",
  ]
  tab.type("Reword the line", "Rep last row 4 more times.")
  expect tab.has_text(css(".remedy [role=status]"), "It would still be unchecked.")
  retype(tab, "last 2 rows", "Rows 1–2")
  expect open_queries(tab) == [] and tab.texts(css(".settled span")) == [verdict]
  retype(tab, "Cast on", "# Back\nCast on")
  expect open_queries(tab) == [] and tab.texts(css(".settled small")) == ["Back, Line 5"]
  retype(tab, "second", "third")
  expect open_queries(tab) == ["Back, Line 5"]
    and tab.is_visible(css(".query button", text: verdict))
}

test "it isn't offered outside a piece, or for a row with a label" {
  tab = open_with("K2, frob, k2.\n\nCast on 20 sts.\nRow 1: K9, frob, k9.")
  expect open_queries(tab) == ["Line 1", "Row 1"] and unchecked(tab) == "2 lines unchecked"
  expect not tab.is_visible(verdict)
  tab.click("Row 1")
  expect not tab.is_visible(verdict)
}

test "a stitch that's taught later wins, for as long as it's known" {
  set_time_limit(120s)
  tab = open_with("Cast on 20 sts.\nFrob, k to end.\nRow 2: Frob, k to end.")
  tab.click(verdict)
  tab.type("Stitches it uses", "2")
  tab.type("Stitches it makes", "1")
  tab.click("Teach it")
  expect counts_at(tab, 2) == ["20 → 19"] and tab.texts(css(".settled span")) == ["FROB"]
  expect not copy_of(tab, "Letter").contains("Taken to leave the count alone")
  tab.click("Forget FROB")
  expect counts_at(tab, 2) == ["20"] and tab.texts(css(".settled span")) == [verdict]
}

test "a row that needs the markers says that the line may have moved them" {
  tab = open_with(
    "Cast on 20 sts.\nRnd 1: K5, pm, k15.\nShift the marker left.\nRnd 2: K5, sm, k15."
  )
  tab.click(verdict)
  expect tab.texts(css(".explanation"))
    == ["The markers’ places aren’t known after Line 3, since it has words that may move them."]
  expect not tab.is_visible(css(".query button", text: verdict))
}

test "Counts marks that line, and only that one, as her verdict" {
  set_time_limit(120s)
  tab = open_with(armhole)
  tab.click("Counts")
  expect tab.count(css(".counts .verdict, .counts .vouched")) == 0
  tab.click("Queries")
  tab.click(verdict)
  tab.click("Counts")
  expect tab.texts(css(".counts .vouched")) == ["58", "64", "70"]
  expect tab.texts(css("tr:has(.verdict) .line-number")) == ["4"]
  expect tab.texts(css(".counts .verdict")) == ["Your verdict: count stays the same"]
}

test "while the text is edited, the line isn't said to be unchecked until it's changed" {
  set_time_limit(120s)
  tab = open_with(armhole)
  tab.click(verdict)
  tab.click("Edit text")
  tab.type("Pattern", "Vest\n{armhole}")
  expect tab.texts(css(".text-dialog p[role=status]")) == ["4 instructions in 3 sizes."]
  tab.type("Pattern", armhole.replace("straight", "on"))
  expect tab.has_text(css(".text-dialog p[role=status]"), "1 can’t be read")
}

test "Help describes it" {
  tab = open_with(armhole)
  tab.click("Help")
  expect tab.texts(css(".help h3")).has("“{verdict}”")
}

fn for_one_size(heading: Str) -> Text {
  """
    Sizes: S (M, L)
    Cast on 40 (44, 48) sts.
    {heading}
    Next row: K1, ssk, k to last 3 sts, k2tog, k1.
    All sizes:
    Next row: Purl. 40 (44, 46) sts.
    """
}

test "it isn't offered for a line that names a size, and one that's saved there has no effect" {
  set_time_limit(120s)
  heading = each("Size L only:", "# Size L only", "For size L, work the next row once.")
  var job = Job { text: for_one_size(heading) }
  if each(false, true) {
    job.decide(Verdict { line: 2, size: none, fault: :unread, decision: :vouched })
  }

  tab = open_job(job)
  expect open_queries(tab) == ["Line 3", "Line 5"] and not tab.is_visible(verdict)
  expect not copy_of(tab, "Letter").contains("Taken to leave the count alone")
  tab.click("Line 5")
  tab.click(verdict)
  expect open_queries(tab) == ["Line 3"] and tab.texts(css(".settled small")) == ["Line 5"]
  for line in [4, 6] {
    expect counts_at(tab, line) == ["unchecked", "unchecked", "unchecked"]
  }
}

test "a length doesn't name a size that's numbered" {
  tab = open_with("""
    Sizes: 1 (2, 3)
    Cast on 40 (44, 48) sts.
    Cont straight until cuff meas 3 cm.
    Next row: Purl. 40 (44, 48) sts.
    """)
  tab.click(verdict)
  expect open_queries(tab) == [] and unchecked(tab) == "0 lines unchecked"
}

fn after_moving(line: Str, round: Str) -> BrowserTab {
  tab = open_with(
    "Cast on 30 sts.\nRnd 1: K10, pm, k20.\n{line}\nRnd 2: Knit. (30 sts)\nRnd 3: {round}."
  )
  tab.click(verdict)
  expect counts_at(tab, 4) == ["30"]
  tab
}

test "the markers' places are unknown after a line that moves the start of the round" {
  set_time_limit(120s)
  line = each(
    "Shift the beginning of the round 2 sts to the left.",
    "Move BOR 3 sts to the left.",
    "Turn the work inside out and continue in the other direction.",
    "Break yarn and rejoin at the centre back.",
  )
  tab = after_moving(line, each("K10, sm, k20", "K8, sm, k22"))
  expect open_queries(tab) == ["Rnd 3"] and unchecked(tab) == "1 line unchecked"
  expect tab.texts(css(".explanation"))
    == ["The markers’ places aren’t known after Line 3, since it has words that may move them."]
}

test "but not after one that only goes on" {
  set_time_limit(120s)
  tab = after_moving("Cont straight until yoke meas 10 cm.", "K10, sm, k20")
  expect open_queries(tab) == [] and unchecked(tab) == "0 lines unchecked"
}
