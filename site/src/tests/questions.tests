// A question leaves the letter when its line's counts change, but her words aren't lost.
import test_tabs { BrowserTab, css, open_blank_tab }
import ./helpers/page { open_with }

with test_tabs

const above = "Cast on 40 sts.\nRow 1: K2tog, k to end. (38 sts)\n"
const question = "Is this a short row?"

fn ask(tab: BrowserTab, query: Str, words: Str) {
  tab.click(query)
  tab.click("Ask the designer")
  tab.type("Your question", words)
  tab.click("Add to the letter")
}

fn earlier_question(tab: BrowserTab) -> List<Text> { tab.texts(css(".earlier-question .words")) }

fn times_in_letter(tab: BrowserTab, words: Str) -> Int {
  tab.click("Letter")
  count = tab.texts(css(".letter")).sum(letter => letter.split_text(words).list().size - 1)
  tab.click("Queries")
  count
}

test "a question that a repair takes out of the letter can be added again" {
  tab = open_with("{above}Row 2: K30.")
  expect tab.texts(css(".queue .entry strong"))[1] == "Uses 30 of 39 sts"
  ask(tab, "Row 2", question)
  tab.click("Accept: Cast on 39 instead of 40")
  expect tab.texts(css(".query h2")) == ["Uses 30 of 38 sts"]
  expect times_in_letter(tab, question) == 0
  expect earlier_question(tab) == [question]
  tab.reload()
  expect earlier_question(tab) == [question]
  expect tab.has_text(css(".earlier-question"), "written for earlier counts")
  tab.click("Ask the designer")
  expect tab.value("Your question") == question
  tab.click("Add to the letter")
  expect tab.is_visible("Every query has a verdict") and times_in_letter(tab, question) == 1
}

test "whatever is wrong with a line, the letter only has a question for the counts that it has now" {
  // The last two are wrong in just the same way from any count.
  row = each(
    "K30.",
    "Knit. (50 sts)",
    "K2tog, k to end. (2 sts dec’d)",
    "Bind off to last 5 sts, k5. (6 sts)",
  )
  tab = open_with("{above}Row 2: {row}")
  ask(tab, "Row 2", question)
  tab.click("Accept: Cast on 39 instead of 40")
  expect times_in_letter(tab, question) == 0 and earlier_question(tab) == [question]

  // It was written for these counts.
  tab.click("Undo")
  expect times_in_letter(tab, question) == 1
  tab.click("Redo")
  ask(tab, "Row 2", "Revised?")
  expect (times_in_letter(tab, question), times_in_letter(tab, "Revised?")) == (0, 1)
}

test "a repair that keeps the line's counts keeps its question" {
  tab = open_with("{above}Row 2: K30.")
  ask(tab, "Row 2", question)
  tab.click("Accept: Print 39 instead of 38")
  expect times_in_letter(tab, question) == 1 and earlier_question(tab) == []
}

test "a question is only shown on its own line and size, while that's open" {
  tab = open_with("""
    Sizes: S (M)
    Cast on 40 (50) sts.
    Row 1: K2tog, k to end. (38 (49) sts)
    Row 2: K30.
    Row 3: Knit. (99 sts)
    """)
  ask(tab, "Row 2, size S", question)
  tab.click("Row 1, size S")
  tab.click("Accept: Cast on 39 instead of 40")
  for other in ["Row 2, size M", "Row 3, size S"] {
    tab.click(other)
    expect earlier_question(tab) == []
  }

  tab.click("Row 2, size S")
  tab.click("Leave as printed")
  tab.click("Line 4 in size S")
  expect earlier_question(tab) == []
  tab.click("Reopen")
  expect earlier_question(tab) == [question]
}

test "nothing is shown if the repair leaves the line right" {
  tab = open_with("{above}Row 2: K30.")
  ask(tab, "Row 2", question)
  tab.click("Accept: Cast on 39 instead of 40")
  tab.click("Accept: Change “K30” to “K38”")
  expect tab.is_visible("Every row adds up") and not tab.screen().contains(question)
  expect times_in_letter(tab, question) == 0
}

test "a question that was saved with no starting count is in the letter until its fault changes" {
  tab = open_blank_tab()
  tab.store(
    :local,
    "job",
    `{"text":"Cast on 40 sts.\nRow 1: K2tog, k to end. (38 sts)\nRow 2: K30.","definitions":[],`
      + `"verdicts":[{"line":2,"size":0,"fault":{"misfit":[39,30]},"decision":{"asked":"Why?"}}]}`,
  )
  tab.visit("/")
  expect times_in_letter(tab, "Why?") == 1
  tab.click("Accept: Cast on 39 instead of 40")
  expect times_in_letter(tab, "Why?") == 0 and earlier_question(tab) == ["Why?"]
}
