// A question leaves the letter when its line's counts change, but her words aren't lost.
import test_tabs { BrowserTab, css }
import ./app_helpers { open_with }

with test_tabs

const above = "Cast on 40 sts.\nRow 1: K2tog, k to end. (38 sts)\n"
const question = "Is this a short row?"

fn ask(tab: BrowserTab, query: Str, words: Str) {
  tab.click(query)
  tab.click("Ask the designer")
  tab.type("Your question", words)
  tab.click("Add to the letter")
}

fn earlier_question(tab: BrowserTab) -> List<Text> { tab.texts(css(".earlier-question .words")) }

fn times_in_letter(tab: BrowserTab, words: Str) -> Int {
  tab.click("Letter")
  count = tab.texts(css(".letter")).sum(letter => letter.split_text(words).list().size - 1)
  tab.click("Queries")
  count
}

test "a question that a repair takes out of the letter can be added again" {
  tab = open_with("{above}Row 2: K30.")
  expect tab.texts(css(".queue .entry strong"))[1] == "Uses 30 of 39 sts"
  ask(tab, "Row 2", question)
  tab.click("Accept: Cast on 39 instead of 40")
  expect tab.texts(css(".query h2")) == ["Uses 30 of 38 sts"]
  expect times_in_letter(tab, question) == 0
  expect earlier_question(tab) == [question]
  tab.reload()
  expect earlier_question(tab) == [question]
  expect tab.has_text(css(".earlier-question"), "written for earlier counts")
  tab.click("Ask the designer")
  expect tab.value("Your question") == question
  tab.click("Add to the letter")
  expect tab.is_visible("Every query has a verdict") and times_in_letter(tab, question) == 1
}
