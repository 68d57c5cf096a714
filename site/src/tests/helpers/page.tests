// Opens the page, and reads back what it shows.
import json
import test_tabs { BrowserTab, css, open_blank_tab }
import ../../review/job { Job }

// Opens the page with a pattern already saved.
pub fn open_with(text: Str) -> BrowserTab { open_job(Job { text }) }

pub fn open_job(job: Job) -> BrowserTab {
  tab = open_blank_tab()
  tab.store(:local, "job", json.encode(job))
  tab.visit("/")
  tab
}

// Where each open query is, as in "Back, Row 1".
pub fn open_queries(tab: BrowserTab) -> List<Text> {
  tab.texts(css(".queue .entry small:not(.consequence)"))
}

// The numbers of the lines that are listed under the query that's showing.
pub fn followers(tab: BrowserTab) -> List<Text> { tab.texts(css(".followers .line-number")) }

// The open queries' headlines, and those numbers.
pub fn shown_queue(tab: BrowserTab) -> (List<Text>, List<Text>) {
  (tab.texts(css(".queue .entry strong")), followers(tab))
}

// The text that a tab copies.
pub fn copy_of(tab: BrowserTab, name: Str) -> Text {
  tab.click(name)
  expect tab.count(css(".document .alert.danger")) == 0
  tab.click("Copy")
  tab.click("Queries")
  tab.copied() else ""
}
