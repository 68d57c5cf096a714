import json
import test_tabs { BrowserTab, open_blank_tab }
import ./review/job { Job }

// Opens the page with a pattern already saved.
pub fn open_with(text: Str) -> BrowserTab { open_job(Job { text }) }

pub fn open_job(job: Job) -> BrowserTab {
  tab = open_blank_tab()
  tab.store(:local, "job", json.encode(job))
  tab.visit("/")
  tab
}
