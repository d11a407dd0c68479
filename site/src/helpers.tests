// Steps that the page tests share.
import test_tabs { BrowserTab, open_blank_tab }

// Few frames are drawn, so that a whole night takes little time.
pub fn open_night() -> BrowserTab {
  tab = open_blank_tab()
  tab.set_frame_rate(1)
  tab.visit("/")
  tab
}

pub fn pass_hour(tab: BrowserTab) { tab.click("Rise") }
