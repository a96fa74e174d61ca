// Steps that the page's tests share.
import test_tabs { BrowserTab, open_blank_tab }

pub fn open_page() -> BrowserTab {
  tab = open_blank_tab()
  tab.resize(1440, 900)
  tab.visit("/")
  tab
}
