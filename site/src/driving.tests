// Steps that the page's tests share.
import json
import test_tabs { BrowserTab, css, open_blank_tab }
import ./rules/flow { Flow }

pub const any_screen_switch = "From any screen while signed in"

pub fn open_page() -> BrowserTab {
  tab = open_blank_tab()
  tab.resize(1440, 900)
  tab.visit("/")
  tab
}

pub fn open_page_with(flow: Flow) -> BrowserTab {
  tab = open_page()
  tab.store(:unsent, "flow", json.encode(flow))
  tab.reload()
  tab
}

pub fn start_from(tab: BrowserTab, sample: Str) {
  tab.click("New")
  tab.click(css("[role=menuitem]", text: sample))
}

pub fn tap_through(tab: BrowserTab, labels: [Str]) {
  for label in labels { tab.click(css(".handset .tap", showing: label)) }
}

// The arrows that the phone offers, in order.
pub fn offers(tab: BrowserTab) -> List<Text> { tab.texts(css(".app-buttons .tap")) }

// The history stack, from the top down.
pub fn stack_of(tab: BrowserTab) -> List<Text> { tab.texts(css(".history li")) }

pub fn alarms(tab: BrowserTab) -> List<Text> { tab.texts(css(".outcome.at-fault p")) }

// Turns to the list of problems, and reads it.
pub fn problems_of(tab: BrowserTab) -> List<Text> {
  tab.click(css("[role=tab]", showing: "Problems"))
  tab.texts(css(".problem > .finding strong"))
}
