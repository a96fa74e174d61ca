// Steps that the page's tests share.
import json
import test_tabs { BoundingBox, BrowserTab, TabStorageArea, css, open_blank_tab }
import ./rules/flow { Flow }

pub const any_screen_switch = "From any screen while signed in"

pub fn open_page() -> BrowserTab {
  tab = open_blank_tab()
  tab.resize(1440, 900)
  tab.visit("/")
  tab
}

pub fn open_page_with(flow: Flow) -> BrowserTab {
  tab = open_page()
  store_map(tab, flow)
  tab.reload()
  tab
}

// Saves a map as another tab would. A tab that's frozen, or in the back/forward cache, doesn't
// hear.
pub fn store_map(tab: BrowserTab, flow: Flow, is_heard: Bool = true) {
  store_text(tab, json.encode(flow), is_heard: is_heard)
}

// Earlier versions of the page kept the map in the area `:local`.
pub fn store_text(
  tab: BrowserTab,
  text: Str?,
  area: TabStorageArea = :unsent,
  is_heard: Bool = true,
) {
  tab.store(area, "flow", text, is_heard: is_heard)
}

pub fn stored_text(tab: BrowserTab) -> Text? { tab.stored(:unsent, "flow") }

pub fn start_from(tab: BrowserTab, sample: Str) {
  tab.click("New")
  tab.click(css("[role=menuitem]", text: sample))
}

pub fn tap_through(tab: BrowserTab, labels: [Str]) {
  for label in labels { tab.click(css(".handset .tap", showing: label)) }
}

// The arrows that the phone offers, in order.
pub fn offers(tab: BrowserTab) -> List<Text> { tab.texts(css(".app-buttons .tap")) }

// The history stack, from the top down.
pub fn stack_of(tab: BrowserTab) -> List<Text> { tab.texts(css(".history li")) }

pub fn alarms(tab: BrowserTab) -> List<Text> { tab.texts(css(".outcome.at-fault p")) }

// Turns to the list of problems, and reads it.
pub fn problems_of(tab: BrowserTab) -> List<Text> {
  tab.click(css("[role=tab]", showing: "Problems"))
  tab.texts(css(".problem > .finding strong"))
}

// The inner box may stick out by `slack` pixels at the top or the bottom.
pub fn is_inside(inner: BoundingBox, outer: BoundingBox, slack: F64 = 0.0) -> Bool {
  outer.x <= inner.x <= outer.x + outer.width - inner.width
    and outer.y - slack <= inner.y <= outer.y + outer.height - inner.height + slack
}
