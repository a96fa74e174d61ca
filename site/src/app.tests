import test_tabs { css, wait }
import ./driving { alarms, open_page, stack_of }

with test_tabs

test "the example in README.md runs as shown" {
  tab = open_page()
  expect tab.texts(css(".map-name")) == ["Everyday banking"] and tab.is_visible("3 problems")
  tab.click(css(".finding", showing: "Back reopens “Confirm transfer” after completion"))
  wait(8s)
  expect tab.is_visible("Tap 7 of 7") and alarms(tab) == ["Completed confirmation reopened"]
  tab.click("Make “Enter code” on “SMS code” unwind to “Home”")
  wait(8s)
  expect tab.is_visible("Tap 7 of 7") and stack_of(tab) == ["Home"] and alarms(tab) == []
  expect tab.is_visible("2 problems")
}

test "the help explains Back, and lists the keys" {
  tab = open_page()
  tab.click("Help")
  expect tab.has_text(css(".help"), "Back always removes exactly the top entry")
  expect tab.has_text(css(".help"), "From any screen while signed in")
  expect tab.has_text(css(".help"), "a tap that completes it a second time is a problem too")
  expect tab.has_text(css(".help"), "a different route to the same screen may still show")
  expect tab.has_text(css(".help .shortcuts"), "Redo")
  tab.click("Close")
  expect not tab.is_visible(css(".help"))
}

test "the legend and the help have all six kinds of arrow" {
  tab = open_page()
  kinds: List<Text> = ["Stack", "Replace", "Dialog", "Clear history", "Return", "Unwind"]
  expect tab.texts(css(".legend [class*=move-]")) == kinds
  tab.click("Help")
  expect tab.texts(css(".help .pair b")) == kinds
}

test "the page fits a phone, and a problem brings its replay into view" {
  tab = open_page()
  tab.resize(360, 740)
  expect not tab.overflows_horizontally(css("html, .one-column, .top-bar"))
  tab.click(css(".finding", showing: "“Profile”"))
  handset = tab.bounding_box(css(".handset"))
  expect handset.y >= 0.0 and handset.y + handset.height <= 741.0
}

test "random clicks, keys and reloads never break the page" {
  set_time_limit(120s)
  open_page().run_random_steps(150)
}
