import json
import test_tabs { css, open_tab, wait }
import ../driving { open_page, start_from, store_map, store_text, stored_text }
import ../rules/fixtures { bank }
import ../rules/hand_edits { bank_file_with }

with test_tabs

// A test can't kill its browser, so this gives another one all that's sure to outlast that.
test "the latest edit outlasts a browser that's killed" {
  tab = open_page()
  tab.click("Add screen")
  restarted = open_tab("/", browser: "restarted")
  store_text(restarted, stored_text(tab))
  restarted.reload()
  expect restarted.count(css(".screen-card")) == 12
}

test "a map that an earlier version of the page kept is carried on" {
  tab = open_page()
  store_text(tab, json.encode(bank()), area: :local)
  tab.reload()
  expect tab.count(css(".screen-card")) == 4
  tab.click("Add screen")
  tab.reload()
  expect tab.texts(css(".map-name")) == ["Bank"] and tab.count(css(".screen-card")) == 5
}

test "a tab that missed another's save doesn't erase it" {
  tab = open_page()
  store_map(tab, bank(), is_heard: false)
  tab.click("Add screen")
  tab.reload()
  expect tab.texts(css(".map-name")) == ["Bank"]
}

type Change = repair | rename | delete | undo | redo | replace | replace_after_asking

test "however the map is changed, a newer one that this tab hasn't seen is kept, and shown" {
  set_time_limit(120s)
  tab = open_page()
  tab.click("Add screen")
  tab.click("Private")
  tab.click("Undo")
  attempt = Change.all[each(0..Change.all.size)]
  if attempt != :replace_after_asking { store_map(tab, bank(), is_heard: false) }
  match attempt {
    :repair => {
      tab.click(css("[role=tab]", showing: "Problems"))
      tab.click(css(".repair:first-child"))
    }
    :rename => tab.press_in("Name", "a")
    :delete => tab.click("Delete")
    :undo => tab.click("Undo")
    :redo => tab.click("Redo")
    :replace | :replace_after_asking => {
      start_from(tab, "Blank map")

      // This save is heard, but the question was about the map before it.
      if attempt == :replace_after_asking { store_map(tab, bank()) }
      tab.click("Replace it")
    }
  }

  expect stored_text(tab) == json.encode(bank())
  expect tab.texts(css(".map-name")) == ["Bank"]
  expect tab.has_text(css(".toasts"), "that wasn't done")
  expect not tab.has_text(css(".toasts"), "Changed.")
  expect tab.is_disabled(css("[aria-label=Undo]")) and tab.is_disabled(css("[aria-label=Redo]"))
}

test "edits that couldn't be saved aren't taken for another tab's, and are saved with the next" {
  tab = open_page()
  tab.click("Add screen")
  tab.set_storage_full(true)
  for _ in 0..2 { tab.click("Add screen") }
  tab.set_storage_full(false)
  tab.click("Add screen")
  tab.reload()
  expect tab.count(css(".screen-card")) == 15 and tab.browser_messages() == []
}

test "the browser asks before leaving edits that couldn't be saved" {
  tab = open_page()
  tab.set_storage_full(true)
  tab.click("Add screen")
  tab.reload()
  expect tab.browser_messages() == ["Leave site?"]
}

test "a kept map that can't be read doesn't just vanish" {
  tab = open_page()
  store_text(tab, bank_file_with(`"plain"`, `"chat"`))
  tab.reload()
  expect tab.has_text(css("body"), "couldn't be read")
}

test "whatever the browser has kept is either shown, or can be downloaded as it was" {
  set_time_limit(120s)
  whole = json.encode(bank())
  kept = [whole, whole.first_bytes(200), bank_file_with(`"to":<Confirm>`, `"to":99`)][each(0..3)]
  tab = open_page()
  store_text(tab, kept, area: if each(true, false) { :unsent } else { :local })
  tab.reload()
  tab.click("Add screen")
  wait(10m)
  if kept == whole {
    expect tab.count(css(".screen-card")) == 5 and not tab.is_visible("Download its text")
  } else {
    tab.click("Download its text")
    expect tab.count(css(".screen-card")) == 12 and tab.downloads().map(it => it.text()) == [kept]
  }
}
