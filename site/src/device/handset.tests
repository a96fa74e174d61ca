import test_tabs { css, wait }
import ../driving {
  alarms, any_screen_switch, is_inside, offers, open_page, open_page_with, stack_of, tap_through,
}
import ../rules/fixtures { idle_map, quick_map }
import ../rules/flow { Arrow, Flow, Launch, Move, Notification, Screen }

with test_tabs

test "paying by hand and going back reopens the confirmation" {
  tab = open_page()
  tab.click("Start over")
  expect tab.is_disabled("Back")
  tap_through(tab, ["Open the app", "Sign in", "Send money", "Continue", "Pay"])
  expect stack_of(tab) == ["SMS code dialog", "Confirm transfer", "Amount", "Home"]
  expect tab.texts(css(".handset h3")) == ["Confirm transfer", "SMS code"]
  expect not tab.is_visible(css(".at-risk"))
  tap_through(tab, ["Enter code"])
  expect stack_of(tab) == ["Money sent", "Confirm transfer completed", "Amount", "Home"]
  expect alarms(tab) == [] and tab.is_visible("Careful: Back can still reach a red entry.")
  tab.click("Back")
  expect stack_of(tab) == ["Confirm transfer completed", "Amount", "Home"]
  expect alarms(tab) == ["Completed confirmation reopened"]
}

test "the session shows beside the stack, and a notification can be tapped at any time" {
  tab = open_page()
  tab.click("Start over")
  tap_through(tab, ["Open the app", "Sign in", "My profile", "Sign out"])
  expect tab.texts(css(".history .badge")) == ["Signed in"]
  tap_through(tab, ["Yes, leave"])
  expect tab.texts(css(".history .badge")) == ["Signed out"]
  tab.click("Phone notifications")
  tap_through(tab, ["salary received"])
  expect stack_of(tab) == ["Income private", "Passcode", "Profile private", "Home private"]
  expect alarms(tab) == ["Private screen while signed out"]
  expect tab.count(css(".shade .tap")) == 0
}

fn request_map() -> Flow {
  var flow = Flow("Request")
  notification = Notification { text: "Approve it?", is_withdrawn_when_done: true }
  home = flow.add_screen(Screen { name: "Home" })
  approve = flow.add_screen(Screen { name: "Approve", x: 280, is_one_time: true, notification })
  done = flow.add_screen(Screen { name: "Done", y: 250 })
  for arrow in [
    Arrow { from: approve, to: done, label: "Yes", move: :clear, completes: [approve] },
    Arrow { from: done, to: home, label: "New request", move: :replace, renews: [approve] },
  ] {
    flow.add_arrow(arrow)
  }

  flow.set_launch(Launch { screen: home, is_signed_in: true })
  flow
}

test "a withdrawn notification comes back once its confirmation is started anew" {
  tab = open_page_with(request_map())
  expect tab.is_visible(css(".all-clear"))
  tap_through(tab, ["Approve it?", "Yes"])
  expect tab.texts("Phone notifications") == ["0"]
  tap_through(tab, ["New request"])
  expect tab.texts("Phone notifications") == ["1"]
  tab.click("Phone notifications")
  tap_through(tab, ["Approve it?"])
  expect stack_of(tab) == ["Approve", "Home"] and alarms(tab) == []
}

test "an arrow from any screen is offered after the screen's own, and only while signed in" {
  tab = open_page_with(idle_map())
  tab.click("Start over")
  steps: List<(Text, List<Text>)> = [
    ("Open the app", ["Sign in"]),
    ("Sign in", ["My cards", "Timeout"]),
    ("My cards", ["Timeout"]),
    ("Timeout", ["Sign in"]),
    ("Back", ["My cards"]),
  ]
  for (label, offered) in steps {
    tap_through(tab, [label])
    expect offers(tab) == offered
  }
}

test "a timeout can be tapped on a dialog, and replaces only that" {
  tab = open_page()
  tab.click("Screen Home")
  tab.type("New arrow to", "Passcode")
  tab.click("Add arrow")
  tab.type("What the customer taps", "Timeout")
  tab.click("Replace")
  tab.type("Session", "Signs out")
  expect not tab.is_checked(any_screen_switch)
  tab.click(any_screen_switch)
  tab.click("Start over")
  tap_through(tab, ["Open the app", "Sign in", "Send money", "Continue", "Pay ₴2,400"])
  expect offers(tab) == ["Enter code", "Timeout"]
  tap_through(tab, ["Timeout"])
  expect stack_of(tab) == ["Passcode", "Confirm transfer private", "Amount private", "Home private"]
  expect alarms(tab) == []
  tab.click("Back")
  expect alarms(tab) == ["Private screen while signed out"]
}

test "an arrow from any screen can be tapped on its own target" {
  tab = open_page_with(quick_map())
  tab.click("Start over")
  tap_through(tab, ["Open the app", "Top up", "Top up"])
  expect stack_of(tab) == ["Confirm", "Confirm", "Home"] and offers(tab) == ["Pay", "Top up"]
}

const long_labels: List<Text> = ["Переказ на картку іншого банку", "Поповнення мобільного телефону"]

// Menu has `count` arrows with labels of two lines, of which the last leads to Last. The app opens
// at Menu, or else at Start, whose "Open" shows Menu as a dialog.
fn crowded_map(count: Int, is_dialog: Bool = false) -> Flow {
  var flow = Flow("Crowded")
  menu = flow.add_screen(Screen { name: "Menu", look: :balance })
  other = flow.add_screen(Screen { name: "Other", x: 280 })
  last = flow.add_screen(Screen { name: "Last", y: 250 })
  for i in 0..count {
    to = if i == count - 1 { last } else { other }
    flow.add_arrow(Arrow { from: menu, to, label: long_labels[i % 2] })
  }

  if is_dialog {
    start = flow.add_screen(Screen { name: "Start", x: -280 })
    flow.add_arrow(Arrow { from: start, to: menu, label: "Open", move: :dialog })
    flow.set_launch(Launch { screen: start })
  }

  flow
}

test "each of 14 labels has a button of its own size, and the last can be scrolled to" {
  (width, is_dialog) = (each(1440, 360), each(false, true))
  tab = open_page_with(crowded_map(14, is_dialog))
  tab.resize(width, 900)
  tap_through(tab, ["Open the app"])
  if is_dialog { tap_through(tab, ["Open"]) }
  wait(1s)

  // Two lines of 12 pixels, and 6 above and below them.
  buttons = tab.bounding_boxes(css(".app-buttons .tap"))
  expect buttons.size == 14 and buttons.all(button => button.height >= 36.0)
  expect not tab.overflows_horizontally(css(".app-buttons, .app-buttons .tap"))

  last = css(".app-buttons .tap:last-child")
  tab.scroll_by(css(".app-buttons:has(.tap)"), 0.0, 2000.0)
  expect is_inside(tab.bounding_box(last), tab.bounding_box(css(".glass")))
  expect is_inside(tab.bounding_box("Back"), tab.bounding_box(css(".handset")))
  tab.click(last)
  expect stack_of(tab).first() == "Last"
}

test "a replay scrolls a long list to the button that it will tap next" {
  is_dialog = each(false, true)
  tab = open_page_with(crowded_map(14, is_dialog))
  tap_through(tab, ["Open the app"])
  if is_dialog { tap_through(tab, ["Open"]) }
  tab.click(css(".app-buttons .tap:last-child"))
  tab.click("Previous tap")
  wait(1s)
  list = tab.bounding_box(css(".app-buttons:has(.tap)"))
  expect is_inside(tab.bounding_box(css(".tap.next")), list)
}

type PhoneList = arrows | dialog_arrows | notifications | history

// How high each row is, once one of the lists in or beside the phone holds this label `count`
// times.
fn row_heights(list: PhoneList, label: Str, count: Int) -> List<F64> {
  var flow = Flow("Rows")
  first = flow.add_screen(Screen { name: label, look: :list })
  move: Move = if list == :dialog_arrows { :dialog } else { :stack }
  for _ in 0..count {
    flow.add_arrow(Arrow { from: first, to: first, label, move })
    flow.add_screen(Screen { name: "", notification: Notification { text: label } })
  }

  tab = open_page_with(flow)
  if list != :notifications { tab.press_in(css(".wallpaper .tap"), "enter") }
  taps = match list {
    :history => count - 1
    :dialog_arrows => 1
    else => 0
  }

  for _ in 0..taps { tab.click(css(".app-buttons .tap:first-child")) }
  wait(1s)
  rows = match list {
    :arrows | :dialog_arrows => css(".app-buttons .tap")
    :notifications => css(".shade .tap")
    :history => css(".history li")
  }

  heights = tab.bounding_boxes(rows).map(row => row.height.round())
  tab.close()
  heights
}

test "no row in or beside the phone is squeezed by how many others there are" {
  set_time_limit(120s)
  list = each(PhoneList.all)
  label = "Поповнення мобільного телефону ".repeat(2)
  alone = row_heights(list, label, 1)[0]
  crowd = row_heights(list, label, 16)
  expect crowd.size == 16 and crowd.all(height => height >= alone)
}
