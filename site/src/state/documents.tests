import json
import test_tabs { BrowserTab, css }
import ../driving {
  any_screen_switch, open_page, open_page_with, problems_of, stack_of, start_from, store_map,
  store_text, stored_text,
}
import ../rules/fixtures {
  bank, bill_map, bill_with_reminder, fee_map, idle_map, pay_map, wait_map,
}
import ../rules/hand_edits { bank_file_with, file_with, files_with_hidden_effects }
import ../rules/naming { screen_id }
import ../rules/samples { Sample }

with test_tabs

const repair = "Make “Enter code” on “SMS code” clear the history"

fn open_text(tab: BrowserTab, name: Str, text: Str) {
  tab.add_file(name, "application/json", text)
  tab.type(css("input[type=file]"), name)
}

test "the map and the depth outlast a reload" {
  tab = open_page()
  tab.click(repair)
  tab.type("Depth", "9")
  tab.reload()
  expect problems_of(tab).size == 2 and tab.value("Depth") == "9"
}

test "two tabs share a map, and neither can undo the other's work" {
  (first, second) = (open_page(), open_page())
  first.click(repair)
  second.click("Screen Income")
  second.click("Private")
  expect problems_of(first) == ["Back shows “Profile” while signed out"]
  expect first.is_disabled("Undo")
}

test "editing goes on when the browser's storage is full" {
  tab = open_page()
  tab.set_storage_full(true)
  tab.click(repair)
  expect problems_of(tab).size == 2
}

test "another sample brings its own problems, and cues the first" {
  tab = open_page()
  tab.click("Play")
  tab.click("Zoom in")
  start_from(tab, "Approving a purchase")
  expect problems_of(tab).first() == "A notification reopens “Online purchase” after completion"
  expect stack_of(tab) == ["Online purchase completed", "Approved"]
  expect tab.bounding_box("Screen Home").width <= 112.0
}

test "a map can be built from nothing, and isn't replaced without asking" {
  tab = open_page()
  start_from(tab, "Blank map")
  expect tab.is_disabled(css(".wallpaper .tap")) and not tab.is_visible(css(".all-clear"))
  tab.click("Add screen")
  tab.type("Name", "Оплата")
  tab.click("One-time confirmation")
  tab.click(css(".handle"))
  tab.click("Arrow Next")
  tab.type("Effect on “Оплата”", "Completes it")
  start_from(tab, "Everyday banking")
  tab.click("Cancel")
  expect problems_of(tab) == ["Back reopens “Оплата” after completion"]
}

test "a downloaded map opens again, and a damaged one is refused" {
  tab = open_page()
  tab.click(repair)
  tab.click("Download")
  saved = tab.downloads()[0]
  expect saved.name == "Everyday banking.json"
  start_from(tab, "Blank map")
  tab.click("Replace it")
  tab.add_file("cut.json", "application/json", saved.body[..200])
  tab.type(css("input[type=file]"), "cut.json")
  expect tab.is_visible("“cut.json” wasn't opened. It isn't JSON, or it's damaged or cut short.")
  tab.add_file("whole.json", "application/json", saved.body)
  tab.type(css("input[type=file]"), "whole.json")
  expect problems_of(tab).size == 2 and tab.count(css(".screen-card")) == 11
}

test "a map whose counter of ids has run out can still be added to, and saved" {
  tab = open_page()
  open_text(tab, "full.json", bank_file_with(`"next_id":<next>`, `"next_id":72057594037927936`))
  tab.click("Add screen")
  expect tab.count(css(".screen-card")) == 5
  tab.type("Name", "Savings")
  tab.click("Private")
  tab.type("New arrow to", "Savings")
  tab.click("Add arrow")
  tab.type("What the customer taps", "Peek")
  tab.type("From", "Login")
  tab.reload()
  expect problems_of(tab).has("“Peek” shows “Savings” while signed out")
}

test "a file is refused if an arrow has an effect that the editor can't show" {
  tab = open_page()
  stray = "completes or starts anew something that isn't a one-time screen"
  both = "both completes a screen and starts it anew"
  slips = ["“Pay” {stray}", "“Send” {stray}", "“Pay” {stray}", "“Send” {stray}", "“Pay” {both}"]
  which = each(0..5)
  open_text(tab, "odd.json", files_with_hidden_effects()[which])
  expect tab.is_visible("“odd.json” wasn't opened. The arrow {slips[which]}.")
  expect tab.texts(css(".map-name")) == ["Everyday banking"]
}

test "a map that the browser already kept with such an effect isn't lost" {
  tab = open_page()
  store_text(tab, files_with_hidden_effects()[0], area: :local)
  tab.reload()
  expect problems_of(tab)
    == ["Back reopens “Confirm” after completion", "Back shows “Home” while signed out"]
}

test "a file with a misspelt mark is refused, and the one that was downloaded opens" {
  tab = open_page_with(wait_map())
  tab.click("Download")
  saved = tab.downloads()[0].text()
  store_map(tab, pay_map())
  open_text(tab, "typo.json", saved.replace(`"is_private":true`, `"isPrivate":true`))
  expect tab.has_text(css(".toasts"), "isPrivate") and not tab.is_visible("Replace it")
  expect tab.texts(css(".map-name")) == ["Pay"] and tab.is_disabled("Undo")
  expect stored_text(tab) == json.encode(pay_map())

  open_text(tab, "Wait.json", saved)
  tab.click("Replace it")
  expect problems_of(tab) == ["Back shows “Home” while signed out"]
}

fn add_field_names(node: json.Node, edit names: Set<Text>) {
  max_depth 9

  match node.value() {
    :list(items) => for item in items { add_field_names(item, edit names) }
    :object(members) => for member in members {
      names.add(member.name)
      add_field_names(member.value, edit names)
    }
    else => {}
  }
}

test "whichever field of a file is misspelt, it's named, and nothing changes" {
  set_time_limit(120s)
  whole = json.encode(Sample.purchase.flow())
  var names = Set<Text>()
  add_field_names(json.parse(whole).root(), edit names)
  expect names.has("is_withdrawn_when_done") and names.has("signed_in_screen")
  tab = open_page()
  for name in names {
    misspelt = "{name}.ї"
    open_text(tab, "{name}.json", whole.replace("\"{name}\":", "\"{misspelt}\":"))
    expect tab.texts(css(".map-name")) == ["Everyday banking"]
    expect tab.has_text(css(".toasts"), misspelt)
    tab.click("Dismiss")
  }
}

// These go through the page, which has a JSON parser of its own.
test "each kind of damage is refused with its own reason, and changes nothing" {
  set_time_limit(120s)
  tab = open_page_with(pay_map())
  cases: List<(Text, Text)> = [
    ("", "It's empty."),
    ("name,screens", "It isn't JSON, or it's damaged or cut short."),
    ("[1, 2]", "It doesn't hold a map."),
    (`{}`, "It is missing the field “name”."),
    (bank_file_with(`"label":"Pay",`, ""), "An arrow is missing the field “label”."),
    (
      bank_file_with(`"next_id"`, `"notes":null,"next_id"`),
      "It has a field that this page doesn't know: “notes”.",
    ),
    (
      bank_file_with(`"is_private":true`, `"is_private":true,"is_private":false`),
      "A screen has the field “is_private” twice.",
    ),
    (bank_file_with(`[<Send>,{`, `[<Sign in>,{`), "Two arrows have the same id."),
    (
      bank_file_with(`"is_private":true`, `"is_private":"yes"`),
      "A screen has a wrong value: “is_private” must be true or false.",
    ),
    (
      bank_file_with(`"sign_out"`, `"signOut"`),
      "An arrow has a wrong value: “session” must be keep, sign_in or sign_out.",
    ),
    (
      bank_file_with(`"to":<Receipt>`, `"to":99`),
      "The arrow “Pay” leads to a screen that isn't on the map.",
    ),
    (
      bank_file_with(`"from":<Confirm>`, `"from":99`),
      "The arrow “Pay” leaves a screen that isn't on the map.",
    ),
    (
      bank_file_with(`"screen":<Login>`, `"screen":99`),
      "The app opens at a screen that isn't on the map.",
    ),
    (
      bank_file_with(`"next_id":<next>`, `"next_id":<Sign out>`),
      "Its “next_id” must be higher than every screen's and arrow's id.",
    ),
  ]
  for i, (text, reason) in cases {
    open_text(tab, "{i}.json", text)
    expect tab.is_visible("“{i}.json” wasn't opened. {reason}")
    tab.click("Dismiss")
  }

  tab.add_file("wide.json", "application/json", [0xff, 0xfe, '{', 0])
  tab.type(css("input[type=file]"), "wide.json")
  expect tab.is_visible("“wide.json” wasn't opened. It can't be read as UTF-8 text.")
  expect tab.texts(css(".map-name")) == ["Pay"] and tab.is_disabled("Undo")
  expect stored_text(tab) == json.encode(pay_map())
}

test "a file that another tool has rewritten opens as the same map" {
  tab = open_page()
  rewritten = bank_file_with(`"x":0`, `"x":0.0,"notification":null`).replace("[]", "null")
  open_text(tab, "tidy.json", "\u{feff}{json.pretty(rewritten)}\r\n")
  expect stored_text(tab) == json.encode(bank())
}

test "a kept map with a stray field and half an emoji is shown, and its download opens" {
  tab = open_page()
  store_text(tab, bank_file_with(`"Login"`, `"Login \ud83d","notes":""`))
  tab.reload()
  tab.click("Download")
  saved = tab.downloads()[0].text()
  start_from(tab, "Blank map")
  tab.click("Replace it")
  open_text(tab, "Bank.json", saved)
  expect tab.texts(css(".map-name")) == ["Bank"] and problems_of(tab).size == 2
}

// As the page wrote it before there were Returns and Unwinds.
const older_file = """
  \{"name":"Old","screens":[[1,\{"name":"Home","x":0,"y":0,"look":"plain","is_private":true,
  "is_one_time":false,"notification":\{"text":"Hi","move":"dialog","needs_sign_in":false,
  "is_withdrawn_when_done":false}}]],"arrows":[[2,\{"from":1,"to":1,"label":"Out","move":"clear",
  "session":"sign_out","completes":[],"renews":[]}]],"launch":\{"screen":1,"is_signed_in":true},
  "next_id":3}
  """

test "an older file or kept map opens, and is downloaded as it was" {
  tab = open_page()
  if each(true, false) {
    open_text(tab, "Old.json", older_file)
  } else {
    store_text(tab, older_file)
    tab.reload()
  }

  tab.click("Arrow Out")
  expect not tab.is_checked(any_screen_switch)
  tab.click("Download")
  expect tab.downloads()[0].text() == older_file.replace("\n", "")
}

test "a Return and an Unwind survive Download, Open and a reload" {
  flow = if each(true, false) { bill_map() } else { fee_map() }
  tab = open_page_with(flow)
  tab.click("Download")
  start_from(tab, "Blank map")
  tab.click("Replace it")
  open_text(tab, "map.json", tab.downloads()[0].text())
  tab.reload()
  expect stored_text(tab) == json.encode(flow) and tab.is_visible(css(".all-clear"))
  expect tab.texts(css(":is(.move-return_to, .move-unwind) .arrow-label"))
    == [if flow.name == "Bill" { "Pay unwinds to Home completes" } else { "Close" }]
}

test "a file is refused if an Unwind has no screen on the map, or a notification has a new kind" {
  set_time_limit(120s)
  tab = open_page_with(bill_map())
  nameless = "The arrow “Pay” is an Unwind, but names no screen in “unwinds_to”."
  lost = "The arrow “Pay” unwinds to a screen that isn't on the map."
  stray = "The arrow “Pay” has an “unwinds_to”, but isn't an Unwind."
  kind = "A screen has a wrong value: “notification.move” must be stack, replace, dialog or clear."
  for i, (original, replacement, reason) in [
    (`"unwinds_to":<Home>`, `"unwinds_to":99`, lost),
    (`"unwinds_to":<Home>`, `"unwinds_to":<Send>`, lost),
    (`"unwinds_to":<Home>`, `"unwinds_to":null`, nameless),
    (`"unwinds_to":<Home>,`, "", nameless),
    (`"move":"unwind"`, `"move":"return"`, stray),
    (`due","move":"stack"`, `due","move":"return"`, kind),
    (`due","move":"stack"`, `due","move":"unwind"`, kind),
  ] {
    open_text(tab, "{i}.json", file_with(bill_with_reminder(), original, replacement))
    expect tab.is_visible("“{i}.json” wasn't opened. {reason}")
    tab.click("Dismiss")
  }

  expect stored_text(tab) == json.encode(bill_map()) and tab.is_disabled("Undo")
}

test "an arrow from any screen survives Download, Open and a reload, but not its From screen" {
  tab = open_page_with(idle_map())
  tab.click("Download")
  saved = tab.downloads()[0].text()
  (home, pin) = (screen_id(idle_map(), "Home"), screen_id(idle_map(), "PIN"))
  expect saved.contains("\"from\":{home},\"from_any_screen\":\"while_signed_in\",\"to\":{pin}")
  start_from(tab, "Blank map")
  tab.click("Replace it")
  open_text(tab, "Idle.json", saved)
  for _ in 0..2 {
    expect stored_text(tab) == json.encode(idle_map())
    expect tab.texts(css(".arrow-label .words")) == ["Sign in", "Timeout", "My cards"]
    expect tab.texts(css(".arrow-label:has(.anywhere)")) == ["4 Timeout from any screen signs out"]
    tab.reload()
  }

  tab.click("Screen Home")
  tab.click("Delete")
  expect tab.count(css(".arrow-label")) == 0
}
