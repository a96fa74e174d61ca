import ./checking { checked }
import ./faults { Fault }
import ./fixtures {
  bank, bill_map, bill_with_reminder, code_map, far_map, notifying, pay_map, quick_map, repeat_map,
}
import ./flow { Arrow, Launch, Move, Notification, Screen }
import ./model { random_flow }
import ./naming { arrow_id, screen_id, taps_named }
import ./phone { Phone }
import ./samples { Sample }

// The repairs that are offered, with names in place of ids.
fn offered(flow: Flow, finding: Finding) -> List<Text> {
  suggest(flow, finding).map(repair => match repair {
    :unwind(arrow, screen) => "{flow.arrows[arrow].label} unwinds to {flow.screens[screen].name}"
    :clear_history(arrow) => "{flow.arrows[arrow].label} clears"
    :renew(arrow, screen) => "{flow.arrows[arrow].label} renews {flow.screens[screen].name}"
    :need_sign_in(screen) => "{flow.screens[screen].name} needs a sign-in"
    :withdraw(screen) => "{flow.screens[screen].name} is withdrawn"
  })
}

// The repairs that are offered for taps that reopen the screen named Confirm.
fn for_reopening(flow: Flow, labels: [Str]) -> List<Text> {
  alarm = Alarm.reopened(screen_id(flow, "Confirm"))
  offered(flow, Finding { alarm, taps: taps_named(flow, labels) })
}

// How many taps each problem takes, and its repairs.
fn advice(flow: Flow) -> List<(Int, List<Text>)> {
  checked(flow).problems().map(problem => (Int(problem.taps.size), offered(flow, problem)))
}

// Whether the map has one problem, which these taps reproduce.
fn fails_only_by(flow: Flow, labels: [Str]) -> Bool {
  checked(flow).problems().map(problem => problem.taps) == [taps_named(flow, labels)]
}

const paid: List<Str> = ["Open the app", "Sign in", "Send", "Pay"]

test "Back into a finished payment is mended where it was paid" {
  expect for_reopening(bank(), paid + ["Back"]) == ["Pay unwinds to Home", "Pay clears"]
}

test "clearing the history isn't offered for a stale notification, which it wouldn't stop" {
  flow = notifying(bank(), "Confirm", Notification { text: "Approve" })
  expect for_reopening(flow, ["Approve", "Pay", "Approve"]) == ["Confirm is withdrawn"]
}

test "going forward again can be prevented, or declared a new payment" {
  var flow = bank(paying: :replace)
  flow.change_arrow(arrow_id(flow, "Send"), it => it.renews.clear())
  expect for_reopening(flow, paid + ["Back", "Send"]) == ["Pay clears", "Send renews Confirm"]
}

test "nothing is suggested when no such edit helps" {
  var flow = bank()
  home = screen_id(flow, "Home")
  flow.set_launch(Launch { screen: home })
  expect offered(flow, Finding { alarm: :exposed(home), taps: [:open_app] }) == []
}

test "an Unwind can be made to clear the history" {
  var flow = bill_with_reminder()
  pay = arrow_id(flow, "Pay")
  apply(edit flow, :clear_history(pay))
  expect flow.arrows[pay].move == :clear
}

test "a payment began where it was last started anew before it was completed" {
  var flow = bill_with_reminder()
  confirm = screen_id(flow, "Confirm")
  flow.change_arrow(arrow_id(flow, "Send"), it => it.renews = [confirm])
  flow.change_arrow(arrow_id(flow, "Pay"), it => it.set_move(:stack))
  expect for_reopening(flow, ["Open the app", "Send", "Next", "Pay", "Back"]).first()
    == "Pay unwinds to Amount"
}

test "an arrow that starts it anew after it was completed isn't where it began" {
  var flow = bank()
  flow.change_arrow(arrow_id(flow, "Send again"), it => it.move = :return_to)
  expect for_reopening(flow, paid + ["Send again"]) == ["Pay unwinds to Home", "Pay clears"]
}

test "unwinding isn't offered if the screen where the payment began has left the history" {
  var flow = bank()
  flow.change_arrow(arrow_id(flow, "Send"), it => it.move = :replace)
  expect for_reopening(flow, paid + ["Back"]) == ["Pay clears"]
}

test "nor if no arrow started it anew" {
  var flow = bank()
  flow.change_arrow(arrow_id(flow, "Send"), it => it.renews.clear())
  expect for_reopening(flow, paid + ["Back"]) == ["Pay clears"]
}

test "a payment that's begun from any screen began on the one that was on top" {
  expect for_reopening(quick_map(), ["Open the app", "Top up", "Pay", "Back"])
    == ["Pay unwinds to Home", "Pay clears"]
  expect for_reopening(quick_map(), ["Open the app", "My cards", "Top up", "Pay", "Back"])
    == ["Pay unwinds to Cards", "Pay clears"]
}

test "paying twice is mended at the payment before, and not where it's made again" {
  var flow = code_map()
  flow.add_arrow(Arrow { ..flow.arrows[arrow_id(flow, "Enter code")], label: "Use a call" })
  taps = taps_named(flow, ["Open the app", "Send", "Pay", "Enter code", "Back", "Use a call"])
  expect offered(flow, Finding { alarm: :paid_twice(screen_id(flow, "Confirm")), taps })
    == ["Enter code unwinds to Home", "Enter code clears"]
}

test "unwinding to a screen that has left the history isn't offered, at the very depth either" {
  var flow = far_map()
  enter_code = arrow_id(flow, "Enter code")
  expect advice(flow) == [(12, ["Enter code clears"])]
  apply(edit flow, :clear_history(enter_code))
  expect checked(flow, 24).is_all_clear()
}

test "the sample's transfer can be unwound only while Home stays in the history" {
  var flow = Sample.everyday.flow()
  expect advice(flow).size == 3 and checked(flow).problems()[0].taps.last() == Tap.back
  expect advice(flow)[0] == (7, ["Enter code unwinds to Home", "Enter code clears"])
  flow.change_arrow(arrow_id(flow, "Send money"), it => it.move = :replace)
  expect advice(flow)[0] == (7, ["Enter code clears"])
}

test "an arrow that reopens a payment from Home is mended only by starting it anew" {
  flow = repeat_map()
  expect fails_only_by(flow, ["Open the app", "Send", "Pay", "Back", "Open the app", "Repeat last"])
  expect advice(flow) == [(6, ["Repeat last renews Confirm"])]

  unwound = repaired(flow, :unwind(arrow_id(flow, "Pay"), screen_id(flow, "Home")))
  expect advice(unwound) == [(5, ["Repeat last renews Confirm"])]

  renewed = repaired(flow, :renew(arrow_id(flow, "Repeat last"), screen_id(flow, "Confirm")))
  expect checked(renewed).is_all_clear()
}

test "a repair isn't offered for moving the problem past the depth" {
  flow = repeat_map(is_long: true)
  unwound = repaired(flow, :unwind(arrow_id(flow, "Pay"), screen_id(flow, "Home")))
  expect advice(unwound) == [(12, ["Repeat last renews Confirm"])]
}

test "a repair is offered if only another arrow could lead back to the problem" {
  var flow = bill_map()
  confirm = screen_id(flow, "Confirm")
  flow.change_arrow(arrow_id(flow, "Send"), it => it.renews = [confirm])
  flow.change_arrow(arrow_id(flow, "Next"), it => it.renews.clear())
  flow.change_arrow(arrow_id(flow, "Pay"), it => it.set_move(:replace))
  expect advice(flow) == [(6, ["Pay unwinds to Home", "Pay clears", "Next renews Confirm"])]
}

test "a sign-out is made to clear the history only if that stops the problem's own last tap" {
  var flow = Flow("Menu")
  menu = flow.add_screen(Screen { name: "Menu" })
  cards = flow.add_screen(Screen { name: "Cards", is_private: true })
  bye = flow.add_screen(Screen { name: "Bye" })
  flow.add_arrow(Arrow { from: menu, to: cards, label: "My cards" })
  flow.add_arrow(Arrow { from: menu, to: bye, label: "Sign out", session: :sign_out })
  flow.set_launch(Launch { screen: menu, is_signed_in: true })
  expect fails_only_by(flow, ["Open the app", "Sign out", "Back", "My cards"])
  expect advice(flow) == [(4, [])]

  flow.change_screen(menu, it => it.is_private = true)
  expect advice(flow) == [(3, ["Sign out clears"])]
  cleared = repaired(flow, :clear_history(arrow_id(flow, "Sign out")))
  expect fails_only_by(cleared, ["Open the app", "Sign out", "Back", "Open the app"])
}

test "unwinding to the very confirmation isn't offered" {
  var flow = code_map()
  confirm = screen_id(flow, "Confirm")
  flow.change_arrow(arrow_id(flow, "Send"), it => it.renews.clear())
  flow.change_arrow(arrow_id(flow, "Pay"), it => (it.move, it.renews) = (Move.stack, [confirm]))
  expect advice(flow) == [(6, ["Enter code clears"])]
}

test "an arrow that's tapped twice is tried from the first time, where the change first shows" {
  var flow = pay_map()
  (home, confirm) = (screen_id(flow, "Home"), screen_id(flow, "Confirm"))
  flow.remove_arrow(arrow_id(flow, "Send"))
  flow.change_arrow(arrow_id(flow, "Pay"), it => (it.from, it.to) = (home, confirm))
  expect fails_only_by(flow, ["Open the app", "Pay", "Back", "Pay"])
  expect advice(flow) == [(4, [])]
}

// Whether the last of `rest` can cause the fault. Before each tap, it tries every run of up to
// `spare` Backs and openings, which is enough to close the app from any stack and open it again.
fn causes_it_somehow(flow: Flow, phone: Phone, rest: [Tap], fault: Fault, spare: Int) -> Bool {
  if phone.after(flow, rest[0]) is some(next) {
    if rest.size == 1 and next.faults(flow).has(fault) { return true }
    if rest.size > 1 and causes_it_somehow(flow, next, rest[1..], fault, next.stack.size + 3) {
      return true
    }
  }

  if rest.size > 1 and rest[0] is :back | :open_app {
    return causes_it_somehow(flow, phone, rest[1..], fault, phone.stack.size + 3)
  }

  spare > 0 and [Tap.back, Tap.open_app].any(tap => {
    phone.after(flow, tap) is some(next) and causes_it_somehow(flow, next, rest, fault, spare - 1)
  })
}

// Whether the reported taps no longer end at the fault. After an unwind or a clear, no Backs or
// openings that follow any tap of the changed arrow may bring it back either. This tries them by
// brute force, and is kept apart from the code that it checks.
fn mends(flow: Flow, finding: Finding, repair: Repair) -> Bool {
  var mended = copy flow
  apply(edit mended, repair)
  if replay(mended, finding.taps)?.faults(mended).has(finding.fault()) == true { return false }
  (:unwind(id, _) | :clear_history(id)) = repair else return true
  for changed, tap in finding.taps[..finding.taps.size - 1] {
    if tap != :arrow(id) { continue }
    phone = replay(mended, finding.taps[..changed + 1]) else continue
    rest = finding.taps[changed + 1..]
    if causes_it_somehow(mended, phone, rest, finding.fault(), phone.stack.size + 3) {
      return false
    }
  }

  true
}

test "on random maps, just the repairs that mend are offered" (seed: u32) {
  flow = random_flow(seed)
  for finding in checked(flow, 7).findings {
    expect suggest(flow, finding)
      == candidates(flow, finding).filter(repair => mends(flow, finding, repair))
  }
}
