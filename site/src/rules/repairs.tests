import ./fixtures {
  bank, bill_map, bill_with_reminder, code_map, confirm, far_map, pay_map, repeat_map, home,
  notifying, pay, pay_arrow, quick_map, send, send_again, sign_in,
}
import ./flow { Arrow, Launch, Move, Notification, Screen }
import ./model { random_flow }
import ./phone { Phone }
import ./report { Report, finished_search }
import ./samples { Sample }

test "Back into a finished payment is mended where it was paid" {
  finding = Finding { fault: :reopened(confirm), taps: [:open_app, sign_in, send, pay, :back] }
  expect suggest(bank(), finding) == [:unwind(pay_arrow, home), :clear_history(pay_arrow)]
}

test "clearing the history isn't offered for a stale notification, which it wouldn't stop" {
  flow = notifying(bank(), "Confirm", Notification { text: "Approve" })
  finding = Finding {
    fault: :reopened(confirm),
    taps: [:notification(confirm), pay, :notification(confirm)],
  }

  expect suggest(flow, finding) == [:withdraw(confirm)]
}

test "going forward again can be prevented, or declared a new payment" {
  var flow = bank(paying: :replace)
  flow.change_arrow(6, it => it.renews.clear())
  finding = Finding {
    fault: :reopened(confirm),
    taps: [:open_app, sign_in, send, pay, :back, send],
  }

  expect suggest(flow, finding) == [:clear_history(pay_arrow), :renew(6, confirm)]
}

test "nothing is suggested when no such edit helps" {
  var flow = bank()
  flow.set_launch(Launch { screen: home })
  expect suggest(flow, Finding { fault: :exposed(home), taps: [:open_app] }) == []
}

test "an Unwind can be made to clear the history" {
  var flow = bill_with_reminder()
  apply(edit flow, :clear_history(pay_arrow))
  expect flow.arrows[pay_arrow].move == :clear
}

test "a payment began where it was last started anew before it was completed" {
  var flow = bill_with_reminder()
  flow.change_arrow(5, it => it.renews = [confirm])
  flow.change_arrow(pay_arrow, it => it.set_move(:stack))
  finding = Finding {
    fault: :reopened(confirm),
    taps: [:open_app, :arrow(5), :arrow(6), pay, :back],
  }

  expect suggest(flow, finding).first() == Repair.unwind(pay_arrow, 2)
}

test "an arrow that starts it anew after it was completed isn't where it began" {
  var flow = bank()
  flow.change_arrow(8, it => it.move = :return_to)
  finding = Finding { fault: :reopened(confirm), taps: [:open_app, sign_in, send, pay, send_again] }
  expect suggest(flow, finding) == [:unwind(pay_arrow, home), :clear_history(pay_arrow)]
}

test "unwinding isn't offered if the screen where the payment began has left the history" {
  var flow = bank()
  flow.change_arrow(6, it => it.move = :replace)
  finding = Finding { fault: :reopened(confirm), taps: [:open_app, sign_in, send, pay, :back] }
  expect suggest(flow, finding) == [:clear_history(pay_arrow)]
}

test "nor if no arrow started it anew" {
  var flow = bank()
  flow.change_arrow(6, it => it.renews.clear())
  finding = Finding { fault: :reopened(confirm), taps: [:open_app, sign_in, send, pay, :back] }
  expect suggest(flow, finding) == [:clear_history(pay_arrow)]
}

test "a payment that's begun from any screen began on the one that was on top" {
  (start, cards, my_cards, top_up) = (1, 2, Tap.arrow(5), Tap.arrow(6))
  cases: List<(List<Tap>, Id)> = [([:open_app], start), ([:open_app, my_cards], cards)]
  for (way, began) in cases {
    finding = Finding { fault: :reopened(confirm), taps: way + [top_up, pay, Tap.back] }
    expect suggest(quick_map(), finding) == [:unwind(pay_arrow, began), :clear_history(pay_arrow)]
  }
}

test "a second payment is mended at the payment before, and not where it's made again" {
  (start, check, code, sent, enter_code) = (1, 2, 3, 4, 7)
  var flow = code_map()
  flow.add_arrow(Arrow { from: code, to: sent, label: "Use a call", completes: [check] })
  taps: List<Tap> = [:open_app, :arrow(5), :arrow(6), :arrow(enter_code), :back, :arrow(8)]
  expect suggest(flow, Finding { fault: :reopened(check), taps })
    == [:unwind(enter_code, start), :clear_history(enter_code)]
}

fn checked(flow: Flow, depth: Size = 12) -> Report {
  Report(finished_search(flow, depth, 120_000), depth)
}

// How many taps each problem takes, and its repairs.
fn advice(flow: Flow) -> List<(Int, List<Repair>)> {
  checked(flow).problems().map(problem => (Int(problem.taps.size), suggest(flow, problem)))
}

test "unwinding to a screen that has left the history isn't offered, at the very depth either" {
  enter_code = 7
  var flow = far_map()
  expect advice(flow) == [(12, [:clear_history(enter_code)])]
  apply(edit flow, :clear_history(enter_code))
  expect checked(flow, 24).is_all_clear()
}

test "the sample's transfer can be unwound only while Home stays in the history" {
  (send_money, enter_code) = (13, 16)
  var flow = Sample.everyday.flow()
  expect advice(flow).size == 3 and checked(flow).problems()[0].taps.last() == Tap.back
  expect advice(flow)[0] == (7, [:unwind(enter_code, home), :clear_history(enter_code)])
  flow.change_arrow(send_money, it => it.move = :replace)
  expect advice(flow)[0] == (7, [:clear_history(enter_code)])
}

test "an arrow that reopens a payment from Home is mended only by starting it anew" {
  (start, check, paying, repeat_last) = (1, 2, 5, 6)
  var flow = repeat_map()
  expect checked(flow).problems().map(problem => problem.taps)
    == [[:open_app, :arrow(4), :arrow(paying), :back, :open_app, :arrow(repeat_last)]]
  expect advice(flow) == [(6, [:renew(repeat_last, check)])]
  apply(edit flow, :unwind(paying, start))
  expect advice(flow) == [(5, [:renew(repeat_last, check)])]

  flow = repeat_map()
  apply(edit flow, :renew(repeat_last, check))
  expect checked(flow).is_all_clear()
}

test "a repair isn't offered for moving the problem past the depth" {
  (start, check, paying, repeat_last) = (1, 2, 5, 6)
  var flow = repeat_map(is_long: true)
  apply(edit flow, :unwind(paying, start))
  expect advice(flow) == [(12, [:renew(repeat_last, check)])]
}

test "a repair is offered if only another arrow could lead back to the problem" {
  (start, check, next) = (1, 3, 6)
  var flow = bill_map()
  flow.change_arrow(5, it => it.renews = [check])
  flow.change_arrow(next, it => it.renews.clear())
  flow.change_arrow(pay_arrow, it => it.set_move(:replace))
  expect advice(flow)
    == [(6, [:unwind(pay_arrow, start), :clear_history(pay_arrow), :renew(next, check)])]
}

test "a sign-out is made to clear the history only if that stops the problem's own last tap" {
  var flow = Flow("Menu")
  menu = flow.add_screen(Screen { name: "Menu" })
  cards = flow.add_screen(Screen { name: "Cards", is_private: true })
  bye = flow.add_screen(Screen { name: "Bye" })
  (my_cards, leave) = (4, 5)
  flow.add_arrow(Arrow { from: menu, to: cards, label: "My cards" })
  flow.add_arrow(Arrow { from: menu, to: bye, label: "Sign out", session: :sign_out })
  flow.set_launch(Launch { screen: menu, is_signed_in: true })
  expect checked(flow).problems().map(problem => problem.taps)
    == [[:open_app, :arrow(leave), :back, :arrow(my_cards)]]
  expect advice(flow) == [(4, [])]

  flow.change_screen(menu, it => it.is_private = true)
  expect advice(flow) == [(3, [:clear_history(leave)])]
  apply(edit flow, :clear_history(leave))
  expect checked(flow).problems().map(problem => problem.taps)
    == [[:open_app, :arrow(leave), :back, :open_app]]
}

test "unwinding to the very confirmation isn't offered" {
  (check, enter_code) = (2, 7)
  var flow = code_map()
  flow.change_arrow(5, it => it.renews.clear())
  flow.change_arrow(6, it => (it.move, it.renews) = (Move.stack, [check]))
  expect advice(flow) == [(6, [:clear_history(enter_code)])]
}

test "an arrow that's tapped twice is tried from the first time, where the change first shows" {
  (start, check, paying) = (1, 2, 5)
  var flow = pay_map()
  flow.remove_arrow(4)
  flow.change_arrow(paying, it => (it.from, it.to) = (start, check))
  expect checked(flow).problems().map(problem => problem.taps)
    == [[:open_app, :arrow(paying), :back, :arrow(paying)]]
  expect advice(flow) == [(4, [])]
}

// Whether the last of `rest` can cause the fault. Before each tap, it tries every run of up to
// `spare` Backs and openings, which is enough to close the app from any stack and open it again.
fn causes_it_somehow(flow: Flow, phone: Phone, rest: [Tap], fault: Fault, spare: Int) -> Bool {
  if phone.after(flow, rest[0]) is some(next) {
    if rest.size == 1 and next.faults(flow).has(fault) { return true }
    if rest.size > 1 and causes_it_somehow(flow, next, rest[1..], fault, next.stack.size + 3) {
      return true
    }
  }

  if rest.size > 1 and rest[0] is :back | :open_app {
    return causes_it_somehow(flow, phone, rest[1..], fault, phone.stack.size + 3)
  }

  spare > 0 and [Tap.back, Tap.open_app].any(tap => {
    phone.after(flow, tap) is some(next) and causes_it_somehow(flow, next, rest, fault, spare - 1)
  })
}

// The ticket's rule, tried by brute force from each tap of the changed arrow.
fn mends(flow: Flow, finding: Finding, repair: Repair) -> Bool {
  var mended = copy flow
  apply(edit mended, repair)
  if replay(mended, finding.taps)?.faults(mended).has(finding.fault) == true { return false }
  (:unwind(id, _) | :clear_history(id)) = repair else return true
  for changed, tap in finding.taps[..finding.taps.size - 1] {
    if tap != :arrow(id) { continue }
    phone = replay(mended, finding.taps[..changed + 1]) else continue
    rest = finding.taps[changed + 1..]
    if causes_it_somehow(mended, phone, rest, finding.fault, phone.stack.size + 3) { return false }
  }

  true
}

test "on random maps, just the repairs that mend are offered" (seed: u32) {
  flow = random_flow(seed)
  for finding in checked(flow, 7).findings {
    expect suggest(flow, finding)
      == candidates(flow, finding).filter(repair => mends(flow, finding, repair))
  }
}
