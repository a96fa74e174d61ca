import ./checking { checked }
import ./fixtures { bank, idle_map }
import ./flow { Launch, Screen }
import ./naming { arrow_id, screen_id }

test "a report says how far it looked" {
  flow = bank()
  gaps: List<Gap> = [
    :unreached(screen_id(flow, "Confirm")),
    :unreached(screen_id(flow, "Receipt")),
    :back_untried(arrow_id(flow, "Sign out")),
  ]
  expect checked(flow, 2) == Report { coverage: :to_depth, depth: 2, gaps }
  expect checked(bank(paying: :clear, signing_out: :clear), 20).coverage == :every_depth
}

test "a search that grows too large settles for fewer taps, and says so" {
  flow = bank()
  (home, confirm) = (screen_id(flow, "Home"), screen_id(flow, "Confirm"))
  report = checked(flow, 20, max_work: 30)
  expect report.coverage == :too_many_states and 5 <= report.depth < 20
  expect report.problems().map(finding => finding.fault()) == [:reused(confirm), :exposed(home)]
}

test "a search that can't afford its first tap ends, and claims nothing" {
  report = checked(bank(), 20, max_work: 0)
  expect report.coverage == :too_many_states and report.depth == 0
}

test "a mark that can never fire is pointed out" {
  var flow = bank()
  (confirm, receipt) = (screen_id(flow, "Confirm"), screen_id(flow, "Receipt"))
  flow.remove_arrow(arrow_id(flow, "Pay"))
  flow.remove_arrow(arrow_id(flow, "Sign out"))
  flow.set_launch(Launch { ..flow.launch, is_signed_in: true })
  expect checked(flow, 9).gaps == [:never_signs_out, :never_completed(confirm), :unreached(receipt)]
  expect checked(Flow(""), 9).gaps == [:no_first_screen, :nothing_marked]
}

test "forgetting to mark the sign-out doesn't earn the green shield" {
  var flow = bank(paying: :clear, signing_out: :stack)
  flow.change_arrow(arrow_id(flow, "Sign out"), it => it.session = :keep)
  expect not checked(flow, 12).is_all_clear()
  expect checked(flow, 12).gaps == [:never_signs_out]
}

test "a problem stays on the list when the search settles for fewer taps" {
  var search = Search(bank(), 20)
  for _ in 0..5 { search.deepen() }
  expect Report(search, 20).problems().size == 2
  advance(edit search, max_work: 0)
  expect search.horizon < 20 and Report(search, 20).problems().size == 2
}

test "Back is tried after an arrow from any screen two taps after signing in, wherever it's drawn" {
  var flow = idle_map(timing_out: :clear)
  (timeout, drawn_from) = (arrow_id(flow, "Timeout"), screen_id(flow, each("PIN", "Home", "Cards")))
  flow.change_arrow(timeout, it => it.from = drawn_from)
  for depth in 1..=3 { expect checked(flow, depth).gaps.has(:back_untried(timeout)) }
  expect checked(flow, 4).is_all_clear()
}

test "an arrow from any screen is a blind spot if nobody signs in, though every screen is reached" {
  var flow = idle_map()
  (timeout, cards) = (arrow_id(flow, "Timeout"), screen_id(flow, "Cards"))
  flow.change_arrow(arrow_id(flow, "Sign in"), it => it.session = :keep)
  flow.set_screen(screen_id(flow, "Home"), Screen { name: "Home" })
  flow.set_screen(cards, Screen { name: "Cards", is_one_time: true })
  flow.change_arrow(timeout, it => it.completes = [cards])
  expect checked(flow, 12)
    == Report { coverage: :every_depth, depth: 4, gaps: [:back_untried(timeout)] }
}
