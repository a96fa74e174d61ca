// What every tap does, on every map, said without looking at how phone.stet does it.
import ./flow { Flow, Id }
import ./phone { Phone, Tap }

pub proof fn back_removes_exactly_the_top_entry(flow: Flow, before: Phone) {
  claim (before.after(flow, :back) is none) == before.stack.is_empty()
  claim if before.after(flow, :back) is some(now) {
    now.stack == before.stack[..before.stack.size - 1]
      and now.is_signed_in == before.is_signed_in
      and now.completed == before.completed
  }
}

pub proof fn the_top_screens_arrows_can_be_tapped(flow: Flow, before: Phone, id: Id) {
  require flow.arrows.has(id)
  claim (before.after(flow, :arrow(id)) is not none)
    == (before.top_screen() == flow.arrows[id].from)
}

pub proof fn an_arrow_does_what_it_says(flow: Flow, before: Phone, id: Id, now: Phone) {
  require flow.arrows.has(id) and before.after(flow, :arrow(id)) == now

  spec arrow = flow.arrows[id]
  claim before.top_screen() == arrow.from and now.top_screen() == arrow.to
  claim now.stack.last()?.is_dialog == (arrow.move == :dialog)
  claim now.stack.size == match arrow.move {
    :stack | :dialog => before.stack.size + 1
    :replace => before.stack.size
    :clear => 1
  }

  claim if arrow.session != :keep { now.is_signed_in == (arrow.session == :sign_in) }
  claim every done in arrow.completes { now.completed.has(done) }
  claim every i in 0..now.stack.size - 1 {
    if arrow.completes.has(now.stack[i].screen) { now.stack[i].is_spent }
  }
}

// So no tap can hide a finished payment that's still in the history.
pub proof fn entries_below_the_top_stay_as_they_were(
  flow: Flow,
  before: Phone,
  tap: Tap,
  now: Phone,
) {
  require before.after(flow, tap) == now
  claim now.stack.size <= before.stack.size + 1
  claim every i in 0..now.stack.size - 1 {
    now.stack[i].screen == before.stack[i].screen
      and now.stack[i].is_dialog == before.stack[i].is_dialog
      and (now.stack[i].is_spent or not before.stack[i].is_spent)
  }
}

pub proof fn only_a_marked_arrow_changes_the_session(
  flow: Flow,
  before: Phone,
  tap: Tap,
  now: Phone,
) {
  require before.after(flow, tap) == now and now.is_signed_in != before.is_signed_in
  claim tap is :arrow(id) and flow.arrows.get(id) is some(arrow) and arrow.session != :keep
}

// Whatever the tap, it stays completed, and going forward to it again is a fault.
pub proof fn a_confirmation_stays_completed_until_renewed(
  flow: Flow,
  before: Phone,
  tap: Tap,
  now: Phone,
  screen: Id,
) {
  require before.after(flow, tap) == now and before.completed.has(screen)
  require not (tap is :arrow(id)
    and flow.arrows.get(id) is some(arrow)
    and arrow.renews.has(screen))
  claim now.completed.has(screen)
  claim if tap != :back {
    every i in 0..now.stack.size - 1 { now.stack[i].screen != screen or now.stack[i].is_spent }
  }

  claim if tap != :back and now.top_screen() == screen and flow.is_one_time(screen) {
    now.faults(flow).has(:reopened(screen))
  }
}
