// What every tap does, on every map, said without looking at how phone.stet does it.
import ./flow { Arrow, Flow, Id, Move, Notification, Opening }
import ./phone { Entry, Phone, Tap }

pub proof fn the_app_begins_closed(flow: Flow) {
  claim Phone(flow).stack.is_empty() and Phone(flow).completed.is_empty()
  claim Phone(flow).is_signed_in == flow.launch.is_signed_in
}

pub proof fn back_removes_exactly_the_top_entry(flow: Flow, before: Phone) {
  claim (before.after(flow, :back) is none) == before.stack.is_empty()
  claim if before.after(flow, :back) is some(now) {
    now.stack == before.stack[..before.stack.size - 1]
      and now.is_signed_in == before.is_signed_in
      and now.completed == before.completed
  }
}

pub proof fn the_top_screens_arrows_can_be_tapped(flow: Flow, before: Phone, id: Id) {
  require flow.arrows.has(id) and flow.arrows[id].from_any_screen is none
  claim (before.after(flow, :arrow(id)) is not none)
    == (before.top_screen() == flow.arrows[id].from)
}

pub proof fn an_arrow_from_any_screen_needs_just_a_session(flow: Flow, before: Phone, id: Id) {
  require flow.arrows.has(id) and flow.arrows[id].from_any_screen is not none
  claim (before.after(flow, :arrow(id)) is not none)
    == (before.stack.size > 0 and before.is_signed_in)
}

// `drawn` is a map in which it's an ordinary arrow, drawn from the screen that's on top. So drawing
// it once loses nothing that drawing it there would show, and its own From screen has no say.
pub proof fn it_does_what_one_drawn_there_would(
  flow: Flow,
  drawn: Flow,
  before: Phone,
  id: Id,
  top: Id,
) {
  require flow.arrows.has(id) and flow.arrows[id].from_any_screen is not none
  require before.is_signed_in and before.top_screen() == top
  require drawn.arrows.get(id) == Arrow { ..flow.arrows[id], from: top, from_any_screen: none }
  claim before.after(flow, :arrow(id)) == before.after(drawn, :arrow(id))
}

pub proof fn an_arrow_does_what_it_says(flow: Flow, before: Phone, id: Id, now: Phone) {
  require flow.arrows.has(id) and before.after(flow, :arrow(id)) == now

  spec arrow = flow.arrows[id]
  claim before.top_screen() == arrow.from or arrow.from_any_screen is not none
  claim now.top_screen() == arrow.to
  claim if not finds_an_entry(before, arrow) { lands(before, now, arrow.to, arrow.move) }

  claim if arrow.session != :keep { now.is_signed_in == (arrow.session == :sign_in) }
  claim every done in arrow.completes { now.completed.has(done) }
  claim every i in 0..now.stack.size - 1 {
    if arrow.completes.has(now.stack[i].screen) { now.stack[i].is_spent }
  }
}

// Whether it's a Return or an Unwind that names this screen as the one to go back to.
spec fn goes_back_to(arrow: Arrow, screen: Id) -> Bool {
  (arrow.move == :return_to and arrow.to == screen)
    or (arrow.move == :unwind and arrow.unwinds_to == screen)
}

spec fn finds_an_entry(before: Phone, arrow: Arrow) -> Bool {
  any entry in before.stack { goes_back_to(arrow, entry.screen) }
}

// Whether the tap shows an entry that was already in the stack, as Back does and a Return can.
pub spec fn uncovers(flow: Flow, before: Phone, tap: Tap) -> Bool {
  tap == :back
    or (tap is :arrow(id)
      and flow.arrows.get(id) is some(arrow)
      and arrow.move == :return_to
      and finds_an_entry(before, arrow))
}

pub proof fn only_entries_above_the_nearest_are_removed(
  flow: Flow,
  before: Phone,
  id: Id,
  now: Phone,
  nearest: Int,
) {
  require flow.arrows.has(id) and before.after(flow, :arrow(id)) == now

  spec arrow = flow.arrows[id]

  require 0 <= nearest < before.stack.size and goes_back_to(arrow, before.stack[nearest].screen)
  require every above in before.stack[nearest + 1..] { not goes_back_to(arrow, above.screen) }

  claim every i in 0..=nearest {
    was = before.stack[i]
    is_completed = before.completed.has(was.screen) or arrow.completes.has(was.screen)
    now.stack.get(i) == Entry { ..was, is_spent: was.is_spent or is_completed }
  }

  claim if arrow.move == :return_to {
    now.stack.size == nearest + 1
  } else {
    now.stack.size == nearest + 2 and not now.stack[nearest + 1].is_dialog
  }
}

// `plain` is a map in which the same arrow is a Replace or a Stack.
pub proof fn with_no_entry_they_replace_and_stack(flow: Flow, plain: Flow, before: Phone, id: Id) {
  require flow.arrows.has(id) and flow.arrows[id].move is :return_to | :unwind

  spec arrow = flow.arrows[id]
  spec move = if arrow.move == :return_to { Move.replace } else { Move.stack }

  require plain.arrows.get(id) == Arrow { ..arrow, move, unwinds_to: none }
  require not finds_an_entry(before, arrow)

  claim before.after(flow, :arrow(id)) == before.after(plain, :arrow(id))
}

pub proof fn a_screen_is_missing_just_when_it_has_no_entry(
  flow: Flow,
  before: Phone,
  tap: Tap,
  screen: Id,
) {
  claim (before.missing_screen(flow, tap) == screen)
    == (tap is :arrow(id)
      and flow.arrows.get(id) is some(arrow)
      and goes_back_to(arrow, screen)
      and not finds_an_entry(before, arrow))
}

// The screen that the app's icon opens, if the map gives it one.
spec fn front_door(flow: Flow, is_signed_in: Bool) -> Id? {
  match (is_signed_in, flow.launch.signed_in_screen) {
    (true, some(screen)) => screen
    else => flow.launch.screen
  }
}

// Whether `screen` has been put on top in the way that `move` says, with no entry to go back to.
spec fn lands(before: Phone, now: Phone, screen: Id?, move: Move) -> Bool {
  height = match move {
    :stack | :dialog | :unwind => before.stack.size + 1
    :replace | :return_to => max(before.stack.size, 1)
    :clear => 1
  }

  now.stack.size == height
    and now.stack[height - 1].screen == screen
    and now.stack[height - 1].is_dialog == (move == :dialog)
}

pub proof fn a_closed_app_opens_at_its_first_screen(flow: Flow, before: Phone) {
  spec first = front_door(flow, before.is_signed_in)
  claim (before.after(flow, :open_app) is not none)
    == (before.stack.is_empty() and first is not none)
  claim if before.after(flow, :open_app) is some(now) { lands(before, now, first, :clear) }
}

pub proof fn only_a_marked_screen_has_a_notification(flow: Flow, before: Phone, id: Id) {
  require before.after(flow, :notification(id)) is not none
  claim flow.screens.has(id) and flow.screens[id].notification is not none
}

pub proof fn a_notification_makes_the_move_of_the_same_name(opening: Opening) {
  claim opening.as_move.name == opening.name
}

// The stack has no say in whether it can be tapped, so that holds with the app open or closed.
pub proof fn a_notification_can_be_tapped_until_withdrawn(
  flow: Flow,
  before: Phone,
  id: Id,
  notification: Notification,
) {
  require flow.screens.has(id) and flow.screens[id].notification == notification

  spec first = front_door(flow, before.is_signed_in)
  spec is_withdrawn = notification.is_withdrawn_when_done and before.completed.has(id)
  spec is_diverted = notification.needs_sign_in and not before.is_signed_in
  claim (before.after(flow, :notification(id)) is none)
    == (is_withdrawn or (is_diverted and first is none))
  claim if before.after(flow, :notification(id)) is some(now) {
    if is_diverted {
      lands(before, now, first, :clear)
    } else {
      lands(before, now, id, notification.move.as_move)
    }
  }
}

// So no tap can hide a finished payment that's still in the history.
pub proof fn entries_below_the_top_stay_as_they_were(
  flow: Flow,
  before: Phone,
  tap: Tap,
  now: Phone,
) {
  require before.after(flow, tap) == now
  claim now.stack.size <= before.stack.size + 1
  claim every i in 0..now.stack.size - 1 {
    now.stack[i].screen == before.stack[i].screen
      and now.stack[i].is_dialog == before.stack[i].is_dialog
      and (now.stack[i].is_spent or not before.stack[i].is_spent)
  }
}

pub proof fn only_a_marked_arrow_changes_the_session(
  flow: Flow,
  before: Phone,
  tap: Tap,
  now: Phone,
) {
  require before.after(flow, tap) == now and now.is_signed_in != before.is_signed_in
  claim tap is :arrow(id) and flow.arrows.get(id) is some(arrow) and arrow.session != :keep
}

pub proof fn only_an_arrow_completes_or_renews(flow: Flow, before: Phone, tap: Tap, now: Phone) {
  require before.after(flow, tap) == now and tap is not :arrow(_)
  claim now.completed == before.completed
}

// Whatever the tap, it stays completed, and going forward to it again is a fault.
pub proof fn a_confirmation_stays_completed_until_renewed(
  flow: Flow,
  before: Phone,
  tap: Tap,
  now: Phone,
  screen: Id,
) {
  require before.after(flow, tap) == now and before.completed.has(screen)
  require not (tap is :arrow(id)
    and flow.arrows.get(id) is some(arrow)
    and arrow.renews.has(screen))
  claim now.completed.has(screen)
  claim if tap != :back {
    every i in 0..now.stack.size - 1 { now.stack[i].screen != screen or now.stack[i].is_spent }
  }

  claim if tap != :back and now.top_screen() == screen and flow.is_one_time(screen) {
    now.faults(flow).has(:reused(screen))
  }
}
