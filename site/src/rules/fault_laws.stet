// What each fault means in terms of the taps that were made, with no mention of the marks that the
// phone keeps. The taps are numbered from 0.
import ./flow { Flow, Id }
import ./phone { Phone, Tap, outcome, raises, reproduces }
import ./phone_laws { uncovers }

// A private screen is at fault just when the latest tap to change the session signed out, or none
// has changed it and the customer began signed out.
pub proof fn exposed_means_shown_after_signing_out(
  flow: Flow,
  taps: [Tap],
  now: Phone,
  screen: Id,
) {
  require outcome(flow, taps) == now
  claim reproduces(flow, taps, :exposed(screen))
    == (now.top_screen() == screen and flow.is_private(screen) and not ends_signed_in(flow, taps))

  the_session_follows_the_taps(flow, taps)
}

// A confirmation is reopened just when it's showing, some tap completed it, and it wasn't started
// anew between that tap and the opening of this entry. The last tap counts as completing it only if
// it shows an old entry. It's at fault just when it's reopened or paid twice, and a tap that does
// both raises the alarm for reopening it.
pub proof fn reused_means_reopened_or_paid_twice(flow: Flow, taps: [Tap], now: Phone, screen: Id) {
  require outcome(flow, taps) == now

  spec opened = opening_tap(flow, taps, now.stack.size - 1)
  spec counted = if ends_on_an_old_entry(flow, taps) { taps.size } else { taps.size - 1 }
  spec is_reopened = now.top_screen() == screen
    and flow.is_one_time(screen)
    and was_completed(flow, taps, screen, counted, opened)
  claim reproduces(flow, taps, :reused(screen)) == (is_reopened or pays_twice(flow, taps, screen))
  claim raises(flow, taps, :reopened(screen)) == is_reopened
  claim raises(flow, taps, :paid_twice(screen))
    == (pays_twice(flow, taps, screen) and now.top_screen() != screen)

  paying_twice_follows_the_taps(flow, taps, now, screen)
  the_marks_follow_the_taps(flow, taps, taps.size, now, now.stack.size - 1)
}

// A first payment never raises a false alarm.
pub proof fn a_fresh_confirmation_is_never_reported(flow: Flow, taps: [Tap], screen: Id) {
  require every i in 0..taps.size - 1 { not completes(flow, taps[i], screen) }
  require not (ends_on_an_old_entry(flow, taps) and completes(flow, taps[taps.size - 1], screen))
  claim not reproduces(flow, taps, :reused(screen))

  now = outcome(flow, taps) else return
  reused_means_reopened_or_paid_twice(flow, taps, now, screen)
}

// Nor does going forward to a new payment, from the tap that starts it until it's completed.
pub proof fn a_renewed_confirmation_may_be_opened(
  flow: Flow,
  taps: [Tap],
  screen: Id,
  renewal: Int,
) {
  require 0 <= renewal < taps.size and renews(flow, taps[renewal], screen)
  require every i in renewal + 1..taps.size - 1 { not completes(flow, taps[i], screen) }
  require not ends_on_an_old_entry(flow, taps)
  claim not reproduces(flow, taps, :reused(screen))

  now = outcome(flow, taps) else return
  reused_means_reopened_or_paid_twice(flow, taps, now, screen)
}

// However the customer comes to it again, a finished payment's confirmation is never missed.
pub proof fn a_finished_payment_is_always_reported(
  flow: Flow,
  taps: [Tap],
  now: Phone,
  screen: Id,
  done: Int,
) {
  require 0 <= done < taps.size - 1 and completes(flow, taps[done], screen)
  require every i in done + 1..taps.size { not renews(flow, taps[i], screen) }
  require outcome(flow, taps) == now and now.top_screen() == screen
  claim reproduces(flow, taps, :reused(screen))

  reused_means_reopened_or_paid_twice(flow, taps, now, screen)
}

// Whether the customer can make these taps, of which the last completes a confirmation that an
// earlier one completed, and none between them starts it anew.
pub spec fn pays_twice(flow: Flow, taps: [Tap], screen: Id) -> Bool {
  outcome(flow, taps) is not none
    and taps.last() is some(last)
    and completes(flow, last, screen)
    and was_completed(flow, taps, screen, taps.size - 1, taps.size - 2)
}

// Nor is paying twice, wherever it's tapped and wherever it leads.
pub proof fn paying_twice_is_always_reported(flow: Flow, taps: [Tap], screen: Id) {
  require pays_twice(flow, taps, screen)
  claim reproduces(flow, taps, :reused(screen))

  now = outcome(flow, taps) else return
  paying_twice_follows_the_taps(flow, taps, now, screen)
}

spec fn completes(flow: Flow, tap: Tap, screen: Id) -> Bool {
  tap is :arrow(id) and flow.arrows.get(id) is some(arrow) and arrow.completes.has(screen)
}

spec fn renews(flow: Flow, tap: Tap, screen: Id) -> Bool {
  tap is :arrow(id) and flow.arrows.get(id) is some(arrow) and arrow.renews.has(screen)
}

spec fn ends_on_an_old_entry(flow: Flow, taps: [Tap]) -> Bool {
  taps.last() is some(last)
    and outcome(flow, taps[..taps.size - 1]) is some(before)
    and uncovers(flow, before, last)
}

spec fn ends_signed_in(flow: Flow, taps: [Tap]) -> Bool {
  last = taps.last() else return flow.launch.is_signed_in
  if last is :arrow(id) and flow.arrows.get(id) is some(arrow) and arrow.session != :keep {
    return arrow.session == :sign_in
  }

  ends_signed_in(flow, taps[..taps.size - 1])
}

// Whether one of the first `count` taps completed it, and no later one up to `opened` renewed it.
spec fn was_completed(flow: Flow, taps: [Tap], screen: Id, count: Int, opened: Int) -> Bool {
  any done in 0..min(count, taps.size) {
    completes(flow, taps[done], screen) and every later in done + 1..min(opened + 1, taps.size) {
      not renews(flow, taps[later], screen)
    }
  }
}

// The tap that opened the entry at this level of the stack: the latest to leave a new entry on top
// at that level. It's -1 if there's none.
spec fn opening_tap(flow: Flow, taps: [Tap], level: Int) -> Int {
  claim -1 <= result < taps.size

  if taps.is_empty() { return -1 }
  if not ends_on_an_old_entry(flow, taps)
      and outcome(flow, taps) is some(now)
      and now.stack.size == level + 1 {
    return taps.size - 1
  }

  opening_tap(flow, taps[..taps.size - 1], level)
}

proof fn the_session_follows_the_taps(flow: Flow, taps: [Tap]) {
  claim if outcome(flow, taps) is some(now) { now.is_signed_in == ends_signed_in(flow, taps) }

  if taps.size > 0 { the_session_follows_the_taps(flow, taps[..taps.size - 1]) }
}

proof fn completion_follows_the_taps(flow: Flow, taps: [Tap], count: Int, now: Phone, screen: Id) {
  require 0 <= count <= taps.size and outcome(flow, taps[..count]) == now
  claim now.completed.has(screen) == was_completed(flow, taps, screen, count, count - 1)

  if count == 0 { return }
  before = outcome(flow, taps[..count - 1]) else return
  completion_follows_the_taps(flow, taps, count - 1, before, screen)
  one_tap_on_completion(flow, before, taps[count - 1], now, screen)
}

proof fn paying_twice_follows_the_taps(flow: Flow, taps: [Tap], now: Phone, screen: Id) {
  require outcome(flow, taps) == now
  claim now.paid_twice.has(screen) == pays_twice(flow, taps, screen)

  if taps.is_empty() { return }
  before = outcome(flow, taps[..taps.size - 1]) else return
  completion_follows_the_taps(flow, taps, taps.size - 1, before, screen)
}

// The tap that opens an entry doesn't count against it until another has been made.
proof fn the_marks_follow_the_taps(flow: Flow, taps: [Tap], count: Int, now: Phone, level: Int) {
  require 0 <= count <= taps.size and outcome(flow, taps[..count]) == now

  spec opened = opening_tap(flow, taps[..count], level)
  spec counted = if opened == count - 1 { count - 1 } else { count }
  claim if 0 <= level < now.stack.size {
    now.stack[level].is_spent == was_completed(flow, taps, now.stack[level].screen, counted, opened)
  }

  if count == 0 or not (0 <= level < now.stack.size) { return }
  before = outcome(flow, taps[..count - 1]) else return
  the_marks_follow_the_taps(flow, taps, count - 1, before, level)
  completion_follows_the_taps(flow, taps, count - 1, before, now.stack[level].screen)
  one_tap_on_a_mark(flow, before, taps[count - 1], now, level)
}

proof fn one_tap_on_completion(flow: Flow, before: Phone, tap: Tap, now: Phone, screen: Id) {
  require before.after(flow, tap) == now
  claim now.completed.has(screen)
    == (completes(flow, tap, screen)
      or (before.completed.has(screen) and not renews(flow, tap, screen)))
}

proof fn one_tap_on_a_mark(flow: Flow, before: Phone, tap: Tap, now: Phone, level: Int) {
  require before.after(flow, tap) == now and 0 <= level < now.stack.size

  spec entry = now.stack[level]
  spec stood_completed = before.completed.has(entry.screen)
  claim if tap == :back {
    now.stack.size == before.stack.size - 1 and entry == before.stack[level]
  } else if level == now.stack.size - 1 and not uncovers(flow, before, tap) {
    entry.is_spent == (stood_completed and not renews(flow, tap, entry.screen))
  } else {
    level < before.stack.size
      and entry.screen == before.stack[level].screen
      and entry.is_spent
        == (before.stack[level].is_spent or stood_completed or completes(flow, tap, entry.screen))
  }
}
