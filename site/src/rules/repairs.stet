// Suggests single edits that mend a finding. Each is tried on a copy of the map, and is offered
// only if the fault doesn't recur there. How it's tried depends on what it changes.
//
// - Unwinding or clearing the history changes how many Backs it takes to get anywhere, so the
//   reported taps could miss a fault that has only moved. They're tried with every *detour*: any
//   Backs and openings of the app added or left out, once the changed arrow has been tapped.
// - Any other repair is tried with just the reported taps.
//
// Either way, a different route may still lead to the same screen. The next search will show that.
import ./detours { places, without_detours }
import ./faults { Alarm }
import ./findings { Finding }
import ./flow { Flow, Id }
import ./phone { Tap, replay }

pub type Repair =
  | unwind(arrow: Id, screen: Id)
  | clear_history(arrow: Id)
  | renew(arrow: Id, screen: Id)
  | need_sign_in(screen: Id)
  | withdraw(screen: Id)

pub fn suggest(flow: Flow, finding: Finding) -> List<Repair> {
  candidates(flow, finding).filter(repair => not recurs_after(repair, flow, finding))
}

fn recurs_after(repair: Repair, flow: Flow, finding: Finding) -> Bool {
  mended = repaired(flow, repair)
  match repair {
    :unwind(arrow, _) | :clear_history(arrow) => recurs_by_detours(mended, finding, arrow)
    :renew(_, _) | :need_sign_in(_) | :withdraw(_) => recurs_by_the_same_taps(mended, finding)
  }
}

fn recurs_by_the_same_taps(flow: Flow, finding: Finding) -> Bool {
  replay(flow, finding.taps) is some(end) and end.faults(flow).has(finding.fault())
}

// Whether the last tap can still cause the fault, with any detours after the changed arrow.
//
// If that arrow is tapped more than once, the detours begin after its first tap, though
// `turning_point` picked it for its last. A repair changes the arrow for all of its taps, so the
// history is different from the first of them on. Take "Open the app, Pay, Back, Pay": if Pay
// cleared the history, that Back would close the app, and one more opening would pay twice.
pub fn recurs_by_detours(flow: Flow, finding: Finding, changed: Id) -> Bool {
  last = finding.taps.last() else return false
  lead_up = finding.taps[..finding.taps.size - 1]
  detours_from = if lead_up.find(:arrow(changed)) is some(first) { first + 1 } else { lead_up.size }
  start = replay(flow, lead_up[..detours_from]) else return false
  needed = without_detours(lead_up[detours_from..])
  places(flow, start, needed).any(place => {
    place.made == needed.size
      and place.phone.after(flow, last) is some(end)
      and end.faults(flow).has(finding.fault())
  })
}

pub fn repaired(flow: Flow, repair: Repair) -> Flow {
  var mended = copy flow
  apply(edit mended, repair)
  mended
}

pub fn apply(edit flow: Flow, repair: Repair) {
  match repair {
    :unwind(id, screen) => flow.change_arrow(id, it => {
      it.move = :unwind
      it.unwinds_to = screen
    })
    :clear_history(id) => flow.change_arrow(id, it => it.set_move(:clear))
    :renew(id, screen) => flow.change_arrow(id, it => it.renews.push(screen))
    :need_sign_in(id) => flow.change_notification(id, it => it.needs_sign_in = true)
    :withdraw(id) => flow.change_notification(id, it => it.is_withdrawn_when_done = true)
  }
}

// The edits that are worth trying, in the order that they're offered.
fn candidates(flow: Flow, finding: Finding) -> List<Repair> {
  var repairs = List<Repair>()
  if turning_point(flow, finding.alarm, finding.taps) is some(turn)
      and finding.taps[turn] is :arrow(id) {
    if finding.fault() is :reused(screen)
        and beginning(flow, screen, finding.taps[..turn]) is some(start) {
      repairs.push(:unwind(id, start))
    }

    repairs.push(:clear_history(id))
  }

  match (finding.taps.last(), finding.fault()) {
    (some(:notification(screen)), :exposed(_)) => repairs.push(:need_sign_in(screen))
    (some(:notification(screen)), :reused(_)) => repairs.push(:withdraw(screen))
    (some(:arrow(id)), :reused(screen)) if not completes(flow, id, screen) =>
      repairs.push(:renew(id, screen))
    else => {}
  }

  repairs
}

// Which of the taps put the screen out of bounds, by signing out or by completing it. Its arrow is
// the one to change. Of several it's the last, since a sign-in or a new payment may have undone the
// earlier ones. A tap that pays twice completes it too, but there it's the payment before that
// counts.
fn turning_point(flow: Flow, alarm: Alarm, taps: [Tap]) -> Size? {
  count = if alarm is :paid_twice(_) { taps.size - 1 } else { taps.size }
  taps[..count].find_last_where(
    tap => tap is :arrow(id) and match alarm {
      :exposed(_) => flow.arrows.get(id)?.session == :sign_out
      :reopened(screen) | :paid_twice(screen) => completes(flow, id, screen)
    }
  )
}

// Where the payment began: the screen that was on top for the last of the taps to start it anew.
fn beginning(flow: Flow, screen: Id, taps: [Tap]) -> Id? {
  renewal = try taps.find_last_where(tap => {
    tap is :arrow(id) and flow.arrows.get(id)?.renews.has(screen) == true
  })

  replay(flow, taps[..renewal])?.top_screen()
}

fn completes(flow: Flow, arrow: Id, screen: Id) -> Bool {
  flow.arrows.get(arrow)?.completes.has(screen) else false
}
