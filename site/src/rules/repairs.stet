// Suggests single edits that stop a finding's taps from reproducing it. Other taps may still reach
// the same screen, which the next search will show.
import ./findings { Finding }
import ./flow { Flow, Id }
import ./phone { replay }

pub type Repair =
  | clear_history(arrow: Id)
  | renew(arrow: Id, screen: Id)
  | need_sign_in(screen: Id)
  | withdraw(screen: Id)

pub fn suggest(flow: Flow, finding: Finding) -> List<Repair> {
  candidates(flow, finding).filter(repair => {
    var repaired = copy flow
    apply(edit repaired, repair)
    not (replay(repaired, finding.taps) is some(end) and end.faults(repaired).has(finding.fault))
  })
}

pub fn apply(edit flow: Flow, repair: Repair) {
  match repair {
    :clear_history(id) => flow.change_arrow(id, it => it.set_move(:clear))
    :renew(id, screen) => flow.change_arrow(id, it => it.renews.push(screen))
    :need_sign_in(id) => flow.change_notification(id, it => it.needs_sign_in = true)
    :withdraw(id) => flow.change_notification(id, it => it.is_withdrawn_when_done = true)
  }
}

fn candidates(flow: Flow, finding: Finding) -> List<Repair> {
  var repairs = List<Repair>()
  if turning_point(flow, finding) is some(id) { repairs.push(:clear_history(id)) }
  match (finding.taps.last(), finding.fault) {
    (some(:notification(screen)), :exposed(_)) => repairs.push(:need_sign_in(screen))
    (some(:notification(screen)), :reopened(_)) => repairs.push(:withdraw(screen))
    (some(:arrow(id)), :reopened(screen)) if not completes(flow, id, screen) =>
      repairs.push(:renew(id, screen))
    else => {}
  }

  repairs
}

// The last arrow that put the screen out of bounds, by signing out or by completing it.
fn turning_point(flow: Flow, finding: Finding) -> Id? {
  arrows = finding.taps.filter_map(tap => if tap is :arrow(id) { some(id) } else { none })
  arrows.last_where(id => match finding.fault {
    :exposed(_) => flow.arrows.get(id)?.session == :sign_out
    :reopened(screen) => completes(flow, id, screen)
  })
}

fn completes(flow: Flow, arrow: Id, screen: Id) -> Bool {
  flow.arrows.get(arrow)?.completes.has(screen) else false
}
