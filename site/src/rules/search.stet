// Explores every sequence of taps, one more tap at a time. Of the sequences that leave the phone
// looking alike, as far as the remaining taps could tell, only the first is carried on.
import ./faults { Fault }
import ./flow { Flow, Id }
import ./phone { Phone, Tap, outcome }
import ./reach { Reach, is_sound, reach_of }
import ./sight { look_alike, trimmed }
import ./sight_laws {
  a_stack_in_full_sight_is_known, a_tap_keeps_them_alike, agreement_carries_over, less_sight_agrees,
  two_that_agree_with_a_third_agree,
}

pub data Visit { phone: Phone, taps: List<Tap> }

// Each visit is filed under its phone, trimmed to the entries that are still within reach.
type Visits = Map<Phone, Visit>

// `depth` is how many taps have been explored, and `horizon` is the most that will be.
pub type Search {
  pub readonly flow: Flow,
  reach: Reach,
  pub readonly horizon: Size,
  pub readonly depth: Size,
  pub readonly visits: Visits,
}
  claim is_sound(@reach, @flow)
  claim @depth <= @horizon and are_genuine(@flow, @reach, @horizon, @visits, @depth)
  claim covers(@reach, @horizon, @visits, Phone(@flow), 0)
  claim every _, visit in @visits {
    visit.taps.size == @depth or is_expanded(@flow, @reach, @horizon, @visits, visit)
  }

// Each visit's taps lead to its phone, and there are at most `most` of them.
spec fn are_genuine(flow: Flow, reach: Reach, horizon: Int, visits: Visits, most: Int) -> Bool {
  every filed, visit in visits {
    visit.taps.size <= most
      and outcome(flow, visit.taps) == visit.phone
      and look_alike(reach, filed, visit.phone, horizon - visit.taps.size + 1)
  }
}

// Some visit can stand in for this phone, when that's reached in `count` taps.
spec fn covers(reach: Reach, horizon: Int, visits: Visits, phone: Phone, count: Int) -> Bool {
  any _, visit in visits {
    visit.taps.size <= count and look_alike(reach, visit.phone, phone, horizon - count + 1)
  }
}

spec fn is_expanded(flow: Flow, reach: Reach, horizon: Int, visits: Visits, visit: Visit) -> Bool {
  every tap: Tap {
    if visit.phone.allows(flow, tap) {
      visit.phone.after(flow, tap) is some(next)
        and covers(reach, horizon, visits, next, visit.taps.size + 1)
    }
  }
}

// No earlier visit has changed, and each one that was added has `count` taps.
spec fn extends(visits: Visits, earlier: Visits, count: Int) -> Bool {
  (every filed, visit in earlier { visits.get(filed) == visit })
    and (every filed, visit in visits { earlier.has(filed) or visit.taps.size == count })
}

pub fn Search.new(flow: Flow, horizon: Size) -> Search {
  claim identical(result.flow, flow) and result.horizon == horizon and result.depth == 0

  var visits = Visits()
  visits[Phone(flow)] = Visit { phone: Phone(flow), taps: [] }
  reach = reach_of(flow, horizon)
  Search { flow: copy flow, reach, horizon, depth: 0, visits }
}

pub fn Search.deepen(edit self) {
  require @depth < @horizon
  claim identical(@flow, old @flow) and @horizon == old @horizon and @depth == old @depth + 1

  frontier = @frontier()
  for done, visit in frontier {
    invariant are_genuine(@flow, @reach, @horizon, @visits, @depth + 1)
    invariant extends(@visits, old @visits, @depth + 1)
    invariant every i in 0..done { is_expanded(@flow, @reach, @horizon, @visits, frontier[i]) }

    expand(@flow, @reach, @horizon, edit @visits, visit)
  }

  @depth += 1
}

fn Search.frontier(self) -> List<Visit> {
  claim every _, visit in @visits { visit.taps.size != @depth or result.has(visit) }
  claim every visit in result {
    visit.taps.size == @depth and outcome(@flow, visit.taps) == visit.phone
  }

  @visits.values().filter(visit => visit.taps.size == @depth)
}

// How many taps `deepen` would try.
pub fn Search.work_ahead(self) -> Int {
  @frontier().sum(visit => Int(visit.phone.taps(@flow).size))
}

fn expand(flow: Flow, reach: Reach, horizon: Size, edit visits: Visits, visit: Visit) {
  spec count = visit.taps.size + 1
  proved require count <= horizon and outcome(flow, visit.taps) == visit.phone
  proved require are_genuine(flow, reach, horizon, visits, count)
  claim are_genuine(flow, reach, horizon, visits, count) and extends(visits, old visits, count)
  claim is_expanded(flow, reach, horizon, visits, visit)

  taps = visit.phone.taps(flow)
  for done, tap in taps {
    invariant are_genuine(flow, reach, horizon, visits, count)
      and extends(visits, old visits, count)
    invariant every i in 0..done {
      visit.phone.after(flow, taps[i]) is some(next) and covers(reach, horizon, visits, next, count)
    }

    next = visit.phone.after(flow, tap) else panic("the phone allows this tap")
    spec reached = next
    filed = trimmed(reach, next, horizon - visit.taps.size)
    if not visits.has(filed) {
      visits[filed] = Visit { phone: next, taps: visit.taps + [tap] }
    }

    prove look_alike(reach, visits[filed].phone, reached, horizon - count + 1) by {
      first = visits[filed]
      sight = horizon - count + 1
      less_sight_agrees(reach, filed.stack, first.phone.stack, horizon - first.taps.size + 1, sight)
      two_that_agree_with_a_third_agree(reach, filed.stack, first.phone.stack, reached.stack, sight)
    }
  }
}

// Whether the last tap led nowhere new, and no stack was deep enough to be trimmed.
pub fn Search.is_exhausted(self) -> Bool {
  @visits.all(
    (_, visit) => visit.taps.size < @depth and visit.phone.stack.size <= @horizon - @depth
  )
}

// Whether the customer can make these taps, and the last of them causes this fault.
pub spec fn reproduces(flow: Flow, taps: [Tap], fault: Fault) -> Bool {
  outcome(flow, taps) is some(phone) and phone.faults(flow).has(fault)
}

// Each fault within the depth, with a shortest sequence of taps that reproduces it.
pub fn Search.faults(self) -> Map<Fault, List<Tap>> {
  claim every fault, taps in result { taps.size <= @depth and reproduces(@flow, taps, fault) }
  claim every _, visit in @visits {
    every fault in visit.phone.faults(@flow) {
      result.get(fault) is some(taps) and taps.size <= visit.taps.size
    }
  }

  var found = Map<Fault, List<Tap>>()
  for _, visit in @visits {
    for fault in visit.phone.faults(@flow) {
      is_beaten = found.get(fault) is some(best) and best.size <= visit.taps.size
      if not is_beaten { found[fault] = visit.taps }
    }
  }

  found
}

// Whether the customer can make these taps, and is then looking at this screen.
pub spec fn reaches(flow: Flow, taps: [Tap], screen: Id) -> Bool {
  outcome(flow, taps) is some(phone) and phone.top_screen() == screen
}

// Each screen within the depth, with a shortest sequence of taps that reaches it.
pub fn Search.routes(self) -> Map<Id, List<Tap>> {
  claim every screen, taps in result { taps.size <= @depth and reaches(@flow, taps, screen) }

  var found = Map<Id, List<Tap>>()
  for _, visit in @visits {
    screen = visit.phone.top_screen() else continue
    is_beaten = found.get(screen) is some(best) and best.size <= visit.taps.size
    if not is_beaten { found[screen] = visit.taps }
  }

  found
}

// Whether the customer can make these taps, and then has the app open and is signed in.
pub spec fn reaches_a_session(flow: Flow, taps: [Tap]) -> Bool {
  outcome(flow, taps) is some(phone) and phone.is_signed_in and not phone.stack.is_empty()
}

// A shortest sequence of taps after which an arrow from any screen can be tapped.
pub fn Search.route_to_a_session(self) -> List<Tap>? {
  claim if result is some(taps) { taps.size <= @depth and reaches_a_session(@flow, taps) }

  var found: List<Tap>? = none
  for _, visit in @visits {
    if not visit.phone.is_signed_in or visit.phone.stack.is_empty() { continue }
    is_beaten = found is some(best) and best.size <= visit.taps.size
    if not is_beaten { found = visit.taps }
  }

  found
}

// Whatever taps reproduce a fault within the depth, it's reported, in as few taps or fewer.
pub proof fn every_fault_is_reported_at_its_shortest(search: Search, taps: [Tap], fault: Fault) {
  require taps.size <= search.depth and reproduces(search.flow, taps, fault)
  claim search.faults().get(fault) is some(reported) and reported.size <= taps.size

  every_phone_is_covered(search, taps)
}

proof fn every_phone_is_covered(search: Search, taps: [Tap]) {
  require taps.size <= search.depth
  claim if outcome(search.flow, taps) is some(phone) {
    covers(search.reach, search.horizon, search.visits, phone, taps.size)
  }

  last = taps.last() else return
  before = outcome(search.flow, taps[..taps.size - 1]) else return
  every_phone_is_covered(search, taps[..taps.size - 1])
  now = before.after(search.flow, last) else return
  prove every filed, visit in search.visits {
    if visit.taps.size < taps.size
        and look_alike(search.reach, visit.phone, before, search.horizon - taps.size + 2) {
      covers(search.reach, search.horizon, search.visits, now, taps.size)
    }
  } by {
    a_stand_in_covers_the_next_tap(search, filed, before, last, now, taps.size)
  }
}

proof fn a_stand_in_covers_the_next_tap(
  search: Search,
  filed: Phone,
  before: Phone,
  tap: Tap,
  now: Phone,
  count: Int,
) {
  require search.visits.has(filed) and search.visits[filed].taps.size < count <= search.depth
  require look_alike(search.reach, search.visits[filed].phone, before, search.horizon - count + 2)
  require before.after(search.flow, tap) == now
  claim covers(search.reach, search.horizon, search.visits, now, count)

  visit = search.visits[filed]
  (reach, sight) = (search.reach, search.horizon - count + 1)
  a_tap_keeps_them_alike(search.flow, reach, visit.phone, before, sight + 1, tap)
  next = visit.phone.after(search.flow, tap) else return
  seen = search.horizon - visit.taps.size
  prove every _, other in search.visits {
    if look_alike(reach, other.phone, next, seen) { look_alike(reach, other.phone, now, sight) }
  } by {
    less_sight_agrees(reach, other.phone.stack, next.stack, seen, sight)
    agreement_carries_over(reach, other.phone.stack, next.stack, now.stack, sight)
  }
}

// Once a search is exhausted, the same holds for sequences of any length.
pub proof fn an_exhausted_search_is_final(search: Search, taps: [Tap], fault: Fault) {
  require search.is_exhausted() and reproduces(search.flow, taps, fault)
  claim search.faults().get(fault) is some(reported) and reported.size <= taps.size

  every_phone_is_visited(search, taps)
}

proof fn every_phone_is_visited(search: Search, taps: [Tap]) {
  require search.is_exhausted()
  claim if outcome(search.flow, taps) is some(phone) {
    any _, visit in search.visits { visit.phone == phone and visit.taps.size <= taps.size }
  }

  if taps.size > 0 { every_phone_is_visited(search, taps[..taps.size - 1]) }
  now = outcome(search.flow, taps) else return
  prove every _, visit in search.visits {
    every count in 0..=search.depth {
      if look_alike(search.reach, visit.phone, now, search.horizon - count + 1) {
        visit.phone == now
      }
    }
  } by {
    a_stack_in_full_sight_is_known(
      search.reach,
      visit.phone.stack,
      now.stack,
      search.horizon - count + 1,
    )
  }
}
