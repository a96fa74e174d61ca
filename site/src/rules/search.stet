// Explores every sequence of taps, one more tap at a time. Of the sequences that leave the phone
// looking alike, as far as the remaining taps could tell, only the first is carried on.
import ./flow { Flow }
import ./phone { Phone, Tap, outcome }
import ./reach { Reach, is_sound, reach_of }
import ./sight { look_alike, trimmed }
import ./sight_laws { less_sight_agrees, two_that_agree_with_a_third_agree }

pub data Visit { phone: Phone, taps: List<Tap> }

// Each visit is filed under its phone, trimmed to the entries that are still within reach.
pub type Visits = Map<Phone, Visit>

// `depth` is how many taps have been explored, and `horizon` is the most that will be.
pub type Search {
  pub readonly flow: Flow,
  pub readonly reach: Reach,
  pub readonly horizon: Size,
  pub readonly depth: Size,
  pub readonly visits: Visits,
}
  claim is_sound(@reach, @flow)
  claim @depth <= @horizon and are_genuine(@flow, @reach, @horizon, @visits, @depth)
  claim covers(@reach, @horizon, @visits, Phone(@flow), 0)
  claim every _, visit in @visits {
    visit.taps.size == @depth or is_expanded(@flow, @reach, @horizon, @visits, visit)
  }

// Each visit's taps lead to its phone, and there are at most `most` of them.
spec fn are_genuine(flow: Flow, reach: Reach, horizon: Int, visits: Visits, most: Int) -> Bool {
  every filed, visit in visits {
    visit.taps.size <= most
      and outcome(flow, visit.taps) == visit.phone
      and look_alike(reach, filed, visit.phone, horizon - visit.taps.size + 1)
  }
}

// Some visit can stand in for this phone, when that's reached in `count` taps.
pub spec fn covers(reach: Reach, horizon: Int, visits: Visits, phone: Phone, count: Int) -> Bool {
  any _, visit in visits {
    visit.taps.size <= count and look_alike(reach, visit.phone, phone, horizon - count + 1)
  }
}

spec fn is_expanded(flow: Flow, reach: Reach, horizon: Int, visits: Visits, visit: Visit) -> Bool {
  every tap: Tap {
    if visit.phone.allows(flow, tap) {
      visit.phone.after(flow, tap) is some(next)
        and covers(reach, horizon, visits, next, visit.taps.size + 1)
    }
  }
}

// No earlier visit has changed, and each one that was added has `count` taps.
spec fn extends(visits: Visits, earlier: Visits, count: Int) -> Bool {
  (every filed, visit in earlier { visits.get(filed) == visit })
    and (every filed, visit in visits { earlier.has(filed) or visit.taps.size == count })
}

pub fn Search.new(flow: Flow, horizon: Size) -> Search {
  claim identical(result.flow, flow) and result.horizon == horizon and result.depth == 0

  var visits = Visits()
  visits[Phone(flow)] = Visit { phone: Phone(flow), taps: [] }
  reach = reach_of(flow, horizon)
  Search { flow: copy flow, reach, horizon, depth: 0, visits }
}

pub fn Search.deepen(edit self) {
  require @depth < @horizon
  claim identical(@flow, old @flow) and @horizon == old @horizon and @depth == old @depth + 1

  frontier = @frontier()
  for done, visit in frontier {
    invariant are_genuine(@flow, @reach, @horizon, @visits, @depth + 1)
    invariant extends(@visits, old @visits, @depth + 1)
    invariant every i in 0..done { is_expanded(@flow, @reach, @horizon, @visits, frontier[i]) }

    expand(@flow, @reach, @horizon, edit @visits, visit)
  }

  @depth += 1
}

fn Search.frontier(self) -> List<Visit> {
  claim every _, visit in @visits { visit.taps.size != @depth or result.has(visit) }
  claim every visit in result {
    visit.taps.size == @depth and outcome(@flow, visit.taps) == visit.phone
  }

  @visits.values().filter(visit => visit.taps.size == @depth)
}

// How many taps `deepen` would try.
pub fn Search.work_ahead(self) -> Int {
  @frontier().sum(visit => Int(visit.phone.taps(@flow).size))
}

fn expand(flow: Flow, reach: Reach, horizon: Size, edit visits: Visits, visit: Visit) {
  spec count = visit.taps.size + 1
  proved require count <= horizon and outcome(flow, visit.taps) == visit.phone
  proved require are_genuine(flow, reach, horizon, visits, count)
  claim are_genuine(flow, reach, horizon, visits, count) and extends(visits, old visits, count)
  claim is_expanded(flow, reach, horizon, visits, visit)

  taps = visit.phone.taps(flow)
  for done, tap in taps {
    invariant are_genuine(flow, reach, horizon, visits, count)
      and extends(visits, old visits, count)
    invariant every i in 0..done {
      visit.phone.after(flow, taps[i]) is some(next) and covers(reach, horizon, visits, next, count)
    }

    next = visit.phone.after(flow, tap) else panic("the phone allows this tap")
    spec reached = next
    filed = trimmed(reach, next, horizon - visit.taps.size)
    if not visits.has(filed) {
      visits[filed] = Visit { phone: next, taps: visit.taps + [tap] }
    }

    prove look_alike(reach, visits[filed].phone, reached, horizon - count + 1) by {
      first = visits[filed]
      sight = horizon - count + 1
      less_sight_agrees(reach, filed.stack, first.phone.stack, horizon - first.taps.size + 1, sight)
      two_that_agree_with_a_third_agree(reach, filed.stack, first.phone.stack, reached.stack, sight)
    }
  }
}

// Whether the last tap led nowhere new, and no stack was deep enough to be trimmed.
pub fn Search.is_exhausted(self) -> Bool {
  @visits.all(
    (_, visit) => visit.taps.size < @depth and visit.phone.stack.size <= @horizon - @depth
  )
}
