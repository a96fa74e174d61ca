// Explores every sequence of taps, one more tap at a time. routes.stet asks it what it found, and
// search_laws.stet proves that it misses nothing.
//
// A stack can grow without end, so there are far too many phones to follow each. But with few taps
// left, most of a stack can't be uncovered in time. Phones that differ only down there look alike,
// and only the first of them is carried on. Five words say how that's decided.
//
// - The *horizon* is the most taps that will be explored.
// - A phone's *sight* is how far down its stack matters. If Back were the only way down, it would
//   be a number of entries: the top one, and one more for each tap that's left before the horizon.
// - A Return or an Unwind can skip many entries to find the screen that it seeks. The *reach* says,
//   for each sought screen and each screen on top, how many taps that takes at least (reach.stet).
// - A *hop* is one way for a screen to come on top, by an arrow or a notification. The reach is
//   worked out once for the map, as the shortest chain of hops that leads to such an arrow.
// - A *lookout* stands at the nearest entry of a sought screen, with the sight that would be left
//   after getting there. A phone is trimmed to what's seen from its top or a lookout (sight.stet).
import ./flow { Flow }
import ./phone { Phone, Tap, outcome }
import ./reach { Reach, is_sound, reach_of }
import ./sight { look_alike, trimmed }
import ./sight_laws { less_sight_agrees, two_that_agree_with_a_third_agree }

pub data Visit { phone: Phone, taps: List<Tap> }

// Each visit is filed under its phone, trimmed to the entries that are still in sight.
pub type Visits = Map<Phone, Visit>

// `depth` is how many taps have been explored, and `horizon` is the most that will be.
pub type Search {
  pub readonly flow: Flow,
  pub readonly reach: Reach,
  pub readonly horizon: Size,
  pub readonly depth: Size,
  pub readonly visits: Visits,
}
  claim is_sound(@reach, @flow)
  claim @depth <= @horizon and are_genuine(@flow, @reach, @horizon, @visits, @depth)
  claim covers(@reach, @horizon, @visits, Phone(@flow), 0)
  claim every _, visit in @visits {
    visit.taps.size == @depth or is_expanded(@flow, @reach, @horizon, @visits, visit)
  }

// After `count` taps there are `horizon - count` left, and each could be a Back that uncovers one
// more entry. The 1 is for the top entry, which shows with no tap at all.
pub fn sight_after(count: Size, horizon: Size) -> Int { horizon - count + 1 }

// Each visit's taps lead to its phone, and there are at most `most` of them.
spec fn are_genuine(flow: Flow, reach: Reach, horizon: Size, visits: Visits, most: Int) -> Bool {
  every filed, visit in visits {
    visit.taps.size <= most
      and outcome(flow, visit.taps) == visit.phone
      and look_alike(reach, filed, visit.phone, sight_after(visit.taps.size, horizon))
  }
}

// Some visit can stand in for this phone, when that's reached in `count` taps.
pub spec fn covers(reach: Reach, horizon: Size, visits: Visits, phone: Phone, count: Size) -> Bool {
  any _, visit in visits {
    visit.taps.size <= count and look_alike(reach, visit.phone, phone, sight_after(count, horizon))
  }
}

spec fn is_expanded(flow: Flow, reach: Reach, horizon: Size, visits: Visits, visit: Visit) -> Bool {
  every tap: Tap {
    if visit.phone.allows(flow, tap) {
      visit.phone.after(flow, tap) is some(next)
        and covers(reach, horizon, visits, next, visit.taps.size + 1)
    }
  }
}

// No earlier visit has changed, and each one that was added has `count` taps.
spec fn extends(visits: Visits, earlier: Visits, count: Size) -> Bool {
  (every filed, visit in earlier { visits.get(filed) == visit })
    and (every filed, visit in visits { earlier.has(filed) or visit.taps.size == count })
}

pub fn Search.new(flow: Flow, horizon: Size) -> Search {
  claim identical(result.flow, flow) and result.horizon == horizon and result.depth == 0

  var visits = Visits()
  visits[Phone(flow)] = Visit { phone: Phone(flow), taps: [] }
  reach = reach_of(flow, horizon)
  Search { flow: copy flow, reach, horizon, depth: 0, visits }
}

pub fn Search.deepen(edit self) {
  require @depth < @horizon
  claim identical(@flow, old @flow) and @horizon == old @horizon and @depth == old @depth + 1

  frontier = @frontier()
  for done, visit in frontier {
    invariant are_genuine(@flow, @reach, @horizon, @visits, @depth + 1)
    invariant extends(@visits, old @visits, @depth + 1)
    invariant every i in 0..done { is_expanded(@flow, @reach, @horizon, @visits, frontier[i]) }

    expand(@flow, @reach, @horizon, edit @visits, visit)
  }

  @depth += 1
}

fn Search.frontier(self) -> List<Visit> {
  claim every _, visit in @visits { visit.taps.size != @depth or result.has(visit) }
  claim every visit in result {
    visit.taps.size == @depth and outcome(@flow, visit.taps) == visit.phone
  }

  @visits.values().filter(visit => visit.taps.size == @depth)
}

// How many taps `deepen` would try.
pub fn Search.work_ahead(self) -> Int {
  @frontier().sum(visit => Int(visit.phone.taps(@flow).size))
}

fn expand(flow: Flow, reach: Reach, horizon: Size, edit visits: Visits, visit: Visit) {
  spec count = visit.taps.size + 1
  proved require count <= horizon and outcome(flow, visit.taps) == visit.phone
  proved require are_genuine(flow, reach, horizon, visits, count)
  claim are_genuine(flow, reach, horizon, visits, count) and extends(visits, old visits, count)
  claim is_expanded(flow, reach, horizon, visits, visit)

  sight = sight_after(visit.taps.size + 1, horizon)
  taps = visit.phone.taps(flow)
  for done, tap in taps {
    invariant are_genuine(flow, reach, horizon, visits, count)
      and extends(visits, old visits, count)
    invariant every i in 0..done {
      visit.phone.after(flow, taps[i]) is some(next) and covers(reach, horizon, visits, next, count)
    }

    next = visit.phone.after(flow, tap) else panic("the phone allows this tap")
    spec reached = next
    filed = trimmed(reach, next, sight)
    if not visits.has(filed) {
      visits[filed] = Visit { phone: next, taps: visit.taps + [tap] }
    }

    prove look_alike(reach, visits[filed].phone, reached, sight) by {
      first = visits[filed]
      less_sight_agrees(
        reach,
        filed.stack,
        first.phone.stack,
        sight_after(first.taps.size, horizon),
        sight,
      )
      two_that_agree_with_a_third_agree(reach, filed.stack, first.phone.stack, reached.stack, sight)
    }
  }
}

// Whether the last tap led nowhere new, and no stack was deep enough to be trimmed.
pub fn Search.is_exhausted(self) -> Bool {
  @visits.all(
    (_, visit) => visit.taps.size < @depth and visit.phone.stack.size <= @horizon - @depth
  )
}
