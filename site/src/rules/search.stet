// Explores every sequence of taps, one more tap at a time. Sequences that leave the phone in the
// same state have the same futures, so only the first to reach each state is carried on.
import ./flow { Flow }
import ./phone { Fault, Phone, Tap, outcome }

type Routes = Map<Phone, List<Tap>>

pub type Search { pub readonly flow: Flow, pub readonly depth: Size, pub readonly routes: Routes }
  claim are_genuine(@flow, @routes, @depth)
  claim reaches(@routes, Phone(@flow), 0)
  claim every phone, route in @routes {
    route.size == @depth or is_expanded(@flow, @routes, phone, route.size + 1)
  }

// Each route leads to its phone, in at most `most` taps.
spec fn are_genuine(flow: Flow, routes: Routes, most: Int) -> Bool {
  every phone, route in routes { route.size <= most and outcome(flow, route) == phone }
}

spec fn reaches(routes: Routes, phone: Phone, most: Int) -> Bool {
  routes.get(phone) is some(route) and route.size <= most
}

// Wherever one tap leads from this phone has a route of at most `most` taps.
spec fn is_expanded(flow: Flow, routes: Routes, phone: Phone, most: Int) -> Bool {
  every tap: Tap {
    if phone.after(flow, tap) is some(next) { reaches(routes, next, most) }
  }
}

// No earlier route has changed, and each one that was added has `size` taps.
spec fn extends(routes: Routes, earlier: Routes, size: Int) -> Bool {
  (every phone, route in earlier { routes.get(phone) == route })
    and (every phone, route in routes { earlier.has(phone) or route.size == size })
}

pub fn Search.new(flow: Flow) -> Search {
  claim identical(result.flow, flow) and result.depth == 0

  var routes = Routes()
  routes[Phone(flow)] = []
  Search { flow, depth: 0, routes }
}

pub fn Search.deepen(edit self) {
  claim identical(@flow, old @flow) and @depth == old @depth + 1

  frontier = @frontier()
  for done, phone in frontier {
    invariant are_genuine(@flow, @routes, @depth + 1) and extends(@routes, old @routes, @depth + 1)
    invariant every i in 0..done { is_expanded(@flow, @routes, frontier[i], @depth + 1) }

    expand(@flow, edit @routes, phone)
  }

  @depth += 1
}

// The phones that were first reached at the present depth.
pub fn Search.frontier(self) -> List<Phone> {
  claim every phone: Phone { result.has(phone) == (@routes.get(phone)?.size == @depth) }

  var phones = List<Phone>()
  for phone, route in @routes {
    if route.size == @depth { phones.push(phone) }
  }

  phones
}

fn expand(flow: Flow, edit routes: Routes, phone: Phone) {
  proved require routes.has(phone) and are_genuine(flow, routes, routes[phone].size + 1)
  spec size = (old routes)[phone].size + 1
  claim are_genuine(flow, routes, size) and extends(routes, old routes, size)
  claim is_expanded(flow, routes, phone, size)

  route = copy routes[phone]
  taps = phone.taps_to_try(flow)
  for done, tap in taps {
    invariant are_genuine(flow, routes, size) and extends(routes, old routes, size)
    invariant every i in 0..done {
      if phone.after(flow, taps[i]) is some(next) { reaches(routes, next, size) }
    }

    next = phone.after(flow, tap) else continue
    if not routes.has(next) { routes[next] = route + [tap] }
  }
}

// Whether the customer can make these taps, and is then looking at this fault.
pub spec fn reproduces(flow: Flow, taps: [Tap], fault: Fault) -> Bool {
  outcome(flow, taps) is some(phone) and phone.faults(flow).has(fault)
}

// Each fault within the depth, with a shortest sequence of taps that reproduces it.
pub fn Search.faults(self) -> Map<Fault, List<Tap>> {
  claim every fault, taps in result { taps.size <= @depth and reproduces(@flow, taps, fault) }
  claim every phone, route in @routes {
    every fault in phone.faults(@flow) {
      result.get(fault) is some(taps) and taps.size <= route.size
    }
  }

  var found = Map<Fault, List<Tap>>()
  for phone, route in @routes {
    for fault in phone.faults(@flow) {
      is_beaten = found.get(fault) is some(best) and best.size <= route.size
      if not is_beaten { found[fault] = route }
    }
  }

  found
}

// Whatever taps reproduce a fault within the depth, it's reported, in as few taps or fewer.
pub proof fn every_fault_is_reported_at_its_shortest(search: Search, taps: [Tap], fault: Fault) {
  require taps.size <= search.depth and reproduces(search.flow, taps, fault)
  claim search.faults().get(fault) is some(reported) and reported.size <= taps.size

  every_phone_is_reached(search, taps)
}

// Once a depth adds no new state, no sequence of any length can show another fault.
pub proof fn an_empty_frontier_is_final(search: Search, taps: [Tap], fault: Fault) {
  require search.frontier().is_empty() and reproduces(search.flow, taps, fault)
  claim search.faults().get(fault) is some(reported) and reported.size <= taps.size

  every_phone_is_reached(search, taps)
}

proof fn every_phone_is_reached(search: Search, taps: [Tap]) {
  require taps.size <= search.depth or search.frontier().is_empty()
  claim if outcome(search.flow, taps) is some(phone) { reaches(search.routes, phone, taps.size) }

  if taps.size > 0 { every_phone_is_reached(search, taps[..taps.size - 1]) }
}
