// The three questions that are asked of a search. Each answer is a route: a shortest sequence of
// taps within the depth that has been explored.
import ./faults { Fault }
import ./flow { Flow, Id }
import ./phone { Phone, Tap, outcome, reproduces }
import ./search { Search }

// Each fault, with a route that reproduces it.
pub fn routes_to_faults(search: Search) -> Map<Fault, List<Tap>> {
  claim every fault, taps in result {
    taps.size <= search.depth and reproduces(search.flow, taps, fault)
  }

  claim every _, visit in search.visits {
    every fault in visit.phone.faults(search.flow) {
      result.get(fault) is some(taps) and taps.size <= visit.taps.size
    }
  }

  shortest_routes(search, phone => phone.faults(search.flow))
}

// Each screen, with a route that leaves it on top.
pub fn routes_to_screens(search: Search) -> Map<Id, List<Tap>> {
  claim every screen, taps in result {
    taps.size <= search.depth and ends_on(search.flow, taps, screen)
  }

  shortest_routes(search, phone => if phone.top_screen() is some(top) { [top] } else { List<Id>() })
}

// A route after which an arrow from any screen can be tapped.
pub fn route_to_a_session(search: Search) -> List<Tap>? {
  claim if result is some(taps) {
    taps.size <= search.depth and ends_in_a_session(search.flow, taps)
  }

  // Visits are added a depth at a time, so the first one that will do has the fewest taps.
  for _, visit in search.visits {
    if visit.phone.is_signed_in and not visit.phone.stack.is_empty() { return visit.taps }
  }

  none
}

// A route to each thing that `found_on` finds on some phone. Of two that tie, the one that the
// search came to first is kept.
fn shortest_routes<T: Key + Copy>(
  search: Search,
  found_on: fn(Phone) -> List<T>,
) -> Map<T, List<Tap>> {
  claim every thing, taps in result {
    taps.size <= search.depth
      and outcome(search.flow, taps) is some(phone)
      and found_on(phone).has(thing)
  }

  claim every _, visit in search.visits {
    every thing in found_on(visit.phone) {
      result.get(thing) is some(taps) and taps.size <= visit.taps.size
    }
  }

  var routes = Map<T, List<Tap>>()
  for _, visit in search.visits {
    for thing in found_on(visit.phone) {
      is_beaten = routes.get(thing) is some(best) and best.size <= visit.taps.size
      if not is_beaten { routes[thing] = visit.taps }
    }
  }

  routes
}

// Whether the customer can make these taps, and is then looking at this screen.
spec fn ends_on(flow: Flow, taps: [Tap], screen: Id) -> Bool {
  outcome(flow, taps) is some(phone) and phone.top_screen() == screen
}

// Whether the customer can make these taps, and then has the app open and is signed in.
spec fn ends_in_a_session(flow: Flow, taps: [Tap]) -> Bool {
  outcome(flow, taps) is some(phone) and phone.is_signed_in and not phone.stack.is_empty()
}
