// Why the search misses nothing, though it carries on from only one of the phones that look alike.
import ./faults { Fault }
import ./phone { Phone, Tap, outcome, reproduces }
import ./routes { routes_to_faults }
import ./search { Search, covers, sight_after }
import ./sight { look_alike }
import ./sight_laws {
  a_stack_in_full_sight_is_known, a_tap_keeps_them_alike, agreement_carries_over, less_sight_agrees,
}

// Whatever taps reproduce a fault within the depth, it's reported, in as few taps or fewer.
pub proof fn every_fault_is_reported_at_its_shortest(search: Search, taps: [Tap], fault: Fault) {
  require taps.size <= search.depth and reproduces(search.flow, taps, fault)
  claim routes_to_faults(search).get(fault) is some(reported) and reported.size <= taps.size

  every_phone_is_covered(search, taps)
}

proof fn every_phone_is_covered(search: Search, taps: [Tap]) {
  require taps.size <= search.depth
  claim if outcome(search.flow, taps) is some(phone) {
    covers(search.reach, search.horizon, search.visits, phone, taps.size)
  }

  last = taps.last() else return
  before = outcome(search.flow, taps[..taps.size - 1]) else return
  every_phone_is_covered(search, taps[..taps.size - 1])
  now = before.after(search.flow, last) else return
  prove every filed, visit in search.visits {
    if visit.taps.size < taps.size
        and look_alike(
          search.reach,
          visit.phone,
          before,
          sight_after(taps.size - 1, search.horizon),
        ) {
      covers(search.reach, search.horizon, search.visits, now, taps.size)
    }
  } by {
    a_stand_in_covers_the_next_tap(search, filed, before, last, now, taps.size)
  }
}

proof fn a_stand_in_covers_the_next_tap(
  search: Search,
  filed: Phone,
  before: Phone,
  tap: Tap,
  now: Phone,
  count: Int,
) {
  require search.visits.has(filed) and search.visits[filed].taps.size < count <= search.depth
  require look_alike(
    search.reach,
    search.visits[filed].phone,
    before,
    sight_after(count - 1, search.horizon),
  )
  require before.after(search.flow, tap) == now
  claim covers(search.reach, search.horizon, search.visits, now, count)

  visit = search.visits[filed]
  (reach, sight) = (search.reach, sight_after(count, search.horizon))
  a_tap_keeps_them_alike(search.flow, reach, visit.phone, before, sight + 1, tap)
  next = visit.phone.after(search.flow, tap) else return
  seen = sight_after(visit.taps.size + 1, search.horizon)
  prove every _, other in search.visits {
    if look_alike(reach, other.phone, next, seen) { look_alike(reach, other.phone, now, sight) }
  } by {
    less_sight_agrees(reach, other.phone.stack, next.stack, seen, sight)
    agreement_carries_over(reach, other.phone.stack, next.stack, now.stack, sight)
  }
}

// Once a search is exhausted, the same holds for sequences of any length.
pub proof fn an_exhausted_search_is_final(search: Search, taps: [Tap], fault: Fault) {
  require search.is_exhausted() and reproduces(search.flow, taps, fault)
  claim routes_to_faults(search).get(fault) is some(reported) and reported.size <= taps.size

  every_phone_is_visited(search, taps)
}

proof fn every_phone_is_visited(search: Search, taps: [Tap]) {
  require search.is_exhausted()
  claim if outcome(search.flow, taps) is some(phone) {
    any _, visit in search.visits { visit.phone == phone and visit.taps.size <= taps.size }
  }

  if taps.size > 0 { every_phone_is_visited(search, taps[..taps.size - 1]) }
  now = outcome(search.flow, taps) else return
  prove every _, visit in search.visits {
    every count in 0..=search.depth {
      if look_alike(search.reach, visit.phone, now, sight_after(count, search.horizon)) {
        visit.phone == now
      }
    }
  } by {
    a_stack_in_full_sight_is_known(
      search.reach,
      visit.phone.stack,
      now.stack,
      sight_after(count, search.horizon),
    )
  }
}
