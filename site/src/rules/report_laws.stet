// The brief's second rule, all the way from the map to the list of problems. `flow` is the map as
// it's now drawn, whose words, positions and looks may have changed since the search began.
import ./fault_laws { paying_twice_is_always_reported, pays_twice }
import ./faults { Fault }
import ./findings { Finding }
import ./flow { Arrow, Flow, Id }
import ./phone { Tap, outcome, raises, reproduces }
import ./report { Report, route_to }
import ./routes { routes_to_faults }
import ./search { Search }
import ./search_laws { an_exhausted_search_is_final, every_fault_is_reported_at_its_shortest }
import ./skeleton_laws {
  equal_skeletons_are_wired_alike, the_same_skeleton_has_the_same_faults,
  the_same_taps_lead_to_the_same_phone,
}

// Whether the report says that it has checked sequences this long.
spec fn vouches_for(checked: Report, taps: [Tap]) -> Bool {
  taps.size <= checked.depth or checked.coverage == :every_depth
}

// Whether it's one of the problems, or folded under one.
spec fn is_listed(checked: Report, finding: Finding) -> Bool {
  any problem in checked.problems() {
    problem == finding or checked.knock_ons(problem).has(finding)
  }
}

pub proof fn every_fault_is_listed_at_its_shortest(
  flow: Flow,
  search: Search,
  wanted_depth: Int,
  taps: [Tap],
  fault: Fault,
) {
  spec checked = Report(search, wanted_depth)

  require flow.skeleton() == search.flow.skeleton()
  require vouches_for(checked, taps) and reproduces(flow, taps, fault)

  claim any finding in checked.findings {
    finding.fault() == fault and finding.taps.size <= taps.size and is_listed(checked, finding)
  }

  the_same_skeleton_has_the_same_faults(flow, search.flow, taps, fault)
  if taps.size <= search.depth {
    every_fault_is_reported_at_its_shortest(search, taps, fault)
  } else {
    an_exhausted_search_is_final(search, taps, fault)
  }

  prove every finding in checked.findings { is_listed(checked, finding) } by {
    no_finding_is_hidden(search, wanted_depth, finding)
  }
}

pub proof fn every_reused_confirmation_is_a_problem(
  flow: Flow,
  search: Search,
  wanted_depth: Int,
  taps: [Tap],
  screen: Id,
) {
  spec checked = Report(search, wanted_depth)

  require flow.skeleton() == search.flow.skeleton()
  require vouches_for(checked, taps) and reproduces(flow, taps, :reused(screen))

  claim any problem in checked.problems() {
    problem.fault() == :reused(screen) and problem.taps.size <= taps.size
  }

  every_fault_is_listed_at_its_shortest(flow, search, wanted_depth, taps, :reused(screen))
}

pub proof fn paying_twice_is_always_a_problem(
  flow: Flow,
  search: Search,
  wanted_depth: Int,
  taps: [Tap],
  screen: Id,
) {
  spec checked = Report(search, wanted_depth)

  require flow.skeleton() == search.flow.skeleton()
  require vouches_for(checked, taps) and pays_twice(flow, taps, screen)

  claim any problem in checked.problems() {
    problem.fault() == :reused(screen) and problem.taps.size <= taps.size
  }

  paying_twice_is_always_reported(flow, taps, screen)
  every_reused_confirmation_is_a_problem(flow, search, wanted_depth, taps, screen)
}

pub proof fn all_that_is_listed_can_be_reproduced(
  flow: Flow,
  search: Search,
  wanted_depth: Int,
  finding: Finding,
) {
  require flow.skeleton() == search.flow.skeleton()
  require is_listed(Report(search, wanted_depth), finding)
  claim reproduces(flow, finding.taps, finding.fault())
  claim raises(flow, finding.taps, finding.alarm)

  prove routes_to_faults(search).get(finding.fault()) == finding.taps

  the_same_skeleton_has_the_same_faults(flow, search.flow, finding.taps, finding.fault())
  equal_skeletons_are_wired_alike(flow, search.flow)
}

// No map gets the green shield while it has a fault within the depth that the designer chose.
pub proof fn the_all_clear_is_never_false(
  flow: Flow,
  search: Search,
  wanted_depth: Int,
  taps: [Tap],
  fault: Fault,
) {
  require flow.skeleton() == search.flow.skeleton()
  require taps.size <= wanted_depth and reproduces(flow, taps, fault)
  claim not Report(search, wanted_depth).is_all_clear()

  if vouches_for(Report(search, wanted_depth), taps) {
    every_fault_is_listed_at_its_shortest(flow, search, wanted_depth, taps, fault)
  }
}

spec fn completes_or_signs_out(arrow: Arrow) -> Bool {
  arrow.completes.size > 0 or arrow.session == :sign_out
}

// Whether the customer can make these taps, then tap the arrow, and then press Back.
spec fn leads_back_from(flow: Flow, route: [Tap], arrow: Id) -> Bool {
  outcome(flow, route) is some(before)
    and before.allows(flow, :arrow(arrow))
    and if before.after(flow, :arrow(arrow)) returns some(now) { now.allows(flow, :back) }
}

pub proof fn the_all_clear_waits_for_back(flow: Flow, search: Search, wanted_depth: Int, id: Id) {
  spec checked = Report(search, wanted_depth)

  require flow.skeleton() == search.flow.skeleton()
  require flow.arrows.has(id) and completes_or_signs_out(flow.arrows[id])
  require checked.is_all_clear()

  claim any route: List<Tap> {
    leads_back_from(flow, route, id)
      and (route.size + 2 <= checked.depth or checked.coverage == :every_depth)
  }

  equal_skeletons_are_wired_alike(flow, search.flow)
  shortest = route_to(search, search.flow.arrows[id]) else return
  the_same_taps_lead_to_the_same_phone(flow, search.flow, shortest)

  // The search's own way to the arrow is such a route.
  prove leads_back_from(flow, shortest, id)
}

proof fn no_finding_is_hidden(search: Search, wanted_depth: Int, finding: Finding) {
  require Report(search, wanted_depth).findings.has(finding)
  claim is_listed(Report(search, wanted_depth), finding)

  checked = Report(search, wanted_depth)
  prove every problem in checked.findings {
    if problem.follows is none and finding.follows == problem.fault() {
      checked.problems().has(problem) and checked.knock_ons(problem).has(finding)
    }
  }
}
