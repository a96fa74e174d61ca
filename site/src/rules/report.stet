// What a search has shown, and just as plainly, what it hasn't.
import ./findings { Finding, arrange }
import ./flow { Arrow, Flow, Id }
import ./phone { Tap }
import ./routes { route_to_a_session, routes_to_screens }
import ./search { Search }

pub type Coverage = unfinished | to_depth | every_depth | too_many_states

// A reason that "no problems" might not mean what it seems to.
pub type Gap =
  | no_first_screen
  | nothing_marked
  | never_signs_out
  | never_completed(Id)
  | unreached(Id)
  | back_untried(arrow: Id)

pub data Report {
  coverage: Coverage = :unfinished,
  depth: Int = 0,
  findings: List<Finding> = [],
  gaps: List<Gap> = [],
}

pub fn coverage(search: Search, wanted_depth: Int) -> Coverage {
  claim (result == :every_depth) == search.is_exhausted()
  claim if result == :to_depth { search.depth >= wanted_depth }
  claim if result == :too_many_states { search.horizon < wanted_depth }
  claim (result == :unfinished) == (search.depth < search.horizon and not search.is_exhausted())

  if search.is_exhausted() { return :every_depth }
  if search.depth < search.horizon { return :unfinished }
  if search.depth < wanted_depth { :too_many_states } else { :to_depth }
}

// Takes an unfinished search one tap deeper. If that would mean trying over `max_work` taps, it
// redoes the taps so far with a nearer horizon, which leaves fewer entries in sight, and so
// fewer phones to tell apart. They're most numerous about halfway to the horizon.
pub fn advance(edit search: Search, max_work: Int) {
  require search.depth < search.horizon
  claim identical(search.flow, old search.flow)
  claim if (old search).work_ahead() <= max_work {
    search.horizon == old search.horizon and search.depth == old search.depth + 1
  } else {
    // What has been checked stays checked, so no fault that has been listed leaves the list.
    search.horizon < old search.horizon and search.depth == old search.depth
  }

  claim terminates

  if search.work_ahead() > max_work {
    reached = search.depth
    search = Search(search.flow, min(search.horizon - 1, reached * 2))
    while search.depth < reached { search.deepen() }
  } else {
    search.deepen()
  }
}

// The page's loop without its pauses, since only code that doesn't wait can be proved to end.
pub fn finished_search(flow: Flow, wanted_depth: Size, max_work: Int) -> Search {
  claim identical(result.flow, flow) and result.depth <= wanted_depth
  claim coverage(result, wanted_depth) != :unfinished
  claim terminates

  var search = Search(flow, wanted_depth)
  while coverage(search, wanted_depth) == :unfinished {
    decreases (search.horizon, search.horizon - search.depth)

    advance(edit search, max_work)
  }

  search
}

pub fn Report.new(search: Search, wanted_depth: Int) -> Report {
  claim result.depth == search.depth and result.coverage == coverage(search, wanted_depth)
  claim result.findings == arrange(search)

  // No map is all clear for want of a mark on some arrow, which would leave no fault to find.
  claim if result.is_all_clear() { has_an_arrow_for_each_mark(search.flow) }
  claim if result.is_all_clear() { leaves_room_for_back(search) }

  Report {
    coverage: coverage(search, wanted_depth),
    depth: search.depth,
    findings: arrange(search),
    gaps: gaps_in_marks(search.flow) + gaps_in_search(search),
  }
}

spec fn has_an_arrow_for_each_mark(flow: Flow) -> Bool {
  every id, screen in flow.screens {
    (not screen.is_private or any _, arrow in flow.arrows { arrow.session == :sign_out })
      and (not screen.is_one_time or any _, arrow in flow.arrows { arrow.completes.has(id) })
  }
}

spec fn leaves_room_for_back(search: Search) -> Bool {
  every _, arrow in search.flow.arrows {
    if arrow.completes.size > 0 or arrow.session == :sign_out {
      route_to(search, arrow) is some(taps)
        and (taps.size + 2 <= search.depth or search.is_exhausted())
    }
  }
}

// The search's way to where an arrow can be tapped.
pub spec fn route_to(search: Search, arrow: Arrow) -> List<Tap>? {
  if arrow.is_from_any_screen() {
    route_to_a_session(search)
  } else {
    routes_to_screens(search).get(arrow.from)
  }
}

pub fn Report.problems(self) -> List<Finding> {
  claim every finding: Finding {
    result.has(finding) == (@findings.has(finding) and finding.follows is none)
  }

  @findings.filter(finding => finding.follows is none)
}

// The findings that are folded under a problem.
pub fn Report.knock_ons(self, problem: Finding) -> List<Finding> {
  claim every finding: Finding {
    result.has(finding) == (@findings.has(finding) and finding.follows == problem.fault())
  }

  @findings.filter(finding => finding.follows == problem.fault())
}

pub fn Report.is_finished(self) -> Bool { @coverage is :to_depth | :every_depth }

pub fn Report.is_all_clear(self) -> Bool {
  @is_finished() and @problems().is_empty() and @gaps.is_empty()
}

fn gaps_in_marks(flow: Flow) -> List<Gap> {
  claim if result.is_empty() { has_an_arrow_for_each_mark(flow) }

  var gaps = List<Gap>()
  has_private = flow.screens.any((_, screen) => screen.is_private)
  confirmations = flow.screens.keys().filter(id => flow.is_one_time(id))
  signs_out = flow.arrows.any((_, arrow) => arrow.session == :sign_out)
  if flow.launch.screen is none { gaps.push(:no_first_screen) }
  if not has_private and confirmations.is_empty() { gaps.push(:nothing_marked) }
  if has_private and not signs_out { gaps.push(:never_signs_out) }
  for done, id in confirmations {
    invariant if gaps.is_empty() {
      every i in 0..done {
        any _, arrow in flow.arrows { arrow.completes.has(confirmations[i]) }
      }
    }

    if not flow.arrows.any((_, arrow) => arrow.completes.has(id)) {
      gaps.push(:never_completed(id))
    }
  }

  gaps
}

fn gaps_in_search(search: Search) -> List<Gap> {
  flow = search.flow
  screen_routes = routes_to_screens(search)
  unreached =
    flow.screens.keys().filter(id => not screen_routes.has(id)).map(id => Gap.unreached(id))
  session_route = route_to_a_session(search)
  is_exhausted = search.is_exhausted()
  untried = flow.arrows.keys().filter(id => {
    arrow = flow.arrows[id]
    if arrow.session != :sign_out and arrow.completes.is_empty() { return false }
    route = if arrow.is_from_any_screen() { session_route } else { screen_routes.get(arrow.from) }

    // Any other arrow that was never tapped has its screen listed as unreached.
    taps = route else return arrow.is_from_any_screen()

    // From where an arrow can be tapped, the arrow and then Back take two more taps.
    taps.size + 2 > search.depth and not is_exhausted
  })

  unreached + untried.map(id => Gap.back_untried(id))
}
