// What a search has shown, and just as plainly, what it hasn't.
import ./findings { Finding, arrange }
import ./flow { Flow, Id }
import ./search { Search }

pub type Coverage = unfinished | to_depth | every_depth | too_many_states

// A reason that "no problems" might not mean what it seems to.
pub type Gap =
  | no_first_screen
  | nothing_marked
  | never_signs_out
  | never_completed(Id)
  | unreached(Id)

pub data Report {
  coverage: Coverage = :unfinished,
  depth: Int = 0,
  states: Int = 0,
  findings: List<Finding> = [],
  gaps: List<Gap> = [],
}

// Whether the search should go deeper, and if not, why not.
pub fn coverage(search: Search, wanted_depth: Int, max_states: Int) -> Coverage {
  claim (result == :every_depth) == search.frontier().is_empty()
  claim if result == :to_depth { search.depth >= wanted_depth }
  claim if result == :unfinished { search.depth < wanted_depth }

  frontier = search.frontier()
  if frontier.is_empty() { return :every_depth }
  if search.depth >= wanted_depth { return :to_depth }
  most_added = frontier.sum(phone => Int(phone.taps_to_try(search.flow).size))
  if search.routes.size + most_added > max_states { :too_many_states } else { :unfinished }
}

pub fn Report.new(search: Search, coverage: Coverage) -> Report {
  claim result.depth == search.depth
  claim result.findings == arrange(search.flow, search.faults())

  Report {
    coverage,
    depth: search.depth,
    states: search.routes.size,
    findings: arrange(search.flow, search.faults()),
    gaps: gaps_in_marks(search.flow) + unreached(search),
  }
}

pub fn Report.problems(self) -> List<Finding> {
  @findings.filter(finding => finding.follows is none)
}

fn gaps_in_marks(flow: Flow) -> List<Gap> {
  var gaps = List<Gap>()
  has_private = flow.screens.any((_, screen) => screen.is_private)
  confirmations = flow.screens.keys().filter(id => flow.is_one_time(id))
  signs_out = flow.arrows.any((_, arrow) => arrow.session == :sign_out)
  if flow.launch.screen is none { gaps.push(:no_first_screen) }
  if not has_private and confirmations.is_empty() { gaps.push(:nothing_marked) }
  if has_private and flow.launch.is_signed_in and not signs_out { gaps.push(:never_signs_out) }
  for id in confirmations {
    if not flow.arrows.any((_, arrow) => arrow.completes.has(id)) {
      gaps.push(:never_completed(id))
    }
  }

  gaps
}

fn unreached(search: Search) -> List<Gap> {
  var reached = Set<Id>()
  for phone, _ in search.routes { reached.add(phone.top_screen() else continue) }
  search.flow.screens.keys().filter(id => not reached.has(id)).map(id => Gap.unreached(id))
}
