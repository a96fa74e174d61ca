// Runs a search to its end, as the page does.
import ./flow { Flow }
import ./report { Report, finished_search }
import ./search { Search }

// As in state/checker.stet.
const page_max_work = 120_000

pub fn searched(flow: Flow, depth: Size) -> Search { finished_search(flow, depth, page_max_work) }

pub fn checked(flow: Flow, depth: Size = 12, max_work: Int = page_max_work) -> Report {
  Report(finished_search(flow, depth, max_work), depth)
}
