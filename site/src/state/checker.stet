// Checks the map again whenever it changes.
import ../rules/flow { Flow }
import ../rules/report { Report, advance, coverage }
import ../rules/search { Search }
import ./workspace

// Loops that stack screens multiply the states at every tap, so each depth has a limit on the
// taps that it may try.
const max_work = 120_000

// A search of more states than this pauses at each depth, so that an edit can interrupt it.
const quick_visits = 1_500

pub var report = Report {}
pub live problems = @report.problems()

// Moving a card or typing a name doesn't call for another search.
live skeleton = workspace.flow.skeleton()

// The report lags an edit by a moment.
var checked_flow: Flow? = none
pub live is_current = @checked_flow == @skeleton

task explore {
  restart on @skeleton, workspace.depth

  @checked_flow = @skeleton
  var search = Search(workspace.flow, workspace.depth)
  while coverage(search, workspace.depth) == :unfinished {
    if search.visits.size > quick_visits {
      @report = Report(search, workspace.depth)
      await sleep(200ms)
    }

    advance(edit search, max_work)
  }

  @report = Report(search, workspace.depth)
}
