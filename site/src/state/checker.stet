// Checks the map again whenever it changes.
import ../rules/flow { Flow }
import ../rules/report { Report, coverage }
import ../rules/search { Search }
import ./workspace

// Loops that stack screens multiply the states at every tap, and this many fit easily in a tab.
const max_states = 60_000

// A search of more states than this pauses at each depth, so that an edit can interrupt it.
const quick_states = 1_500

pub var report = Report {}
pub live problems = @report.problems()

// The report lags an edit by a moment.
var checked_flow: Flow? = none
pub live is_current = @checked_flow == workspace.flow

task explore {
  restart on workspace.flow, workspace.depth

  @checked_flow = workspace.flow
  var search = Search(workspace.flow)
  loop {
    reached = coverage(search, workspace.depth, max_states)
    if reached != :unfinished {
      @report = Report(search, reached)
      return
    }

    if search.routes.size > quick_states {
      @report = Report(search, reached)
      await sleep(200ms)
    }

    search.deepen()
  }
}
