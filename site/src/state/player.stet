// The taps that the phone is showing. Only the taps are kept, so after an edit the phone shows
// where the same taps now lead.
import ../rules/journey { Step, walk }
import ../rules/phone { Phone, Tap }
import ./checker
import ./workspace

const time_per_tap = 1s

data Tape { taps: List<Tap>, position: Size }

var chosen: Tape? = none
live tape: Tape = @chosen else wound([])

pub live steps = walk(workspace.flow, @tape.taps)
pub live position = min(@tape.position, @steps.size)
pub live steps_taken: List<Step> = @steps[..@position]
pub live next_tap: Tap? = @steps.get(@position)?.tap
pub live is_cut_short = @steps.size < @tape.taps.size

pub live phone: Phone = @steps_taken.last()?.after else Phone(workspace.flow)
pub live possible_taps = @phone.taps(workspace.flow)
pub live alarms = @phone.alarms(workspace.flow)

// If nobody has chosen a tape, the phone shows how the first problem ends.
task cue_first_problem {
  run while @chosen is none and checker.is_current and not checker.problems.is_empty()

  @chosen = checker.problems.first().map(problem => wound(problem.taps))
}

fn wound(taps: [Tap]) -> Tape { Tape { taps, position: taps.size } }

pub fn is_showing(taps: [Tap]) -> Bool { @tape.taps == taps }

pub fn replay(taps: [Tap]) {
  @chosen = Tape { taps, position: 0 }
  play()
}

pub action play() {
  restart if running

  if @position == @steps.size { wind_to(0) }
  while @position < @steps.size {
    await sleep(time_per_tap)
    wind_to(@position + 1)
  }
}

pub fn go_to(target: Size) {
  play.stop()
  wind_to(target)
}

fn wind_to(target: Size) { @chosen = Tape { taps: @tape.taps, position: target } }

// The tap that the tape has next moves along it, and any other records over the rest.
pub fn make(tap: Tap) {
  if @next_tap == tap { return go_to(@position + 1) }
  if not @possible_taps.has(tap) { return }
  play.stop()
  @chosen = wound(@steps_taken.map(step => step.tap) + [tap])
}

pub fn start_over() {
  play.stop()
  @chosen = wound([])
}

// Leaves the phone free to show the first problem of another map.
pub fn eject() {
  play.stop()
  @chosen = none
}
