// Where a replay has been, for the map to show. Its taps are numbered from 1.
import ../rules/flow { Flow, Id }
import ../rules/journey { Step }
import ../rules/phone { Tap }
import ./geometry { Link }

// An arrow that nobody drew: a press of Back, from the screen that it removed to the one beneath.
pub data BackPress { link: Link, number: Int, is_at_fault: Bool }

// Where Back went the same way several times, only the latest is kept.
pub fn back_presses(flow: Flow, steps: [Step]) -> List<BackPress> {
  var presses = Map<Link, BackPress>()
  for i, step in steps {
    if step.tap != :back { continue }
    (some(from), some(to)) = (step.before.top_screen(), step.after.top_screen()) else continue
    link = Link { from, to }
    presses[link] = BackPress {
      link,
      number: i + 1,
      is_at_fault: not step.after.alarms(flow).is_empty(),
    }
  }

  presses.values()
}

pub fn last_number(steps: [Step], tap: Tap) -> Int? {
  1 + try steps.find_last_where(step => step.tap == tap)
}

// The taps that no drawn arrow ties to this screen: the latest way in from outside the app, and the
// latest tap here of each arrow from any screen.
pub fn numbers_on(flow: Flow, steps: [Step], screen: Id) -> List<Int> {
  var latest = Map<Id, Int>()
  for i, step in steps {
    :arrow(id) = step.tap else continue
    if step.before.top_screen() == screen and flow.arrows.get(id)?.is_from_any_screen() == true {
      latest[id] = i + 1
    }
  }

  var numbers = latest.values()
  if entry_number(steps, screen) is some(number) { numbers.push(number) }
  numbers.sorted()
}

// The latest tap that came to this screen from outside the app.
fn entry_number(steps: [Step], screen: Id) -> Int? {
  1 + try steps.find_last_where(step => {
    (step.tap is :open_app | :notification(_)) and step.after.top_screen() == screen
  })
}
