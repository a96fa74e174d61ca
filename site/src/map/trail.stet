// Where a replay has been, for the map to show. Its taps are numbered from 1.
import ../rules/flow { Flow, Id }
import ../rules/journey { Step }
import ../rules/phone { Tap }
import ./geometry { Link }

// An arrow that nobody drew: a press of Back, from the screen that it removed to the one beneath.
pub data Return { link: Link, number: Int, is_at_fault: Bool }

// Where the same return was made several times, only the latest is kept.
pub fn returns_in(flow: Flow, steps: [Step]) -> List<Return> {
  var returns = Map<Link, Return>()
  for i, step in steps {
    if step.tap != :back { continue }
    (some(from), some(to)) = (step.before.top_screen(), step.after.top_screen()) else continue
    link = Link { from, to }
    returns[link] = Return {
      link,
      number: i + 1,
      is_at_fault: not step.after.faults(flow).is_empty(),
    }
  }

  returns.values()
}

pub fn last_number(steps: [Step], tap: Tap) -> Int? {
  1 + try steps.find_last_where(step => step.tap == tap)
}

// The latest tap that came to this screen from outside the app.
pub fn entry_number(steps: [Step], screen: Id) -> Int? {
  1 + try steps.find_last_where(step => {
    (step.tap is :open_app | :notification(_)) and step.after.top_screen() == screen
  })
}
