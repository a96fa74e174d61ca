// What can go wrong on the phone, and which of those things count as the same problem.
import ./flow { Id }

// Just what went wrong at a tap. The page has its own words for each case.
pub type Alarm =
  // A private screen shows while the customer is signed out.
  | exposed(screen: Id)
  // A confirmation shows after it was completed.
  | reopened(screen: Id)
  // The tap completed a confirmation that stood completed already, and didn't show it.
  | paid_twice(screen: Id)

// A screen's mark that wasn't respected: a private screen was exposed, or a one-time confirmation
// was used again. The check lists each fault once, with the alarm of its shortest sequence of taps.
pub type Fault = exposed(screen: Id) | reused(screen: Id)

pub fn Alarm.fault(self) -> Fault {
  match self {
    :exposed(screen) => :exposed(screen)
    :reopened(screen) | :paid_twice(screen) => :reused(screen)
  }
}

pub fn Fault.screen(self) -> Id {
  match self {
    :exposed(screen) | :reused(screen) => screen
  }
}
