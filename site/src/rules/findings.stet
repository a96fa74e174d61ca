// Puts a search's faults in the order that a designer should read them.
import ./faults { Alarm, Fault }
import ./flow { Flow }
import ./phone { Phone, Tap, outcome, raises, replay, reproduces }
import ./routes { routes_to_faults }
import ./search { Search }
import ./search_laws { every_fault_is_reported_at_its_shortest }

// The last of the taps raises the alarm.
//
// One slip, such as a sign-out that keeps the history, can expose every screen behind it. So a
// private screen whose taps pass through an earlier fault names the one that it `follows`.
pub data Finding { alarm: Alarm, taps: List<Tap>, follows: Fault? = none }

pub fn Finding.fault(self) -> Fault { @alarm.fault() }

// Reused confirmations come first, since they can cost money, and then the quickest to reproduce.
pub fn arrange(search: Search) -> List<Finding> {
  claim every finding in result {
    routes_to_faults(search).get(finding.fault()) == finding.taps
  }

  claim every finding in result { raises(search.flow, finding.taps, finding.alarm) }
  claim every fault, _ in routes_to_faults(search) {
    result.any(finding => finding.fault() == fault)
  }

  claim every finding in result {
    if finding.follows is some(root) {
      result.any(other => other.fault() == root and other.follows is none)
    }
  }

  claim every finding in result {
    (finding.follows is not none) == is_folded(search.flow, finding.fault(), finding.taps)
  }

  claim terminates

  faults = routes_to_faults(search)
  prove every _, taps in faults { are_listed_on_the_way(search.flow, faults, taps) } by {
    faults_on_the_way_are_found(search, taps)
  }

  findings = faults.keys().map(fault => {
    alarm = alarm_for(search.flow, faults[fault], fault)
    Finding { alarm, taps: faults[fault], follows: root_cause(search.flow, faults, fault) }
  })

  ordered = findings.sorted_by(finding => (finding.fault() is :exposed(_), finding.taps.size))
  prove every fault, taps in faults {
    is_folded(search.flow, fault, taps)
      or ordered.any(other => other.fault() == fault and other.follows is none)
  }

  ordered
}

fn alarm_for(flow: Flow, taps: [Tap], fault: Fault) -> Alarm {
  proved require reproduces(flow, taps, fault)
  claim result.fault() == fault and raises(flow, taps, result)

  replay(flow, taps)?.alarms(flow).first_where(alarm => alarm.fault() == fault)
    else panic("these taps reproduce the fault")
}

spec fn is_folded(flow: Flow, fault: Fault, taps: [Tap]) -> Bool {
  fault is :exposed(_) and passes_a_fault(flow, taps)
}

// Whether some fault shows before the last of the taps.
spec fn passes_a_fault(flow: Flow, taps: [Tap]) -> Bool {
  any count in 0..taps.size {
    outcome(flow, taps[..count]) is some(phone) and not phone.faults(flow).is_empty()
  }
}

// Whether each fault that shows before the last of the taps is listed, with fewer taps.
spec fn are_listed_on_the_way(flow: Flow, faults: Map<Fault, List<Tap>>, taps: [Tap]) -> Bool {
  every count in 0..taps.size {
    every fault: Fault {
      if reproduces(flow, taps[..count], fault) {
        faults.get(fault) is some(fewer) and fewer.size < taps.size
      }
    }
  }
}

proof fn faults_on_the_way_are_found(search: Search, taps: [Tap]) {
  require taps.size <= search.depth
  claim are_listed_on_the_way(search.flow, routes_to_faults(search), taps)

  prove every count in 0..taps.size {
    every fault: Fault {
      if reproduces(search.flow, taps[..count], fault) {
        routes_to_faults(search).get(fault) is some(fewer) and fewer.size < taps.size
      }
    }
  } by {
    every_fault_is_reported_at_its_shortest(search, taps[..count], fault)
  }
}

// Each earlier fault has a shorter sequence, so this ends at one that follows no other.
fn root_cause(flow: Flow, faults: Map<Fault, List<Tap>>, fault: Fault) -> Fault? {
  proved require faults.has(fault)
  proved require every _, taps in faults { are_listed_on_the_way(flow, faults, taps) }
  claim (result is not none) == is_folded(flow, fault, faults[fault])
  claim if result is some(root) { faults.has(root) and not is_folded(flow, root, faults[root]) }
  decreases faults[fault].size

  if fault is :reused(_) { return none }
  earlier = try first_fault_on_the_way(flow, faults[fault])
  root_cause(flow, faults, earlier) else earlier
}

fn first_fault_on_the_way(flow: Flow, taps: [Tap]) -> Fault? {
  claim (result is not none) == passes_a_fault(flow, taps)
  claim if result is some(fault) {
    any count in 0..taps.size { reproduces(flow, taps[..count], fault) }
  }

  var phone = Phone(flow)
  for done, tap in taps {
    invariant outcome(flow, taps[..done]) == phone
    invariant every count in 0..done {
      outcome(flow, taps[..count]) is some(earlier) and earlier.faults(flow).is_empty()
    }

    if phone.faults(flow).first() is some(fault) { return fault }
    prove if phone.after(flow, tap) is none {
      every count in done + 1..taps.size { outcome(flow, taps[..count]) is none }
    }

    phone = try phone.after(flow, tap)
  }

  none
}
