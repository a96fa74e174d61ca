// Puts a search's faults in the order that a designer should read them.
import ./flow { Flow }
import ./phone { Fault, Phone, Tap }

// One slip, such as a sign-out that keeps the history, can expose every screen behind it. So a
// finding whose taps pass through an earlier fault names the one that it `follows`.
pub data Finding { key fault: Fault, taps: List<Tap>, follows: Fault? = none }

// Reopened confirmations come first, since they can cost money, and then the quickest to reproduce.
pub fn arrange(flow: Flow, faults: Map<Fault, List<Tap>>) -> List<Finding> {
  claim every finding in result { faults.get(finding.fault) == finding.taps }
  claim every fault, _ in faults { result.any(finding => finding.fault == fault) }

  findings = faults.keys().map(fault => {
    Finding { fault, taps: faults[fault], follows: root_cause(flow, faults, fault) }
  })

  findings.sorted_by(finding => (finding.fault is :exposed(_), finding.taps.size))
}

// Each earlier fault has a shorter sequence, so this ends at one that follows no other.
fn root_cause(flow: Flow, faults: Map<Fault, List<Tap>>, fault: Fault) -> Fault? {
  earlier = try first_fault_on_the_way(flow, try faults.get(fault))
  root_cause(flow, faults, earlier) else earlier
}

fn first_fault_on_the_way(flow: Flow, taps: [Tap]) -> Fault? {
  var phone = Phone(flow)
  for tap in taps {
    if phone.faults(flow).first() is some(fault) { return fault }
    phone = try phone.after(flow, tap)
  }

  none
}
