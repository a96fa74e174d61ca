// A repair that unwinds or clears the history mends its problem, and doesn't just move it.
import ./findings { Finding }
import ./flow { Flow, Id }
import ./phone { Tap }
import ./repairs { Repair, repaired, suggest }
import ./search { reproduces }

// Whether they're the same up to and including tap number `changed`, end in the same tap, and
// otherwise differ only in Backs and openings of the app.
spec fn is_variation(other: [Tap], reported: [Tap], changed: Int) -> Bool {
  other.size > changed
    and other[..changed + 1] == reported[..changed + 1]
    and other.last() == reported.last()
    and forward_taps(other) == forward_taps(reported)
}

spec fn forward_taps(taps: [Tap]) -> [Tap] { taps.filter(tap => tap is not :back | :open_app) }

// There's no limit on how long `other` is.
pub proof fn no_back_or_opening_undoes_a_repair(
  flow: Flow,
  finding: Finding,
  repair: Repair,
  arrow: Id,
  changed: Int,
  other: [Tap],
) {
  require suggest(flow, finding).has(repair)
  require (repair is :unwind(id, _) | :clear_history(id)) and id == arrow
  require 0 <= changed < finding.taps.size and finding.taps[changed] == :arrow(arrow)
  require is_variation(other, finding.taps, changed)
  claim not reproduces(repaired(flow, repair), other, finding.fault)
}
