// The taps that the phone is showing. Only the taps are kept, so after an edit the phone shows
// where the same taps now lead.
import ../rules/journey { walk }
import ../rules/phone { Phone, Tap }
import ./workspace

var taps: List<Tap> = []

pub live steps = walk(workspace.flow, @taps)
pub live phone: Phone = @steps.last()?.after else Phone(workspace.flow)
pub live possible_taps = @phone.taps(workspace.flow)
pub live faults = @phone.faults(workspace.flow)

pub fn make(tap: Tap) {
  if @possible_taps.has(tap) { @taps = @steps.map(step => step.tap) + [tap] }
}
