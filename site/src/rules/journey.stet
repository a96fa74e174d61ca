// A sequence of taps, with the phone as it is at each one.
import ./flow { Flow }
import ./phone { Phone, Tap, outcome }

pub data Step { tap: Tap, before: Phone, after: Phone }

// It stops short at a tap that can't be made, as happens once the map has been edited.
pub fn walk(flow: Flow, taps: [Tap]) -> List<Step> {
  claim result.size <= taps.size
  claim every i in 0..result.size {
    result[i].tap == taps[i] and outcome(flow, taps[..i + 1]) == result[i].after
  }

  claim every i in 0..result.size { outcome(flow, taps[..i]) == result[i].before }
  claim result.size == taps.size or outcome(flow, taps[..result.size + 1]) is none

  var steps = List<Step>(), before = Phone(flow)
  for done, tap in taps {
    invariant steps.size == done and outcome(flow, taps[..done]) == before

    after = before.after(flow, tap) else break
    steps.push(Step { tap, before, after })
    before = after
  }

  steps
}
