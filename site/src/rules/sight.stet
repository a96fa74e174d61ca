// With few taps left, most of a stack is out of reach. Back removes one entry at a time, and it
// takes some taps to come to a Return or an Unwind. Phones that differ only in entries that are out
// of reach have the same future, and the search need follow only one.
import ./flow { Flow, Id }
import ./phone { Entry, Phone, Tap, below_top, down_to }
import ./reach { Reach, fewest_taps, is_sound }

// Whether two phones are the same, but for entries that it takes `sight` taps or more to uncover.
pub spec fn look_alike(reach: Reach, a: Phone, b: Phone, sight: Int) -> Bool {
  a.is_signed_in == b.is_signed_in
    and a.completed == b.completed
    and agree(reach, a.stack, b.stack, sight)
}

pub spec fn agree(reach: Reach, a: [Entry], b: [Entry], sight: Int) -> Bool {
  decreases a.size

  if sight <= 0 { return true }
  top = a.last() else return b.is_empty()
  b.last() == top
    and agree(reach, below_top(a), below_top(b), sight - 1)
    and every sought, _ in reach {
      left = sight - fewest_taps(reach, top.screen, sought)
      agree(reach, down_to(below_top(a), sought), down_to(below_top(b), sought), left)
    }
}

// How far the search has to see from the nearest entry of a sought screen.
data Lookout { screen: Id, sight: Size }

pub fn trimmed(reach: Reach, whole: Phone, sight: Size) -> Phone {
  claim look_alike(reach, result, whole, sight)

  sought = whole.stack.filter(entry => reach.has(entry.screen))
  lookouts = sought.map(entry => Lookout { screen: entry.screen, sight: 0 })
  Phone {
    stack: in_sight(reach, whole.stack, sight, lookouts),
    is_signed_in: whole.is_signed_in,
    completed: whole.completed,
  }
}

// The entries that can be seen from the top, or from one of the lookouts.
fn in_sight(reach: Reach, stack: [Entry], sight: Size, lookouts: [Lookout]) -> List<Entry> {
  if lookouts.is_empty() { return stack[max(stack.size - sight, 0)..] }
  top = stack.last() else return []
  var here = sight
  for lookout in lookouts {
    if lookout.screen == top.screen { here = max(here, lookout.sight) }
  }

  lower = lookouts.map(lookout => {
    from_above = if lookout.screen == top.screen { 0 } else { lookout.sight }
    from_here = here - fewest_taps(reach, top.screen, lookout.screen)
    Lookout { ..lookout, sight: max(from_above, from_here) }
  })

  var kept = in_sight(reach, below_top(stack), max(here - 1, 0), lower)
  if here > 0 { kept.push(top) }
  kept
}

pub proof fn a_tap_keeps_them_alike(
  flow: Flow,
  reach: Reach,
  a: Phone,
  b: Phone,
  sight: Int,
  tap: Tap,
) {
  require is_sound(reach, flow) and sight >= 1 and look_alike(reach, a, b, sight)
  claim a.allows(flow, tap) == b.allows(flow, tap)
  claim if b.after(flow, tap) is some(next_b) {
    a.after(flow, tap) is some(next_a) and look_alike(reach, next_a, next_b, sight - 1)
  }
}
