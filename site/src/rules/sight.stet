// Back removes one entry at a time, so with few taps left, the bottom of a stack is out of reach.
// Phones that differ only down there have the same future, and the search need follow only one.
import ./flow { Flow }
import ./phone { Phone, Tap }

// Whether two phones are the same, but for what lies under their top `sight` entries.
pub spec fn look_alike(a: Phone, b: Phone, sight: Int) -> Bool {
  a.is_signed_in == b.is_signed_in
    and a.completed == b.completed
    and min(a.stack.size, sight) == min(b.stack.size, sight)
    and every i in max(a.stack.size - sight, 0)..a.stack.size {
      a.stack[i] == b.stack[i + b.stack.size - a.stack.size]
    }
}

pub fn trimmed(whole: Phone, sight: Size) -> Phone {
  claim look_alike(result, whole, sight)

  Phone {
    stack: whole.stack[max(whole.stack.size - sight, 0)..],
    is_signed_in: whole.is_signed_in,
    completed: whole.completed,
  }
}

pub proof fn a_tap_keeps_them_alike(flow: Flow, a: Phone, b: Phone, sight: Int, tap: Tap) {
  require sight >= 1 and look_alike(a, b, sight)
  claim a.allows(flow, tap) == b.allows(flow, tap)
  claim if b.after(flow, tap) is some(next_b) {
    a.after(flow, tap) is some(next_a) and look_alike(next_a, next_b, sight - 1)
  }
}
