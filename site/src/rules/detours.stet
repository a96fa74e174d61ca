// Where some taps could lead, if the customer were also to press Back and open the app at will.
import ./flow { Flow }
import ./phone { Phone, Tap }

pub fn without_detours(taps: [Tap]) -> List<Tap> {
  taps.filter(tap => tap is not :back | :open_app)
}

// A phone on the way, and how many of the needed taps have been made.
pub data Place { phone: Phone, made: Size }

// Whether a detour, or the next of the needed taps, leads from one place to the other.
pub spec fn leads(flow: Flow, needed: [Tap], from: Place, to: Place) -> Bool {
  (to.made == from.made
      and (from.phone.after(flow, :back) == to.phone
        or from.phone.after(flow, :open_app) == to.phone))
    or (to.made == from.made + 1
      and needed.get(from.made) is some(tap)
      and from.phone.after(flow, tap) == to.phone)
}

pub spec fn is_closed(flow: Flow, needed: [Tap], found: Set<Place>) -> Bool {
  every from in found {
    every to: Place { not leads(flow, needed, from, to) or found.has(to) }
  }
}

// Every place that the needed taps lead to, in order, with any detours before, between and after.
// There are only so many, since a detour just shortens the stack or begins it again.
pub fn places(flow: Flow, start: Phone, needed: [Tap]) -> Set<Place> {
  spec first = Place { phone: start, made: 0 }
  claim result.has(first) and is_closed(flow, needed, result)

  var found = Set<Place>(), pending: List<Place> = [Place { phone: start, made: 0 }]
  loop {
    invariant found.has(first) or pending.has(first)
    invariant every from in found {
      every to: Place {
        not leads(flow, needed, from, to) or found.has(to) or pending.has(to)
      }
    }

    place = pending.pop() else return found
    if found.add(place) { pending.append(onward(flow, needed, place)) }
  }
}

fn onward(flow: Flow, needed: [Tap], from: Place) -> List<Place> {
  claim every to: Place { result.has(to) == leads(flow, needed, from, to) }

  var next = List<Place>()
  if from.phone.after(flow, :back) is some(phone) { next.push(Place { phone, made: from.made }) }
  if from.phone.after(flow, :open_app) is some(phone) {
    next.push(Place { phone, made: from.made })
  }

  if needed.get(from.made) is some(tap) and from.phone.after(flow, tap) is some(phone) {
    next.push(Place { phone, made: from.made + 1 })
  }

  next
}
