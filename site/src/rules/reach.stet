// How soon a Return or an Unwind could reach down the stack. Most never get far: a dialog's "Close"
// is tapped just above the screen that opened it, and so can't uncover an older entry of that one.
import ./flow { Flow, Id }

// For each screen that some arrow seeks, and each screen that could be on top, it takes at least
// this many taps to find the nearest sought entry that's now under the top one.
pub type Reach = Map<Id, Map<Id, Size>>

// A way for a new entry of `to` to come on top, over an entry of `from` or in its place.
data Hop { from: Id, to: Id, taps: Size, keeps_from: Bool }

// Nothing is known of a screen that isn't on the map, so its bound is 0.
pub fn fewest_taps(reach: Reach, top: Id, sought: Id) -> Size { reach.get(sought)?.get(top) else 0 }

// Whether no arrow or notification finds an entry any sooner than `reach` says.
pub spec fn is_sound(reach: Reach, flow: Flow) -> Bool {
  every _, arrow in flow.arrows {
    if arrow.sought() is some(sought) { reach.has(sought) }
  }
}

// Any number of taps over `most` is given as `most`.
pub fn reach_of(flow: Flow, most: Size) -> Reach {
  claim is_sound(result, flow)

  hops = hops_of(flow)
  var reach = Reach()
  for _, arrow in flow.arrows {
    sought = arrow.sought() else continue
    if not reach.has(sought) { reach[sought] = taps_to_find(flow, hops, sought, most) }
  }

  reach
}

fn hops_of(flow: Flow) -> List<Hop> {
  var hops = List<Hop>()
  for _, arrow in flow.arrows {
    if arrow.move == :clear { continue }
    keeps_from = arrow.move is :stack | :dialog | :unwind
    hops.push(Hop { from: arrow.from, to: arrow.to, taps: 1, keeps_from })

    // The tap that finds an Unwind's screen stacks its target there too.
    if arrow.unwinds_to is some(from) {
      hops.push(Hop { from, to: arrow.to, taps: 0, keeps_from: true })
    }
  }

  for to, screen in flow.screens {
    move = screen.notification?.move else continue
    if move == :clear { continue }
    for from, _ in flow.screens {
      hops.push(Hop { from, to, taps: 1, keeps_from: move != :replace })
    }
  }

  hops
}

fn taps_to_find(flow: Flow, hops: [Hop], sought: Id, most: Size) -> Map<Id, Size> {
  var taps = Map<Id, Size>()
  for id, _ in flow.screens { taps[id] = most }
  for _, arrow in flow.arrows {
    if arrow.sought() == sought and arrow.from != sought { taps[arrow.from] = 1 }
  }

  var is_settled = false
  while not is_settled {
    is_settled = true
    for hop in hops {
      // An entry of the sought screen that stays in the stack hides those under it.
      if hop.keeps_from and hop.from == sought { continue }
      if taps[hop.to] < taps[hop.from] - hop.taps {
        taps[hop.from] = taps[hop.to] + hop.taps
        is_settled = false
      }
    }
  }

  taps
}
