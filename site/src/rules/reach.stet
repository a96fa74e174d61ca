// How soon a Return or an Unwind could reach down the stack. Most never get far: a dialog's "Close"
// is tapped just above the screen that opened it, and so can't uncover an older entry of that one.
import ./flow { Arrow, Flow, Id }

// For each screen that some arrow seeks, and each screen that could be on top, it takes at least
// this many taps to find the nearest sought entry that's now under the top one.
pub type Reach = Map<Id, Map<Id, Size>>

// A way for a new entry of `to` to come on top, over an entry of `from` or in its place.
pub data Hop { from: Id, to: Id, taps: Size, keeps_from: Bool }

// Nothing is known of a screen that isn't on the map, so its bound is 0.
pub fn fewest_taps(reach: Reach, top: Id, sought: Id) -> Size { reach.get(sought)?.get(top) else 0 }

// Whether no arrow or notification finds an entry any sooner than `reach` says.
pub spec fn is_sound(reach: Reach, flow: Flow) -> Bool {
  (every _, arrow in flow.arrows {
    if arrow.sought() is some(sought) {
      reach.has(sought) and every top: Id {
        if can_leave(arrow, top) and top != sought { fewest_taps(reach, top, sought) <= 1 }
      }
    }
  })
    and (every hop: Hop {
      if is_hop(flow, hop) { allows_for(reach, hop) }
    })
}

pub spec fn allows_for(reach: Reach, hop: Hop) -> Bool {
  every sought, _ in reach {
    (hop.keeps_from and hop.from == sought)
      or fewest_taps(reach, hop.from, sought) <= hop.taps + fewest_taps(reach, hop.to, sought)
  }
}

pub spec fn is_hop(flow: Flow, hop: Hop) -> Bool {
  (any _, arrow in flow.arrows { is_made_by(hop, arrow) })
    or (flow.screens.get(hop.to)?.notification?.move is some(move)
      and move != :clear
      and hop.taps == 1
      and hop.keeps_from == (move != :replace))
}

// The session is left out of account, which can only make a bound lower than it need be.
fn can_leave(arrow: Arrow, screen: Id) -> Bool {
  arrow.is_from_any_screen() or arrow.from == screen
}

spec fn is_made_by(hop: Hop, arrow: Arrow) -> Bool {
  keeps_from = arrow.move is not :replace | :return_to
  arrow.move != :clear
    and ((can_leave(arrow, hop.from) and hop == Hop { ..hop, to: arrow.to, taps: 1, keeps_from })
      or (arrow.unwinds_to is some(from)
        and hop == Hop { from, to: arrow.to, taps: 0, keeps_from: true }))
}

// Whether it has the map's screens, and gives one tap at most from each arrow that seeks `sought`.
spec fn is_seeded(taps: Map<Id, Size>, flow: Flow, sought: Id) -> Bool {
  (every id: Id { taps.has(id) == flow.screens.has(id) })
    and (every _, arrow in flow.arrows {
      every top, count in taps {
        if arrow.sought() == sought and can_leave(arrow, top) and top != sought { count <= 1 }
      }
    })
}

spec fn is_settled_for(taps: Map<Id, Size>, hops: [Hop], sought: Id) -> Bool {
  every hop in hops {
    (hop.keeps_from and hop.from == sought) or taps[hop.from] <= hop.taps + taps[hop.to]
  }
}

// Any number of taps over `most` is given as `most`.
pub fn reach_of(flow: Flow, most: Size) -> Reach {
  claim is_sound(result, flow)
  claim terminates

  hops = hops_of(flow)
  var reach = Reach()
  for _, arrow in flow.arrows {
    invariant every sought, taps in reach {
      is_seeded(taps, flow, sought) and is_settled_for(taps, hops, sought)
    }

    sought = arrow.sought() else continue
    if not reach.has(sought) { reach[sought] = taps_to_find(flow, hops, sought, most) }
  }

  reach
}

fn hops_of(flow: Flow) -> List<Hop> {
  claim every hop in result { flow.screens.has(hop.from) and flow.screens.has(hop.to) }
  claim every hop: Hop {
    if is_hop(flow, hop) and flow.screens.has(hop.from) { result.has(hop) }
  }

  var hops = flow.arrows.values().flat_map(arrow => hops_along(flow, arrow))
  for to, screen in flow.screens {
    invariant every hop: Hop {
      if is_hop(flow, hop) and flow.screens.has(hop.from) and not _rest.has(hop.to) {
        hops.has(hop)
      }
    }

    move = screen.notification?.move else continue
    if move == :clear { continue }
    keeps_from = move != :replace
    hops.append(flow.screens.keys().map(from => Hop { from, to, taps: 1, keeps_from }))
  }

  hops
}

fn hops_along(flow: Flow, arrow: Arrow) -> List<Hop> {
  claim every hop: Hop {
    if is_made_by(hop, arrow) and flow.screens.has(hop.from) { result.has(hop) }
  }

  if arrow.move == :clear { return [] }
  keeps_from = arrow.move is :stack | :dialog | :unwind
  sources = flow.screens.keys().filter(id => can_leave(arrow, id))
  var hops = sources.map(from => Hop { from, to: arrow.to, taps: 1, keeps_from })

  // The tap that finds an Unwind's screen stacks its target there too.
  if arrow.unwinds_to is some(from) {
    hops.push(Hop { from, to: arrow.to, taps: 0, keeps_from: true })
  }

  hops
}

fn taps_to_find(flow: Flow, hops: [Hop], sought: Id, most: Size) -> Map<Id, Size> {
  proved require every hop in hops { flow.screens.has(hop.from) and flow.screens.has(hop.to) }
  claim is_seeded(result, flow, sought) and is_settled_for(result, hops, sought)
  claim terminates

  seekers = flow.arrows.filter((_, arrow) => arrow.sought() == sought)
  var taps: Map<Id, Size> = Map.of(flow.screens.keys(), id => {
    is_start = id != sought and seekers.any((_, arrow) => can_leave(arrow, id))
    (id, if is_start { Size(1) } else { most })
  })

  loop {
    invariant is_seeded(taps, flow, sought)
    decreases taps.values().sum()

    if not shorten(edit taps, hops, sought) { return taps }
  }
}

// Returns false once no hop gives a shorter way.
fn shorten(edit taps: Map<Id, Size>, hops: [Hop], sought: Id) -> Bool {
  proved require every hop in hops { taps.has(hop.from) and taps.has(hop.to) }
  claim is_no_longer(taps, old taps)
  claim if result {
    taps.values().sum() < (old taps).values().sum()
  } else {
    is_settled_for(taps, hops, sought)
  }

  var is_shorter = false
  for done, hop in hops {
    invariant is_no_longer(taps, old taps)
    invariant if is_shorter {
      taps.values().sum() < (old taps).values().sum()
    } else {
      identical(taps, old taps) and is_settled_for(taps, hops[..done], sought)
    }

    // An entry of the sought screen that stays in the stack hides those under it.
    if hop.keeps_from and hop.from == sought { continue }
    if taps[hop.to] < taps[hop.from] - hop.taps {
      taps[hop.from] = taps[hop.to] + hop.taps
      is_shorter = true
    }
  }

  is_shorter
}

spec fn is_no_longer(now: Map<Id, Size>, was: Map<Id, Size>) -> Bool {
  every id: Id {
    now.has(id) == was.has(id) and (not was.has(id) or now[id] <= was[id])
  }
}
