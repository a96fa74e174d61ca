// When two phones look alike, and how one is trimmed to the entries that are in sight. The top of
// search.stet says what sight, reach and a lookout are.
import ./flow { Id }
import ./phone { Entry, Phone, below_top, down_to }
import ./reach { Reach, fewest_taps }
import ./sight_laws { equal_tops_agree, less_sight_agrees }

// Whether two phones are the same, but for entries that it takes `sight` taps or more to uncover.
pub spec fn look_alike(reach: Reach, a: Phone, b: Phone, sight: Int) -> Bool {
  a.is_signed_in == b.is_signed_in
    and a.completed == b.completed
    and a.paid_twice == b.paid_twice
    and agree(reach, a.stack, b.stack, sight)
}

// Their tops are the same, and so is what Back, a Return or an Unwind could uncover in time.
pub spec fn agree(reach: Reach, a: [Entry], b: [Entry], sight: Int) -> Bool {
  decreases a.size

  if sight <= 0 { return true }
  top = a.last() else return b.is_empty()
  b.last() == top
    and agree(reach, below_top(a), below_top(b), sight - 1)
    and every sought, _ in reach {
      left = sight - fewest_taps(reach, top.screen, sought)
      agree(reach, down_to(below_top(a), sought), down_to(below_top(b), sought), left)
    }
}

// Whether they agree from their nearest entries of a screen downward.
pub spec fn agree_from(reach: Reach, a: [Entry], b: [Entry], sought: Id, sight: Int) -> Bool {
  agree(reach, down_to(a, sought), down_to(b, sought), sight)
}

// How far the search has to see from the nearest entry of a sought screen.
data Lookout { screen: Id, sight: Size }

pub fn trimmed(reach: Reach, whole: Phone, sight: Size) -> Phone {
  claim look_alike(reach, result, whole, sight)

  sought = whole.stack.filter(entry => reach.has(entry.screen))
  lookouts = sought.map(entry => Lookout { screen: entry.screen, sight: 0 })
  Phone {
    stack: in_sight(reach, whole.stack, sight, lookouts),
    is_signed_in: whole.is_signed_in,
    completed: whole.completed,
    paid_twice: whole.paid_twice,
  }
}

// The entries that can be seen from the top, or from one of the lookouts.
fn in_sight(reach: Reach, stack: [Entry], sight: Size, lookouts: [Lookout]) -> List<Entry> {
  proved require every entry in stack {
    not reach.has(entry.screen) or lookouts.any(lookout => lookout.screen == entry.screen)
  }

  claim every entry in result { stack.has(entry) }
  claim agree(reach, result, stack, sight)
  claim every lookout in lookouts {
    agree_from(reach, result, stack, lookout.screen, lookout.sight)
  }

  decreases stack.size

  if lookouts.is_empty() {
    top_entries = stack[max(stack.size - sight, 0)..]
    proof equal_tops_agree(reach, top_entries, stack, sight)
    return top_entries
  }

  top = stack.last() else return []
  var here = sight
  for lookout in lookouts {
    if lookout.screen == top.screen { here = max(here, lookout.sight) }
  }

  lower = lookouts.map(lookout => {
    from_above = if lookout.screen == top.screen { 0 } else { lookout.sight }
    from_here = here - fewest_taps(reach, top.screen, lookout.screen)
    Lookout { ..lookout, sight: max(from_above, from_here) }
  })

  under = below_top(stack)
  var kept = in_sight(reach, under, max(here - 1, 0), lower)
  spec seen = kept
  if here > 0 { kept.push(top) }

  // The lower lookouts see all that the top entry has to, and all that the given ones have to.
  prove every i in 0..lookouts.size {
    agree_from(reach, seen, under, lookouts[i].screen, lower[i].sight)
  }

  prove every sought, _ in reach {
    agree_from(reach, seen, under, sought, here - fewest_taps(reach, top.screen, sought))
  } by {
    if lookouts.find_where(lookout => lookout.screen == sought) is some(i) {
      left = here - fewest_taps(reach, top.screen, sought)
      less_sight_agrees(reach, down_to(seen, sought), down_to(under, sought), lower[i].sight, left)
    } else {
      prove down_to(seen, sought).is_empty() and down_to(under, sought).is_empty()
    }
  }

  prove if here > 0 { below_top(kept) == seen }
  prove agree(reach, kept, stack, here)
  prove every i in 0..lookouts.size {
    agree_from(reach, kept, stack, lookouts[i].screen, lookouts[i].sight)
  } by {
    (sought, left) = (lookouts[i].screen, lookouts[i].sight)
    if sought == top.screen {
      less_sight_agrees(reach, kept, stack, here, left)
    } else {
      less_sight_agrees(reach, down_to(seen, sought), down_to(under, sought), lower[i].sight, left)
    }
  }

  kept
}
