// A repair that unwinds or clears the history mends its problem, and doesn't just move it.
import ./detours { Place, is_closed, leads, places, without_detours }
import ./findings { Finding }
import ./flow { Flow, Id }
import ./phone { Phone, Tap, outcome, reproduces }
import ./repairs { Repair, recurs_by_detours, repaired, suggest }

// Whether they're the same up to and including tap number `changed`, end in the same tap, and
// otherwise differ only in Backs and openings of the app.
spec fn is_variation(other: [Tap], reported: [Tap], changed: Int) -> Bool {
  other.size > changed
    and other[..changed + 1] == reported[..changed + 1]
    and other.last() == reported.last()
    and forward_taps(other) == forward_taps(reported)
}

spec fn forward_taps(taps: [Tap]) -> [Tap] { taps.filter(tap => tap is not :back | :open_app) }

// There's no limit on how long `other` is.
pub proof fn no_back_or_opening_undoes_a_repair(
  flow: Flow,
  finding: Finding,
  repair: Repair,
  arrow: Id,
  changed: Int,
  other: [Tap],
) {
  require suggest(flow, finding).has(repair)
  require (repair is :unwind(id, _) | :clear_history(id)) and id == arrow
  require 0 <= changed < finding.taps.size and finding.taps[changed] == :arrow(arrow)
  require is_variation(other, finding.taps, changed)
  claim not reproduces(repaired(flow, repair), other, finding.fault())

  mended = repaired(flow, repair)
  prove not recurs_by_detours(mended, finding, arrow)
  if reproduces(mended, other, finding.fault()) {
    every_variation_is_tried(mended, finding, arrow, changed, other)
  }
}

proof fn every_variation_is_tried(
  flow: Flow,
  finding: Finding,
  arrow: Id,
  changed: Int,
  other: [Tap],
) {
  require 0 <= changed < finding.taps.size and finding.taps[changed] == :arrow(arrow)
  require is_variation(other, finding.taps, changed) and reproduces(flow, other, finding.fault())
  claim recurs_by_detours(flow, finding, arrow)

  (lead_up, other_lead_up) = (finding.taps[..finding.taps.size - 1], other[..other.size - 1])
  detours_from = if lead_up.find(:arrow(arrow)) is some(first) { first + 1 } else { lead_up.size }
  the_same_taps_are_needed(finding.taps, other, changed, detours_from)
  needed = without_detours(lead_up[detours_from..])
  prove needed == forward_taps(lead_up[detours_from..])
  the_first_taps_can_be_made(flow, other, detours_from)
  start = outcome(flow, other[..detours_from]) else return
  found = places(flow, start, needed)
  every_place_is_found(flow, found, needed, other_lead_up, detours_from, other_lead_up.size)
}

proof fn the_first_taps_can_be_made(flow: Flow, taps: [Tap], count: Int) {
  require 0 <= count <= taps.size and outcome(flow, taps) is not none
  claim outcome(flow, taps[..count]) is not none

  if count < taps.size {
    the_first_taps_can_be_made(flow, taps[..taps.size - 1], count)
  }
}

proof fn the_same_taps_are_needed(reported: [Tap], other: [Tap], changed: Int, detours_from: Int) {
  require 0 <= changed < reported.size and reported[changed] is :arrow(_)
  require is_variation(other, reported, changed)
  require 0 <= detours_from <= changed + 1 and detours_from < reported.size
  claim detours_from < other.size
  claim forward_taps(other[detours_from..other.size - 1])
    == forward_taps(reported[detours_from..reported.size - 1])

  // The two begin alike and end alike, so what's between must match too.
  in_three_parts(reported, detours_from)
  if other.size > detours_from { in_three_parts(other, detours_from) }
}

proof fn in_three_parts(taps: [Tap], at: Int) {
  require 0 <= at < taps.size
  claim forward_taps(taps)
    == forward_taps(taps[..at])
      + forward_taps(taps[at..taps.size - 1])
      + forward_taps(taps[taps.size - 1..])
}

// Each phone that the taps pass through, from `detours_from` on, is at one of the places that were
// found.
proof fn every_place_is_found(
  flow: Flow,
  found: Set<Place>,
  needed: [Tap],
  taps: [Tap],
  detours_from: Int,
  count: Int,
) {
  require 0 <= detours_from <= count <= taps.size and needed == forward_taps(taps[detours_from..])
  require is_closed(flow, needed, found)
  require outcome(flow, taps[..detours_from]) is some(start)
    and found.has(Place { phone: start, made: 0 })
  claim if outcome(flow, taps[..count]) is some(phone) {
    found.has(Place { phone, made: forward_taps(taps[detours_from..count]).size })
  }

  if count == detours_from { return }
  every_place_is_found(flow, found, needed, taps, detours_from, count - 1)
  tap = taps[count - 1]
  prove taps[detours_from..count] == taps[detours_from..count - 1] + [tap]
  prove taps[detours_from..] == taps[detours_from..count] + taps[count..]
  made = forward_taps(taps[detours_from..count - 1]).size
  prove tap is :back | :open_app or needed.get(made) == tap
  before = outcome(flow, taps[..count - 1]) else return
  now = before.after(flow, tap) else return
  prove outcome(flow, taps[..count]) == now
  now_made = if tap is :back | :open_app { made } else { made + 1 }
  prove forward_taps(taps[detours_from..count]).size == now_made
  prove leads(flow, needed, Place { phone: before, made }, Place { phone: now, made: now_made })
}
