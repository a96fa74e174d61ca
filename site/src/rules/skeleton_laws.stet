// The page searches again only when the map's skeleton changes. These show that it needn't before.
import ./faults { Fault }
import ./flow { Flow, Id, are_wired_alike }
import ./phone { Phone, Tap, outcome, reproduces }

pub proof fn the_same_skeleton_has_the_same_faults(a: Flow, b: Flow, taps: [Tap], fault: Fault) {
  require a.skeleton() == b.skeleton()
  claim outcome(a, taps) == outcome(b, taps)
  claim reproduces(a, taps, fault) == reproduces(b, taps, fault)

  equal_skeletons_are_wired_alike(a, b)
  the_same_taps_lead_to_the_same_phone(a, b, taps)

  // Besides the phone, a fault depends only on these two marks.
  prove a.is_private(fault.screen()) == b.is_private(fault.screen())
  prove a.is_one_time(fault.screen()) == b.is_one_time(fault.screen())
}

pub proof fn equal_skeletons_are_wired_alike(a: Flow, b: Flow) {
  require a.skeleton() == b.skeleton()
  claim are_wired_alike(a, b)

  prove are_wired_alike(a.skeleton(), b.skeleton())
}

pub proof fn the_same_taps_lead_to_the_same_phone(a: Flow, b: Flow, taps: [Tap]) {
  require are_wired_alike(a, b)
  claim outcome(a, taps) == outcome(b, taps)

  last = taps.last() else return
  the_same_taps_lead_to_the_same_phone(a, b, taps[..taps.size - 1])
  before = outcome(a, taps[..taps.size - 1]) else return
  a_tap_does_the_same(a, b, before, last)
}

proof fn a_tap_does_the_same(a: Flow, b: Flow, before: Phone, tap: Tap) {
  require are_wired_alike(a, b)
  claim before.after(a, tap) == before.after(b, tap)
}
