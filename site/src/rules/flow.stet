// A flow is the map that a designer draws: screens, and the arrows that lead forward between them.
import json { Json }

// Screens and arrows draw their ids from one counter, and until that runs out, none is used twice.
pub type Id = Int

pub const max_coordinate = 100_000
pub type Coordinate = Int where -max_coordinate <= it <= max_coordinate

// What going forward does to the history.
pub type Move = stack | replace | dialog | clear | return_to | unwind

Move is Json { return_to as "return" }

// The moves that a notification can make.
pub table Opening | as_move: Move {
  stack           | :stack
  replace         | :replace
  dialog          | :dialog
  clear           | :clear
}

pub type SessionChange = keep | sign_in | sign_out

// When an arrow can be tapped from any screen. As an optional it's left out of a file while it's
// off, so a map with no such arrow is written as it was before there were any.
pub type Condition = while_signed_in

// What the phone draws for a screen. It has no bearing on the check.
pub type Look = plain | passcode | balance | list | form | summary | success | card | settings

pub data Notification {
  text: Text,
  move: Opening = :stack,
  // While the customer is signed out, it opens the app afresh in place of its own screen.
  needs_sign_in: Bool = false,
  // It can't be tapped while its screen, a one-time confirmation, stands completed.
  is_withdrawn_when_done: Bool = false,
}

// `x` and `y` are the middle of the screen's card on the map.
pub data Screen {
  name: Text,
  x: Coordinate = 0,
  y: Coordinate = 0,
  look: Look = :plain,
  is_private: Bool = false,
  is_one_time: Bool = false,
  notification: Notification? = none,
}

pub data Arrow {
  from: Id,
  // With this, `from` says only where the arrow is drawn.
  from_any_screen: Condition? = none,
  to: Id,
  label: Text,
  move: Move = :stack,
  // The screen that an Unwind goes back to, before it stacks its target.
  unwinds_to: Id? = none,
  session: SessionChange = :keep,
  // The one-time confirmations that this tap finishes, as "Pay" does.
  completes: List<Id> = [],
  // The ones that it begins anew, as "New transfer" does, so that they may be opened again.
  renews: List<Id> = [],
}

pub fn Arrow.is_from_any_screen(self) -> Bool { @from_any_screen is not none }

// The screen whose nearest entry this arrow goes back to, if it's a kind that does.
pub fn Arrow.sought(self) -> Id? {
  if @move == :return_to { @to } else { @unwinds_to }
}

// A new Unwind names its `from`, and so acts as a Stack from there until that's changed.
pub fn Arrow.set_move(edit self, move: Move) {
  @move = move
  @unwinds_to = if move == :unwind { @unwinds_to else @from } else { none }
}

// What the app's icon opens, and whether the customer is signed in before their first tap.
pub data Launch { screen: Id? = none, signed_in_screen: Id? = none, is_signed_in: Bool = false }

pub type Flow {
  pub readonly name: Text,
  pub readonly screens: Map<Id, Screen>,
  pub readonly arrows: Map<Id, Arrow>,
  pub readonly launch: Launch,
  next_id: Size,
}
  // Nothing points at a screen that isn't on the map.
  claim every _, arrow in @arrows { @screens.has(arrow.from) and @screens.has(arrow.to) }
  claim is_among(@launch.screen, @screens) and is_among(@launch.signed_in_screen, @screens)
  // Every Unwind names a screen that's on the map, and no other arrow names any.
  claim every _, arrow in @arrows { unwinds_among(arrow, @screens) }
  // An arrow has at most one effect on each confirmation, and none on any other id.
  claim every _, arrow in @arrows {
    (every id in arrow.completes { is_confirmation(id, @screens) })
      and (every id in arrow.renews {
        is_confirmation(id, @screens) and not arrow.completes.has(id)
      })
  }
  claim every id, _ in @screens { id < @next_id }
  claim every id, _ in @arrows { id < @next_id }

pub Flow is Json

fn is_among(choice: Id?, screens: Map<Id, Screen>) -> Bool { screens.has(choice else return true) }

fn unwinds_among(arrow: Arrow, screens: Map<Id, Screen>) -> Bool {
  match arrow.unwinds_to {
    some(id) => arrow.move == :unwind and screens.has(id)
    none => arrow.move != :unwind
  }
}

fn is_confirmation(id: Id, screens: Map<Id, Screen>) -> Bool {
  claim result == (screens.has(id) and screens[id].is_one_time)

  screens.get(id)?.is_one_time else false
}

pub fn Flow.new(name: Str) -> Flow {
  Flow { name, screens: Map(), arrows: Map(), launch: Launch {}, next_id: 1 }
}

pub fn Flow.is_private(self, id: Id) -> Bool {
  claim result == (@screens.has(id) and @screens[id].is_private)

  @screens.get(id)?.is_private else false
}

pub fn Flow.is_one_time(self, id: Id) -> Bool {
  claim result == (@screens.has(id) and @screens[id].is_one_time)

  is_confirmation(id, @screens)
}

// The flow without its words, positions and looks, none of which change where a tap leads.
pub fn Flow.skeleton(self) -> Flow {
  claim are_wired_alike(self, result)

  var bare = copy self
  bare.name = ""
  for _, edit arrow in bare.arrows { arrow.label = "" }
  for _, edit screen in bare.screens {
    (screen.name, screen.x, screen.y, screen.look) = ("", 0, 0, Look.plain)
    if edit screen.notification is some(notification) { notification.text = "" }
  }

  bare
}

// Whether two flows agree on everything but their words, positions and looks.
pub spec fn are_wired_alike(a: Flow, b: Flow) -> Bool {
  a.launch == b.launch
    and (every id: Id {
      arrow_wiring(a.arrows.get(id)) == arrow_wiring(b.arrows.get(id))
    })
    and (every id: Id {
      screen_wiring(a.screens.get(id)) == screen_wiring(b.screens.get(id))
    })
}

spec fn arrow_wiring(found: Arrow?) -> Arrow? {
  arrow = try found
  Arrow { ..arrow, label: "" }
}

spec fn screen_wiring(found: Screen?) -> Screen? {
  screen = try found
  notification = screen.notification.map(it => Notification { ..it, text: "" })
  Screen { ..screen, name: "", x: 0, y: 0, look: :plain, notification }
}

pub fn Flow.rename(edit self, name: Str) { @name = name }

pub fn Flow.set_launch(edit self, launch: Launch) {
  if is_among(launch.screen, @screens) and is_among(launch.signed_in_screen, @screens) {
    @launch = launch
  }
}

// The first screen on a map becomes the one that the app opens at.
pub fn Flow.add_screen(edit self, screen: Screen) -> ignorable Id {
  claim not (old @screens).has(result) and @screens.get(result) == screen
  claim every other, kept in old @screens { @screens.get(other) == kept }
  claim never panics
  claim terminates

  id = @new_id()
  if @screens.is_empty() { @launch.screen = id }
  @screens[id] = screen
  id
}

pub fn Flow.set_screen(edit self, id: Id, screen: Screen) {
  claim every other, kept in old @screens {
    @screens.get(other) == if other == id { screen } else { kept }
  }

  claim every other, _ in old @arrows { @arrows.has(other) }

  if not @screens.has(id) { return }
  if not screen.is_one_time { @forget_confirmation(id) }
  @screens[id] = screen
}

pub fn Flow.change_screen(edit self, id: Id, make_change: fn(edit Screen)) {
  var screen = copy (@screens.get(id) else return)
  make_change(edit screen)
  @set_screen(id, screen)
}

pub fn Flow.change_notification(edit self, id: Id, make_change: fn(edit Notification)) {
  @change_screen(id, screen => if edit screen.notification is some(it) { make_change(edit it) })
}

// The arrows to and from the screen go with it. Any other that unwinds to it becomes a Stack.
pub fn Flow.remove_screen(edit self, id: Id) {
  claim not @screens.has(id)
  claim every other, kept in old @screens { other == id or @screens.get(other) == kept }
  claim every other, arrow in old @arrows {
    @arrows.has(other) == (arrow.from != id and arrow.to != id)
  }

  claim every other, was in old @arrows {
    if @arrows.get(other) is some(now) { is_left_without(now, was, id) }
  }

  @forget_confirmation(id)
  @arrows.retain((_, arrow) => arrow.from != id and arrow.to != id)
  spec remaining = @arrows
  for _, edit arrow in @arrows {
    if arrow.unwinds_to == id { arrow.set_move(:stack) }
  }

  // The loop changes nothing but the kind of an arrow that unwound to the screen.
  prove every other, was in remaining {
    @arrows.get(other)
      == if was.unwinds_to == id { Arrow { ..was, move: :stack, unwinds_to: none } } else { was }
  }

  if @launch.screen == id { @launch.screen = none }
  if @launch.signed_in_screen == id { @launch.signed_in_screen = none }
  @screens.retain((other, _) => other != id)
  prove every other: Id {
    other == id or @screens.get(other) == (old @screens).get(other)
  }

  prove every other: Id {
    other == id or is_confirmation(other, @screens) == is_confirmation(other, old @screens)
  }
}

// Whether an arrow is as it was, but for what it had to do with a screen that has gone.
spec fn is_left_without(now: Arrow, was: Arrow, gone: Id) -> Bool {
  rest = if was.unwinds_to == gone { Arrow { ..was, move: :stack, unwinds_to: none } } else { was }
  has_lost_effects_on(now, rest, gone)
}

spec fn has_lost_effects_on(now: Arrow, was: Arrow, gone: Id) -> Bool {
  now == Arrow { ..was, completes: now.completes, renews: now.renews }
    and (every id: Id {
      now.completes.has(id) == (id != gone and was.completes.has(id))
    })
    and (every id: Id { now.renews.has(id) == (id != gone and was.renews.has(id)) })
}

fn Flow.forget_confirmation(edit self, id: Id) {
  claim identical(self, Flow { ..old self, arrows: @arrows })
  claim every _, arrow in @arrows { not arrow.completes.has(id) and not arrow.renews.has(id) }
  claim every other, was in old @arrows {
    @arrows.get(other) is some(now) and has_lost_effects_on(now, was, id)
  }

  for _, edit arrow in @arrows { arrow.forget(id) }
}

fn Arrow.forget(edit self, id: Id) {
  claim has_lost_effects_on(self, old self, id)

  @completes.retain(other => other != id)
  @renews.retain(other => other != id)
}

// Returns none for an arrow that doesn't fit the map.
pub fn Flow.add_arrow(edit self, arrow: Arrow) -> ignorable Id? {
  claim (result is not none) == (old self).fits(arrow)
  claim if result is some(id) { not (old @arrows).has(id) and @arrows.get(id) == arrow }
  claim every other, kept in old @arrows { @arrows.get(other) == kept }
  claim never panics
  claim terminates

  if not @fits(arrow) { return none }
  id = @new_id()
  @arrows[id] = arrow
  id
}

pub fn Flow.set_arrow(edit self, id: Id, arrow: Arrow) {
  claim if (old @arrows).has(id) and (old self).fits(arrow) {
    @arrows.get(id) == arrow
  } else {
    identical(self, old self)
  }

  if @arrows.has(id) and @fits(arrow) { @arrows[id] = arrow }
}

pub fn Flow.change_arrow(edit self, id: Id, make_change: fn(edit Arrow)) {
  var arrow = copy (@arrows.get(id) else return)
  make_change(edit arrow)
  @set_arrow(id, arrow)
}

pub fn Flow.remove_arrow(edit self, id: Id) {
  claim not @arrows.has(id) and @screens == old @screens
  claim every other, kept in old @arrows { other == id or @arrows.get(other) == kept }

  @arrows.retain((other, _) => other != id)
}

fn Flow.fits(self, arrow: Arrow) -> Bool {
  @screens.has(arrow.from)
    and @screens.has(arrow.to)
    and unwinds_among(arrow, @screens)
    and arrow.completes.all(id => @is_one_time(id))
    and arrow.renews.all(id => @is_one_time(id) and not arrow.completes.has(id))
}

// So the editor refuses no arrow that a map could hold.
pub proof fn every_arrow_on_a_map_fits_it(flow: Flow) {
  claim every _, arrow in flow.arrows { flow.fits(arrow) }
}

pub proof fn a_downloaded_map_reads_back(flow: Flow) {
  claim json.try_decode<Flow>(json.encode(flow)) == flow
}

// A file can put the counter at its limit. It then stays there, and the highest free id is used.
fn Flow.new_id(edit self) -> Id {
  claim result < @next_id and not @screens.has(result) and not @arrows.has(result)
  claim identical(self, Flow { ..old self, next_id: @next_id })
  claim never panics
  claim terminates

  @next_id.increment_capped()
  var id: Id = @next_id - 1
  while @screens.has(id) or @arrows.has(id) {
    invariant every used in id + 1..@next_id { @screens.has(used) or @arrows.has(used) }
    decreases id - Int.min_value()

    // There's a free id within as many steps as there are screens and arrows.
    spec tried = range_list(id, @next_id)
    prove every i in 0..tried.size { tried[i] == id + i }
    prove every j in 0..tried.size {
      every i in 0..j { tried[i] != tried[j] }
    }

    proof pigeonhole(tried, used => used, @screens.keys() + @arrows.keys())
    prove @next_id - id <= @screens.size + @arrows.size
    id -= 1
  }

  id
}
