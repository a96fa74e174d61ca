// What the pointer does on the map. A drag changes the flow only when it's let go, so one that's
// interrupted leaves nothing behind.
import extra/gestures
import ../rules/flow { Id, Screen }
import ../state/selection
import ../state/workspace { Burst }
import ./camera
import ./geometry { Point, centers_of, free_spot, snap }

pub type Part = card | handle
pub data Grip { part: Part, screen: Id, at: Point }

var pointers = gestures.Pointers.new()
pub var grip: Grip? = none

// Where each card is drawn, which for one that's held is under the pointer.
pub live centers: Map<Id, Point> = with_held_card(centers_of(workspace.flow), @grip)

fn with_held_card(take cards: Map<Id, Point>, held: Grip?) -> Map<Id, Point> {
  if held is some(it) and it.part == :card and cards.has(it.screen) { cards[it.screen] = it.at }
  cards
}

// A card calls this, and then the same event bubbles to `press`.
pub fn grab(event: PointerEvent, part: Part, screen: Id) {
  if event.button == 0 {
    @grip = Grip { part, screen, at: @centers.get(screen) else return }
  }
}

pub fn press(event: PointerEvent) {
  if event.button != 0 { return }
  @pointers.press(event)

  // A second finger turns a drag into a pinch.
  if @pointers.count() > 1 { @grip = none }
}

pub fn move(event: PointerEvent) {
  motion = @pointers.move(event) else return
  held = @grip else return camera.follow(motion)
  camera.hold_still()
  at = match held.part {
    :card => held.at.plus(motion.dx / camera.placement.scale, motion.dy / camera.placement.scale)
    :handle => camera.point_under(event.x, event.y)
  }

  @grip = Grip { ..held, at }
}

pub fn lift(event: PointerEvent) {
  is_tap = @pointers.lift(event)
  held = @grip.take() else {
    if is_tap { selection.pick(none) }
    return
  }

  match (held.part, is_tap) {
    (:card, true) => selection.pick(:screen(held.screen))
    (:card, false) => put_card(held.screen, held.at)
    (:handle, true) => add_screen(held.at, from: held.screen)
    (:handle, false) => drop_arrow(held.screen, held.at)
  }
}

pub fn cancel() {
  @pointers = gestures.Pointers.new()
  @grip = none
}

pub fn put_card(id: Id, at: Point, burst: Burst? = none) {
  workspace.change_screen(id, it => (it.x, it.y) = (snap(at.x), snap(at.y)), burst)
}

fn drop_arrow(from: Id, at: Point) {
  match @centers.keys().last_where(id => at.is_on_card(@centers[id])) {
    some(to) => selection.add_arrow(from, to)
    none => add_screen(at, from: from)
  }
}

pub fn add_screen(near: Point, from: Id? = none) {
  at = free_spot(@centers.values(), near)
  selection.add_screen(Screen { name: "", x: snap(at.x), y: snap(at.y) }, from)
  camera.bring_into_view(at)
}
