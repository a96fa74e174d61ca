// Which part of the map is in view.
import page
import extra/gestures { Motion, Placement }
import ../state/workspace
import ./geometry { Point, card_height, card_width, centers_of }

pub const max_scale = 2.5
const room_round_spot = 80.0

var frame = Point { x: 720.0, y: 760.0 }

live whole_map = fitted(centers_of(workspace.flow).values(), @frame)
live min_scale = min(0.1, @whole_map.scale)

// Until someone moves the map, it's kept fitted to its frame.
var moved: Placement? = none
pub live placement: Placement = @moved else @whole_map

// Follows the size of the map's element, for as long as its caller runs.
pub fn watch_frame() {
  await page.watch_rect("#map", found => {
    if found is some(box) and box.width > 0.0 { @frame = Point { x: box.width, y: box.height } }
  })
}

pub fn point_under(x: F64, y: F64) -> Point {
  (across, down) = @placement.point_under(x, y)
  Point { x: across, y: down }
}

pub fn middle() -> Point { point_under(@frame.x / 2.0, @frame.y / 2.0) }

pub fn follow(motion: Motion) {
  var next = @placement
  next.follow(motion, min_scale: @min_scale, max_scale: max_scale)
  @moved = next
}

pub fn hold_still() { @moved = @placement }

pub fn show_all() { @moved = none }

// A scale of 0 shows the whole map.
pub fn zoom(scale: F64) {
  steer(Motion { x: @frame.x / 2.0, y: @frame.y / 2.0, scale })
}

pub fn follow_key(event: KeyEvent) {
  motion = gestures.key(event, @frame.x, @frame.y) else return
  event.prevent_default()
  steer(motion)
}

fn steer(motion: Motion) {
  if motion.scale == 0.0 { show_all() } else { follow(motion) }
}

// Pans just far enough to show a card or a label that has its middle at `spot`.
pub fn bring_into_view(spot: Point) {
  (first, last) = (point_under(0.0, 0.0), point_under(@frame.x, @frame.y))
  (across, down) = (overshoot(spot.x, first.x, last.x), overshoot(spot.y, first.y, last.y))
  if across == 0.0 and down == 0.0 { return }
  Placement { x, y, scale } = @placement
  @moved = Placement { x: x - across * scale, y: y - down * scale, scale }
}

fn overshoot(position: F64, first: F64, last: F64) -> F64 {
  min(position - room_round_spot - first, 0.0) + max(position + room_round_spot - last, 0.0)
}

// Shows every card in the middle of the frame, at no more than its natural size.
fn fitted(cards: [Point], frame: Point) -> Placement {
  (xs, ys) = (cards.map(card => card.x), cards.map(card => card.y))
  (left, right) = (xs.min() else 0.0, xs.max() else 0.0)
  (top, bottom) = (ys.min() else 0.0, ys.max() else 0.0)
  across = frame.x / (right - left + card_width + 64.0)
  down = frame.y / (bottom - top + card_height + 72.0)
  scale = min(min(across, down), 1.0)
  Placement {
    x: (frame.x - (left + right) * scale) / 2.0,
    y: (frame.y - (top + bottom) * scale) / 2.0,
    scale,
  }
}
