// Which part of the map is in view.
import page
import extra/gestures { Motion, Placement }
import ../state/workspace
import ./geometry { Point, card_height, card_width, centers_of }

pub const max_scale = 2.5

var frame = Point { x: 720.0, y: 760.0 }

live whole_map = fitted(centers_of(workspace.flow).values(), @frame)
live min_scale = min(0.1, @whole_map.scale)

// Until someone moves the map, it's kept fitted to its frame.
var moved: Placement? = none
pub live placement: Placement = @moved else @whole_map

// Follows the size of the map's element, for as long as its caller runs.
pub fn watch_frame() {
  await page.watch_rect("#map", found => {
    if found is some(box) and box.width > 0.0 { @frame = Point { x: box.width, y: box.height } }
  })
}

pub fn point_under(x: F64, y: F64) -> Point {
  (across, down) = @placement.point_under(x, y)
  Point { x: across, y: down }
}

pub fn middle() -> Point { point_under(@frame.x / 2.0, @frame.y / 2.0) }

pub fn follow(motion: Motion) {
  var next = @placement
  next.follow(motion, min_scale: @min_scale, max_scale: max_scale)
  @moved = next
}

pub fn hold_still() { @moved = @placement }

pub fn show_all() { @moved = none }

pub fn zoom(scale: F64) {
  follow(Motion { x: @frame.x / 2.0, y: @frame.y / 2.0, scale })
}

pub fn bring_into_view(card: Point) {
  (first, last) = (point_under(0.0, 0.0), point_under(@frame.x, @frame.y))
  is_in_view = first.x + card_width / 2.0 <= card.x <= last.x - card_width / 2.0
    and first.y + card_height / 2.0 <= card.y <= last.y - card_height / 2.0
  if not is_in_view { show_all() }
}

// Shows every card in the middle of the frame, at no more than its natural size.
fn fitted(cards: [Point], frame: Point) -> Placement {
  (xs, ys) = (cards.map(card => card.x), cards.map(card => card.y))
  (left, right) = (xs.min() else 0.0, xs.max() else 0.0)
  (top, bottom) = (ys.min() else 0.0, ys.max() else 0.0)
  across = frame.x / (right - left + card_width + 64.0)
  down = frame.y / (bottom - top + card_height + 72.0)
  scale = min(min(across, down), 1.0)
  Placement {
    x: (frame.x - (left + right) * scale) / 2.0,
    y: (frame.y - (top + bottom) * scale) / 2.0,
    scale,
  }
}
