// Where the arrows run on the map, in the map's own units.
import ../rules/flow { Coordinate, Flow, Id, max_coordinate }

pub const card_width = 112.0
pub const card_height = 128.0
pub const grid = 10.0
const label_width = 110.0
const label_height = 32.0
const line_height = 13.0
const arrow_gap = 5.0

// How far an arrow may bow to either side, in order of preference.
const bends = [0.0, 70.0, -70.0, 150.0, -150.0, 240.0, -240.0, 340.0, -340.0, 480.0, -480.0]

pub data Point { x: F64, y: F64 }

// `extra_lines` is how much taller than usual its label is.
pub data Link { from: Id, to: Id, extra_lines: Int = 0 }

// `overhang` is how much further than usual it reaches, both up and down.
data Label { middle: Point, overhang: F64 }

// A quadratic curve.
pub data Curve { start: Point, control: Point, end: Point }

pub fn Curve.at(self, t: F64) -> Point {
  (a, b, c) = ((1.0 - t) * (1.0 - t), 2.0 * t * (1.0 - t), t * t)
  Point {
    x: a * @start.x + b * @control.x + c * @end.x,
    y: a * @start.y + b * @control.y + c * @end.y,
  }
}

pub fn Curve.middle(self) -> Point { @at(0.5) }

pub fn Curve.path(self) -> Text { "M{@start.text()} Q{@control.text()} {@end.text()}" }

pub fn Curve.head_path(self) -> Text {
  back = direction(@end, @control)
  left = @end.plus(back.x * 11.0 - back.y * 5.0, back.y * 11.0 + back.x * 5.0)
  right = @end.plus(back.x * 11.0 + back.y * 5.0, back.y * 11.0 - back.x * 5.0)
  "M{@end.text()} L{left.text()} L{right.text()} Z"
}

pub fn Point.plus(self, dx: F64, dy: F64) -> Point { Point { x: @x + dx, y: @y + dy } }

pub fn Point.is_on_card(self, card: Point) -> Bool {
  @is_near(card, card_width / 2.0, card_height / 2.0)
}

fn Point.is_near(self, other: Point, across: F64, down: F64) -> Bool {
  (@x - other.x).abs() < across and (@y - other.y).abs() < down
}

fn Point.text(self) -> Text { "{@x.to_fixed(0)} {@y.to_fixed(0)}" }

pub fn centers_of(flow: Flow) -> Map<Id, Point> {
  var centers = Map<Id, Point>()
  for id, screen in flow.screens { centers[id] = Point { x: F64(screen.x), y: F64(screen.y) } }
  centers
}

pub fn snap(position: F64) -> Coordinate {
  ((position / grid).round() * grid).to_int_clamped(-max_coordinate, max_coordinate)
}

// A place for a new card, as close to `near` as leaves room for an arrow on every side.
pub fn free_spot(cards: [Point], near: Point) -> Point {
  var reach = 0.0
  loop {
    for (across, down) in [(280.0, 0.0), (0.0, 210.0), (-280.0, 0.0), (0.0, -210.0)] {
      spot = near.plus(across * reach, down * reach)
      if not cards.any(card => card.is_near(spot, 200.0, 180.0)) { return spot }
    }

    reach += 1.0
  }
}

// A straight line from a card to any point.
pub fn reaching(card: Point, tip: Point) -> Curve {
  start = edge(card, tip)
  Curve { start, control: start, end: tip }
}

// A curve for each link. Each is the straightest that keeps clear of the other cards, and of the
// labels of the links before it. If it can't do both, the label comes first, since it has to be
// clicked.
pub fn route(cards: Map<Id, Point>, links: [Link]) -> List<Curve> {
  var curves = List<Curve>(), labels = List<Label>()
  for link in links {
    (from, to) = (cards[link.from], cards[link.to])
    choices = if from == to { loops(from) } else { bends.map(bend => bowed(from, to, bend)) }
    overhang = F64(link.extra_lines) * line_height / 2.0
    readable = choices.filter(choice => has_room_for_label(choice, overhang, labels))
    clear = readable.first_where(choice => misses_cards(choice, link, cards))
    curve = clear else (readable.first() else choices[0])
    labels.push(Label { middle: curve.middle(), overhang })
    curves.push(curve)
  }

  curves
}

fn has_room_for_label(curve: Curve, overhang: F64, labels: [Label]) -> Bool {
  middle = curve.middle()
  hides_head =
    overhang > 0.0 and middle.is_near(curve.end, label_width * 0.7, label_height * 0.9 + overhang)
  not hides_head and not labels.any(label => {
    label.middle.is_near(middle, label_width, label_height + label.overhang + overhang)
  })
}

fn misses_cards(curve: Curve, link: Link, cards: Map<Id, Point>) -> Bool {
  points = List.filled_by(15, i => curve.at(F64(i + 1) / 16.0))
  cards.all((id, card) => {
    id == link.from
      or id == link.to
      or not points.any(point => point.is_near(card, card_width * 0.65, card_height * 0.65))
  })
}

fn bowed(from: Point, to: Point, bend: F64) -> Curve {
  along = direction(from, to)
  control =
    from.plus((to.x - from.x) / 2.0 - along.y * bend, (to.y - from.y) / 2.0 + along.x * bend)
  Curve { start: edge(from, control), control, end: edge(to, control) }
}

// An arrow from a screen to itself loops round one of the card's corners.
fn loops(card: Point) -> List<Curve> {
  (across, down) = (card_width / 2.0 + arrow_gap, card_height / 2.0 + arrow_gap)
  [(1.0, -1.0), (-1.0, -1.0), (-1.0, 1.0), (1.0, 1.0)].map(((x, y)) => Curve {
    start: card.plus(x * 20.0, y * down),
    control: card.plus(x * 160.0, y * 160.0),
    end: card.plus(x * across, y * 30.0),
  })
}

// Where a line from the middle of a card toward `target` comes out of it.
fn edge(card: Point, target: Point) -> Point {
  along = direction(card, target)
  share = max(
    along.x.abs() / (card_width / 2.0 + arrow_gap),
    along.y.abs() / (card_height / 2.0 + arrow_gap),
  )
  card.plus(along.x / share, along.y / share)
}

fn direction(from: Point, to: Point) -> Point {
  (dx, dy) = (to.x - from.x, to.y - from.y)
  length = (dx * dx + dy * dy).sqrt()
  if length == 0.0 { Point { x: 1.0, y: 0.0 } } else { Point { x: dx / length, y: dy / length } }
}
