// The map, which can be panned and zoomed.
import icons { Icon }
import page
import extra/gestures { Motion, Placement }
import extra/zoomable/buttons
import ../rules/flow { Flow, Id, Move }
import ../state/workspace
import ../symbols { MoveIcon, move_title }
import ./arrows { Arrows }
import ./cards { Card }
import ./geometry { Point, card_height, card_width }

const min_scale = 0.1
const max_scale = 2.5

pub view Canvas() {
  var frame = Point { x: 720.0, y: 760.0 }
  var pointers = gestures.Pointers.new()

  // Until someone moves the map, it's kept fitted to its frame.
  var moved: Placement? = none
  live placement = @moved else fitted(@centers.values(), @frame)

  live centers = centers_of(workspace.flow)

  task measure {
    await page.watch_rect("#map", found => {
      if found is some(box) and box.width > 0.0 { @frame = Point { x: box.width, y: box.height } }
    })
  }

  fn follow(motion: Motion) {
    var next = @placement
    next.follow(motion, min_scale: min_scale, max_scale: max_scale)
    @moved = next
  }

  fn zoom(scale: F64) {
    if scale == 0.0 {
      @moved = none
    } else {
      follow(Motion { x: @frame.x / 2.0, y: @frame.y / 2.0, scale })
    }
  }

  <section class="map-pane" aria-label="Map">
    <div class="map-frame">
      <div
        id="map"
        on.pointerdown={@pointers.press(event)}
        on.pointermove={if @pointers.move(event) is some(motion) { follow(motion) }}
        on.pointerup={@pointers.lift(event)}
        on.pointercancel={@pointers.cancel(event)}
        on.wheel.prevent={follow(gestures.wheel(event))}
      >
        <div
          class="world"
          style.transform="translate({@placement.x}px, {@placement.y}px) scale({@placement.scale})"
        >
          <Arrows centers={@centers}/>
          for id, screen in workspace.flow.screens {
            at = @centers.get(id) else continue
            <Card id={id} screen={screen} at={at}/>
          }
        </div>
      </div>
      <buttons.Buttons
        can_zoom_in={@placement.scale < max_scale}
        can_zoom_out={true}
        on.zoom={zoom(value)}
      />
    </div>
    <Legend/>
  </section>
}

fn centers_of(flow: Flow) -> Map<Id, Point> {
  var centers = Map<Id, Point>()
  for id, screen in flow.screens { centers[id] = Point { x: F64(screen.x), y: F64(screen.y) } }
  centers
}

// Shows every card in the middle of the frame, at no more than its natural size.
fn fitted(cards: [Point], frame: Point) -> Placement {
  (xs, ys) = (cards.map(card => card.x), cards.map(card => card.y))
  (left, right) = (xs.min() else 0.0, xs.max() else 0.0)
  (top, bottom) = (ys.min() else 0.0, ys.max() else 0.0)
  across = frame.x / (right - left + card_width + 64.0)
  down = frame.y / (bottom - top + card_height + 72.0)
  scale = min(across, down).clamp(min_scale, 1.0)
  Placement {
    x: (frame.x - (left + right) * scale) / 2.0,
    y: (frame.y - (top + bottom) * scale) / 2.0,
    scale,
  }
}

view Legend() {
  <ul class="legend" aria-label="Legend">
    for move in Move.all {
      <li class="move-{move.name}"><MoveIcon move={move}/>{move_title(move)}</li>
    }
    <li><span class="mark private"><Icon name={icons.lock}/></span>"Private"</li>
    <li><span class="mark once">"1×"</span>"One-time"</li>
    <li><span class="mark notified"><Icon name={icons.bell}/></span>"Notification"</li>
  </ul>
}
