// A screen as it's drawn on the map.
import icons { Icon }
import ../rules/flow { Id, Look, Screen }
import ../rules/wording { screen_name }
import ../state/checker
import ../state/player
import ../state/selection { Item }
import ../state/workspace
import ./camera
import ./drawing
import ./geometry { Point, card_height, card_width, grid }
import ./trail { numbers_on }

pub view Card(id: Id, screen: Screen, at: Point) {
  live name = screen_name(workspace.flow, id)
  live is_showing = player.phone.top_screen() == id

  fn nudge(event: KeyEvent) {
    (across, down) = match event.key {
      "ArrowLeft" => (-grid, 0.0)
      "ArrowRight" => (grid, 0.0)
      "ArrowUp" => (0.0, -grid)
      "ArrowDown" => (0.0, grid)
      else => return
    }

    event.prevent_default()
    drawing.put_card(id, at.plus(across, down), burst: :nudge(id))
    camera.bring_into_view(at.plus(across, down))
  }

  // The pointer's clicks are told from its drags in drawing.stet, so `on.click` takes only a key's.
  //
  // Stet follows a drag outside an element's edges if it has both `on.pointerdown` and
  // `on.pointermove` (`stet doc PAGES.animation`). The face's and the handle's `on.pointermove` are
  // empty because the moves bubble to the map, whose own handler does the dragging.
  <div
    class="screen-card"
    class.showing={@is_showing}
    class.at-fault={@is_showing and not player.alarms.is_empty()}
    style.left="{at.x}px"
    style.top="{at.y}px"
    style.width="{card_width}px"
    style.min-height="{card_height}px"
  >
    <button
      class="plain face"
      aria-label="Screen {@name}"
      aria-pressed={selection.item == Item.screen(id)}
      on.click={if event.click_count == 0 { selection.pick(:screen(id)) }}
      on.keydown={nudge(event)}
      on.keyup={if event.key == "Tab" { camera.bring_into_view(at) }}
      on.pointerdown={drawing.grab(event, :card, id)}
      on.pointermove={}
    >
      <svg class="sketch" viewBox="0 0 80 60" aria-hidden="true">
        <path d={sketch(screen.look)}/>
      </svg>
      <span class="name" class.long={is_long(@name)}><span>{@name}</span></span>
    </button>
    <span
      class="handle"
      aria-hidden="true"
      on.pointerdown={drawing.grab(event, :handle, id)}
      on.pointermove={}
    >
      <Icon name={icons.plus}/>
    </span>
    <Marks screen={screen} is_first={workspace.flow.launch.screen == id}/>
    if checker.problems.any(problem => problem.fault().screen() == id) {
      <span class="mark alarm" role="img" aria-label="Has a problem">"!"</span>
    }
    <div class="step-numbers">
      for step in numbers_on(workspace.flow, player.steps_taken, id) {
        <span class="step-number">"{step}"</span>
      }
    </div>
  </div>
}

// Smaller letters keep a word such as "підтвердження" on one line.
fn is_long(name: Str) -> Bool {
  name.char_count() > 30 or name.split(' ').list().any(word => word.char_count() > 10)
}

view Marks(screen: Screen, is_first: Bool) {
  <div class="marks">
    if is_first { <span class="first-screen">"Start"</span> }
    if screen.is_private {
      <span class="mark private" role="img" aria-label="Private"><Icon name={icons.lock}/></span>
    }
    if screen.is_one_time {
      <span class="mark once" role="img" aria-label="One-time">"1×"</span>
    }
    if screen.notification is not none {
      <span class="mark notified" role="img" aria-label="Entry point">
        <Icon name={icons.bell}/>
      </span>
    }
  </div>
}

table sketch(look: Look) -> Literal {
  :plain    => "M14 18h34M14 30h52M14 42h44"
  :passcode => "M28 12h1m11 0h1m11 0h1M24 28h4m10 0h4m10 0h4M24 39h4m10 0h4m10 0h4M24 50h4m10 0h4m10 0h4"
  :balance  => "M12 10h56v24H12zM20 22h22M12 47h12m10 0h12m10 0h12"
  :list     => "M13 15h1m9 0h26m10 0h8M13 30h1m9 0h20m16 0h8M13 45h1m9 0h24m12 0h8"
  :form     => "M12 10h18M12 20h56v14H12zM12 48h56"
  :summary  => "M26 12h28M12 28h16m22 0h18M12 38h20m24 0h12M12 50h56"
  :success  => "M40 11a19 19 0 1 0 .1 0zM31 30l7 7 12-13"
  :card     => "M12 12h56v36H12zM12 23h56M20 39h16"
  :settings => "M20 9a7 7 0 1 0 .1 0zM36 16h26M13 36h54M13 48h54"
}
