// The map, with its cards, its arrows and its buttons.
import icons { Icon }
import extra/gestures
import extra/zoomable/buttons
import ../rules/flow { Move }
import ../state/workspace
import ../symbols { MoveIcon, move_title }
import ./arrows { Arrows, LooseArrow }
import ./camera
import ./cards { Card }
import ./drawing

pub view Canvas() {
  task measure { await camera.watch_frame() }

  <section class="map-pane" aria-label="Map">
    <div class="map-tools">
      <button class="small" on.click={drawing.add_screen(camera.middle())}>
        <Icon name={icons.plus}/>"Add screen"
      </button>
      <p>"Click anything to edit it. Drag from a screen's ⊕ to draw an arrow."</p>
      <buttons.Buttons
        can_zoom_in={camera.placement.scale < camera.max_scale}
        can_zoom_out={true}
        on.zoom={camera.zoom(value)}
      />
    </div>
    <div
      id="map"
      role="group"
      aria-label="Screens and arrows"
      tabindex="0"
      on.keydown={camera.follow_key(event)}
      on.pointerdown={drawing.press(event)}
      on.pointermove={drawing.move(event)}
      on.pointerup={drawing.lift(event)}
      on.pointercancel={drawing.cancel()}
      on.wheel.prevent={camera.follow(gestures.wheel(event))}
    >
      <World/>
      if workspace.flow.screens.is_empty() {
        <p class="blank-map">"Begin with “Add screen”, for the screen that your app opens at."</p>
      }
    </div>
    <Legend/>
  </section>
}

view World() {
  live place = camera.placement

  <div class="world" style.transform="translate({@place.x}px, {@place.y}px) scale({@place.scale})">
    <Arrows centers={drawing.centers}/>
    for id, screen in workspace.flow.screens {
      at = drawing.centers.get(id) else continue
      <Card id={id} screen={screen} at={at}/>
    }
    if drawing.grip is some(held)
        and held.part == :handle
        and drawing.centers.get(held.screen) is some(card) {
      <LooseArrow card={card} tip={held.at}/>
    }
  </div>
}

view Legend() {
  <ul class="legend" aria-label="Legend">
    for move in Move.all {
      <li class="move-{move.name}"><MoveIcon move={move}/>{move_title(move)}</li>
    }
    <li><span class="mark private"><Icon name={icons.lock}/></span>"Private"</li>
    <li><span class="mark once">"1×"</span>"One-time"</li>
    <li><span class="mark notified"><Icon name={icons.bell}/></span>"Notification"</li>
  </ul>
}
