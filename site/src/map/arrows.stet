// The map's arrows. Each has a line under the cards, and a label over them.
import ../rules/flow { Arrow, Flow, Id }
import ../rules/wording { arrow_label, screen_name }
import ../state/player
import ../state/selection { Item }
import ../state/workspace
import ../symbols { MoveIcon }
import ./camera
import ./geometry { Curve, Link, Point, reaching, route }
import ./trail { back_presses, last_number }

// About how many of a label's small letters fit on a line.
const letters_per_line = 18

// The designer's arrows are routed first, so that they stay put as a replay adds its Backs.
pub view Arrows(centers: Map<Id, Point>) {
  live ids = workspace.flow.arrows.keys()
  live forward = workspace.flow.arrows.map((_, arrow) => link_for(workspace.flow, arrow))
  live backs = back_presses(workspace.flow, player.steps_taken)
  live curves = route(centers, @forward + @backs.map(back => back.link))

  for i, id in @ids key id {
    arrow = workspace.flow.arrows.get(id) else continue
    curve = @curves.get(i) else continue
    number = last_number(player.steps_taken, :arrow(id))
    <div class="arrow move-{arrow.move.name}" class.walked={number is not none}>
      <Line curve={curve}/>
      <Label id={id} arrow={arrow} curve={curve} number={number}/>
    </div>
  }
  for i, back in @backs key back.number {
    curve = @curves.get(@ids.size + i) else continue
    <div class="arrow back" class.at-fault={back.is_at_fault}>
      <Line curve={curve}/>
      <span class="arrow-label" style.left="{curve.middle().x}px" style.top="{curve.middle().y}px">
        <span class="step-number">"{back.number}"</span>"Back"
      </span>
    </div>
  }
}

// An arrow that's still being drawn.
pub view LooseArrow(card: Point, tip: Point) {
  if not tip.is_on_card(card) {
    <div class="arrow loose"><Line curve={reaching(card, tip)}/></div>
  }
}

view Line(curve: Curve) {
  <svg class="stroke" aria-hidden="true">
    <path class="glow" d={curve.path()}/>
    <path class="line" d={curve.path()}/>
    <path class="head" d={curve.head_path()}/>
  </svg>
}

view Label(id: Id, arrow: Arrow, curve: Curve, number: Int?) {
  live label = arrow_label(workspace.flow, id)
  live notes = effects(arrow)

  <button
    class="plain arrow-label"
    aria-label="Arrow {@label}"
    aria-pressed={selection.item == Item.arrow(id)}
    on.click={selection.pick(:arrow(id))}
    on.keyup={if event.key == "Tab" { camera.bring_into_view(curve.middle()) }}
    on.pointerdown={event.stop_propagation()}
    style.left="{curve.middle().x}px"
    style.top="{curve.middle().y}px"
  >
    if number is some(step) { <span class="step-number">"{step}"</span> }
    <span class="words"><MoveIcon move={arrow.move}/><span>{@label}</span></span>
    if arrow.is_from_any_screen() { <small class="anywhere">"from any screen"</small> }
    if unwinding(workspace.flow, arrow) is some(words) { <small class="unwinding">{words}</small> }
    if not @notes.is_empty() { <small>{@notes.join(", ")}</small> }
  </button>
}

fn unwinding(flow: Flow, arrow: Arrow) -> Text? {
  "unwinds to {screen_name(flow, try arrow.unwinds_to)}"
}

fn link_for(flow: Flow, arrow: Arrow) -> Link {
  letters = unwinding(flow, arrow)?.char_count() else 0
  extra_lines = letters.ceil_div(letters_per_line) + if arrow.is_from_any_screen() { 1 } else { 0 }
  Link { from: arrow.from, to: arrow.to, extra_lines }
}

fn effects(arrow: Arrow) -> List<Text> {
  var notes = List<Text>()
  if arrow.session == :sign_in { notes.push("signs in") }
  if arrow.session == :sign_out { notes.push("signs out") }
  if not arrow.completes.is_empty() { notes.push("completes") }
  if not arrow.renews.is_empty() { notes.push("starts anew") }
  notes
}
