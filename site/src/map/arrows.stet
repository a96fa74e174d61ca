// The map's arrows. Each has a line under the cards, and a label over them.
import ../rules/flow { Arrow, Id }
import ../rules/wording { arrow_label }
import ../state/workspace
import ../symbols { MoveIcon }
import ./geometry { Curve, Link, Point, route }

data Drawn { key id: Id, arrow: Arrow, curve: Curve }

pub view Arrows(centers: Map<Id, Point>) {
  live drawn = lay_out(workspace.flow.arrows, centers)

  <svg class="lines" aria-hidden="true">
    for it in @drawn { <Line curve={it.curve} class="move-{it.arrow.move.name}"/> }
  </svg>
  for it in @drawn { <Label id={it.id} arrow={it.arrow} curve={it.curve}/> }
}

fn lay_out(arrows: Map<Id, Arrow>, centers: Map<Id, Point>) -> List<Drawn> {
  ids = arrows.keys()
  curves = route(centers, arrows.map((_, arrow) => Link { from: arrow.from, to: arrow.to }))
  List.filled_by(ids.size, i => Drawn { id: ids[i], arrow: arrows[ids[i]], curve: curves[i] })
}

view Line(curve: Curve, ...g) {
  <g ...>
    <path class="line" d={curve.path()}/>
    <path class="head" d={curve.head_path()}/>
  </g>
}

view Label(id: Id, arrow: Arrow, curve: Curve) {
  live label = arrow_label(workspace.flow, id)
  live notes = effects(arrow)

  <button
    class="plain arrow-label move-{arrow.move.name}"
    aria-label="Arrow {@label}"
    style.left="{curve.middle().x}px"
    style.top="{curve.middle().y}px"
  >
    <span class="words"><MoveIcon move={arrow.move}/><span>{@label}</span></span>
    if not @notes.is_empty() { <small>{@notes.join(", ")}</small> }
  </button>
}

fn effects(arrow: Arrow) -> List<Text> {
  var notes = List<Text>()
  if arrow.session == :sign_in { notes.push("signs in") }
  if arrow.session == :sign_out { notes.push("signs out") }
  if not arrow.completes.is_empty() { notes.push("completes") }
  if not arrow.renews.is_empty() { notes.push("starts anew") }
  notes
}
