import ../rules/flow { Arrow, Id, Move, SessionChange }
import ../rules/wording { screen_name }
import ../state/workspace { change_arrow }
import ../symbols { MoveIcon, move_hint, move_title }
import ./fields { ScreenSelect, Switch }

table Effect | title: Str {
  nothing    | "No change"
  completes  | "Completes it"
  renews     | "Starts it anew"
}

table session_title(change: SessionChange) -> Str {
  :keep     => "No change"
  :sign_in  => "Signs in"
  :sign_out => "Signs out"
}

pub view ArrowEditor(id: Id, arrow: Arrow) {
  <label>
    "What the customer taps"
    <input
      id="item-name"
      placeholder="Untitled tap"
      value={arrow.label}
      on.input={change_arrow(id, it => it.label = copy value, burst: :name(id))}
    />
  </label>
  <div class="pair">
    <ScreenSelect
      label="From"
      chosen={arrow.from}
      on.choose={change_arrow(id, it => it.from = value else it.from)}
    />
    <ScreenSelect
      label="To"
      chosen={arrow.to}
      on.choose={change_arrow(id, it => it.to = value else it.to)}
    />
  </div>
  <Switch
    label="From any screen while signed in"
    hint="“From” then says only where it's drawn."
    is_on={arrow.is_from_any_screen()}
    on.flip={change_arrow(
      id,
      it => it.from_any_screen = if value { :while_signed_in } else { none },
    )}
  />
  <div class="moves" role="radiogroup" aria-label="What it does to the history">
    for move in Move.all {
      <label class="option move-{move.name}">
        <input
          type="radio"
          name="move"
          aria-label={move_title(move)}
          checked={arrow.move == move}
          on.change={change_arrow(id, it => it.set_move(move))}
        />
        <span>
          <b><MoveIcon move={move}/>{move_title(move)}</b><small>{move_hint(move)}</small>
        </span>
      </label>
    }
  </div>
  if arrow.move == :unwind {
    <ScreenSelect
      label="Unwinds to"
      chosen={arrow.unwinds_to}
      on.choose={change_arrow(id, it => it.unwinds_to = value)}
    />
  }
  <label>
    "Session"
    <select value={arrow.session} on.change={change_arrow(id, it => it.session = value)}>
      for change in SessionChange.all {
        <option value={change.name}>{session_title(change)}</option>
      }
    </select>
  </label>
  for screen_id, screen in workspace.flow.screens {
    if screen.is_one_time {
      <label>
        "Effect on “{screen_name(workspace.flow, screen_id)}”"
        <select
          value={effect_on(arrow, screen_id)}
          on.change={change_arrow(id, it => set_effect(edit it, screen_id, value))}
        >
          for effect in Effect.all { <option value={effect.name}>{effect.title}</option> }
        </select>
      </label>
    }
  }
}

fn effect_on(arrow: Arrow, screen: Id) -> Effect {
  if arrow.completes.has(screen) { return :completes }
  if arrow.renews.has(screen) { :renews } else { :nothing }
}

fn set_effect(edit arrow: Arrow, screen: Id, effect: Effect) {
  arrow.completes.retain(other => other != screen)
  arrow.renews.retain(other => other != screen)
  if effect == :completes { arrow.completes.push(screen) }
  if effect == :renews { arrow.renews.push(screen) }
}
