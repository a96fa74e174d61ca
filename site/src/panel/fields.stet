// The fields that the editors share.
import ../rules/flow { Id }
import ../rules/wording { screen_name }
import ../state/workspace

// With a `blank`, the list begins with a choice of no screen.
pub view ScreenSelect(label: Str, chosen: Id?, blank: Str? = none, on.choose: Id?) {
  <label>
    {label}
    <select value={chosen.map(id => "{id}") else ""} on.change={on.choose(value.to_int())}>
      if blank is some(words) { <option value="">{words}</option> }
      for id, _ in workspace.flow.screens {
        <option value="{id}">{screen_name(workspace.flow, id)}</option>
      }
    </select>
  </label>
}

pub view Switch(label: Str, hint: Str, is_on: Bool, on.flip: Bool) {
  <label class="option">
    <input
      type="checkbox"
      role="switch"
      aria-label={label}
      checked={is_on}
      on.change={on.flip(checked)}
    />
    <span><b>{label}</b><small>{hint}</small></span>
  </label>
}
