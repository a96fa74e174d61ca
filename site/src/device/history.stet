// The history stack, with its top entry first.
import icons { Icon }
import ../rules/phone { Entry }
import ../rules/wording { screen_name }
import ../state/player
import ../state/workspace

pub view History() {
  <section class="history">
    <h3>"History stack"</h3>
    if player.phone.is_signed_in {
      <span class="badge success"><Icon name={icons.user_check}/>"Signed in"</span>
    } else {
      <span class="badge warning"><Icon name={icons.user_x}/>"Signed out"</span>
    }
    if player.phone.stack.is_empty() {
      <p class="muted">"Empty. The app is closed."</p>
    } else {
      <ol reversed aria-label="History stack">
        for i, entry in reverse player.phone.stack key i { <Layer entry={entry}/> }
      </ol>
    }
    <small class="muted">"Back removes the top entry."</small>
  </section>
}

view Layer(entry: Entry) {
  live is_exposed = workspace.flow.is_private(entry.screen) and not player.phone.is_signed_in
  live is_spent = workspace.flow.is_one_time(entry.screen) and entry.is_spent

  <li class.hazard={@is_exposed or @is_spent} class.move-dialog={entry.is_dialog}>
    <b>{screen_name(workspace.flow, entry.screen)}</b>
    if entry.is_dialog { <small>"dialog"</small> }
    if @is_spent { <small>"completed"</small> }
    if @is_exposed { <small>"private"</small> }
  </li>
}
