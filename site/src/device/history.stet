// The history stack, with its top entry first.
import icons { Icon }
import ../rules/phone { Entry }
import ../rules/wording { screen_name }
import ../state/player
import ../state/workspace

pub view History() {
  <section class="history">
    <h3>"History stack"</h3>
    if player.phone.is_signed_in {
      <span class="badge success"><Icon name={icons.user_check}/>"Signed in"</span>
    } else {
      <span class="badge warning"><Icon name={icons.user_x}/>"Signed out"</span>
    }
    if player.phone.stack.is_empty() {
      <p class="muted">"Empty. The app is closed."</p>
    } else {
      <ol reversed aria-label="History stack">
        for i, entry in reverse player.phone.stack key i { <Layer entry={entry}/> }
      </ol>
    }
    <small class="muted">"Back removes the top entry."</small>
  </section>
}

view Layer(entry: Entry) {
  live alarms = player.phone.alarms_if_shown(workspace.flow, entry)

  <li class.hazard={not @alarms.is_empty()} class.move-dialog={entry.is_dialog}>
    <b>{screen_name(workspace.flow, entry.screen)}</b>
    if entry.is_dialog { <small>"dialog"</small> }
    if @alarms.has(:reopened(entry.screen)) { <small>"completed"</small> }
    if @alarms.has(:exposed(entry.screen)) { <small>"private"</small> }
  </li>
}
