// The phone beside its stack.
import icons { Icon }
import ../rules/wording { alarm_title }
import ../state/player
import ../state/workspace
import ./handset { Handset }
import ./history { History }
import ./timeline { Timeline }

pub view Stage() {
  <section class="stage" aria-label="Replay">
    <div id="devices"><Handset/><History/></div>
    <Outcome/>
    <Timeline/>
  </section>
}

view Outcome() {
  live is_at_fault = not player.alarms.is_empty()
  live is_at_risk = not @is_at_fault
    and player.phone.stack.any(
      entry => not player.phone.alarms_if_shown(workspace.flow, entry).is_empty()
    )

  <div class="outcome" class.at-fault={@is_at_fault} class.at-risk={@is_at_risk} role="status">
    if @is_at_fault {
      for alarm in player.alarms key alarm {
        <p><Icon name={icons.triangle_alert}/>{alarm_title(alarm)}</p>
      }
    } else if @is_at_risk {
      <p>"Careful: Back can still reach a red entry."</p>
    } else {
      <p>"Nothing wrong here. Tap the phone to go your own way."</p>
    }
  </div>
}
