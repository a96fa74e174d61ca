// The phone beside its stack.
import icons { Icon }
import ../rules/wording { fault_title }
import ../state/player
import ./handset { Handset }
import ./history { History }
import ./timeline { Timeline }

pub view Stage() {
  <section class="stage" aria-label="Replay">
    <div id="devices"><Handset/><History/></div>
    <div class="outcome" class.at-fault={not player.faults.is_empty()} role="status">
      for fault in player.faults key fault {
        <p><Icon name={icons.triangle_alert}/>{fault_title(fault)}</p>
      }
      if player.faults.is_empty() {
        <p>"Nothing wrong here. Tap the phone to go your own way."</p>
      }
    </div>
    <Timeline/>
  </section>
}
