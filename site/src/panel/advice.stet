// What can be done about the finding that the phone is showing.
import icons { Icon }
import widgets/toasts
import ../rules/findings { Finding }
import ../rules/flow { Flow }
import ../rules/repairs { Repair, apply, suggest }
import ../rules/wording { arrow_text, bug_report, screen_name }
import ../state/player
import ../state/workspace

pub view Advice(finding: Finding) {
  <div class="advice">
    for repair in suggest(workspace.flow, finding) key repair {
      <button class="small repair" on.click={try_repair(finding, repair)}>
        <Icon name={icons.wrench}/>{repair_text(workspace.flow, repair)}
      </button>
    }
    <button class="ghost small" on.click={copy_steps(finding)}>
      <Icon name={icons.clipboard_list}/>"Copy the steps"
    </button>
  </div>
}

// The same taps are played again, to show what the customer now sees.
fn try_repair(finding: Finding, repair: Repair) {
  if not workspace.change(it => apply(edit it, repair)) { return }
  player.replay(finding.taps)
  toasts.show("Changed. The phone is trying the same taps again.")
}

action copy_steps(finding: Finding) {
  skip if running

  if await Clipboard.write(bug_report(workspace.flow, finding)) {
    toasts.show("The steps are copied.", kind: :success)
  } else {
    toasts.show("This browser wouldn't copy the steps.", kind: :error)
  }
}

fn repair_text(flow: Flow, repair: Repair) -> Text {
  match repair {
    :unwind(id, screen) => "Make {arrow_text(flow, id)} unwind to “{screen_name(flow, screen)}”"
    :clear_history(id) => "Make {arrow_text(flow, id)} clear the history"
    :renew(id, _) => "If it's a new one, have {arrow_text(flow, id)} start it anew"
    :need_sign_in(_) => "Make the notification need a sign-in"
    :withdraw(_) => "Withdraw the notification once completed"
  }
}
