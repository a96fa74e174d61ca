// The taps of a replay, and the buttons that move through them.
import icons { Icon }
import ../rules/journey { Step }
import ../rules/wording { missing_text, screen_name, tap_text }
import ../state/player
import ../state/workspace
import ./scrolling { scroll_to_row }

pub view Timeline() {
  task keep_step_in_view {
    restart on player.position

    // Before the first tap no step is current, and the list goes to its top.
    await scroll_to_row("steps", if player.position == 0 { "li" } else { "[aria-current=step]" })
  }

  <Transport/>
  <ol id="steps" aria-label="Taps">
    for i, step in player.steps key i { <StepRow step={step} number={i + 1}/> }
  </ol>
  if player.is_cut_short {
    <p class="cut-short">"The map has changed, and the next tap can no longer be made."</p>
  }
}

view Transport() {
  <div class="transport">
    <h3>"Tap {player.position} of {player.steps.size}"</h3>
    <button
      class="ghost icon small"
      aria-label="Start over"
      data-tip="Start over"
      disabled={player.steps.is_empty()}
      on.click={player.start_over()}
    >
      <Icon name={icons.rotate_ccw}/>
    </button>
    <button
      class="icon small"
      aria-label="Previous tap"
      disabled={player.position == 0}
      on.click={player.go_to(max(player.position - 1, 0))}
    >
      <Icon name={icons.chevron_left}/>
    </button>
    <button
      class="primary small"
      disabled={player.steps.is_empty()}
      on.click={if player.play.running { player.go_to(player.position) } else { player.play() }}
    >
      if player.play.running {
        <Icon name={icons.pause}/>"Pause"
      } else {
        <Icon name={icons.play}/>"Play"
      }
    </button>
    <button
      class="icon small"
      aria-label="Next tap"
      disabled={player.next_tap is none}
      on.click={player.go_to(player.position + 1)}
    >
      <Icon name={icons.chevron_right}/>
    </button>
  </div>
}

view StepRow(step: Step, number: Size) {
  <li
    class.ahead={number > player.position}
    class.at-fault={not step.after.alarms(workspace.flow).is_empty()}
  >
    <button
      class="plain"
      aria-current={if number == player.position { "step" } else { "false" }}
      on.click={player.go_to(number)}
    >
      <span class="step-number">"{number}"</span>
      <span class="action">{tap_text(workspace.flow, step.tap)}</span>
      <small>
        if step.after.top_screen() is some(id) {
          {screen_name(workspace.flow, id)}
        } else {
          "App closed"
        }
      </small>
      if missing_text(workspace.flow, step) is some(note) { <span class="missing">{note}</span> }
    </button>
  </li>
}
