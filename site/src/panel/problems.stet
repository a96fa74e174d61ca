// What the check found.
import icons { Icon }
import ../rules/findings { Finding }
import ../rules/flow { Flow }
import ../rules/report { Gap, Report }
import ../rules/wording { alarm_title, arrow_text, finding_text, screen_name }
import ../state/checker
import ../state/player
import ../state/workspace
import ./advice { Advice }

pub view Problems() {
  <div class="stack">
    <label class="depth">
      <span>"Explore up to " <b>{workspace.depth.with_noun("tap", "taps")}</b></span>
      <input
        type="range"
        aria-label="Depth"
        min="1"
        max={workspace.max_depth}
        value={workspace.depth}
        on.input={workspace.set_depth(value)}
      />
    </label>
    <Verdict/>
    for problem in checker.problems key problem.fault() { <Problem problem={problem}/> }
    if checker.report.coverage != :unfinished and not checker.report.gaps.is_empty() {
      <section class="gaps">
        <h3><Icon name={icons.eye_off}/>"Blind spots"</h3>
        <ul>
          for gap in checker.report.gaps key gap { <li>{gap_text(workspace.flow, gap)}</li> }
        </ul>
      </section>
    }
  </div>
}

view Verdict() {
  live count = checker.problems.size
  live is_clear = checker.report.is_all_clear()

  <div class="verdict" class.all-clear={@is_clear} role="status">
    if @is_clear { <Icon name={icons.shield_check}/> }
    <h2>
      if @count > 0 {
        {@count.with_noun("problem", "problems")}
      } else if checker.report.is_finished() {
        "No problems found"
      } else if checker.report.coverage == :too_many_states {
        "Check stopped short"
      } else {
        "No problems so far"
      }
    </h2>
    <p class.warning={checker.report.coverage == :too_many_states}>
      {coverage_text(checker.report)}
    </p>
  </div>
}

view Problem(problem: Finding) {
  live knock_ons = checker.report.knock_ons(problem)

  <article class="problem">
    <FindingButton finding={problem}/>
    if not @knock_ons.is_empty() {
      <details>
        <summary>"It leads to {@knock_ons.size} more"</summary>
        for finding in @knock_ons key finding.fault() { <FindingButton finding={finding}/> }
      </details>
    }
  </article>
}

view FindingButton(finding: Finding) {
  <button
    class="plain finding"
    aria-current={player.is_showing(finding.taps)}
    on.click={
      player.replay(finding.taps)
      Window.scroll_into_view("devices")
    }
  >
    <span class="kind">{alarm_title(finding.alarm)}</span>
    <strong>{finding_text(workspace.flow, finding)}</strong>
    <span class="length">
      <Icon name={icons.play}/>"Replay {finding.taps.size.with_noun("tap", "taps")}"
    </span>
  </button>
  if player.is_showing(finding.taps) { <Advice finding={finding}/> }
}

fn coverage_text(checked: Report) -> Text {
  taps = checked.depth.with_noun("tap", "taps")
  match checked.coverage {
    :unfinished => "Still exploring, at {taps}…"
    :to_depth => "Checked every sequence of up to {taps}."
    :every_depth => "Checked every sequence of taps, of any length."
    :too_many_states => "Checked only up to {taps}. The map branches too much to go deeper."
  }
}

fn gap_text(flow: Flow, gap: Gap) -> Text {
  match gap {
    :no_first_screen => "The app has no screen to open at."
    :nothing_marked => "No screen is marked private or one-time, so there is nothing to find."
    :never_signs_out => "No arrow signs out, so going back after a sign-out is never tried."
    :never_completed(id) =>
      "No arrow completes “{screen_name(flow, id)}”, so it is never put to the test."
    :unreached(id) => "“{screen_name(flow, id)}” was never reached."
    :back_untried(id) => "Back was never tried after {arrow_text(flow, id)}."
  }
}
