// The page's words for screens, taps and alarms.
import ./faults { Alarm }
import ./findings { Finding }
import ./flow { Flow, Id }
import ./journey { Step, walk }
import ./phone { Tap }

pub fn screen_name(flow: Flow, id: Id) -> Text {
  or_if_blank(flow.screens.get(id)?.name else "", "Untitled screen")
}

pub fn arrow_label(flow: Flow, id: Id) -> Text { label_text(flow.arrows.get(id)?.label else "") }

pub fn label_text(label: Str) -> Text { or_if_blank(label, "Untitled tap") }

// Many arrows can share a label, so this names the screen that it leaves too.
pub fn arrow_text(flow: Flow, id: Id) -> Text {
  source: Text = match flow.arrows.get(id) {
    some(arrow) if arrow.is_from_any_screen() => " on any screen"
    some(arrow) => " on “{screen_name(flow, arrow.from)}”"
    none => ""
  }

  "“{arrow_label(flow, id)}”{source}"
}

pub fn notification_text(flow: Flow, screen: Id) -> Text {
  or_if_blank(flow.screens.get(screen)?.notification?.text else "", screen_name(flow, screen))
}

pub fn flow_name(flow: Flow) -> Text { or_if_blank(flow.name, "Untitled map") }

fn or_if_blank(text: Str, fallback: Str) -> Text {
  if text.is_blank() { fallback } else { text.trim() }
}

pub fn tap_text(flow: Flow, tap: Tap) -> Text {
  match tap {
    :open_app => "Open the app"
    :arrow(id) => "Tap “{arrow_label(flow, id)}”"
    :notification(screen) => "Tap the notification “{notification_text(flow, screen)}”"
    :back => "Press Back"
  }
}

// What's said of a Return or an Unwind that found no entry to go back to.
pub fn missing_text(flow: Flow, step: Step) -> Text? {
  screen = try step.before.missing_screen(flow, step.tap)
  "“{screen_name(flow, screen)}” wasn't in the history"
}

pub fn alarm_title(alarm: Alarm) -> Text {
  match alarm {
    :exposed(_) => "Private screen while signed out"
    :reopened(_) => "Completed confirmation reopened"
    :paid_twice(_) => "Confirmation completed again"
  }
}

pub fn finding_text(flow: Flow, finding: Finding) -> Text {
  cause: Text = match finding.taps.last() {
    some(:back) => "Back"
    some(:notification(_)) => "A notification"
    some(:arrow(id)) => "“{arrow_label(flow, id)}”"
    else => "Opening the app"
  }

  match finding.alarm {
    :exposed(screen) => "{cause} shows “{screen_name(flow, screen)}” while signed out"
    :reopened(screen) => "{cause} reopens “{screen_name(flow, screen)}” after completion"
    :paid_twice(screen) => "{cause} completes “{screen_name(flow, screen)}” a second time"
  }
}

// A finding as it would be pasted into a ticket.
pub fn bug_report(flow: Flow, finding: Finding) -> Text {
  var text = "{flow_name(flow)}: {finding_text(flow, finding)}\n"
  steps = walk(flow, finding.taps)
  for i, tap in finding.taps {
    text.add("\n{i + 1}. {tap_text(flow, tap)}")
    if steps.get(i) is some(step) and missing_text(flow, step) is some(note) {
      text.add(" ({note})")
    }
  }

  text
}
