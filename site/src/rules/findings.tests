import ./checking { checked }
import ./samples { Sample }
import ./wording { bug_report, finding_text, screen_name }

fn summary(flow: Flow) -> List<Text> {
  checked(flow, 8).findings.map(finding => {
    root = finding.follows.map(fault => ", past {screen_name(flow, fault.screen())}") else ""
    "{finding.taps.size}: {finding_text(flow, finding)}{root}"
  })
}

test "the everyday map has three slips, and the sign-out's has knock-on faults" {
  expect summary(Sample.everyday.flow()) == [
    "7: Back reopens “Confirm transfer” after completion",
    "1: A notification shows “Income” while signed out",
    "6: Back shows “Profile” while signed out",
    "7: Back shows “Home” while signed out, past Profile",
    "8: “Send money” shows “Amount” while signed out, past Profile",
    "8: “All payments” shows “Payments” while signed out, past Profile",
    "8: “My card” shows “Card details” while signed out, past Profile",
  ]
}

test "the purchase map has a stale notification, and a dialog that Back dismisses" {
  expect summary(Sample.purchase.flow()) == [
    "3: A notification reopens “Online purchase” after completion",
    "3: Back shows “Home” while signed out",
  ]
}

test "a bug report numbers its taps" {
  flow = Sample.purchase.flow()
  expect bug_report(flow, checked(flow, 8).findings[1]).lines() == [
    "Approving a purchase: Back shows “Home” while signed out",
    "",
    "1. Open the app",
    "2. Tap “Wait 5 minutes”",
    "3. Press Back",
  ]
}
