# Back Button Flow Checker

A map of a banking app's screens that models the history stack. You draw the way forward, and it finds where going back reopens a finished payment or a private screen. It runs in the browser, with no server. It's written in Stet, whose pages are experimental, and has been tried only in Chromium.

    stet run --watch    # serves the page, with Node 22.15 or later
    stet test           # runs the tests, many of them in Chromium
    stet prove          # proves the claims
    stet release        # writes the site to site/dist

## Using it

It opens on a sample with three planted bugs. **New** has another, and a blank map.

- **Click a problem** to replay its taps in the phone, beside the stack. The map shows the route, and the Back arrow that nobody drew. Many problems offer a one-click repair, and you can copy the steps for a ticket.
- **Tap the phone** at any point to go your own way.
- **Click a screen** to mark it private, one-time or opened by a notification. Drag it to move it, and drag from its ⊕ to draw an arrow.
- **Click an arrow** to say whether it stacks, replaces, opens a dialog or clears the history, and whether it signs in, signs out or completes a confirmation.

The browser keeps one map. **Download** and **Open** move it as a JSON file.

## The rules

1. Back always removes exactly the top entry of the stack.
2. A private screen reached while signed out, or a confirmation revisited after completion, is reported with a shortest sequence of taps that reproduces it.

The brief leaves some things open, and they're decided like this.

- Opening the app, tapping a notification and pressing Back each count as a tap. Back from the last entry closes the app. The session and what's completed outlast that.
- A dialog is an entry like any other, so an arrow that replaces it leaves the screen beneath.
- Only the top entry counts as reached. A private screen behind a dialog is reported when Back uncovers it.
- The customer begins signed out, unless the map says otherwise, and that counts as having signed out. Signing in again makes old private entries acceptable, since there's only one customer.
- A confirmation stays completed until an arrow *starts it anew*, so a forward arrow or a notification can revisit it too. Its old entries in the stack stay completed even then. A receipt that's opened by the very tap that completes it may be seen that once.
- A notification can be tapped at any moment, and any number of times, unless it's withdrawn.
- Each screen is reported once for each kind of fault, so another route to it shows only once the shortest is mended. A fault whose taps pass through an earlier one is folded under that.
- The depth goes up to 24 taps. A map that branches too much is checked to fewer, and the page says how many. One of 38 screens with four notifications gets to 12, and the page can stall for moments while it does.

## What's proved

These hold for every map, given that the code returns, and doesn't panic or run out of memory.

- Back removes exactly the top entry and changes nothing else. It's possible whenever the stack isn't empty. (`phone_laws.stet`)
- An arrow can be tapped exactly when its source is on top. Each kind leaves its target on top of a stack of the right height, and the entries that remain keep their screens. Only a marked arrow signs in or out. A confirmation stays completed until it's started anew, and no tap unmarks a completed entry beneath the top. (`phone_laws.stet`)
- The phone is at fault exactly when its top entry is private while signed out, or is a one-time entry marked as completed. (`phone.stet`)
- Every sequence that the search reports can be tapped, and ends at its fault. If any sequence within the depth that was reached ends at a fault, that fault is reported, in as few taps or fewer. When the check says "of any length", that holds with no limit on depth. (`search.stet`, `sight.stet`, `report.stet`)
- Putting the findings in order loses none and changes no taps, and a replay shows the phones that its taps lead to. (`findings.stet`, `journey.stet`)
- No arrow leads to or from a screen that isn't on the map. (`flow.stet`)

## What's only tested

The search's proof takes the phone's behavior as given. Where opening the app or a notification lands, and that a fresh confirmation isn't marked as completed, are tested by examples and against a separate brute-force model on random maps.

Also only tested are the folding of knock-on faults, the blind spots, the wording, checking again after an edit, saving, undo, and all that the page draws and handles. A suggested repair is checked, each time, to stop the reported taps. It may leave another route, which the next check shows.

## The code

In site/src, `rules/` has the model and the search, with no vars or views, and `state/` has the page's state. `map/`, `device/` and `panel/` draw the three panes.

It uses Stet's look, panes, gestures, undo, icons, file button, tabs, menus, dialogs, toasts, tooltips and shortcuts. Of extra/zoomable it uses only the buttons, since that frame is for a picture with edges and a map has none. The problems are cards that hold repairs and other findings, and not rows, so they don't use extra/data_table.
