# Back Button Flow Checker

A map of a banking app's screens that models the history stack. You draw the way forward, and it finds where going back reopens a finished payment or a private screen, or lets a customer pay twice. It runs in the browser, with no server. It's written in Stet, whose pages are experimental, and has been tried only in Chromium.

    stet run --watch    # serves the page, with Node 22.15 or later
    stet test           # runs the tests, many of them in Chromium
    stet prove          # proves the claims
    stet release        # writes the site to site/dist

## Using it

It opens on a sample with three planted bugs. **New** has another, and a blank map.

- **Click a problem** to replay its taps in the phone, beside the stack. The map shows the route, and the Back arrow that nobody drew. Many problems offer a one-click repair, and you can copy the steps for a ticket.
- **Tap the phone** at any point to go your own way.
- **Click a screen** to mark it private, one-time or opened by a notification. Drag it to move it, and drag from its ⊕ to draw an arrow.
- **Click an arrow** to say whether it stacks, replaces, opens a dialog, clears the history, returns to an earlier screen or unwinds a finished flow, and whether it signs in, signs out or completes a confirmation.
- **Switch on "From any screen while signed in"** in an arrow's editor to draw it once for every screen, as for a session timeout.
- **With the keyboard,** Tab goes through the arrows and screens, and brings each into view. The arrow keys move a screen. On the map itself they pan, + and - zoom, and 0 shows it all.

The browser keeps one map, which its tabs share. **Download** and **Open** move it as a JSON file. If another tab has saved a map that this one hasn't seen, a change is refused, and that map is shown. If the map can't be saved, the browser asks before you leave. If the kept one can't be read, the page says so, and offers its text.

## The rules

1. Back always removes exactly the top entry of the stack.
2. A private screen reached while signed out, or a confirmation revisited after completion, is reported with a shortest sequence of taps that reproduces it.
3. There's no green shield until Back has been tried after every arrow that completes a confirmation or signs out.
4. Every confirmation that can be reopened within the checked depth is counted as a problem, with a shortest sequence of taps.
5. A file opens with every mark that it holds, or is refused with a reason and changes nothing.
6. Return and Unwind remove only entries above the nearest entry of their screen, which is its topmost, and keep the rest in order. With no such entry, they act as Replace and Stack.
7. Every problem within the checked depth is reported with a shortest sequence of taps, however far down the stack an arrow reaches.
8. No edit or file leaves an arrow unwinding to a screen that isn't on the map.
9. An arrow from any screen can be tapped exactly when the app is open and the customer is signed in.
10. A map with no such arrow gets the answers that it would if there were no such kind, as deep and about as fast.
11. If a confirmation can be completed a second time within the checked depth, without being started anew between, it's listed as a problem with a shortest sequence of taps.
12. A map where nothing can be completed twice gets the same problems and blind spots as it did before that was checked, as deep and about as fast.
13. After a repair that unwinds or clears, the tap that caused the problem can't cause it again just by more or fewer Backs and openings of the app, once the changed arrow has been tapped.

The brief leaves some things open, and they're decided like this.

- Opening the app, tapping a notification and pressing Back each count as a tap. Back from the last entry closes the app. The session and what's completed outlast that.
- A dialog is an entry like any other, so an arrow that replaces it leaves the screen beneath.
- Only the top entry counts as reached. A private screen behind a dialog is reported when Back uncovers it.
- The customer begins signed out, unless the map says otherwise, and that counts as having signed out. Signing in again makes old private entries acceptable, since there's only one customer.
- A confirmation stays completed until an arrow *starts it anew*, so a forward arrow or a notification can revisit it too. Its old entries in the stack stay completed even then.
- The tap that first completes a confirmation may land on that screen, as it would on a receipt.
- A tap that completes a confirmation which stands completed is a problem, wherever it's tapped and wherever it leads. That counts as reopening it, so each confirmation is one problem, by its shortest sequence of either sort. It reads “Enter code” completes “Confirm” a second time, and the phone raises the alarm on that tap alone. If the same tap also shows the confirmation, it reads and is repaired as any other that shows it.
- A Return uncovers the old entry of its target, which is judged as if Back had uncovered it. So a completed confirmation is reopened, even if that very tap completes it or starts it anew. An Unwind goes back to the screen that it names, and stacks its target there as a new entry. A notification can do neither.
- The replay and the copied steps name the screen that a Return or an Unwind didn't find in the history.
- An arrow from any screen is one tap, of any kind, whatever is on top, even a dialog or its own target. Its From screen says only where it's drawn, and deleting that screen deletes it. The phone lists it after the screen's own arrows, and the check tries it after them, which settles a tie between two sequences.
- A replay puts such a tap's number on the arrow, and on the screen where it was tapped. If the same arrow was tapped there several times, the screen shows the latest, as a label does.
- An arrow that's made an Unwind names its From screen at first, so from there it acts as a Stack until another is chosen. If the screen that it names is deleted, it becomes a Stack, and the page says how many did.
- The first repair for a reopened confirmation makes the arrow that completed it unwind to the screen left by the last arrow to start it anew before that. For an arrow from any screen, that's the screen that was on top in the reported taps. If several of the taps completed it, that's the last of them, as it is for clearing the history. For a second payment that doesn't show its confirmation, it's the payment before.
- Unwinding or clearing the history is tried before it's offered, for confirmations and private screens alike. The reported taps are made up to and including the changed one. The rest are then made in order, with any number of Backs and openings of the app added or left out, however far past the depth that goes. If the problem's last tap can still cause that problem, the repair isn't offered, so a problem may have none. If the arrow is tapped more than once, the changed tap is its first.
- Any other repair is offered if the reported taps no longer end at the problem.
- A repair vouches only for that route. A different route to the same screen may still show in the next check, as when clearing the history stops Back from showing a private screen, and opening the app shows it instead.
- A notification can be tapped at any moment, and any number of times, unless it's withdrawn.
- Each screen is reported once for each kind of fault, so another route to it shows only once the shortest is mended. Reopened confirmations are listed first, and are never folded. A private screen whose taps pass through an earlier fault is folded under that.
- A map gets no green shield while it has a blind spot, such as private screens with no arrow that signs out.
- An arrow that completes a confirmation or signs out is a blind spot, unless some sequence within the checked depth taps it and then presses Back. That's left out if the screen that it leaves is listed as never reached, or if the check covers taps of any length. An arrow from any screen that the customer never got to tap is always a blind spot, since no screen need be missing to show it.
- Problems are reported only within the chosen depth, and the shield says nothing of longer sequences. A map can have it though a second Back, or a longer way to the same arrow, would show a problem beyond that depth.
- The depth goes up to 24 taps. A map that branches too much is checked to fewer, and the page says how many, under "Check stopped short" if it found no problem. One of 38 screens with four notifications gets to 12, and one of 242 with twenty gets to 6, with or without Returns and Unwinds. Those can give the check up to about twice the work on such maps, so one that only just got to its depth may stop a tap sooner. An arrow from any screen branches about as much as drawing it on every screen would. The map of 38 still gets to 12 with a timeout that replaces or clears, but to 10 or 11 with an arrow from any screen that stacks. The page can stall for up to about a second at a time while they do.
- An arrow can complete a one-time screen or start it anew, but not both, and can do neither to anything else. A file that says otherwise is refused. If the browser already holds such a map, it keeps just the effects that the editor showed.
- Switching off "One-time" doesn't ask first. If arrows lose an effect by it, the page says how many, and that Undo brings them back.
- A file that has a field the page doesn't know, at any level, is refused, and the message names the field. In the map that the browser keeps, such a field is ignored.
- In a file, an Unwind has `"move": "unwind"` and a screen's id in `unwinds_to`. A file is refused if that's missing or isn't on the map, if another kind of arrow has it, or if a notification returns or unwinds.
- In a file, an arrow from any screen has `"from_any_screen": "while_signed_in"`. Other arrows leave that out, so a map with none is written as it always was.
- On the phone, each arrow's label shows whole on its own button. A list of them that doesn't fit scrolls inside the phone, and a replay scrolls it to the next tap.
- A screen's name shows whole on its card. One of over six lines makes the card taller, which can cover the ends of its arrows.

## What's proved

These hold for every map, given that the code returns, and doesn't panic or run out of memory. A *fault* is a private screen that shows while signed out, or a confirmation that's reopened, by being shown after completion or by being completed a second time.

**The phone**

- Back removes exactly the top entry, and leaves the session and what's completed as they were. It's possible whenever the stack isn't empty. (`phone_laws.stet`)
- An arrow from any screen can be tapped exactly when the app is open and the customer is signed in, and then does just what the same arrow would if it were drawn from the screen on top. (`phone_laws.stet`)
- Any other arrow can be tapped exactly when its source is on top. (`phone_laws.stet`)
- Every arrow leaves its target on top. A Stack or a dialog removes no entry, a Replace removes the top one, and clearing the history removes them all. The entries that remain keep their screens and their order. Only a marked arrow signs in or out. A confirmation stays completed until it's started anew. (`phone_laws.stet`)
- A Return or an Unwind removes just the entries above the nearest entry of its screen. A Return leaves that old entry on top, still a dialog if it was one, and an Unwind puts one new entry on it. With no such entry they do just what a Replace and a Stack would, and only then is the screen counted as not in the history. (`phone_laws.stet`)
- The app begins closed. It can be opened exactly when it's closed and has a first screen for that session, which is then its only entry. (`phone_laws.stet`)
- A notification can be tapped at any moment unless it's withdrawn, and opens its screen in the way that it's marked. If it needs a sign-in and there's none, it opens the app afresh, or can't be tapped if there's no first screen. (`phone_laws.stet`)
- Each step of a replay has the stack and the session that its taps lead to. A replay stops early only at a tap that can't be made. (`journey.stet`)

**What counts as a fault** (`fault_laws.stet`)

- A private screen on top is at fault exactly when the latest tap to sign in or out signed out, or there was none and the customer began signed out.
- A confirmation on top is at fault exactly when a tap completed it, and it wasn't started anew between then and the opening of this entry. The one exception is a receipt: the tap that first completes it may open a new entry of it.
- A confirmation is also at fault, whatever is on top, when the latest tap completed it, an earlier tap did too, and none between them started it anew. It's at fault in no other way. So a first payment is never a fault, unless it's a Return to the confirmation's old entry. Nor is going forward to one that was started anew, or paying that once.

**From the map to the list of problems**

- Every sequence that's listed can be tapped, and ends at its fault. If any sequence within the depth that was reached ends at a fault, that fault is listed, in as few taps or fewer, as a problem or folded under one. That's so however far down the stack an arrow reaches. A reopened confirmation, which includes one that's paid twice, is always a problem of its own. When the check says "of any length", all this holds with no limit on depth. (`report_laws.stet`, resting on `search.stet`, `sight_laws.stet` and `reach.stet`)
- A map never gets the green shield if it has a fault within the chosen depth, a private screen and no arrow that signs out, or a confirmation that no arrow completes. (`report_laws.stet`, `report.stet`)
- If a map gets the shield, then for each arrow that completes a confirmation or signs out, at least one checked sequence taps it and then presses Back. That's one way to the arrow, and not every way. An arrow from any screen may have been tried on just one screen. (`report_laws.stet`)
- A fault is folded under a problem exactly when it's a private screen whose taps pass through an earlier fault. (`findings.stet`)
- An edit that starts no new check, such as renaming or moving a screen, changes no fault and no sequence of taps. So the list stays true. (`skeleton_laws.stet`)
- A search keeps its map, and comes to an end. The depth that it has checked never goes down. It settles for fewer taps only when its own count of the work ahead is over a limit. That count, and how many fewer it settles for, aren't proved. (`report.stet`)

**Repairs** (`repair_laws.stet`, resting on `detours.stet`)

- Once an offered repair has made an arrow unwind or clear the history, no sequence of any length ends at that fault if it has the reported taps up to and including that arrow, ends with the same tap, and otherwise differs only in Backs and openings of the app. That a repair which does mend is offered is only tested.

**The map** (`flow.stet`, `reading.stet`, `recovery.stet`)

- Every arrow leads from and to screens that are on the map. It can complete or start anew only a one-time screen on the map, and never does both to the same one. Every Unwind names a screen that's on the map, and no other arrow names one. That holds after any edit, and for any file that opens. An edit never refuses an arrow that keeps to those rules.
- Adding a screen or an arrow never panics or overwrites another, wherever a file has put the counter of ids.
- Changing or deleting a screen leaves the other screens as they were, and removes no arrow but a deleted screen's own. Any other arrow that unwound to a deleted screen becomes a Stack, and each keeps its label, its ends, its change of session and its effects on other screens. Deleting an arrow leaves the screens and the other arrows as they were.
- A map's JSON reads back as the same map, from a file or from the browser.
- A file is accepted only as the map that its text means, with no field skipped.

## What's only tested

The proofs stop at `rules/`. That the page hands the search the current map and depth, starts it again after an edit, and draws the report that comes back is only tested. The search is proved to end as `finished_search`, which is the page's loop without its pauses. The page's own loop takes the same proved steps, and is tested. No proof says how long a search takes, or how deep it gets on a map that branches a lot.

Also only tested are the order of the problems, which one a fault is folded under, just which arrows are listed as blind spots, the other blind spots, that a sound map does get the shield, which repairs are offered and that working them out comes to an end, the order of the phone's arrows, the numbers on the map, the wording, that the replay and the copied steps name a missing screen, the count of arrows that a deletion changed, the reason that a file is refused and that nothing then changes, what else the edits do, mending a kept map, saving, undo, and all that the page draws and handles. No test kills a browser, so one checks only that the map is saved in the area that outlasts that. The phone, the search and the arrows that Back never followed are also compared with a separate brute-force model on random maps, with and without arrows from any screen. On the same maps, the repairs are compared with trying each by brute force. Rules 10 and 12 aren't proved. Tests hold the answers and depth of such maps, and their speed was measured by hand.

Two things are checked at run time. A map is checked against its rules as it's read from a file or the browser. Each repair is tried before it's offered. For one that starts a confirmation anew or changes a notification, all that's checked is that the reported taps no longer *end* at that fault. After any repair, the next check shows another route only if that's within the depth.

## The code

In site/src, `rules/` has the model and the search, with no vars or views. Its `_laws` files hold only claims and their proofs. `state/` has the page's state. `map/`, `device/` and `panel/` draw the three panes.

It uses Stet's look, panes, gestures, undo, icons, file button, tabs, menus, dialogs, toasts, tooltips and shortcuts. Of extra/zoomable it uses only the buttons, since that frame is for a picture with edges and a map has none. The problems are cards that hold repairs and other findings, and not rows, so they don't use extra/data_table.
