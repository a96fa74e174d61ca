# Back Button Flow Checker

Designers draw the way forward through a banking app, and its bugs appear when customers go back. On this page you draw a map of the app's screens, and it finds where a customer can see a private screen while signed out, reopen a finished payment or pay twice. It replays each problem in a small phone, and often offers a repair. It runs in the browser, with no server.

## Getting started

You need Stet, and Node 22.15 or later. Run this in the project's folder, and open http://127.0.0.1:8080.

    stet run --watch

The page opens on the sample "Everyday banking", which has three planted bugs. If you've used the page before, choose that sample under **New**. Here is how to mend its transfer.

1. Click the first problem, which reads: Back reopens “Confirm transfer” after completion.
2. Watch the phone make 7 taps. It opens the app, signs in, sends money, continues, pays and enters the code. Then it presses Back, and raises the alarm "Completed confirmation reopened".
3. Under the problem, click the repair that reads: Make “Enter code” on “SMS code” unwind to “Home”.
4. Watch the same taps again. Back now leads to Home, and the list says "2 problems".

To check your own app, choose **New** and then "Blank map".

- **Add screen** adds a screen. Click a screen to mark it as private, as a one-time confirmation or as opened by a notification. Drag it to move it, and drag from its ⊕ to draw an arrow.
- Click an arrow's label to say what it does to the history, whether it signs in or out, and whether it completes a confirmation or starts it anew.
- Tap the phone at any point to go your own way. **Copy the steps** copies a problem's taps for a bug report.
- Tab goes through the arrows and screens, and brings each into view. The arrow keys move a screen. On the map itself they pan, + and - zoom, and 0 fits all the screens in view.
- **Download** and **Open** move a map as a JSON file.

## The rules

### Taps and the history

The history is a stack of entries, and the customer sees the top one. Opening the app, tapping an arrow or a notification, and pressing Back each count as one tap.

- Back always removes exactly the top entry. Back from the last entry closes the app, and the session and what's completed outlast that.
- A **Stack** or a **Dialog** adds an entry, a **Replace** takes the place of the top one, and **Clear history** takes the place of them all. A dialog is an entry like any other, so replacing it leaves the screen beneath.
- A **Return** uncovers the nearest entry of its target, which is the topmost one. An **Unwind** goes back to the nearest entry of a screen that it names, and stacks its target there as a new entry. Both remove only the entries above, and keep the rest in order. With no such entry, they act as a Replace and a Stack, and the replay and the copied steps name the screen that wasn't found.
- An ordinary arrow can be tapped when its From screen is on top. One that's marked **From any screen while signed in**, such as a timeout, can be tapped exactly when the app is open and the customer is signed in. It acts on whatever is on top, even a dialog or its own target, and its From screen says only where it's drawn. The phone lists it after the screen's own arrows. The check tries it after them too, which settles a tie between two sequences.
- A notification can be tapped at any moment, and any number of times, unless it's withdrawn while its confirmation stands completed. It can't return or unwind. If it needs a sign-in and there's none, it opens the app afresh, or can't be tapped if the app has no screen to open at.

### What counts as a fault

Only the top entry counts as shown, so a screen behind a dialog is judged when Back uncovers it. An entry that a Return uncovers is judged in the same way.

- **A private screen is exposed** if it shows while the customer is signed out. The customer begins signed out unless the map says otherwise, and only a marked arrow signs in or out. Signing in again makes old private entries acceptable, since there's only one customer.
- **A confirmation is reopened** if it shows after an arrow has completed it. It stays completed until an arrow starts it anew, so going forward or a notification can reopen it too. Its old entries stay completed even then. The tap that first completes it may open a new entry of it, as with a receipt. But a Return to its old entry reopens it, even if that very tap completes it or starts it anew.
- **A confirmation is paid twice** if a tap completes it while it stands completed, wherever that's tapped and wherever it leads. That reads: “Enter code” completes “Confirm” a second time. The phone raises the alarm on that tap alone. If the tap also shows the confirmation, it reads and is repaired as reopening it.

### The list of problems

- Every fault within the checked depth is listed, with a shortest sequence of taps that reproduces it, however far down the stack an arrow reaches.
- A screen is listed once for being exposed, and once for being reopened or paid twice, whichever takes fewer taps. So another route to it shows only once the shortest is mended.
- Confirmations come first, and each is a problem of its own. A private screen whose taps pass through an earlier fault is folded under that.
- You choose the depth, up to 24 taps. A map that branches too much is checked to fewer, and the page says how many, under "Check stopped short" if it found no problem.

### The green shield

A map gets the shield when it has been checked to the chosen depth, and has no problem and no blind spot.

- It's a blind spot if the app has no screen to open at, no screen is private or one-time, there are private screens and no arrow signs out, no arrow completes a confirmation, or a screen is never reached.
- An arrow that completes a confirmation or signs out is a blind spot until some checked sequence taps it and then presses Back. It isn't listed if the screen that it leaves is listed as never reached, or if the check covers taps of any length. But an arrow from any screen that the customer never got to tap is always listed.

### Repairs

- A repair can make the arrow that last signed out, or last completed the confirmation, clear the history. For paying twice, that's the arrow of the payment before.
- For a confirmation, the first repair makes that same arrow unwind to where the payment began. That's the screen that was on top when it was last started anew before that.
- Those two are offered only if the problem's last tap can no longer cause it. To try one, the reported taps are made up to and including the first tap of the changed arrow. The rest are then made in order, with any number of Backs and openings of the app added or left out, however far past the depth that goes. So a problem may have no repair.
- The other repairs have an arrow start the confirmation anew, withdraw a notification or make it need a sign-in. They're offered if the reported taps no longer end at the problem.

### Editing and drawing

- An arrow can complete a one-time screen or start it anew, but not both, and can do neither to anything else. Switching off "One-time" takes those effects away without asking first.
- An Unwind always names a screen that's on the map. At first that's its From screen, so from there it acts as a Stack. If the screen that it names is deleted, it becomes a Stack.
- If arrows lose an effect or become Stacks in those ways, the page says how many, and that Undo brings them back.
- Deleting a screen deletes the arrows to and from it, including an arrow from any screen that's drawn there.
- A replay numbers its taps on the map. A tap from any screen is numbered on its arrow, and on the screen where it was made. Where the same tap is made several times, the latest number shows.
- A screen's name shows whole on its card, and an arrow's label shows whole on its own button in the phone. A list of buttons that doesn't fit scrolls, and a replay scrolls it to the next tap.

### Files and the kept map

- A file opens with every mark that it holds, or is refused with a reason and changes nothing. It's refused if it breaks a rule above, or has a field that the page doesn't know, at any level. The message names that field.
- In a file, an Unwind has `"move": "unwind"` and a screen's id in `unwinds_to`, which no other arrow may have. An arrow from any screen has `"from_any_screen": "while_signed_in"`, and other arrows leave that out.
- The browser keeps one map, which its tabs share. If another tab has saved a map that this one hasn't seen, a change is refused and that map is shown, except after a failed save (see Known limits).
- If the map can't be saved, the browser asks before you leave. If the kept map can't be read, the page says so, and offers its text.
- In the kept map, an unknown field is ignored, and an arrow with an effect that isn't allowed keeps just the effects that the editor showed.

## What's proved

These hold for every map, given that the code returns, and doesn't panic or run out of memory. The files are in site/src/rules.

- **The phone** allows just the taps that "Taps and the history" says, and each changes the stack as it says. A replay shows the stack and the session that its taps lead to, and stops early only at a tap that can't be made. (`phone_laws.stet`, `journey.stet`)
- **An alarm** is raised exactly when "What counts as a fault" says, and is of the right one of those three kinds. (`fault_laws.stet`)
- **The list** misses no fault within the checked depth, and no shorter sequence reproduces one that it lists. When it says "of any length", that holds with no limit on depth. Each listed sequence can be tapped, and raises the alarm that it's listed with. Just the faults that the rule says are folded. An edit that starts no new check, such as renaming or moving a screen, changes no fault and no sequence. (`report_laws.stet`, `findings.stet`, `skeleton_laws.stet`)
- **The shield** is never given to a map that has a fault within the chosen depth, a private screen and no arrow that signs out, or a confirmation that no arrow completes. Nor is it given before Back has been tried after each arrow that completes a confirmation or signs out. (`report_laws.stet`, `report.stet`)
- **A search** comes to an end, and the depth that it has checked never goes down. It settles for fewer taps only when its own count of the work ahead is over a limit. (`report.stet`)
- **An offered repair that unwinds or clears** can't be undone by any number of Backs and openings after the changed tap, in the sense that "Repairs" gives. (`repair_laws.stet`)
- **A map's arrows** always join screens that are on it, and have only the effects and the Unwind's screen that are allowed, after any edit and in any file that opens. No edit refuses such an arrow. Adding a screen or an arrow never panics or overwrites another. Changing or deleting a screen leaves the other screens as they were, and removes no arrow but a deleted screen's own. The other arrows change only in what they had to do with a deleted screen, and deleting an arrow changes no screen and no other arrow. (`flow.stet`)
- **A map's JSON** reads back as the same map, from a file or from the browser. A file is accepted only as the map that its text means, with no field skipped. (`flow.stet`, `reading.stet`, `recovery.stet`)

## What's only tested

- All that's outside rules/ is only tested. That includes handing the search the current map, starting it again after an edit, saving, Undo, and all that the page draws and handles. The page's loop takes the proved steps of the search, with pauses between them. No test kills a browser, so one checks only that the map is saved in the area that outlasts that.
- So are the order of the problems and of the phone's arrows, which problem a fault is folded under, just which blind spots are listed, that a sound map does get the shield, and the wording, which includes naming a screen that wasn't in the history.
- So are which repairs are offered, that working them out comes to an end, the reason that a file is refused, mending a kept map, and what else an edit does.
- The count of the work ahead isn't proved, and nor is how deep a search gets. Tests hold the depth on some large maps, and speed was measured by hand.

On random maps, the phone, the search and the arrows that are blind spots are also compared with a separate slow model, and the repairs with trying each by brute force. Two things are checked as the page runs: a map against its rules as it's read, and each repair before it's offered.

## Known limits

These limit what the check tells you.

- The shield says nothing of sequences longer than the depth. Back may have been tried after an arrow by just one route, and after an arrow from any screen on just one screen.
- A repair vouches only for its own route. Another route to the same screen shows in the next check only if it's within the depth.
- A private screen that's folded under a problem may have a cause of its own, which shows only once that problem is mended.
- A map of 38 screens with four notifications gets to 12 taps, and one of 242 with twenty gets to 6. Returns and Unwinds can about double the work. An arrow from any screen costs about as much as drawing it on every screen, so one that stacks brings the map of 38 down to 10 or 11 taps.
- Those maps stall the page for up to about a second at a time. Very large ones, such as 242 screens at 24 taps or 1,002 at 12, have stalled it for 3 to 5 seconds.

These are known faults of the page. Stet's pages are experimental, and this one has been tried only in Chromium.

- An arrow can be wholly hidden under another, as when five lead from a screen to itself. It then can't be seen or clicked.
- A name of over six lines makes its card taller, which can cover the ends of its arrows.
- "Show all" can leave an arrow's label out of view.
- A pinch with one finger on a label moves the screen under the other finger, and doesn't zoom.
- Delete removes the picked screen, even if another was dragged since.
- After a failed save and then another tab's save, a tab stops saving. It keeps showing its own map, so download that before you leave.
- An open tab drops fields that a newer version of the page saved.
- A map with only a signed-in first screen is told that it has no screen to open at.
- A map with a very long name may not download. One of 160 Ukrainian characters gave no file.

## Working on the code

    stet test       # runs the tests, many of them in Chromium
    stet prove      # proves the claims
    stet release    # writes the site to site/dist

In site/src, `rules/` has the model and the search, with no vars or views. Read `flow.stet`, `faults.stet` and `phone.stet` first, and then the top of `search.stet`. The `_laws` files hold only claims and their proofs. `state/` has the page's state, and `map/`, `device/` and `panel/` draw the three panes.

Tests find screens, arrows and taps by name, through `rules/naming.tests`. They run a search through `rules/checking.tests`, and drive the page through `driving.tests`. The spec functions, the slow model and the brute-force trial of repairs look like copies of the code. Keep them separate from it, or one slip would change both.

The page uses Stet's look, panes, gestures, undo, icons, file button, tabs, menus, dialogs, toasts, tooltips and shortcuts. Of extra/zoomable it uses only the buttons, since that frame is for a picture with edges and a map has none. The problems are cards that hold repairs and other findings, and not rows, so they don't use extra/data_table.
