# Reviews

## 2027-01-08, at 34c08b1

I found four bugs: two in the repairs, and two in what's drawn. The check itself gave no wrong answer, and I lost no work.

All of this was tried on the built page, in Chromium.

- 574 random maps, at 5 to 12 taps, had the same faults in as few taps as a separate model that I wrote. I took 382 of their repairs, and Undo brought back the same problems each time.
- 34 odd files, such as ones with a doubled field, a wrong type, a repeated id or a byte order mark, each opened or were refused with a reason.
- I tried two tabs, a browser killed half a second after an edit, replacing a map and undoing that, keys pressed in a dialog, and Ctrl+Z on a Ukrainian keyboard.
- I timed maps of 2 to 1,002 screens, at 12 or 24 taps.

Below, an arrow stacks, a map begins signed in at its first screen, and the depth is 12 taps, unless it says otherwise.

### Bugs, worst first

**1. The first repair can unwind to a screen that isn't in the history. It mends nothing, and can earn the shield.**

- Input: in "Everyday banking", make "Send money" a Replace. Click the problem with "Confirm transfer", and take its first repair, Make “Enter code” on “SMS code” unwind to “Home”.
- Right answer: only clearing the history is offered. Home has left the history, so that Unwind can remove nothing. A test in `repairs.tests` has this as the rule: "unwinding isn't offered if the screen where the payment began has left the history".
- What it did: it offered the repair first. The replay then says “Home” wasn't in the history. Back from the receipt now shows the SMS dialog with "Enter code" again, which it didn't before, and a second Back reopens the payment. The problem just goes from 7 taps to 8.
- If that takes it past the depth, the map gets the shield. Home leads through seven more screens. "Send" replaces the last with Confirm (one-time) and starts it anew. "Pay" opens the dialog Code. "Enter code" replaces Code with Sent and completes Confirm. There's one problem, of 12 taps. After the first repair, there's "No problems found" and the green shield, with Confirm still two Backs from the receipt.

**2. A repair is offered though the reported taps still reopen the payment.**

- Input: Home, Confirm (one-time), Code and Sent. "Send" goes from Home to Confirm. "Pay" goes from Confirm to Code and starts Confirm anew. "Enter code" goes from Code to Sent and completes Confirm. There's one problem, of 6 taps: open the app, "Send", "Pay", "Enter code", Back, Back. Take its first repair.
- Right answer: only clearing the history is offered. README.md, as reviewed, says that a repair is checked "to stop the reported taps".
- What it did: it offered first to make “Enter code” on “Code” unwind to “Confirm”, the very screen that mustn't come back. The same taps then reopen Confirm at the fifth, one sooner than before. The replay goes on to Home, and ends on "Nothing wrong here". The list does still have the problem, now of 5 taps.

**3. On a screen with many arrows, the phone prints their labels over each other.**

- Input: give Home 14 arrows with labels of two lines, such as "Переказ на картку іншого банку" and "Поповнення мобільного телефону". Open the app on the phone.
- Right answer: each label can be read on its own button, since the phone is how a designer follows or makes a tap.
- What it did: each button is 16 pixels high, and its words run over its neighbors' and are hard or impossible to read. With 12 arrows they already overlap, and with 8 they begin to spill.

**4. An arrow can be wholly hidden under another.**

- Input: draw five arrows from Code to itself: "Wrong code", "Resend code", "Call me instead", "Paste from SMS" and "Clear the field". Six from one screen to another, 210 below it, do the same.
- Right answer: each arrow can be seen and clicked, as README.md's "Click an arrow" needs.
- What it did: the last is drawn exactly on the first, so the map shows one arrow too few. A click where "Wrong code" was opens "Clear the field" in the editor.

### For the owner to decide

README.md allows each of these, but they could hurt.

- **Should a timeout that's drawn once earn the shield more easily than one drawn on every screen?** Take 11 screens in a row, of which only the last is private, and a "Timeout" that stacks PIN and signs out. Drawn on every screen, it's a blind spot on the last. Drawn once from any screen, it gets the shield, since Back was tried after it on the first. Yet on the last screen, the very next Back shows that private screen, at tap 13.
- **Should a private screen with a cause of its own be folded?** A map begins signed out. A notification shows Income, which has an arrow to Card. Both are private. Card is also exposed by Back after its own "Sign out". The page says "1 problem", and shows nothing of the sign-out until the notification is mended.
- **Should an open tab drop what a newer version of the page has saved?** I added an unknown field to an arrow in the kept map. The page said nothing, and its next edit saved the map without it. A tab from before "From any screen" would lose that switch in this way.
- **Are longer stalls acceptable?** README.md's maps stalled for under a second, as it says. At 24 taps, one of 242 screens with one notification took 26 seconds, and froze the page for 3 at a time. One of 1,002 screens took 33 seconds at 12 taps, and froze it for 5.

## 2027-01-08, again, at 3b99eab

I looked where the review above didn't, and found six more bugs. The first two can end in a green shield, and the other four are small. The code is as it was then, so its four bugs still stand.

All of this was tried on the built page, in Chromium. Touch was emulated. Inputs have the same defaults as above.

- I made about 4,500 random edits, deletions, repairs, Undos and Redos in the page, at 7 taps. The cards, labels and editors always matched the saved map, and the list of problems always matched a separate model.
- I tried touch, a window 360 pixels wide, dark mode, the phone by keyboard, composed text, leaving the page and coming back, and storage that's full or blocked.
- I tried ids that are negative or over 2^53, a UTF-16 file, and odd map names in a download. One name, of 160 characters in Ukrainian, gave no file.
- I timed maps of 13 to 56 screens with a tab bar drawn from any screen. The slowest took 14 seconds at 24 taps, and stalled for about one. On a map of 246 screens, a keystroke took 0.15 seconds.

### Bugs, worst first

**1. When a forward arrow reopens a payment, the first repair can mend nothing. Two such repairs undo each other forever, and one can earn the shield.**

- Input: Home, Confirm (one-time) and Sent. "Send" goes from Home to Confirm and starts it anew. "Repeat last" goes from Home to Confirm too, with no effect. "Pay" goes from Confirm to Sent, clears the history and completes Confirm. There's one problem, of 6 taps: open the app, "Send", "Pay", Back, open the app, "Repeat last". Keep clicking the problem and taking its first repair.
- Right answer: only having "Repeat last" start it anew is offered. "Repeat last" reopens Confirm whatever "Pay" does to the history, so no change to that is a repair. This isn't either bug above: Home is in the history, and the old taps pass through no fault.
- What it did: it offered first to make “Pay” unwind to “Home”, and the problem came back at 5 taps. It then offered first to make “Pay” clear the history, which is the map that I began with, and so on. Each replay stopped at "the next tap can no longer be made", as if it had worked.
- To get the shield, have "Pay" unwind to Home, and put seven screens in a row between Home and "Repeat last". There's one problem, of 12 taps. After its first repair there's the green shield, with the same problem at 13.
- In "Everyday banking", add an arrow from Payments to Confirm transfer, and take the first repair twice. The second leaves the problem at 9 taps, where it was.

**2. Paying again from a receipt gets the shield.**

- Input: Home, Amount, Receipt (one-time) and Sent. "Send" goes from Home to Amount and starts Receipt anew. "Pay" replaces Amount with Receipt and completes it. "Pay again" replaces Receipt with Sent and completes Receipt.
- Right answer: a problem of 4 taps: open the app, "Send", "Pay", "Pay again". README.md says that the completing tap may land on that screen, and that "Paying from it again is what's reported". Its narrower rule under "What counts as a fault" leaves this out, so one of the two has to change.
- What it did: the green shield, with "Checked every sequence of taps, of any length". After those four taps the phone says "Nothing wrong here". If "Pay again" leads back to Receipt, it's reported.

**3. A pinch moves a screen if one finger lands on an arrow's label.**

- Input: on a touch screen, in "Everyday banking", put one finger on Home and one on the label "My card", and spread them by 80 pixels each.
- Right answer: the map zooms and nothing is edited, as when the second finger is on a card.
- What it did: there was no zoom. Home moved from x 280 to 440, and that was saved. Undo takes it back. With both fingers on labels, nothing happens.

**4. "Show all" can leave an arrow's label wholly out of view.**

- Input: in a window of 1440 by 900, in "Everyday banking", add an arrow from SMS code to Income. Press "Show all", or 0.
- Right answer: the label is in view. README.md says that 0 "shows it all", and the label is the only part of an arrow that can be clicked.
- What it did: the label is past the right edge, and only the line's two ends show, until you pan or zoom out. An arrow from Card details to Sign out? has its label cut in half.

**5. After a failed save and then another tab's save, a tab stops saving.**

- Input: fill the site's storage, and add two screens, which can't be saved. In a second tab, delete Home, which can. Free the storage, and add two more screens in the first tab.
- Right answer: as README.md says, "a change is refused, and that map is shown". Or else the tab says that there's a newer map, and that its own can only be downloaded.
- What it did: it took both edits and saved neither, though there was room. It kept its own 16 screens, and never mentioned the other tab. It did go on saying that changes couldn't be saved, and asked before a reload, which then showed the other tab's 11.

**6. A blind spot says that the app has no screen to open at, while the phone opens it.**

- Input: in "Approving a purchase", delete Passcode. That map begins signed in, and opens at Home while signed in.
- Right answer: the blind spot says that there's no screen to open at *while signed out*.
- What it did: "The app has no screen to open at", with "Open the app" still there to be tapped.

### For the owner to decide

- **Should completing a payment twice be a problem in itself?** "Send" goes from Home to Confirm (one-time) and starts it anew. "Pay" replaces Confirm with Code. "Enter code" goes from Code to Sent and completes Confirm. Back from the receipt shows Code, where "Enter code" pays again. The map gets the shield at any length, with no blind spot, since only Confirm is marked. README.md allows it, but it's Back into a finished payment. A yes would settle bug 2 as well.
- **Should Delete remove a screen other than the one just dragged, or the one with the focus?** Click Home, drag Card details, and press Delete. Home and its six arrows go, with no message. So they do if you Tab from Home to another card first. The help does say "the picked screen", and Undo brings them back.
