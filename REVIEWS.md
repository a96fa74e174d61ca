# Reviews

## 2027-01-08, at 34c08b1

I found four bugs: two in the repairs, and two in what's drawn. The check itself gave no wrong answer, and I lost no work.

All of this was tried on the built page, in Chromium.

- 574 random maps, at 5 to 12 taps, had the same faults in as few taps as a separate model that I wrote. I took 382 of their repairs, and Undo brought back the same problems each time.
- 34 odd files, such as ones with a doubled field, a wrong type, a repeated id or a byte order mark, each opened or were refused with a reason.
- I tried two tabs, a browser killed half a second after an edit, replacing a map and undoing that, keys pressed in a dialog, and Ctrl+Z on a Ukrainian keyboard.
- I timed maps of 2 to 1,002 screens, at 12 or 24 taps.

Below, an arrow stacks, a map begins signed in at its first screen, and the depth is 12 taps, unless it says otherwise.

### Bugs, worst first

**1. The first repair can unwind to a screen that isn't in the history. It mends nothing, and can earn the shield.**

- Input: in "Everyday banking", make "Send money" a Replace. Click the problem with "Confirm transfer", and take its first repair, Make “Enter code” on “SMS code” unwind to “Home”.
- Right answer: only clearing the history is offered. Home has left the history, so that Unwind can remove nothing. A test in `repairs.tests` has this as the rule: "unwinding isn't offered if the screen where the payment began has left the history".
- What it did: it offered the repair first. The replay then says “Home” wasn't in the history. Back from the receipt now shows the SMS dialog with "Enter code" again, which it didn't before, and a second Back reopens the payment. The problem just goes from 7 taps to 8.
- If that takes it past the depth, the map gets the shield. Home leads through seven more screens. "Send" replaces the last with Confirm (one-time) and starts it anew. "Pay" opens the dialog Code. "Enter code" replaces Code with Sent and completes Confirm. There's one problem, of 12 taps. After the first repair, there's "No problems found" and the green shield, with Confirm still two Backs from the receipt.

**2. A repair is offered though the reported taps still reopen the payment.**

- Input: Home, Confirm (one-time), Code and Sent. "Send" goes from Home to Confirm. "Pay" goes from Confirm to Code and starts Confirm anew. "Enter code" goes from Code to Sent and completes Confirm. There's one problem, of 6 taps: open the app, "Send", "Pay", "Enter code", Back, Back. Take its first repair.
- Right answer: only clearing the history is offered. README.md, as reviewed, says that a repair is checked "to stop the reported taps".
- What it did: it offered first to make “Enter code” on “Code” unwind to “Confirm”, the very screen that mustn't come back. The same taps then reopen Confirm at the fifth, one sooner than before. The replay goes on to Home, and ends on "Nothing wrong here". The list does still have the problem, now of 5 taps.

**3. On a screen with many arrows, the phone prints their labels over each other.**

- Input: give Home 14 arrows with labels of two lines, such as "Переказ на картку іншого банку" and "Поповнення мобільного телефону". Open the app on the phone.
- Right answer: each label can be read on its own button, since the phone is how a designer follows or makes a tap.
- What it did: each button is 16 pixels high, and its words run over its neighbors' and are hard or impossible to read. With 12 arrows they already overlap, and with 8 they begin to spill.

**4. An arrow can be wholly hidden under another.**

- Input: draw five arrows from Code to itself: "Wrong code", "Resend code", "Call me instead", "Paste from SMS" and "Clear the field". Six from one screen to another, 210 below it, do the same.
- Right answer: each arrow can be seen and clicked, as README.md's "Click an arrow" needs.
- What it did: the last is drawn exactly on the first, so the map shows one arrow too few. A click where "Wrong code" was opens "Clear the field" in the editor.

### For the owner to decide

README.md allows each of these, but they could hurt.

- **Should a timeout that's drawn once earn the shield more easily than one drawn on every screen?** Take 11 screens in a row, of which only the last is private, and a "Timeout" that stacks PIN and signs out. Drawn on every screen, it's a blind spot on the last. Drawn once from any screen, it gets the shield, since Back was tried after it on the first. Yet on the last screen, the very next Back shows that private screen, at tap 13.
- **Should a private screen with a cause of its own be folded?** A map begins signed out. A notification shows Income, which has an arrow to Card. Both are private. Card is also exposed by Back after its own "Sign out". The page says "1 problem", and shows nothing of the sign-out until the notification is mended.
- **Should an open tab drop what a newer version of the page has saved?** I added an unknown field to an arrow in the kept map. The page said nothing, and its next edit saved the map without it. A tab from before "From any screen" would lose that switch in this way.
- **Are longer stalls acceptable?** README.md's maps stalled for under a second, as it says. At 24 taps, one of 242 screens with one notification took 26 seconds, and froze the page for 3 at a time. One of 1,002 screens took 33 seconds at 12 taps, and froze it for 5.
