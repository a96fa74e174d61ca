// Explains the model that the check rests on.
import widgets/dialog
import widgets/shortcuts
import ./commands
import ./rules/flow { Move }
import ./symbols { MoveIcon, move_hint, move_title }

pub view Help(on.close) {
  <dialog.Dialog class="help" aria-label="How it works" on.close={on.close()}>
    <h2 tabindex="-1" autofocus>"How it works"</h2>
    <p>
      "You draw the way forward, and the checker tries every way back. Back always removes exactly "
      "the top entry of the history stack, and each arrow says what it does to that stack."
    </p>
    <div class="pair">
      for move in Move.all {
        <p class="move-{move.name}">
          <b><MoveIcon move={move}/>{move_title(move)}</b>{move_hint(move)}
        </p>
      }
    </div>
    <p>
      "A screen's nearest entry is its topmost one in the stack. Return and Unwind remove every "
      "entry above it. Return then shows that old entry, and is judged as if Back had uncovered it."
    </p>
    <p>
      "Switch on " <b>"From any screen while signed in"</b> " to draw an arrow once, as for a "
      "session timeout. It can then be tapped whenever the app is open and the customer is signed in."
    </p>
    <h3>"What counts as a problem"</h3>
    <p>
      <b>"A private screen while signed out. "</b>
      "Mark the screen as private, and mark the arrows that sign in and out."
    </p>
    <p>
      <b>"A one-time confirmation after completion. "</b>
      "Mark the screen, and the arrow that completes it. So that a second payment isn't taken for "
      "the first, mark the arrow that starts it anew. Until then, a tap that completes it a second "
      "time is a problem too, wherever it's tapped and wherever it leads."
    </p>
    <p>
      "Each comes with a shortest sequence of taps. Opening the app and pressing Back count as "
      "taps, and a notification can be tapped at any moment."
    </p>
    <h3>"Repairs"</h3>
    <p>
      "Unwinding or clearing the history is offered only if the problem's last tap can then no "
      "longer cause it, with any number of Backs and openings of the app after the changed tap. So "
      "a problem may have no repair, and a different route to the same screen may still show in "
      "the next check."
    </p>
    <h3>"Keys"</h3>
    <shortcuts.Sheet commands={commands.all}/>
    <p>"The arrow keys move the screen that has the focus, or pan if the map itself has it."</p>
    <footer><button class="primary" on.click={on.close()}>"Close"</button></footer>
  </dialog.Dialog>
}
