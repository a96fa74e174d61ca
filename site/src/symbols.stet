// The words and icons that stand for the same things all over the page.
import icons { Icon }
import ./rules/flow { Move }

pub table move_title(move: Move) -> Str {
  :stack     => "Stack"
  :replace   => "Replace"
  :dialog    => "Dialog"
  :clear     => "Clear history"
  :return_to => "Return"
  :unwind    => "Unwind"
}

pub table move_hint(move: Move) -> Str {
  :stack     => "Back returns to the screen it came from."
  :replace   => "Takes the place of the top entry only."
  :dialog    => "Opens over the screen. Back closes it."
  :clear     => "Empties the stack. Back leaves the app."
  :return_to => "Goes back to the target's nearest entry. With none, it replaces."
  :unwind    => "Goes back to a screen that you name, then stacks. With none, it only stacks."
}

pub view MoveIcon(move: Move) {
  match move {
    :stack => <Icon name={icons.layers}/>
    :replace => <Icon name={icons.replace}/>
    :dialog => <Icon name={icons.message_square}/>
    :clear => <Icon name={icons.eraser}/>
    :return_to => <Icon name={icons.corner_up_left}/>
    :unwind => <Icon name={icons.rewind}/>
  }
}
