import ../rules/flow { Id, Look, Notification, Opening, Screen }
import ../state/selection
import ../state/workspace { change_notification, change_screen }
import ../symbols { move_title }
import ./fields { ScreenSelect, Switch }

table look_title(look: Look) -> Str {
  :plain    => "Plain text"
  :passcode => "A keypad"
  :balance  => "A balance"
  :list     => "A list of payments"
  :form     => "An amount to enter"
  :summary  => "A payment to confirm"
  :success  => "A receipt"
  :card     => "A bank card"
  :settings => "Personal details"
}

pub view ScreenEditor(id: Id, screen: Screen) {
  <label>
    "Name"
    <input
      id="item-name"
      placeholder="Untitled screen"
      value={screen.name}
      on.input={change_screen(id, it => it.name = copy value, burst: :name(id))}
    />
  </label>
  <Switch
    label="Private"
    hint="It must never show while signed out."
    is_on={screen.is_private}
    on.flip={change_screen(id, it => it.is_private = value)}
  />
  <Switch
    label="One-time confirmation"
    hint="It must never show again once an arrow completes it."
    is_on={screen.is_one_time}
    on.flip={set_one_time(id, value)}
  />
  <Switch
    label="Opened by a notification"
    hint="The customer can land here at any moment."
    is_on={screen.notification is not none}
    on.flip={change_screen(
      id,
      it => it.notification = if value { Notification { text: "" } } else { none },
    )}
  />
  if screen.notification is some(notification) {
    <NotificationEditor id={id} notification={notification} is_one_time={screen.is_one_time}/>
  }
  <label>
    "Looks like"
    <select value={screen.look} on.change={change_screen(id, it => it.look = value)}>
      for look in Look.all { <option value={look.name}>{look_title(look)}</option> }
    </select>
  </label>
  <NewArrow from={id}/>
}

fn set_one_time(id: Id, is_on: Bool) {
  affected = workspace.flow.arrows.count((_, it) => it.completes.has(id) or it.renews.has(id))
  is_made = workspace.change(flow => flow.change_screen(id, it => it.is_one_time = is_on))
  if is_made and not is_on { workspace.tell_of_changed_arrows(affected, "lost an effect") }
}

view NotificationEditor(id: Id, notification: Notification, is_one_time: Bool) {
  <div class="stack nested">
    <label>
      "Notification text"
      <input
        value={notification.text}
        on.input={change_notification(
          id,
          it => it.text = copy value,
          burst: :notification_text(id),
        )}
      />
    </label>
    <label>
      "Opens as"
      <select value={notification.move} on.change={change_notification(id, it => it.move = value)}>
        for opening in Opening.all {
          <option value={opening.name}>{move_title(opening.as_move)}</option>
        }
      </select>
    </label>
    <Switch
      label="Needs sign-in"
      hint="While signed out, it opens the app's first screen instead."
      is_on={notification.needs_sign_in}
      on.flip={change_notification(id, it => it.needs_sign_in = value)}
    />
    if is_one_time {
      <Switch
        label="Withdrawn once completed"
        hint="It can't be tapped after that."
        is_on={notification.is_withdrawn_when_done}
        on.flip={change_notification(id, it => it.is_withdrawn_when_done = value)}
      />
    }
  </div>
}

view NewArrow(from: Id) {
  var target: Id? = none

  <div class="field-and-button">
    <ScreenSelect
      label="New arrow to"
      chosen={@target}
      blank="Choose a screen"
      on.choose={@target = value}
    />
    <button disabled={@target is none} on.click={selection.add_arrow(from, @target else return)}>
      "Add arrow"
    </button>
  </div>
}
