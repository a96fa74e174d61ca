// The phone frame. Everything that the customer could tap can be tapped here.
import icons { Icon }
import ../rules/flow { Id }
import ../rules/phone { Tap }
import ../rules/wording { arrow_label, notification_text, screen_name }
import ../state/player
import ../state/workspace
import ./mockups { Mockup }
import ./scrolling { scroll_to_row }

pub view Handset() {
  var is_shade_open = false
  live stack = player.phone.stack
  live notifications = player.possible_taps.filter_map(tap => {
    if tap is :notification(screen) { some(screen) } else { none }
  })

  // In a long list, the fingertip of a replay could otherwise rest on a button that's out of sight.
  task keep_next_tap_in_view {
    restart on player.position, player.next_tap

    await scroll_to_row("app-buttons", ".next")
  }

  <div
    class="handset light"
    class.at-fault={not player.alarms.is_empty()}
    role="group"
    aria-label="Phone"
    tabindex="-1"
  >
    <div class="status-bar">
      <span aria-hidden="true">"9:41"</span>
      <button
        class="plain"
        aria-label="Phone notifications"
        aria-expanded={@is_shade_open}
        disabled={@notifications.is_empty() or @stack.is_empty()}
        on.click={@is_shade_open = not @is_shade_open}
      >
        <Icon name={icons.bell}/>"{@notifications.size}"
      </button>
    </div>
    <div class="glass">
      if @stack.last() is some(top) {
        if @stack.last_where(entry => not entry.is_dialog) is some(behind) {
          <AppScreen id={behind.screen} key={behind.screen} is_covered={top.is_dialog}/>
        }
        if top.is_dialog {
          <div class="scrim"><AppScreen id={top.screen} key={top.screen}/></div>
        }
      } else {
        <div class="wallpaper">
          <TapButton tap={:open_app}><span class="logo">"₴"</span>"Open the app"</TapButton>
        </div>
      }
      <div class="shade">
        for screen in @notifications {
          if @is_shade_open or @stack.is_empty() or player.next_tap == Tap.notification(screen) {
            <TapButton tap={:notification(screen)} on.tapped={@is_shade_open = false}>
              <Icon name={icons.bell}/>{notification_text(workspace.flow, screen)}
            </TapButton>
          }
        }
      </div>
    </div>
    <div class="navigation-bar">
      <TapButton tap={:back}><Icon name={icons.chevron_left}/>"Back"</TapButton>
    </div>
  </div>
}

view AppScreen(id: Id, is_covered: Bool = false) {
  <div class="app-screen" inert={is_covered}>
    <h3>{screen_name(workspace.flow, id)}</h3>
    <Mockup look={workspace.flow.screens.get(id)?.look else :plain}/>
    <div class="app-buttons" id={if is_covered { none } else { "app-buttons" }}>
      for tap in player.possible_taps key tap {
        if tap is :arrow(arrow) and not is_covered {
          <TapButton tap={tap}>{arrow_label(workspace.flow, arrow)}</TapButton>
        }
      }
    </div>
  </div>
}

view TapButton(tap: Tap, on.tapped, children: view()) {
  <button
    class="plain tap"
    class.next={player.next_tap == tap}
    disabled={not player.possible_taps.has(tap)}
    on.click={
      on.tapped()
      player.make(tap)
    }
  >
    children()
  </button>
}
