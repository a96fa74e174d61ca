import ../rules/flow { Launch }
import ../state/workspace
import ./fields { ScreenSelect, Switch }

pub view MapEditor() {
  live launch = workspace.flow.launch

  <label>
    "Map name"
    <input
      placeholder="Untitled map"
      value={workspace.flow.name}
      on.input={workspace.change(it => it.rename(value), burst: :map_name)}
    />
  </label>
  <ScreenSelect
    label="The app opens at"
    chosen={@launch.screen}
    blank="No screen"
    on.choose={set_launch(Launch { ..@launch, screen: value })}
  />
  <ScreenSelect
    label="While signed in, it opens at"
    chosen={@launch.signed_in_screen}
    blank="The same screen"
    on.choose={set_launch(Launch { ..@launch, signed_in_screen: value })}
  />
  <Switch
    label="The customer begins signed in"
    hint="Otherwise they signed out before their first tap."
    is_on={@launch.is_signed_in}
    on.flip={set_launch(Launch { ..@launch, is_signed_in: value })}
  />
  <p class="muted">"To edit a screen or an arrow, click it on the map."</p>
}

fn set_launch(launch: Launch) { workspace.change(it => it.set_launch(launch)) }
