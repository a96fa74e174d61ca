import extra/panes { Pane, Panes }
import widgets/dialog
import widgets/shortcuts
import widgets/toasts
import widgets/tooltips
import ./commands
import ./device/stage { Stage }
import ./map/canvas { Canvas }
import ./panel/panel { Panel }
import ./state/workspace
import ./top_bar { TopBar }

const wide_window = "(min-width: 1040px)"

const layout = [
  Pane { label: "Panel", size: 320, least: 280 },
  Pane { label: "Map", least: 280 },
  Pane { label: "Phone", size: 400, least: 360 },
]

var is_wide = Window.matches_media(wide_window)

task follow_window {
  loop {
    await Window.wait_for(["resize"])
    @is_wide = Window.matches_media(wide_window)
  }
}

view Page() {
  var listener = shortcuts.Listener()

  <div
    class="app"
    on.keydown={if @listener.press(event, commands.all) is some(id) { commands.run(id) }}
    on.focusin={workspace.end_burst()}
  >
    <TopBar/>
    <main>
      if @is_wide {
        <Panes panes={layout}>
          view pane(index) { <Part index={index}/> }
        </Panes>
      } else {
        <div class="one-column"><Canvas/><Panel/><Stage/></div>
      }
    </main>
    <dialog.ConfirmDialog/>
    <toasts.ToastList/>
    <tooltips.Tooltips/>
  </div>
}

view Part(index: Int) {
  match index {
    0 => <Panel/>
    1 => <Canvas/>
    else => <Stage/>
  }
}
