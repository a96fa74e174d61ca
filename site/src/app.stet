import icons { Icon }
import extra/panes { Pane, Panes }
import ./device/stage { Stage }
import ./map/canvas { Canvas }
import ./panel/problems { Problems }

const wide_window = "(min-width: 1040px)"

const layout = [
  Pane { label: "Panel", size: 320, least: 280 },
  Pane { label: "Map", least: 280 },
  Pane { label: "Phone", size: 400, least: 360 },
]

var is_wide = Window.matches_media(wide_window)

task follow_window {
  loop {
    await Window.wait_for(["resize"])
    @is_wide = Window.matches_media(wide_window)
  }
}

view Page() {
  <div class="app">
    <header class="top-bar dark">
      <h1><span class="logo"><Icon name={icons.undo_2}/></span>"Back Button Flow Checker"</h1>
    </header>
    <main>
      if @is_wide {
        <Panes panes={layout}>
          view pane(index) { <Part index={index}/> }
        </Panes>
      } else {
        for index in 0..layout.size { <Part index={index}/> }
      }
    </main>
  </div>
}

view Part(index: Int) {
  match index {
    0 => <aside class="panel"><Problems/></aside>
    1 => <Canvas/>
    else => <Stage/>
  }
}
