import icons { Icon }
import ./map/canvas { Canvas }

view Page() {
  <div class="app">
    <header class="top-bar dark">
      <h1><span class="logo"><Icon name={icons.undo_2}/></span>"Back Button Flow Checker"</h1>
    </header>
    <main><Canvas/></main>
  </div>
}
