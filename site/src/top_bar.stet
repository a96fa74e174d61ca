import icons { Icon }
import ./rules/wording { flow_name }
import ./state/workspace

pub view TopBar() {
  <header class="top-bar dark">
    <h1><span class="logo"><Icon name={icons.undo_2}/></span>"Back Button Flow Checker"</h1>
    <p class="map-name">{flow_name(workspace.flow)}</p>
    <button
      class="ghost icon"
      aria-label="Undo"
      data-tip="Undo"
      disabled={not workspace.history.can_undo()}
      on.click={workspace.undo_edit()}
    >
      <Icon name={icons.undo}/>
    </button>
    <button
      class="ghost icon"
      aria-label="Redo"
      data-tip="Redo"
      disabled={not workspace.history.can_redo()}
      on.click={workspace.redo_edit()}
    >
      <Icon name={icons.redo}/>
    </button>
  </header>
}
