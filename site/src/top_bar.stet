import icons { Icon }
import uploads
import widgets/menus
import ./help { Help }
import ./rules/samples { Sample }
import ./state/documents
import ./rules/wording { flow_name }
import ./state/workspace

pub view TopBar() {
  var shows_help = false

  <header class="top-bar dark">
    <h1><span class="logo"><Icon name={icons.undo_2}/></span>"Back Button Flow Checker"</h1>
    <p class="map-name">{flow_name(workspace.flow)}</p>
    <button
      class="ghost icon"
      aria-label="Undo"
      data-tip="Undo"
      disabled={not workspace.history.can_undo()}
      on.click={workspace.undo_edit()}
    >
      <Icon name={icons.undo}/>
    </button>
    <button
      class="ghost icon"
      aria-label="Redo"
      data-tip="Redo"
      disabled={not workspace.history.can_redo()}
      on.click={workspace.redo_edit()}
    >
      <Icon name={icons.redo}/>
    </button>
    <menus.Menu class="ghost" aria-label="New">
      view label() {
        <Icon name={icons.file_plus}/><span class="wide-only">"New"</span>
      }
      for sample in Sample.all {
        <menus.MenuItem on.click={documents.open_sample(sample)}>{sample.title}</menus.MenuItem>
      }
    </menus.Menu>
    <uploads.FileButton
      class="ghost"
      aria-label="Open a file"
      accept=".json"
      multiple={false}
      on.files={for file in value { documents.open_file(file) }}
    >
      <Icon name={icons.folder_open}/><span class="wide-only">"Open"</span>
    </uploads.FileButton>
    <button class="ghost" aria-label="Download" on.click={documents.download()}>
      <Icon name={icons.download}/><span class="wide-only">"Download"</span>
    </button>
    <button
      class="ghost icon"
      aria-label="Help"
      data-tip="How it works"
      on.click={@shows_help = true}
    >
      <Icon name={icons.info}/>
    </button>
  </header>
  if @shows_help { <Help on.close={@shows_help = false}/> }
}
