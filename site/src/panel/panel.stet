// The side panel, which has the problems or the editor for whatever is picked.
import icons { Icon }
import widgets/tabs
import ../state/checker
import ../state/selection { PanelTab }
import ../state/workspace
import ./arrow_editor { ArrowEditor }
import ./map_editor { MapEditor }
import ./problems { Problems }
import ./screen_editor { ScreenEditor }

pub view Panel() {
  <aside class="panel">
    <tabs.Tabs
      id="panel"
      aria-label="Panel"
      items={PanelTab.all}
      selected={selection.panel_tab}
      on.select={selection.show_tab(value)}
    >
      view label(tab) {
        match tab {
          :problems => {
            "Problems "
            <span class="badge" class.danger={not checker.problems.is_empty()}>
              "{checker.problems.size}"
            </span>
          }
          :editor => "Edit"
        }
      }
    </tabs.Tabs>
    <tabs.Panel id="panel">
      match selection.panel_tab {
        :problems => <Problems/>
        :editor => <Editor/>
      }
    </tabs.Panel>
  </aside>
}

view Editor() {
  <div class="stack editor">
    match selection.item {
      some(:screen(id)) => {
        <Heading title="Screen"/>
        if workspace.flow.screens.get(id) is some(screen) {
          <ScreenEditor id={id} screen={screen} key={id}/>
        }
      }
      some(:arrow(id)) => {
        <Heading title="Arrow"/>
        if workspace.flow.arrows.get(id) is some(arrow) {
          <ArrowEditor id={id} arrow={arrow} key={id}/>
        }
      }
      none => {
        <header><h2>"Map"</h2></header>
        <MapEditor/>
      }
    }
  </div>
}

view Heading(title: Str) {
  <header>
    <h2>{title}</h2>
    <button class="ghost small" on.click={selection.delete()}>
      <Icon name={icons.trash_2}/>"Delete"
    </button>
    <button class="small" aria-label="Done editing" on.click={selection.pick(none)}>"Done"</button>
  </header>
}
