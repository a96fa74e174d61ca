// What the designer has picked on the map, and the edits that change what's picked.
import ../rules/flow { Arrow, Id, Screen }
import ./workspace

pub type Item = screen(Id) | arrow(Id)
pub type PanelTab = problems | editor

var picked: Item? = none
pub var panel_tab = PanelTab.problems

// Undo may have taken away what was picked.
pub live item: Item? = if @picked is some(it) and is_on_map(it) { it } else { none }

fn is_on_map(candidate: Item) -> Bool {
  match candidate {
    :screen(id) => workspace.flow.screens.has(id)
    :arrow(id) => workspace.flow.arrows.has(id)
  }
}

pub fn pick(choice: Item?) {
  @picked = choice
  @panel_tab = if choice is none { :problems } else { :editor }
}

pub fn show_tab(tab: PanelTab) { @panel_tab = tab }

// With `from`, an arrow leads to the new screen, as part of the same edit.
pub fn add_screen(screen: Screen, from: Id?) {
  var added: Id? = none
  is_made = workspace.change(it => {
    to = it.add_screen(screen)
    if from is some(source) { it.add_arrow(Arrow { from: source, to, label: "Next" }) }
    added = to
  })

  if is_made and added is some(id) { begin_naming(:screen(id)) }
}

pub fn add_arrow(from: Id, to: Id) {
  var added: Id? = none
  is_made = workspace.change(it => added = it.add_arrow(Arrow { from, to, label: "" }))
  if is_made and added is some(id) { begin_naming(:arrow(id)) }
}

fn begin_naming(added: Item) {
  pick(added)
  Window.focus("item-name")
}

pub fn delete() {
  match @item else return {
    :screen(id) => delete_screen(id)
    :arrow(id) => workspace.change(it => it.remove_arrow(id))
  }

  pick(none)
}

fn delete_screen(id: Id) {
  unwinds = workspace.flow.arrows.filter((_, arrow) => arrow.unwinds_to == id).keys()
  if not workspace.change(it => it.remove_screen(id)) { return }
  changed = unwinds.count(arrow => workspace.flow.arrows.has(arrow))
  workspace.tell_of_changed_arrows(changed, "changed from Unwind to Stack")
}
