// The map that's being worked on, and the history of its edits.
import browser
import page { StorageArea }
import router
import storage
import extra/undo
import widgets/toasts
import ../rules/flow { Arrow, Flow, Id, Notification, Screen }
import ../rules/recovery { read_kept }
import ../rules/samples { Sample }

pub const max_depth = 24
pub type Depth = Int where 1 <= it <= max_depth

// Small edits of one thing, such as the keystrokes of a name, which Undo takes back together.
pub type Burst = map_name | name(Id) | notification_text(Id) | nudge(Id)

// Earlier versions of the page kept the map here. It stands in until the first edit.
live older_flow = storage.slot(
  "flow",
  Sample.everyday.flow(),
  from_text: read_kept,
  on.outside_change: forget_edits(),
)

// Only the area `:unsent` outlasts a browser that's killed.
live saved_flow = storage.slot(
  "flow",
  @older_flow.value,
  from_text: read_kept,
  area: :unsent,
  on.outside_change: forget_edits(),
)

pub live flow: Flow = @saved_flow.value

// How many taps the check explores.
live saved_depth = storage.slot<Depth>("depth", 12)
pub live depth: Depth = @saved_depth.value

pub var history = undo.History<Flow>.new(max_steps: 200)
var last_burst: Burst? = none

pub fn set_depth(depth: Depth) { @saved_depth.set(depth) }

// Returns false if the change wasn't made, because another tab has saved a newer map.
pub fn change(make_change: fn(edit Flow), burst: Burst? = none) -> ignorable Bool {
  var changed = copy @flow
  make_change(edit changed)
  if changed == @flow { return true }
  if burst is none or burst != @last_burst { @history.record(@flow) }
  keep(changed, burst)
}

pub fn change_screen(id: Id, make_change: fn(edit Screen), burst: Burst? = none) {
  change(it => it.change_screen(id, make_change), burst)
}

pub fn change_arrow(id: Id, make_change: fn(edit Arrow), burst: Burst? = none) {
  change(it => it.change_arrow(id, make_change), burst)
}

pub fn change_notification(id: Id, make_change: fn(edit Notification), burst: Burst? = none) {
  change(it => it.change_notification(id, make_change), burst)
}

pub fn end_burst() { @last_burst = none }

pub fn undo_edit() {
  var restored = copy @flow
  if @history.undo(edit restored) { keep(restored) }
}

pub fn redo_edit() {
  var restored = copy @flow
  if @history.redo(edit restored) { keep(restored) }
}

// Once another tab has changed the map, Undo here would erase that tab's work.
fn forget_edits() {
  @history.clear()
  @last_burst = none
}

pub fn tell_of_newer_map() {
  toasts.show("Another tab has changed the map, so that wasn't done. Try again.", kind: :warning)
}

// Warns that an edit also did something to `count` arrows, such as that they "lost an effect".
pub fn tell_of_changed_arrows(count: Int, what_happened: Str) {
  if count == 0 { return }
  them = if count == 1 { "it" } else { "them" }
  toasts.show(
    "{count.with_noun("arrow", "arrows")} {what_happened}. Undo brings {them} back.",
    kind: :warning,
    duration: 10s,
  )
}

// A change isn't carried over to a newer map, in which its ids may stand for other things.
fn keep(changed: Flow, burst: Burst? = none) -> ignorable Bool {
  seen = copy @flow
  is_kept = @saved_flow.change(newest => {
    if newest != seen { return false }
    newest = copy changed
    true
  })

  if is_kept {
    @last_burst = burst
  } else {
    forget_edits()
    tell_of_newer_map()
  }

  is_kept
}

task guard_unsaved_edits {
  run while @saved_flow.has_failed

  await router.ask_before_leaving("This map couldn't be saved. Leave without downloading it?")
}

// Where there's a map that should be showing, but can't be read.
live unreadable_area: StorageArea? = if @saved_flow.is_unreadable {
  :unsent
} else if @saved_flow.found is none and @older_flow.is_unreadable {
  :local
} else {
  none
}

task watch_for_unreadable_map {
  restart on @unreadable_area

  if @unreadable_area is some(area) and Storage.get(area, "flow") is some(text) { offer_text(text) }
}

// The offer stays after the next edit, which takes that map's place.
action offer_text(text: Text) {
  restart if running

  message = "The map that this browser kept couldn't be read."
  if await toasts.show_with_button(message, "Download its text", kind: :error, duration: 0s) {
    Files.download(File([text], "Unreadable map.json"))
  }
}
