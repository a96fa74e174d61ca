// Opening another map, and downloading this one.
import browser
import json
import widgets/dialog
import widgets/toasts
import ../map/camera
import ../rules/flow { Flow }
import ../rules/reading { read_file }
import ../rules/samples { Sample }
import ../rules/wording { flow_name }
import ./player
import ./selection
import ./workspace

pub action open_sample(sample: Sample) {
  skip if running

  await open(sample.flow())
}

pub action open_file(file: File) {
  skip if running

  text = (await Files.read_text(file)) else return refuse(file, "It can't be read as UTF-8 text.")
  opened = read_file(text) catch refusal { return refuse(file, refusal.reason) }
  await open(opened)
}

fn refuse(file: File, reason: Str) {
  toasts.show("“{Files.name(file)}” wasn't opened. {reason}", kind: :error, duration: 15s)
}

pub fn download() {
  Files.download(File([json.encode(workspace.flow)], "{flow_name(workspace.flow)}.json"))
}

fn open(opened: Flow) {
  seen = copy workspace.flow
  has_own_work = not Sample.all.any(sample => sample.flow() == seen)
  if has_own_work and not await may_replace() { return }
  if workspace.flow != seen { return workspace.tell_of_newer_map() }
  workspace.change(it => it = copy opened)
  selection.pick(none)
  player.eject()
  camera.show_all()
}

fn may_replace() -> Bool {
  await dialog.confirm(
    "Replace “{flow_name(workspace.flow)}”?",
    detail: "This browser keeps one map at a time. To keep this one too, download it first.",
    accept: "Replace it",
    is_destructive: true,
  )
}
