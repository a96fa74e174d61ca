// Reads a map from a file, which may have been edited by hand.
import json
import ./flow { Arrow, Flow, Id, Screen }
import ./recovery { Unchecked }
import ./wording { label_text }

// The reason is a sentence for the designer.
pub data Refusal { reason: Text }

pub fn read_file(text: Str) -> Flow {
  // The map is what the text means to a reader that skips no field.
  claim if succeeds { json.is_decoded<Flow>(result, text, :known, false, true) }
  claim every downloaded: Flow {
    if json.spells(text, downloaded) { succeeds and result == downloaded }
  }

  // `decode_strict` would also refuse 280.0, or null for an empty list, which lose no mark.
  json.decode_known<Flow>(
    text,
    :known,
    accepts_quoted_numbers: false,
    accepts_null_as_empty: true,
  ) catch stop {
    fail Refusal { reason: explain(text, stop) }
  }
}

fn explain(text: Str, stop: json.Stop) -> Text {
  error = stop.error

  // A screen's or an arrow's field has a path such as screens[2][1].is_private.
  (entry, inner) = error.path.cut_text("][1].")
  field = inner else entry
  item = if entry.starts_with("screens") { "A screen" } else { "An arrow" }
  owner = if inner is none { "It" } else { item }

  if text.is_blank() { return "It's empty." }
  if stop.unknown {
    return "{owner} has a field that this page doesn't know: “{field}”."
  }

  match error.cause {
    :not_json => "It isn't JSON, or it's damaged or cut short."
    :too_large | :too_deep => "It's too large to read."
    :missing => "{owner} is missing the field “{field}”."
    :duplicate_name if field.ends_with("]") => "Two {field.cut('[').0} have the same id."
    :duplicate_name => "{owner} has the field “{field}” twice."
    :invalid if field.is_empty() => broken_rule(text) else "It doesn't hold a map."
    :invalid => "{owner} has a wrong value: “{field}” {error.reason}."
  }
}

// The reader has already refused the map for breaking one of Flow's claims. This finds which.
fn broken_rule(text: Str) -> Text? {
  Unchecked { screens, arrows, launch, next_id, .. } = try json.try_decode<Unchecked>(text)
  for _, arrow in arrows {
    slip = arrow_slip(arrow, screens) else continue
    return "The arrow “{label_text(arrow.label)}” {slip}."
  }

  if [launch.screen, launch.signed_in_screen].any(it => it is some(id) and not screens.has(id)) {
    return "The app opens at a screen that isn't on the map."
  }

  if (screens.keys() + arrows.keys()).any(id => id >= next_id) {
    return "Its “next_id” must be higher than every screen's and arrow's id."
  }

  none
}

fn arrow_slip(arrow: Arrow, screens: Map<Id, Screen>) -> Literal? {
  if not screens.has(arrow.from) { return "leaves a screen that isn't on the map" }
  if not screens.has(arrow.to) { return "leads to a screen that isn't on the map" }
  match (arrow.move, arrow.unwinds_to) {
    (:unwind, none) => return "is an Unwind, but names no screen in “unwinds_to”"
    (:unwind, some(id)) => if not screens.has(id) {
      return "unwinds to a screen that isn't on the map"
    }
    (_, some(_)) => return "has an “unwinds_to”, but isn't an Unwind"
    (_, none) => {}
  }

  if (arrow.completes + arrow.renews).any(id => screens.get(id)?.is_one_time != true) {
    return "completes or starts anew something that isn't a one-time screen"
  }

  if arrow.renews.any(id => arrow.completes.has(id)) {
    return "both completes a screen and starts it anew"
  }

  none
}
