// Reads a map from a file, which may have been edited by hand.
import json
import ./flow { Flow }

// The reason is a sentence for the designer.
pub data Refusal { reason: Text }

pub fn read_file(text: Str) -> Flow {
  // The map is what the text means to a reader that skips no field.
  claim if succeeds { json.is_decoded<Flow>(result, text, :known, false, true) }
  claim every downloaded: Flow {
    if json.spells(text, downloaded) { succeeds and result == downloaded }
  }

  // `decode_strict` would also refuse 280.0, or null for an empty list, which lose no mark.
  json.decode_known<Flow>(text, :known, accepts_quoted_numbers: false, accepts_null_as_empty: true) catch stop {
    fail Refusal { reason: explain(stop) }
  }
}

fn explain(stop: json.Stop) -> Text {
  if not stop.unknown { return "It isn't a map from this page." }

  // A screen's or an arrow's field has a path such as screens[2][1].is_private.
  (path, field) = stop.error.path.cut_text("][1].")
  "It has a field that this page doesn't know: “{field else path}”."
}
