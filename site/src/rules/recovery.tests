import ./fixtures { bank }
import ./hand_edits { bank_file_with, files_with_hidden_effects }

test "a kept map loses only the effects that the editor didn't show" {
  for text in files_with_hidden_effects() { expect read_kept(text) == bank() }
}

test "any other damage still makes it unreadable" {
  expect read_kept(bank_file_with(`"to":<Confirm>`, `"to":99`)) is none
  expect read_kept(json.encode(bank()).first_bytes(200)) is none
}
