// A record's name, on its way from its file to the results.
//
// A file's name is any bytes, but the program holds it as text, in the form that a folder's listing
// gives. There a private character stands for each byte that isn't UTF-8, and for each byte of such
// a character. A name from a log or a sheet is put in that form too, so that it matches just the
// file with those bytes. A name that couldn't be saved or listed gets its record skipped, and is
// spelled out.
import codec
import system

// Reads a name from a log or a sheet. It isn't trimmed as the other cells are, since two files'
// names may differ by a space.
pub fn from_cell(cell: Str) -> Text { system.decode_file_name(cell) }

// Where a repaired record goes, inside the folder of results.
pub fn saved_path(name: Str) -> Text { "records/{name}" }

// Returns why a record with this name has to be skipped, if it does.
pub fn reason_to_skip(name: Str) -> Str? {
  if not can_be_saved(name) { return "its name can't be saved" }
  if not can_be_listed(name) { return "its name can't be listed" }
  none
}

// A TreeWriter refuses the names of unfinished trees, and then saves nothing at all.
// `file_trees.is_unfinished` would also rule out those of unfinished files, which it does save.
pub fn can_be_saved(name: Str) -> Bool {
  lower = name.lower_ascii()
  rest = lower.strip_prefix(".partial-tree-") else return true
  is_number = not rest.is_empty() and rest.bytes.all(byte => byte.is_digit())
  not is_number and not rest.starts_with("of-")
}

// A CSV file would get the private characters, and not the bytes that they stand for.
pub fn can_be_listed(name: Str) -> Bool { not system.has_escapes(name) }

// Writes each byte that can't be listed in plain characters, as in `\xfc`.
pub fn spelled_out(name: Str) -> Text {
  var spelled = ""
  for char in name.chars {
    text = "{char}"
    if can_be_listed(text) {
      spelled.add(text)
    } else {
      spelled.add("\\x{codec.hex(system.raw_name_bytes(text))}")
    }
  }

  spelled
}
