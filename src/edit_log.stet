// The log of what the utility edited, as CSV with a row for each edit, oldest first.
//
//   record       the name of the record's file
//   setting      a field of the wrong layout
//   old          the value that the utility read there before the edit
//   new          the value that it wrote
//   copied_from  the setting that it took that value from, if nobody entered it
//
// The last three may be blank or left out.
import csv
import ./layout { Field, Layout }
import ./mistake { Mistake }
import ./record_name
import ./span { Span }

// A field of the wrong layout: its position among that layout's fields, and where it lies.
pub data Setting { index: Size, span: Span }

pub data Edit {
  line: Size,
  target: Setting,
  source: Setting? = none,
  old_value: List<Bool>? = none,
  new_value: List<Bool>? = none,
}
  where if source is some(from) { from.span.width == target.span.width },
    if old_value is some(bits) { bits.size == target.span.width },
    if new_value is some(bits) { bits.size == target.span.width }

// Whether each edit names settings of this layout, at their places, and any copy keeps its type.
pub spec fn are_edits_of(edits: [Edit], wrong: Layout) -> Bool {
  every change in edits { is_edit_of(change, wrong) }
}

pub spec fn is_edit_of(change: Edit, wrong: Layout) -> Bool {
  is_setting_of(change.target, wrong)
    and if change.source is some(from) {
      is_setting_of(from, wrong)
        and wrong.fields[from.index].format == wrong.fields[change.target.index].format
    }
}

spec fn is_setting_of(setting: Setting, wrong: Layout) -> Bool {
  setting.index < wrong.fields.size and wrong.fields[setting.index].span == setting.span
}

const columns: List<Text> = ["record", "setting", "old", "new", "copied_from"]

// Returns each record's edits, in order.
pub fn parse(text: Str, wrong: Layout) -> Map<Text, List<Edit>> fails Mistake {
  claim if succeeds {
    every _, changes in result { are_edits_of(changes, wrong) }
  }

  var edits = Map<Text, List<Edit>>()
  {
    var reader = csv.named_reader(text, ',')
    check_columns(reader)
    while reader.next() {
      edits.get_or_insert(parse_record(reader), []).push(parse_edit(reader, wrong))
    }
  } catch csv.ParseError(e) {
    fail mistake.from_csv(e)
  }

  edits
}

// An unknown column is refused, since a misspelled copied_from would make a copy of stray bits look
// like a value that someone entered.
fn check_columns(reader: csv.Reader) {
  for name in reader.names {
    if not columns.has(name) {
      fail mistake.in_row(reader, "the column \"{name}\" isn't one of {columns.join(", ")}")
    }
  }

  if not reader.names.has("record") or not reader.names.has("setting") {
    fail mistake.in_row(reader, "expected a header with the columns record and setting")
  }
}

fn parse_record(reader: csv.Reader) -> Text {
  name = reader.get("record") else panic("the header has a record column")
  if name.is_empty() { fail mistake.in_row(reader, "the record is blank") }
  record_name.from_cell(name)
}

fn parse_edit(reader: csv.Reader, wrong: Layout) -> Edit {
  claim if succeeds { is_edit_of(result, wrong) }

  target =
    parse_setting(reader, "setting", wrong) else fail mistake.in_row(reader, "the setting is blank")
  field = wrong.fields[target.index]
  source = parse_setting(reader, "copied_from", wrong)
  if source is some(from) and wrong.fields[from.index].format != field.format {
    fail mistake.in_row(
      reader,
      "{field.name} and {wrong.fields[from.index].name} have different types",
    )
  }

  Edit {
    line: reader.line,
    target,
    source,
    old_value: parse_value(reader, "old", field),
    new_value: parse_value(reader, "new", field),
  }
}

fn parse_setting(reader: csv.Reader, column: Str, wrong: Layout) -> Setting? {
  name = try cell(reader, column)
  index =
    wrong.find(name) else fail mistake.in_row(reader, "the wrong layout has no field called {name}")
  Setting { index, span: wrong.fields[index].span }
}

fn parse_value(reader: csv.Reader, column: Str, field: Field) -> List<Bool>? {
  text = try cell(reader, column)
  bits = field.format.parse(text) else fail mistake.in_row(
    reader,
    "{text} isn't a value that {field.name} can hold in the wrong layout",
  )
  bits
}

// Returns none if the cell is blank, or the log has no such column.
fn cell(reader: csv.Reader, column: Str) -> Str? {
  text = (try reader.get(column)).trim()
  if text.is_empty() { none } else { text }
}
