// Reads the sheets: the values that technicians measured, as CSV with a row for each.
//
//   record    the name of the record's file
//   field     a field of the real layout
//   measured  its value. If this is blank, the row is ignored
//
// Any other columns are ignored too.
import csv
import ./layout { Layout }
import ./mistake { Mistake }
import ./record_name

// The different values that were given for one field, in the order that they were first given.
// `index` is the field's position in the real layout.
pub data Measurement { index: Size, values: List<List<Bool>> } where values.size >= 1

// Whether each is for a field of this layout, in its order, and no two are for the same one.
pub spec fn are_in_layout_order(measurements: [Measurement], real: Layout) -> Bool {
  every position, measurement in measurements {
    measurement.index < real.fields.size
      and every earlier in 0..position { measurements[earlier].index < measurement.index }
  }
}

// What all the sheets say, by record and then by the field's position.
pub type Measurements { values: Map<Text, Map<Size, Set<List<Bool>>>> = Map() }

pub fn Measurements.new() -> Measurements { Measurements {} }

// Returns a record's measurements, in the real layout's order.
pub fn Measurements.of(self, record: Str, real: Layout) -> List<Measurement> {
  claim are_in_layout_order(result, real)

  by_field = @values.get(record) else return []
  var found = List<Measurement>()
  for index in 0..real.fields.size {
    invariant are_in_layout_order(found, real) and every earlier in found { earlier.index < index }

    if by_field.get(index) is some(values) {
      found.push(Measurement { index, values: values.keys() })
    }
  }

  found
}

// `records` has the name of every record in the fleet.
pub fn Measurements.add_sheet(edit self, text: Str, real: Layout, records: Set<Text>)
    fails Mistake {
  {
    // A named reader would refuse two ignored columns with the same name.
    var reader = csv.reader(text, ',')
    columns = parse_header(edit reader)
    while reader.next() { @add_row(reader, columns, real, records) }
  } catch csv.ParseError(e) {
    fail mistake.from_csv(e)
  }
}

// The positions of the three columns, and how many there are in all.
data Columns { record: Size, field: Size, measured: Size, count: Size }

fn parse_header(edit reader: csv.Reader) -> Columns {
  if not reader.next() { fail Mistake { line: 1, message: expected_header } }
  Columns {
    record: find_column(reader, "record"),
    field: find_column(reader, "field"),
    measured: find_column(reader, "measured"),
    count: reader.row.size,
  }
}

const expected_header = "expected a header with the columns record, field and measured"

fn find_column(header: csv.Reader, name: Str) -> Size {
  position = header.row.find(name) else fail mistake.in_row(header, expected_header)
  if header.row[position + 1..].has(name) {
    fail mistake.in_row(header, "the column {name} is repeated")
  }

  position
}

fn Measurements.add_row(
  edit self,
  reader: csv.Reader,
  columns: Columns,
  real: Layout,
  records: Set<Text>,
) {
  // Otherwise 16,961 without its quotes would be read as 16.
  row = reader.row
  if row.size != columns.count {
    fail csv.ParseError { line: reader.line, kind: :wrong_cell_count }
  }

  record = record_name.from_cell(row[columns.record])
  (name, text) = (row[columns.field].trim(), row[columns.measured].trim())
  if text.is_empty() { return }
  if not records.has(record) {
    fail mistake.in_row(reader, "there's no record \"{record}\"")
  }

  index =
    real.find(name) else fail mistake.in_row(reader, "the real layout has no field \"{name}\"")
  bits = real.fields[index].format.parse(text)
    else fail mistake.in_row(reader, "{text} isn't a value that {name} can hold in the real layout")
  @values.get_or_insert(record, Map()).get_or_insert(index, Set()).put(bits)
}
