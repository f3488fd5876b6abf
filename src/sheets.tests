import ./layout
import ./mistake { mistake_in }

fn real_layout() -> Layout { layout.parse("size 4\na 0 u8\nb 1 i8 bits 0-3\nc 2 bytes 2") }

fn read_sheets(sheets: [Str]) -> Measurements {
  var found = Measurements()
  for text in sheets {
    found.add_sheet(text, real_layout(), Set.of(["x", "x ", "y"]))
  }

  found
}

fn read_sheet(text: Str) -> Measurements { read_sheets([text]) }

// Returns a line for each field of a record that has values.
fn Measurements.shown(self, record: Str) -> List<Text> {
  real = real_layout()
  @of(record, real).map(measurement => {
    field = real.fields[measurement.index]
    "{field.name}: {measurement.values.map(bits => field.format.show(bits)).join(" ")}"
  })
}

const header = "record,field,measured\n"

test "a record's fields are in the layout's order, and their values as first given" {
  found = read_sheets([
    "{header}x,c,0xAB01\nx,a,9\ny,a,1\nx,b,-2\nx,a,3\n",
    "{header}x,a,0x09\nx,b,0xe\nx,a,5\nx,c,0xab01\nx,a,003\n",
  ])

  expect found.shown("x") == ["a: 9 3 5", "b: -2", "c: 0xab01"]
  expect found.shown("y") == ["a: 1"] and found.shown("x ").is_empty()
}

test "columns come in any order, and others are ignored even if they're repeated" {
  found = read_sheet("\u{feff}measured,note,field,,note,,record\r\n7,\"a, b\",a,1,2,3,x\r\n")
  expect found.shown("x") == ["a: 7"]
}

test "spaces only count around a record's name" {
  found = read_sheet("{header}x , a , 7 \n")
  expect found.shown("x ") == ["a: 7"] and found.shown("x").is_empty()
}

test "a row with no value is ignored, whatever else it says" {
  row = "{each("x,a", ",", "nobody,nothing")},{each("", " \t", "\"\"")}"
  expect read_sheet(header + row).values.is_empty()
}

test "the header needs each of its three columns once" {
  expect mistake_in(
    read_sheet,
    each("", "field,measured", "record,measured", "record,field", "record,field,Measured"),
  ) == "1: expected a header with the columns record, field and measured"
  name = each("record", "field", "measured")
  expect mistake_in(read_sheet, "\n{name},{header}") == "2: the column {name} is repeated"
}

test "a value that has no place is refused" {
  expect mistake_in(read_sheet, "{header}x,a,1\nz,a,1") == `3: there's no record "z"`
  expect mistake_in(read_sheet, "{header},a,1") == `2: there's no record ""`
  expect mistake_in(read_sheet, "{header}x,A,1") == `2: the real layout has no field "A"`
  expect mistake_in(read_sheet, "{header}x,,1") == `2: the real layout has no field ""`
}

test "a value that its field can't hold is refused" {
  (field, text) = each(
    ("a", "256"),
    ("a", "-1"),
    ("a", "1.0"),
    ("b", "8"),
    ("b", "0x10"),
    ("c", "0x01"),
    ("c", "1"),
  )
  expect mistake_in(read_sheet, "{header}x,{field},{text}")
    == "2: {text} isn't a value that {field} can hold in the real layout"
}

test "a row that doesn't line up with the header is refused" {
  expect mistake_in(read_sheet, "{header}x,a,1\n{each("x,a,1,000", "x,1", "x,a,\"1")}")
    .starts_with("3: ")
}

test "a damaged sheet is read or refused, and never panics" (position: u8, byte: u8) {
  var text = copy "record,field,by,measured\nx,b,,-1\n\"y\",c,me,0x0102".bytes
  text[Int(position) % text.size] = byte
  _ = mistake_in(read_sheet, text.utf8_lossy())
}
