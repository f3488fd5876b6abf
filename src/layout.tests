import ./mistake { mistake_in }

table Ending | text: Str {
  lf         | "\n"
  crlf       | "\r\n"
  cr         | "\r"
}

// What may follow the words on a line.
table Tail | text: Str {
  nothing  | ""
  blanks   | " \t"
  comment  | "#"
  field    | " # x 0 u8"
}

data Line { has_field: Bool, tail: Tail, ending: Ending }

test "every form of field is read" {
  layout = parse("""
    # The real scanner
    size 0x10

    gain    0x02  i16be
    mode    6     u24le  bits 7-9  # A comment
    lamp    6     u8     bits 0
    serial  10    bytes  6
    """)

  expect layout.size == 16
  expect layout.fields.map(field => field.name) == ["gain", "mode", "lamp", "serial"]
  expect layout.fields.map(field => field.format.kind) == [:signed, :unsigned, :unsigned, :bytes]
  expect layout.fields.map(field => field.span) == [
    Span { offset: 2, size: 2, order: :big, low_bit: 0, width: 16 },
    Span { offset: 6, size: 3, order: :little, low_bit: 7, width: 3 },
    Span { offset: 6, size: 1, order: :little, low_bit: 0, width: 1 },
    Span { offset: 10, size: 6, order: :little, low_bit: 0, width: 48 },
  ]
  expect layout.find("lamp") == 2 and layout.find("Lamp") is none
}

test "any field may end with a safe value" {
  layout = parse("""
    size 16
    focus  0  u16be  safe 600
    trim   2  i8     bits 0-3  safe -2
    tilt   2  i8     bits 4-7  safe 0xe
    table  3  bytes  2  safe 0x5859  # flat
    lamp   5  u8     # safe 1
    safe   6  u64le  safe 18446744073709551615
    """)

  expect layout.fields.map(field => field.safe.map(bits => field.format.show(bits)) else "")
    == ["600", "-2", "-2", "0x5859", "", "18446744073709551615"]
  expect parse("size 1\nsafe 0 u8").fields[0].safe is none
}

test "a file from Windows is read" {
  expect parse("\u{feff}size 1\r\nsize 0 u8\r\n").find("size") == 0
}

test "a comment ends where a lone CR ends its line" {
  layout = parse("size 2  # bytes\rgain 0 u8\rlamp 1 u8\r")
  expect layout.fields.map(field => field.name) == ["gain", "lamp"]
}

test "every field that's written is read, and no other" (first: Line, lines: List<Line>) {
  var text = "size {lines.size}{first.tail.text}{first.ending.text}"
  var written = List<(Text, Int)>()
  for offset, line in lines {
    if line.has_field {
      text.add("f{offset} {offset} u8")
      written.push(("f{offset}", offset))
    }

    text.add("{line.tail.text}{line.ending.text}")
  }

  expect parse(text).fields.map(field => (field.name, Int(field.span.offset))) == written
}

test "a layout starts with its size" {
  expect mistake_in(parse, each("", "gain 0 u8", "size")) == "1: {expected_size}"
  expect mistake_in(parse, "\nsize -1") == "2: expected a number of bytes below 4 GiB, but found -1"
  expect mistake_in(parse, "size 0x100000000").starts_with("1: expected a number of bytes")
}

test "fields have to be distinct, apart and inside the record" {
  expect mistake_in(parse, "size 2\na 0 u8\na 1 u8") == "3: there's already a field called a"
  expect mistake_in(parse, "size 2\na 1 u16le") == "2: a runs past the end of the record"
  expect mistake_in(parse, "size 2\na 0xffffffff bytes 0xffffffff")
    == "2: a runs past the end of the record"
  expect mistake_in(parse, "size 2\na 0 u16be bits 8\nb 0 u8 bits 0-3") == "3: b overlaps a"
  expect mistake_in(parse, "size 2\na 0 u16le bits 8\nb 0 u8 bits 0-3") == "none"
}

test "a malformed field is refused" {
  expect mistake_in(parse, "size 9\na 0 {each("u16", "u8le", "u12le", "u72be", "f32le", "bytes")}")
    .starts_with("2: expected a type")
  expect mistake_in(parse, "size 9\na 0 u8 bits {each("8", "3-2", "0-8", "-1", "1-", "x")}")
    .starts_with("2: expected bits LOW-HIGH within 0-7")
  expect mistake_in(parse, "size 9\na 0 bytes 0") == "2: a has no bytes"
  expect mistake_in(parse, "size 9\na 0").starts_with("2: expected NAME OFFSET TYPE")
}

test "a safe value has to be there, and to end its line" {
  tail = each("safe", "safe # 1", "safe 1 2", "safe 1 safe 1", "safe 1 bits 0-3")
  expect mistake_in(parse, "size 9\na 0 u8 {tail}") == "2: expected one value after safe"
  expect mistake_in(
    parse,
    "size 9\n{each("safe 1", "a 0 safe 1", "a 0 u8 Safe 1", "a 0 u8 bits safe 1")}",
  ).starts_with("2: expected NAME OFFSET TYPE")
  expect mistake_in(parse, "size 9 safe 1") == "1: {expected_size}"
}

test "a safe value has to be one that its field can hold" {
  (form, text) = each(
    ("u8", "256"),
    ("u8", "-1"),
    ("u8", "safe"),
    ("u16be bits 0-9", "1024"),
    ("i8 bits 0-3", "8"),
    ("i8 bits 0-3", "-9"),
    ("i8 bits 0-3", "0xfe"),
    ("bytes 2", "0x58"),
    ("bytes 2", "5859"),
    ("bytes 0xffffffff", "0x00"),
  )
  expect mistake_in(parse, "size 0xffffffff\na 0 {form} safe {text}")
    == "2: {text} isn't a value that a can hold"
}

test "a damaged layout is read or refused, and never panics" (position: u8, byte: u8) {
  var text = copy "size 16\na 0x2 i16be\nb 6 u24le bits 7-9\nc 10 bytes 6\nd 0 i8 safe -2".bytes
  text[Int(position) % text.size] = byte
  _ = mistake_in(parse, text.utf8_lossy())
}
