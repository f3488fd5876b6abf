import ./layout

// The records have two bytes, so `straddling` is half inside one, and `beyond` is outside.
const wrong = """
  size 4
  first       0  u8
  straddling  1  u16le  bits 4-11
  beyond      3  u8
  """

const first_byte = Span { offset: 0, size: 1, order: :little, low_bit: 0, width: 8 }
const second_byte = Span { ..first_byte, offset: 1 }

// Each row is `setting,old,new,copied_from`.
fn edits_of(rows: [Text]) -> List<Edit> {
  log = "record,setting,old,new,copied_from\n" + rows.map(row => "r,{row}\n").join("")
  edit_log.parse(log, layout.parse(wrong)).get("r") else []
}

// Shows bits highest first, with ? for one that isn't known.
fn show_bits(bits: [Bool?]) -> Text {
  bits.reversed().map(bit => if bit is some(is_set) { "{Int(is_set)}" } else { "?" }).join("")
}

test "with no edits, every original bit is known" {
  expect show_bits(replay([0xa5, 0], []).original(first_byte)) == "10100101"
}

test "a write hides the original bits, and keeps those entered as far as the record's end" {
  damaged: List<u8> = [0, 0xa5]
  result = replay(damaged, edits_of(["straddling,,,"]))
  expect show_bits(result.original(second_byte)) == "????0101"
  expect show_bits(result.entered(0, 8)) == "????1010"
  expect result.origin(11) == :original(11) and result.origin(13) == :entered(0, 1)
}

test "logged values fill in what the record has lost" {
  damaged: List<u8> = [0, 0xa5]
  result = replay(damaged, edits_of(["straddling,0xf3,0x7a,"]))
  expect show_bits(result.original(second_byte)) == "00110101"
  expect show_bits(result.entered(0, 8)) == "01111010"
}

test "a second edit's old value is what the first one entered" {
  damaged: List<u8> = [2, 0]
  result = replay(damaged, edits_of(["first,,,", "first,1,,"]))
  expect show_bits(result.original(first_byte)) == "????????"
  expect show_bits(result.entered(0, 8)) == "00000001"
}

test "bits survive in a copy" {
  damaged: List<u8> = [0xff, 0x60]
  result = replay(damaged, edits_of(["straddling,,,first", "first,,,"]))
  expect show_bits(result.original(first_byte)) == "????0110"
  expect result.origin(12) == :original(0)
}

test "what's written past the end isn't assumed to read back" {
  damaged: List<u8> = [9, 0]
  result = replay(damaged, edits_of(["beyond,,,", "beyond,1,2,", "first,,,beyond"]))
  expect show_bits(result.entered(0, 8)) == "????????"
  expect result.origin(0) == :entered(2, 0)
}

test "a log that doesn't match the record is a contradiction" {
  expect replay([1, 0], edits_of(["first,,2,"])) fails Contradiction { line: some(2) }
  expect replay([1, 0], edits_of(["first,,5,", "first,6,,"])) fails Contradiction { line: some(3) }
  expect replay([1, 0x10], edits_of(["straddling,,3,first"])) fails Contradiction { line: some(2) }
  expect replay([1, 0x20], edits_of(["straddling,,,first"])) fails Contradiction { line: none }
}
