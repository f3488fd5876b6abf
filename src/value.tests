const unsigned_8 = Format { kind: :unsigned, width: 8 }
const signed_8 = Format { kind: :signed, width: 8 }
const unsigned_64 = Format { kind: :unsigned, width: 64 }
const signed_64 = Format { kind: :signed, width: 64 }
const two_bytes = Format { kind: :bytes, width: 16 }

// Reads bits as people write them, highest first, with ? for one that isn't known.
fn parse_bits(text: Str) -> List<Bool?> {
  text.bytes.reversed().map(digit => if digit == '?' { none } else { some(digit == '1') })
}

fn reread(format: Format, text: Str) -> Text? { format.show(try format.parse(text)) }

fn converted(from: Format, text: Str, to: Format) -> Text? {
  bits = from.parse(text) else panic("the test's value is valid")
  to.show(try from.convert(bits, to))
}

test "a value is determined only if every bit is" {
  expect determined(parse_bits("110")) == [false, true, true]
  expect determined(parse_bits(each("?10", "1?0", "11?"))) is none
}

test "ranges, worked by hand" {
  expect unsigned_8.range(parse_bits("0001????")) == Range { low: 16, high: 31 }
  expect unsigned_8.range(parse_bits("????0001")) == Range { low: 1, high: 241 }
  expect signed_8.range(parse_bits("1111????")) == Range { low: -16, high: -1 }
  expect signed_8.range(parse_bits("?0000001")) == Range { low: -127, high: 1 }
  expect unsigned_64.range(parse_bits("?".repeat(64))) == Range { low: 0, high: u64.max_value() }
  expect signed_64.range(parse_bits("?".repeat(64)))
    == Range { low: Int.min_value(), high: Int.max_value() }
  expect two_bytes.range(parse_bits("0".repeat(16))) is none
}

test "a range runs from the least possible number to the greatest" (byte: u8, known: u8) {
  partial = List.filled_by(8, bit => {
    if (known >> bit) & 1 == 1 { some((byte >> bit) & 1 == 1) } else { none }
  })

  possible = List.filled_by(256, n => u8(n)).filter(other => other & known == byte & known)
  for (format, numbers) in [
    (unsigned_8, possible.map(n => Int(n)).sorted()),
    (signed_8, possible.map(n => Int(i8.wrap(n))).sorted()),
  ] {
    expect format.range(partial) == Range { low: numbers[0], high: numbers[numbers.size - 1] }
  }
}

test "a value is read only if it's well formed and fits" {
  expect reread(unsigned_8, "255") == "255" and reread(signed_8, "-128") == "-128"
  expect reread(unsigned_8, "0xfE") == "254" and reread(signed_8, "0xfe") == "-2"
  expect reread(unsigned_64, "0xffffffffffffffff") == "18446744073709551615"
  expect reread(two_bytes, "0x01aB") == "0x01ab"
  expect unsigned_8.parse(each("256", "-1", "0x100", "0x", "", "1.5", "0x-1", "ff")) is none
  expect signed_8.parse(each("128", "-129")) is none
  expect unsigned_64.parse(each("18446744073709551616", "0x10000000000000000")) is none
  expect two_bytes.parse(each("01ab", "0x01", "0x01abcd", "0x01ag")) is none
}

test "every 64-bit number reads back" (unsigned: u64, signed: Int) {
  expect reread(unsigned_64, "{unsigned}") == "{unsigned}"
  expect reread(signed_64, "{signed}") == "{signed}"
}

test "a conversion keeps the value, or is refused" {
  expect converted(signed_8, "-5", signed_64) == "-5"
  expect converted(unsigned_64, "127", signed_8) == "127"
  expect converted(unsigned_8, "128", signed_8) is none
  expect converted(signed_8, "-1", unsigned_64) is none
  expect converted(two_bytes, "0x0102", two_bytes) == "0x0102"
  expect converted(two_bytes, "0x0100", unsigned_64) is none
  expect converted(two_bytes, "0x0100", Format { kind: :bytes, width: 24 }) is none
  expect converted(unsigned_8, "1", two_bytes) is none
}
