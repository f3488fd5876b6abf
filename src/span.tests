type Nibble = Int where 0 <= it < 16

// A span in a record of four bytes, so that two of them often meet.
data SmallSpan { offset: Nibble, order: ByteOrder, first: Nibble, last: Nibble }

fn SmallSpan.span(self) -> Span {
  Span {
    offset: u32(@offset % 3),
    size: 2,
    order: @order,
    low_bit: min(@first, @last),
    width: (@last - @first).abs() + 1,
  }
}

fn places(span: Span) -> List<Size> { List.filled_by(span.width, bit => span.place_of(bit)) }

test "a bit field crosses bytes in its word's order" {
  little = Span { offset: 1, size: 2, order: :little, low_bit: 6, width: 4 }
  expect places(little) == [14, 15, 16, 17]
  expect places(Span { ..little, order: :big }) == [22, 23, 8, 9]
}

test "reading and writing agree with shifts and masks" (
  small: SmallSpan,
  before: [u8; 4],
  number: u16,
) {
  span = small.span()
  word = match span.order {
    :little => before.load_le16(span.offset)
    :big => before.load_be16(span.offset)
  }

  expect span.read(before)
    == List.filled_by(span.width, bit => (word >> (span.low_bit + bit)) & 1 == 1)

  mask = u16(((1 << span.width) - 1) << span.low_bit)
  changed = (word & ~mask) | ((number <<% span.low_bit) & mask)
  var expected = before, record = before
  match span.order {
    :little => expected.store_le16(span.offset, changed)
    :big => expected.store_be16(span.offset, changed)
  }

  span.write(edit record, List.filled_by(span.width, bit => (number >> bit) & 1 == 1))
  expect record == expected
}

test "spans are compared by their places" (a: SmallSpan, b: SmallSpan) {
  (first, second) = (a.span(), b.span())
  expect first.overlaps(second) == places(first).any(place => places(second).has(place))
  expect first.coincides(second) == (places(first) == places(second))
}

test "a byte coincides with the same byte of a word" {
  byte = Span { offset: 3, size: 1, order: :little, low_bit: 0, width: 8 }
  expect byte.coincides(Span { offset: 2, size: 2, order: :big, low_bit: 0, width: 8 })
}

test "each number under a large table is found without searching the table" {
  size = 1 << 20
  table = Span { offset: 0, size: u32(size), order: :little, low_bit: 0, width: 8 * size }
  for offset in size - 10_000..size {
    number = Span { offset: u32(offset), size: 1, order: :little, low_bit: 0, width: 8 }
    expect table.overlaps(number) and number.overlaps(table)
  }
}

// Searching the table's 2^35 bits would run past a test's limit on steps.
test "a narrow span is quickly compared with the widest, wherever it lies" (
  small: SmallSpan,
  offset: u32,
  order: ByteOrder,
) {
  size = u32.max_value()
  table = Span { offset: 0, size, order, low_bit: 0, width: 8 * Int(size) }
  narrow = Span { ..small.span(), offset: min(offset, size - 2) }
  expect table.overlaps(narrow) and narrow.overlaps(table)
}
