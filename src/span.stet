// Where a field's bits lie in a record, and how to read and write them.
//
// A place is the position of one bit in a record: 8 times its byte's offset, plus its position in
// that byte, where 0 is the lowest. A value is a list of bits, lowest first.

pub type ByteOrder = little | big

// `width` bits of the word that has `size` bytes at `offset`, from the word's bit `low_bit` up.
pub data Span { offset: u32, size: u32, order: ByteOrder, low_bit: Size, width: Size }
  where width >= 1, low_bit + width <= 8 * Int(size)

// Returns the offset of the first byte after the word.
pub fn Span.end(self) -> Size { Int(@offset) + Int(@size) }

// Returns the place that holds one bit of the value.
pub fn Span.place_of(self, bit: Size) -> Size {
  require bit < @width
  claim 8 * Int(@offset) <= result < 8 * @end()
  claim @bit_at(result) == bit

  word_bit = @low_bit + bit
  byte = match @order {
    :little => Int(@offset) + word_bit / 8
    :big => @end() - 1 - word_bit / 8
  }

  8 * byte + word_bit % 8
}

// Returns which bit of the value is at a place, or none if the place is outside the span.
pub fn Span.bit_at(self, place: Size) -> Size? {
  claim if result is some(bit) { bit < @width }

  byte = place / 8
  if byte < @offset or byte >= @end() { return none }
  word_byte = match @order {
    :little => byte - Int(@offset)
    :big => @end() - 1 - byte
  }

  bit = 8 * word_byte + place % 8 - @low_bit
  if 0 <= bit < @width { bit } else { none }
}

// Each bit of the value has just one place.
pub proof fn has_one_place(span: Span, place: Size) {
  claim if span.bit_at(place) is some(bit) { span.place_of(bit) == place }
}

pub fn Span.covers(self, place: Size) -> Bool { @bit_at(place) is not none }

// Whether no place is in both spans.
pub spec fn are_apart(a: Span, b: Span) -> Bool {
  every place: Size { not (a.covers(place) and b.covers(place)) }
}

pub fn Span.overlaps(self, other: Span) -> Bool {
  claim result == not are_apart(self, other)

  if @end() <= other.offset or other.end() <= @offset { return false }

  // Only the narrower span is searched, since a wide one may be compared with many others.
  (narrow, wide) = if @width <= other.width { (self, other) } else { (other, self) }
  for bit in 0..narrow.width {
    if wide.covers(narrow.place_of(bit)) { return true }
  }

  prove every place: Size { not (narrow.covers(place) and wide.covers(place)) } by {
    has_one_place(narrow, place)
  }

  false
}

// Whether the two hold every bit of a value in the same place, however they were described.
pub spec fn have_same_places(a: Span, b: Span) -> Bool {
  a.width == b.width and every bit in 0..a.width { a.place_of(bit) == b.place_of(bit) }
}

pub proof fn same_places_cover(a: Span, b: Span) {
  require have_same_places(a, b)
  claim every place: Size { a.covers(place) == b.covers(place) }
}

pub fn Span.coincides(self, other: Span) -> Bool {
  claim result == have_same_places(self, other)

  if @width != other.width { return false }
  for bit in 0..@width {
    if @place_of(bit) != other.place_of(bit) { return false }
  }

  true
}

pub fn Span.read(self, record: [u8]) -> List<Bool> {
  require @end() <= record.size
  claim result.size == @width
  claim every bit in 0..@width { result[bit] == get_bit(record, @place_of(bit)) }

  List.filled_by(@width, bit => get_bit(record, @place_of(bit)))
}

pub fn Span.write(self, edit record: [u8], value: [Bool]) {
  require @end() <= record.size, value.size == @width
  claim every place in 0..8 * record.size {
    get_bit(record, place)
      == if @bit_at(place) is some(bit) { value[bit] } else { get_bit(old record, place) }
  }

  for done, is_set in value {
    // The bits before `done` are written, and nothing else has changed.
    invariant every place in 0..8 * record.size {
      get_bit(record, place)
        == if @bit_at(place) is some(bit) and bit < done {
          value[bit]
        } else {
          get_bit(old record, place)
        }
    }

    // Writing this bit's one place finishes the bit.
    prove every place: Size {
      if @bit_at(place) == done { place == @place_of(done) }
    }

    set_bit(edit record, @place_of(done), is_set)
  }
}

pub fn get_bit(bytes: [u8], place: Size) -> Bool {
  require place < 8 * bytes.size

  (bytes[place / 8] >> (place % 8)) & 1 == 1
}

pub fn set_bit(edit bytes: [u8], place: Size, is_set: Bool) {
  require place < 8 * bytes.size
  claim every other in 0..8 * bytes.size {
    get_bit(bytes, other) == if other == place { is_set } else { get_bit(old bytes, other) }
  }

  mask = u8(1) << (place % 8)
  if is_set { bytes[place / 8] |= mask } else { bytes[place / 8] &= ~mask }
}
