// Where a field's bits lie in a record, and how to read and write them.
//
// A place is the position of one bit in a record: 8 times its byte's offset, plus its position in
// that byte, where 0 is the lowest. A value is a list of bits, lowest first.

pub type ByteOrder = little | big

// `width` bits of the word that has `size` bytes at `offset`, from the word's bit `low_bit` up.
pub data Span { offset: u32, size: u32, order: ByteOrder, low_bit: Size, width: Size }
  where width >= 1, low_bit + width <= 8 * Int(size)

// Returns the offset of the first byte after the word.
pub fn Span.end(self) -> Size { Int(@offset) + Int(@size) }

// Returns the place that holds one bit of the value.
pub fn Span.place_of(self, bit: Size) -> Size {
  require bit < @width
  claim 8 * Int(@offset) <= result < 8 * @end()
  claim @bit_at(result) == bit

  word_bit = @low_bit + bit
  byte = match @order {
    :little => Int(@offset) + word_bit / 8
    :big => @end() - 1 - word_bit / 8
  }

  8 * byte + word_bit % 8
}

// Returns which bit of the value is at a place, or none if the place is outside the span.
pub fn Span.bit_at(self, place: Size) -> Size? {
  byte = place / 8
  if byte < @offset or byte >= @end() { return none }
  word_byte = match @order {
    :little => byte - Int(@offset)
    :big => @end() - 1 - byte
  }

  bit = 8 * word_byte + place % 8 - @low_bit
  if 0 <= bit < @width { bit } else { none }
}

pub fn Span.covers(self, place: Size) -> Bool { @bit_at(place) is not none }

pub fn Span.overlaps(self, other: Span) -> Bool {
  if @end() <= other.offset or other.end() <= @offset { return false }
  for bit in 0..@width {
    if other.covers(@place_of(bit)) { return true }
  }

  false
}

// Whether the two hold every bit of a value in the same place, however they were described.
pub fn Span.coincides(self, other: Span) -> Bool {
  if @width != other.width { return false }
  for bit in 0..@width {
    if @place_of(bit) != other.place_of(bit) { return false }
  }

  true
}

pub fn Span.read(self, record: [u8]) -> List<Bool> {
  require @end() <= record.size

  List.filled_by(@width, bit => get_bit(record, @place_of(bit)))
}

pub fn Span.write(self, edit record: [u8], value: [Bool]) {
  require @end() <= record.size, value.size == @width

  for bit, is_set in value { set_bit(edit record, @place_of(bit), is_set) }
}

pub fn get_bit(bytes: [u8], place: Size) -> Bool {
  require place < 8 * bytes.size

  (bytes[place / 8] >> (place % 8)) & 1 == 1
}

pub fn set_bit(edit bytes: [u8], place: Size, is_set: Bool) {
  require place < 8 * bytes.size

  mask = u8(1) << (place % 8)
  if is_set { bytes[place / 8] |= mask } else { bytes[place / 8] &= ~mask }
}
