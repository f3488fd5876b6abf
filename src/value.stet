// What a field's bits mean, and what can be said when only some of them are known.
//
// Bits are listed lowest first. In a partly known value, a bit that isn't known is none.
import codec
import ./span { get_bit, set_bit }

// A signed number is in two's complement.
pub type Kind = unsigned | signed | bytes

pub data Format { kind: Kind, width: Size }
  where width >= 1, if kind is :bytes { width % 8 == 0 } else { width <= 64 }

// A value of which every bit is known.
pub data Known { format: Format, bits: List<Bool> } where bits.size == format.width

pub fn Known.show(self) -> Text { @format.show(@bits) }

// Both ends are included.
pub data Range { low: i128, high: i128 }

// Whether a value could be the one that's partly known.
pub spec fn matches(bits: [Bool], partial: [Bool?]) -> Bool {
  bits.size == partial.size and every i in 0..bits.size {
    if partial[i] is some(is_set) { bits[i] == is_set }
  }
}

// The number that bits stand for. Each is worth twice the one before, and a sign bit is negative.
pub spec fn number_of(bits: [Bool], kind: Kind) -> Int {
  if bits.size == 0 { return 0 }
  digit = if bits[0] { 1 } else { 0 }
  if bits.size == 1 and kind is :signed { -digit } else { digit + 2 * number_of(bits[1..], kind) }
}

pub spec fn includes(range: Range?, bits: [Bool], kind: Kind) -> Bool {
  if range is some(ends) { ends.low <= number_of(bits, kind) <= ends.high } else { kind is :bytes }
}

// Whether two values, each in its own format, are the same number or the same bytes.
pub spec fn is_same_value(a: [Bool], a_kind: Kind, b: [Bool], b_kind: Kind) -> Bool {
  if a_kind is :bytes or b_kind is :bytes {
    a_kind == b_kind and a == b
  } else {
    number_of(a, a_kind) == number_of(b, b_kind)
  }
}

// Whether some value in a format is the same as this one.
pub spec fn fits(bits: [Bool], kind: Kind, format: Format) -> Bool {
  any other: List<Bool> {
    other.size == format.width and is_same_value(bits, kind, other, format.kind)
  }
}

// Whether some value in a format is a number in this range.
pub spec fn has_value_in(format: Format, range: Range) -> Bool {
  format.kind is not :bytes and any bits: List<Bool> {
    bits.size == format.width and includes(range, bits, format.kind)
  }
}

// Returns the value, if every one of its bits is known.
pub fn determined(partial: [Bool?]) -> List<Bool>? {
  claim (result is none) == any bit in partial { bit is none }
  claim if result is some(bits) {
    bits.size == partial.size and every i in 0..bits.size { partial[i] == some(bits[i]) }
  }

  var bits = List<Bool>()
  for bit in partial { bits.push(try bit) }
  bits
}

// Returns the least and the greatest number that agree with the known bits, or none for bytes.
pub fn Format.range(self, partial: [Bool?]) -> Range? {
  require partial.size == @width
  claim every bits: List<Bool> {
    if matches(bits, partial) { includes(result, bits, @kind) }
  }

  if @kind is :bytes { return none }
  least = List.filled_by(@width, bit => partial[bit] else @is_sign(bit))
  greatest = List.filled_by(@width, bit => partial[bit] else (not @is_sign(bit)))
  prove every bits: List<Bool> {
    if matches(bits, partial) {
      number_of(least, @kind) <= number_of(bits, @kind) <= number_of(greatest, @kind)
    }
  } by {
    grows_with_each_bit(least, bits, @kind)
    grows_with_each_bit(bits, greatest, @kind)
  }

  Range { low: @number(least), high: @number(greatest) }
}

// Bytes are within any range, even one for a number that was meant for their field.
pub fn Format.is_within(self, bits: [Bool], range: Range?) -> Bool {
  require bits.size == @width
  claim result == (@kind is :bytes or includes(range, bits, @kind))

  if @kind is :bytes { return true }
  ends = range else panic("a number has a range")
  ends.low <= @number(bits) <= ends.high
}

pub fn Format.can_hold_any(self, range: Range) -> Bool {
  claim result == has_value_in(self, range)

  if @kind is :bytes or range.low > range.high { return false }

  // A format's numbers run on both ways from 0, so if any of these fits, the one nearest to 0 does.
  nearest = i128(0).clamp(range.low, range.high)
  prove every bits: List<Bool> {
    if bits.size == @width and includes(range, bits, @kind) {
      number_of(low_bits(nearest, @width), @kind) == nearest
    }
  } by {
    fits_nearer_to_zero(bits, @kind, nearest)
  }

  @encode(nearest) is not none
}

// Returns the same value in another format, or none if that format can't hold it.
pub fn Format.convert(self, bits: [Bool], to: Format) -> List<Bool>? {
  require bits.size == @width
  claim if result is some(converted) {
    converted.size == to.width and is_same_value(bits, @kind, converted, to.kind)
  }

  claim if result is none { not fits(bits, @kind, to) }

  if self == to { return copy bits }
  if @kind is :bytes or to.kind is :bytes { return none }
  to.encode(@number(bits))
}

// Reads a value as a log gives it, or returns none if it's malformed or doesn't fit. A number is in
// decimal, or is its bits in hex after 0x. Bytes are in hex after 0x, in the record's order.
pub fn Format.parse(self, text: Str) -> List<Bool>? {
  hex = text.strip_prefix("0x")
  if @kind is :bytes {
    bytes = try codec.from_hex(try hex)
    if 8 * bytes.size != @width { return none }
    return List.filled_by(@width, place => get_bit(bytes, place))
  }

  if hex is some(digits) {
    return Format { kind: :unsigned, width: @width }.encode(try parse_hex(digits))
  }

  @encode(i128.parse(text) catch _ { return none })
}

// Writes a value as `parse` reads it.
pub fn Format.show(self, bits: [Bool]) -> Text {
  require bits.size == @width

  if @kind is not :bytes { return "{@number(bits)}" }
  var bytes = List.filled(@width / 8, u8(0))
  for place, is_set in bits { set_bit(edit bytes, place, is_set) }
  "0x{codec.hex(bytes)}"
}

fn Format.is_sign(self, bit: Int) -> Bool { @kind is :signed and bit == @width - 1 }

fn Format.number(self, bits: [Bool]) -> i128 {
  require @kind is not :bytes, bits.size == @width
  claim result == number_of(bits, @kind)

  var number = i128(0)
  for bit in reverse 0..@width {
    // The number is built from the highest bit down.
    invariant number == number_of(bits[bit..], @kind)

    digit = Int(bits[bit])
    number = 2 * number + if @is_sign(bit) { -digit } else { digit }
  }

  number
}

// Setting a bit makes a number greater, unless it's the sign.
proof fn grows_with_each_bit(low: [Bool], high: [Bool], kind: Kind) {
  require low.size == high.size
  require every i in 0..low.size {
    low[i] == high[i] or low[i] == (kind is :signed and i == low.size - 1)
  }

  claim number_of(low, kind) <= number_of(high, kind)

  if low.size > 0 { grows_with_each_bit(low[1..], high[1..], kind) }
}

// The lowest bits of a number, in two's complement.
spec fn low_bits(number: Int, count: Size) -> [Bool] {
  claim result.size == count

  if count == 0 {
    []
  } else {
    [number.floor_mod(2) == 1] + low_bits(number.floor_div(2), count - 1)
  }
}

// A number that's between 0 and another one fits in as many bits as that does.
proof fn fits_nearer_to_zero(bits: [Bool], kind: Kind, number: Int) {
  require 0 <= number <= number_of(bits, kind) or number_of(bits, kind) <= number <= 0
  claim number_of(low_bits(number, bits.size), kind) == number

  if bits.size > 1 { fits_nearer_to_zero(bits[1..], kind, number.floor_div(2)) }
}

// A number's binary digits are the bits that stand for it.
proof fn has_its_bits(bits: [Bool], kind: Kind, bit: Size) {
  require bit < bits.size
  claim bits[bit] == ((number_of(bits, kind) >> bit).floor_mod(2) == 1)

  if bit > 0 { has_its_bits(bits[1..], kind, bit - 1) }
}

// In one format, different bits are a different value.
pub proof fn has_one_form(a: [Bool], b: [Bool], kind: Kind) {
  require a.size == b.size

  about is_same_value(a, kind, b, kind)
  claim is_same_value(a, kind, b, kind) == (a == b)

  if a.size > 0 { has_one_form(a[1..], b[1..], kind) }
}

// Returns none if the number doesn't fit, which is when its low bits read back as another.
fn Format.encode(self, number: i128) -> List<Bool>? {
  require @kind is not :bytes
  claim every other: List<Bool> {
    if other.size == @width and number_of(other, @kind) == number { result == other }
  }

  word = u64.wrap(number)
  bits = List.filled_by(@width, bit => (word >> bit) & 1 == 1)
  prove every other: List<Bool> {
    if other.size == @width and number_of(other, @kind) == number { bits == other }
  } by {
    prove every bit in 0..@width { bits[bit] == other[bit] } by { has_its_bits(other, @kind, bit) }
  }

  if @number(bits) == number { bits } else { none }
}

// Returns none unless the digits are a number of at most 64 bits.
fn parse_hex(digits: Str) -> u64? {
  if digits.is_empty() { return none }
  var number = u64(0)
  for byte in digits.bytes {
    number = (try number.checked_mul(16)) + u64(try byte.to_digit(16))
  }

  number
}
