// A record's size and its named fields, and the text that describes them:
//
//   size 16
//   gain    0x02  u16le  safe 600
//   mode    6     u8     bits 0-2   # 0 is the word's lowest bit
//   serial  8     bytes  6
import ./mistake { Mistake }
import ./span { ByteOrder, Span, are_apart }
import ./value { Format, Kind }

// `safe` is a harmless value, which stands in for a lost one until that's measured.
pub data Field { name: Text, span: Span, format: Format, safe: List<Bool>? = none }
  where span.width == format.width, if safe is some(bits) { bits.size == span.width }

// Fields may leave gaps, but they can't overlap.
pub type Layout {
  pub readonly size: u32,
  pub readonly fields: List<Field> = [],
  index_by_name: Map<Text, Size> = Map(),
}
  claim every field in @fields { field.span.end() <= @size }
  claim every name, index in @index_by_name { index < @fields.size and @fields[index].name == name }
  claim every index, field in @fields { @index_by_name.get(field.name) == index }
  claim every i in 0..@fields.size {
    every j in 0..i { are_apart(@fields[j].span, @fields[i].span) }
  }

// Returns the position in `fields` of the field with this name.
pub fn Layout.find(self, name: Str) -> Size? {
  claim if result is some(index) { index < @fields.size and @fields[index].name == name }
  claim every index, field in @fields {
    if field.name == name { result == index }
  }

  @index_by_name.get(name)
}

pub fn parse(text: Str) -> Layout fails Mistake {
  var layout: Layout? = none
  for index, line in lines_of(text) {
    words = line.cut('#').0.words().list()
    if words.is_empty() { continue }
    {
      if edit layout is some(started) {
        started.add(parse_field(words))
      } else {
        layout = Layout { size: parse_size(words) }
      }
    } catch problem {
      fail Mistake { line: index + 1, message: problem.message }
    }
  }

  layout else fail Mistake { line: 1, message: expected_size }
}

// A lone CR ends a line too, or a comment would hide the fields that an editor shows below it.
fn lines_of(text: Str) -> List<Text> {
  text.replace("\r\n", "\n").replace("\r", "\n").lines().map(line => copy line)
}

const expected_size = "expected the record's size in bytes, as in `size 64`"

// A mistake whose line isn't known yet.
data Problem { message: Text }

fn problem(message: Str) -> Problem { Problem { message } }

fn Layout.add(edit self, take field: Field) {
  if @index_by_name.has(field.name) { fail problem("there's already a field called {field.name}") }
  if field.span.end() > @size { fail problem("{field.name} runs past the end of the record") }
  for other in @fields {
    if other.span.overlaps(field.span) { fail problem("{field.name} overlaps {other.name}") }
  }

  @index_by_name[field.name] = @fields.size
  @fields.push(field)
}

fn parse_size(words: [Str]) -> u32 {
  ["size", size] = words else fail problem(expected_size)
  parse_count(size)
}

fn parse_field(words: [Str]) -> Field {
  // The first word is the field's name, even if it's "safe".
  start = 1 + (words[1..].find("safe") else return parse_plain_field(words))
  field = parse_plain_field(words[..start])
  [text] = words[start + 1..] else fail problem("expected one value after safe")
  safe =
    field.format.parse(text) else fail problem("{text} isn't a value that {field.name} can hold")
  Field { ..field, safe }
}

fn parse_plain_field(words: [Str]) -> Field {
  match words {
    [name, offset, "bytes", size] => bytes_field(name, parse_count(offset), parse_count(size))
    [name, offset, word] => number_field(name, parse_count(offset), parse_word(word), none)
    [name, offset, word, "bits", bits] =>
      number_field(name, parse_count(offset), parse_word(word), bits)
    else => fail problem(
      "expected NAME OFFSET TYPE, NAME OFFSET TYPE bits LOW-HIGH or NAME OFFSET bytes COUNT"
    )
  }
}

fn bytes_field(name: Str, offset: u32, size: u32) -> Field {
  if size == 0 { fail problem("{name} has no bytes") }
  width = 8 * Int(size)
  Field {
    name,
    span: Span { offset, size, order: :little, low_bit: 0, width },
    format: Format { kind: :bytes, width },
  }
}

// The whole bytes that a number is kept in.
data Word { kind: Kind, size: u32, order: ByteOrder } where kind is not :bytes, 1 <= size <= 8

// With no range of bits, the field takes the whole word.
fn number_field(name: Str, offset: u32, word: Word, bits: Str?) -> Field {
  last_bit = 8 * Int(word.size) - 1
  (low, high) = if bits is some(range) { parse_bits(range, last_bit) } else { (0, last_bit) }
  width = high - low + 1
  Field {
    name,
    span: Span { offset, size: word.size, order: word.order, low_bit: low, width },
    format: Format { kind: word.kind, width },
  }
}

fn parse_word(text: Str) -> Word {
  for (letter, kind) in [("u", Kind.unsigned), ("i", Kind.signed)] {
    rest = text.strip_prefix(letter) else continue
    if rest == "8" { return Word { kind, size: 1, order: :little } }
    for size in 2..=8 {
      if rest == "{8 * size}le" { return Word { kind, size: u32(size), order: :little } }
      if rest == "{8 * size}be" { return Word { kind, size: u32(size), order: :big } }
    }
  }

  fail problem("expected a type such as u8, i16le or u32be, but found {text}")
}

// Reads "3-5", or "3" for a single bit.
fn parse_bits(text: Str, last_bit: Int) -> (Int, Int) {
  (first, last) = text.cut('-')
  if first.parse_digits(10) is some(low)
      and (last else first).parse_digits(10) is some(high)
      and low <= high <= last_bit {
    return (low, high)
  }

  fail problem("expected bits LOW-HIGH within 0-{last_bit}, but found {text}")
}

fn parse_count(text: Str) -> u32 {
  number = if text.strip_prefix("0x") is some(hex) {
    hex.parse_digits(16)
  } else {
    text.parse_digits(10)
  }

  if number is some(n) and u32.of(n) is some(count) { return count }
  fail problem("expected a number of bytes below 4 GiB, but found {text}")
}
