// What really happened to a record, on plain bits. It's the specification that the symbolic replay
// is proved against, so it's slow and obvious, and is never built.
import ./edit_log { Edit }
import ./span { Span, get_bit }

// All that the service manager can't see. Each set holds the bits that were 1.
pub spec data Past {
  original: SpecSet<Size>,         // places in the record, before the first edit
  entered: SpecSet<(Size, Size)>,  // an edit's position, and a bit of the value that it brought in
}

// The bit at a place after some number of edits, in a record of `size` bits.
pub spec fn Past.held(self, size: Int, edits: [Edit], steps: Int, place: Size) -> Bool {
  if not 0 < steps <= edits.size { return @original.has(place) }
  change = edits[steps - 1]
  bit = change.target.span.bit_at(place) else return @held(size, edits, steps - 1, place)
  if source_place(size, change, bit) is some(from) {
    @held(size, edits, steps - 1, from)
  } else {
    @entered.has((steps - 1, bit))
  }
}

// The place in the record that an edit copies a bit from, if it does.
pub spec fn source_place(size: Int, change: Edit, bit: Size) -> Size? {
  source = try change.source
  if bit < source.span.width and source.span.place_of(bit) < size {
    source.span.place_of(bit)
  } else {
    none
  }
}

// One bit of the value that an edit wrote.
pub spec fn Past.wrote(self, size: Int, edits: [Edit], step: Size, bit: Size) -> Bool {
  if step < edits.size and source_place(size, edits[step], bit) is some(from) {
    @held(size, edits, step, from)
  } else {
    @entered.has((step, bit))
  }
}

// Whether an edit's logged values are true. What was read past the record's end could be anything.
pub spec fn Past.bears_out(self, size: Int, edits: [Edit], step: Size) -> Bool {
  change = edits.get(step) else return true
  target = change.target.span
  every bit in 0..target.width {
    (if change.old_value is some(bits) and target.place_of(bit) < size {
      bits[bit] == @held(size, edits, step, target.place_of(bit))
    }) and (if change.new_value is some(bits) { bits[bit] == @wrote(size, edits, step, bit) })
  }
}

// Whether this past leads to the damaged record and to the log.
pub spec fn Past.explains(self, damaged: [u8], edits: [Edit]) -> Bool {
  size = 8 * damaged.size
  (every place in 0..size {
    get_bit(damaged, place) == @held(size, edits, edits.size, place)
  }) and (every step in 0..edits.size { @bears_out(size, edits, step) })
}

pub spec fn Past.original_value(self, span: Span) -> [Bool] {
  range_list(0, span.width).map(bit => @original.has(span.place_of(bit)))
}

pub spec fn Past.entered_value(self, step: Size, width: Size) -> [Bool] {
  range_list(0, width).map(bit => @entered.has((step, bit)))
}
