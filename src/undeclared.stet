// Finds the bytes that were hit, where a stray write reached a bit that no real field declares.
part of triage

// The offsets of bytes in a row. Both ends are included.
pub data Run { first: Size, last: Size } where first <= last

// Returns each longest run of hit bytes, lowest first.
fn undeclared_runs(real: Layout, strays: [Span], verdicts: [Verdict]) -> List<Run> {
  require verdicts.size == real.fields.size

  var hits = List.filled(real.size, u8(0))
  for stray in strays { mark(edit hits, stray, true) }
  for index, field in real.fields {
    // The other fields have no bits to clear.
    if verdicts[index] is :damaged(_) { mark(edit hits, field.span, false) }
  }

  nonzero_runs(hits)
}

// Sets or clears the bits of a span, as far as the record's end.
fn mark(edit record: [u8], span: Span, is_set: Bool) {
  for bit in 0..span.width {
    place = span.place_of(bit)
    if place < 8 * record.size { set_bit(edit record, place, is_set) }
  }
}

fn nonzero_runs(bytes: [u8]) -> List<Run> {
  var runs = List<Run>()
  for offset, byte in bytes {
    if byte == 0 { continue }
    if runs.last() is some(run) and run.last + 1 == offset {
      runs[runs.size - 1] = Run { first: run.first, last: offset }
    } else {
      runs.push(Run { first: offset, last: offset })
    }
  }

  runs
}
