// Finds the bytes that were hit, where a stray write reached a bit that no real field declares.
part of triage

// The offsets of bytes in a row. Both ends are included.
pub data Run { first: Size, last: Size } where first <= last

// Returns each longest run of hit bytes, lowest first.
fn undeclared_runs(real: Layout, strays: [Span], verdicts: [Verdict]) -> List<Run> {
  require verdicts.size == real.fields.size
  claim are_longest(result)
  claim every byte: Size {
    is_in_a_run(result, byte) == any place in 0..8 * Int(real.size) {
      place / 8 == byte
        and (any stray in strays { stray.covers(place) })
        and every index, field in real.fields {
          not (verdicts[index] is :damaged(_) and field.span.covers(place))
        }
    }
  }

  var hits = List.filled(real.size, u8(0))
  for done, stray in strays {
    invariant every place in 0..8 * hits.size {
      get_bit(hits, place) == any i in 0..done { strays[i].covers(place) }
    }

    mark(edit hits, stray, true)
  }

  for index, field in real.fields {
    invariant every place in 0..8 * hits.size {
      get_bit(hits, place)
        == ((any stray in strays { stray.covers(place) }) and every i in 0..index {
          not (verdicts[i] is :damaged(_) and real.fields[i].span.covers(place))
        })
    }

    // The other fields have no bits to clear.
    if verdicts[index] is :damaged(_) { mark(edit hits, field.span, false) }
  }

  nonzero_runs(hits)
}

// Sets or clears the bits of a span, as far as the record's end.
fn mark(edit record: [u8], span: Span, is_set: Bool) {
  claim every place in 0..8 * record.size {
    get_bit(record, place) == if span.covers(place) { is_set } else { get_bit(old record, place) }
  }

  for bit in 0..span.width {
    invariant every place in 0..8 * record.size {
      get_bit(record, place)
        == if span.bit_at(place) is some(earlier) and earlier < bit {
          is_set
        } else {
          get_bit(old record, place)
        }
    }

    place = span.place_of(bit)
    if place < 8 * record.size { set_bit(edit record, place, is_set) }
  }
}

fn nonzero_runs(bytes: [u8]) -> List<Run> {
  claim are_longest(result)
  claim every byte: Size {
    is_in_a_run(result, byte) == (byte < bytes.size and bytes[byte] != 0)
  }

  var runs = List<Run>()
  for offset, byte in bytes {
    if byte == 0 { continue }
    if runs.last() is some(run) and run.last + 1 == offset {
      runs[runs.size - 1] = Run { first: run.first, last: offset }
    } else {
      runs.push(Run { first: offset, last: offset })
    }
  }

  runs
}
