// Builds pasts that agree with all that a replay has learned: one to show that there is one, and a
// second that differs from it in a bit that isn't known.
part of replay

// The same past, except for the bit from one origin.
spec fn with_bit(past: Past, origin: Origin, is_set: Bool) -> Past {
  claim every other: Origin {
    bit_from(other, result) == if other == origin { is_set } else { bit_from(other, past) }
  }

  match origin {
    :original(place) => Past { ..past, original: with_member(past.original, place, is_set) }
    :entered(step, bit) => Past { ..past, entered: with_member(past.entered, (step, bit), is_set) }
  }
}

spec fn with_member<T: Key>(set: SpecSet<T>, item: T, is_member: Bool) -> SpecSet<T> {
  if is_member { set.with_key(item) } else { set.without(item) }
}

// A past whose original record starts with the first `count` bits of this one.
spec fn starting_as(record: [u8], count: Size) -> Past {
  require count <= 8 * record.size
  claim every place in 0..count { result.original.has(place) == get_bit(record, place) }

  if count == 0 { return Past { original: SpecSet(), entered: SpecSet() } }
  with_bit(starting_as(record, count - 1), :original(count - 1), get_bit(record, count - 1))
}

// Lists every origin that was learned, up to some number of edits, and may list others too.
spec fn Learned.origins(self, steps: Size) -> [Origin] {
  require steps <= @entered.size
  claim every origin: Origin {
    if @get(origin) is not none and not (origin is :entered(step, _) and step >= steps) {
      result.has(origin)
    }
  }

  if steps == 0 { return @original.keys().map(place => Origin.original(place)) }
  latest = range_list(0, @entered[steps - 1].size).map(bit => Origin.entered(steps - 1, bit))
  earlier = @origins(steps - 1)
  prove every origin: Origin {
    if @get(origin) is not none and origin is :entered(step, bit) and step == steps - 1 {
      bit < latest.size and latest[bit] == origin and latest.has(origin)
    }
  }

  prove every origin: Origin {
    if earlier.has(origin) or latest.has(origin) { (earlier + latest).has(origin) }
  }

  earlier + latest
}

// The same past, except that these origins have the values that were learned for them.
spec fn with_learned(past: Past, learned: Learned, origins: [Origin]) -> Past {
  claim every origin: Origin {
    bit_from(origin, result)
      == if origins.has(origin) { learned.get(origin) == true } else { bit_from(origin, past) }
  }

  last = origins.last() else return past
  with_bit(
    with_learned(past, learned, origins[..origins.size - 1]),
    last,
    learned.get(last) == true,
  )
}

pub proof fn has_a_past(history: Replay) {
  claim any past: Past { history.is_true_of(past) }

  as_found = starting_as(history.damaged, 8 * history.damaged.size)
  past =
    with_learned(as_found, history.learned, history.learned.origins(history.learned.entered.size))
  prove every place in 0..8 * history.damaged.size {
    history.trace.written.has(place)
      or bit_from(:original(place), past) == get_bit(history.damaged, place)
  }

  prove history.is_true_of(past)
}

spec fn Replay.is_unknown(self, origin: Origin) -> Bool {
  @learned.get(origin) is none and if origin is :original(place) { @trace.written.has(place) }
}

// The same past with one bit changed. Nothing rules that out if the bit isn't known.
spec fn Replay.flipped(self, past: Past, origin: Origin) -> Past {
  claim bit_from(origin, result) != bit_from(origin, past)
  claim if @is_true_of(past) and @is_unknown(origin) { @is_true_of(result) } by {
    prove every place: Size {
      bit_from(:original(place), result) == result.original.has(place)
    }
  }

  with_bit(past, origin, not bit_from(origin, past))
}

proof fn original_can_differ(history: Replay, span: Span, bit: Size) {
  require bit < span.width, history.is_unknown(:original(span.place_of(bit)))
  claim history.leaves_original_open(span)

  prove every past: Past {
    if history.is_true_of(past) {
      other = history.flipped(past, :original(span.place_of(bit)))
      history.is_true_of(other)
        and other.original_value(span)[bit] != past.original_value(span)[bit]
    }
  }
}

proof fn entered_can_differ(history: Replay, step: Size, width: Size, bit: Size) {
  require bit < width, history.is_unknown(:entered(step, bit))
  claim history.leaves_entered_open(step, width)

  prove every past: Past {
    if history.is_true_of(past) {
      other = history.flipped(past, :entered(step, bit))
      history.is_true_of(other)
        and other.entered_value(step, width)[bit] != past.entered_value(step, width)[bit]
    }
  }
}
