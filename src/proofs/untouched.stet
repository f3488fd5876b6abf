// Why a field that no stray write reached needs no repair.
part of triage

// What a field really held after some number of edits.
spec fn held_after(past: Past, size: Int, edits: [Edit], steps: Int, field: Field) -> Value {
  span = field.span
  Value {
    kind: field.format.kind,
    bits: range_list(0, span.width).map(bit => past.held(size, edits, steps, span.place_of(bit))),
  }
}

// A setting that's well placed holds its right value. Only its own edits write to its bits.
proof fn well_placed_is_right(
  past: Past,
  layouts: Layouts,
  edits: [Edit],
  steps: Size,
  index: Size,
) {
  require are_edits_of(edits, layouts.wrong), steps <= edits.size
  require index < layouts.wrong.fields.size, is_well_placed(layouts, edits, steps, index)
  decreases steps
  claim right_setting(past, layouts, edits, steps, index)
    == held_after(past, 8 * layouts.real.size, edits, steps, layouts.wrong.fields[index])

  if steps > 0 {
    change = edits[steps - 1]
    if change.target.index != index {
      well_placed_is_right(past, layouts, edits, steps - 1, index)
    } else if change.source is some(from) {
      well_placed_is_right(past, layouts, edits, steps - 1, from.index)
    }
  }
}

// With no stray write to it, a setting on which the layouts agree stays well placed.
proof fn stays_well_placed(layouts: Layouts, edits: [Edit], steps: Size, index: Size) {
  require steps <= edits.size
  require index < layouts.wrong.fields.size, is_shared(layouts.real, layouts.wrong.fields[index])
  require every step in 0..steps {
    if edits[step].target.index == index { not is_stray(layouts, edits, step) }
  }

  claim is_well_placed(layouts, edits, steps, index)

  if steps > 0 { stays_well_placed(layouts, edits, steps - 1, index) }
}

// A place that no edit wrote to keeps its original bit.
proof fn stays_unwritten(past: Past, size: Int, edits: [Edit], steps: Size, place: Size) {
  require steps <= edits.size, every change in edits { not change.target.span.covers(place) }
  claim past.held(size, edits, steps, place) == past.original.has(place)

  if steps > 0 { stays_unwritten(past, size, edits, steps - 1, place) }
}

// Either the layouts agree on the field and each edit of it was done properly, so that it holds its
// right value, or nothing was written to it at all, so that it holds its original one.
proof fn survives_unless_reached(
  past: Past,
  layouts: Layouts,
  damaged: [u8],
  edits: [Edit],
  index: Size,
) {
  require are_edits_of(edits, layouts.wrong), damaged.size == layouts.real.size
  require past.explains(damaged, edits), index < layouts.real.fields.size
  require not is_reached(layouts, edits, layouts.real.fields[index])

  spec field = layouts.real.fields[index]
  claim holds(damaged, field, right_value(past, layouts, edits, field))
    or holds(damaged, field, held_at_first(past, field))

  size = 8 * damaged.size
  if layouts.wrong.find(field.name) is some(setting)
      and is_shared(layouts.real, layouts.wrong.fields[setting]) {
    prove have_same_places(field.span, layouts.wrong.fields[setting].span)
    prove layouts.wrong.fields[setting].span.covers(field.span.place_of(0))
    stays_well_placed(layouts, edits, edits.size, setting)
    well_placed_is_right(past, layouts, edits, edits.size, setting)
  } else {
    // A write that isn't stray stays inside some other real field.
    prove every step in 0..edits.size { are_apart(edits[step].target.span, field.span) } by {
      if not is_stray(layouts, edits, step) {
        setting = layouts.wrong.fields[edits[step].target.index]
        if layouts.real.find(setting.name) is some(other) {
          span.same_places_cover(layouts.real.fields[other].span, setting.span)
        }
      }
    }

    prove every bit in 0..field.span.width {
      past.held(size, edits, edits.size, field.span.place_of(bit))
        == past.original.has(field.span.place_of(bit))
    } by {
      stays_unwritten(past, size, edits, edits.size, field.span.place_of(bit))
    }
  }
}
