// What the program promises about a record, whatever its real past. These terms are only for the
// claims. Those that several rules use come first, and then each rule's, by its number in NOTES.md.
import ./edit_log { Edit }
import ./layout { Field, Layout }
import ./outcome { Outcome }
import ./past { Past }
import ./record_name { can_be_listed, can_be_saved }
import ./sheets { Measurement }
import ./span { are_apart, get_bit, have_same_places }
import ./triage { Findings, Layouts, Loss, Reason, Remedy, Run, Unchanged, Unmatched, Verdict }
import ./value { Format, Kind, fits, has_value_in, includes, is_same_value }

// ---- Right values ----

pub spec data Value { kind: Kind, bits: List<Bool> }

pub spec fn held_at_first(past: Past, field: Field) -> Value {
  Value { kind: field.format.kind, bits: past.original_value(field.span) }
}

// The value that a setting would have after some number of edits, if each had gone to the right
// place. It has none if it comes from a setting that the real layout lacks.
pub spec fn right_setting(
  past: Past,
  layouts: Layouts,
  edits: [Edit],
  steps: Int,
  index: Size,
) -> Value? {
  setting = try layouts.wrong.fields.get(index)
  if not 0 < steps <= edits.size {
    return held_at_first(past, layouts.real.fields[try layouts.real.find(setting.name)])
  }

  change = edits[steps - 1]
  if change.target.index != index {
    right_setting(past, layouts, edits, steps - 1, index)
  } else if change.source is some(from) {
    right_setting(past, layouts, edits, steps - 1, from.index)
  } else {
    Value { kind: setting.format.kind, bits: past.entered_value(steps - 1, setting.format.width) }
  }
}

// The value that a real field would hold if the utility had used the real layout.
pub spec fn right_value(past: Past, layouts: Layouts, edits: [Edit], field: Field) -> Value? {
  setting = layouts.wrong.find(field.name) else return held_at_first(past, field)
  right_setting(past, layouts, edits, edits.size, setting)
}

// Whether a record's field has this value.
pub spec fn holds(record: [u8], field: Field, value: Value?) -> Bool {
  value is some(meant)
    and is_same_value(meant.bits, meant.kind, field.span.read(record), field.format.kind)
}

// Whether there are two values, and they aren't the same.
pub spec fn differ(first: Value?, second: Value?) -> Bool {
  first is some(a) and second is some(b) and not is_same_value(a.bits, a.kind, b.bits, b.kind)
}

// ---- Edits and stray writes ----

// Whether the log has an edit of the setting with a field's name.
pub spec fn is_edited(layouts: Layouts, edits: [Edit], field: Field) -> Bool {
  any change in edits { layouts.wrong.find(field.name) == change.target.index }
}

// Whether the real layout gives a setting the same bits and type as the wrong one does.
pub spec fn is_shared(real: Layout, setting: Field) -> Bool {
  any field in real.fields {
    field.name == setting.name
      and field.format == setting.format
      and have_same_places(field.span, setting.span)
  }
}

// Whether the layouts agree on a setting, and on each that its value was copied through, after some
// number of edits. Its bits are then the real field's right value.
pub spec fn is_well_placed(layouts: Layouts, edits: [Edit], steps: Int, index: Size) -> Bool {
  setting = layouts.wrong.fields.get(index) else return false
  if not is_shared(layouts.real, setting) { return false }
  if not 0 < steps <= edits.size { return true }
  change = edits[steps - 1]
  if change.target.index != index { return is_well_placed(layouts, edits, steps - 1, index) }
  from = change.source else return true
  is_well_placed(layouts, edits, steps - 1, from.index)
}

pub spec fn is_stray(layouts: Layouts, edits: [Edit], step: Size) -> Bool {
  step < edits.size and not is_well_placed(layouts, edits, step + 1, edits[step].target.index)
}

// Whether a stray write reached any bit of a field.
pub spec fn is_reached(layouts: Layouts, edits: [Edit], field: Field) -> Bool {
  any step in 0..edits.size {
    is_stray(layouts, edits, step) and not are_apart(edits[step].target.span, field.span)
  }
}

spec fn is_reached_at(layouts: Layouts, edits: [Edit], place: Size) -> Bool {
  any step in 0..edits.size {
    is_stray(layouts, edits, step) and edits[step].target.span.covers(place)
  }
}

// ---- Rules 1, 3 and 4: recovered values, ranges, and what has to be measured ----

// Whether each field of a repaired record holds its right value, unless its verdict lists it as a
// missed edit or as one that has to be measured again, and all that the verdicts say is true. A
// field that had to be measured may hold a measured value instead.
pub spec fn is_right_or_listed(
  past: Past,
  layouts: Layouts,
  damaged: [u8],
  edits: [Edit],
  verdicts: [Verdict],
  repaired: [u8],
) -> Bool {
  verdicts.size == layouts.real.fields.size and every index, field in layouts.real.fields {
    right = right_value(past, layouts, edits, field)
    match verdicts[index] {
      :untouched => holds(repaired, field, right)
      :damaged(:recovered(bits)) =>
        holds(repaired, field, right) and field.span.read(repaired) == bits
      :missed(:recovered(bits)) =>
        is_sound(:recovered(bits), past, field, right) and field.span.read(repaired) != bits
      :damaged(remedy) | :missed(remedy) => is_sound(remedy, past, field, right)
        and if remedy is :lost(loss) {
          must_be_measured(loss.reason, past, layouts, damaged, edits, field)
        }
      :measured(bits) => field.span.read(repaired) == bits and any reason: Reason {
        must_be_measured(reason, past, layouts, damaged, edits, field)
      }
    }
  }
}

// A recovered value is the right one, and a loss's ranges include the original and the right one.
// A field is just overwritten if its original value is the right one, so one range does for both.
pub spec fn is_sound(remedy: Remedy, past: Past, field: Field, right: Value?) -> Bool {
  kind = field.format.kind
  match remedy {
    :recovered(bits) => right is some(meant) and is_same_value(meant.bits, meant.kind, bits, kind)
    :lost(loss) => includes(loss.original, past.original_value(field.span), kind)
      and match loss.reason {
        :overwritten => loss.edited is none and right == held_at_first(past, field)
        :no_such_source => loss.edited is none
        :edit_lost | :edit_does_not_fit =>
          right is some(meant) and includes(loss.edited, meant.bits, meant.kind)
      }
  }
}

// Whether there's no value to write in a field, for the reason that's given.
pub spec fn must_be_measured(
  reason: Reason,
  past: Past,
  layouts: Layouts,
  damaged: [u8],
  edits: [Edit],
  field: Field,
) -> Bool {
  right = right_value(past, layouts, edits, field)
  match reason {
    :overwritten | :edit_lost => any other: Past {
      other.explains(damaged, edits) and differ(right_value(other, layouts, edits, field), right)
    }
    :edit_does_not_fit => right is some(meant) and not fits(meant.bits, meant.kind, field.format)
    :no_such_source => right is none
  }
}

pub spec fn explains_ranges(real: Layout, verdicts: [Verdict]) -> Bool {
  verdicts.size == real.fields.size and every index, field in real.fields {
    if verdicts[index] is :damaged(:lost(loss)) | :missed(:lost(loss)) {
      explains_range(loss, field)
    }
  }
}

// Whether an edited range that the field can hold nothing of comes with the reason that it doesn't
// fit.
pub spec fn explains_range(loss: Loss, field: Field) -> Bool {
  if loss.edited is some(range) {
    has_value_in(field.format, range) or loss.reason is :edit_does_not_fit
  }
}

// Whether there's a row for each unmatched setting, and for no other.
pub spec fn lists_unmatched(layouts: Layouts, edits: [Edit], rows: [Unmatched]) -> Bool {
  (every row in rows { is_unmatched(layouts, edits, row.name) })
    and every setting in layouts.wrong.fields {
      if is_unmatched(layouts, edits, setting.name) {
        any row in rows { row.name == setting.name }
      }
    }
}

// Whether a setting was edited, and no real field has its name.
pub spec fn is_unmatched(layouts: Layouts, edits: [Edit], name: Str) -> Bool {
  (any change in edits { layouts.wrong.find(name) == change.target.index })
    and every field in layouts.real.fields { field.name != name }
}

// Whether a row gives its setting's right value. If it gives none, then either there isn't one, or
// another past has a different one.
pub spec fn is_right_or_unknowable(
  row: Unmatched,
  past: Past,
  layouts: Layouts,
  damaged: [u8],
  edits: [Edit],
) -> Bool {
  setting = layouts.wrong.find(row.name) else return false
  right = right_setting(past, layouts, edits, edits.size, setting)
  if row.value is some(known) {
    right == Value { kind: known.format.kind, bits: known.bits }
  } else {
    right is none or any other: Past {
      other.explains(damaged, edits)
        and differ(right_setting(other, layouts, edits, edits.size, setting), right)
    }
  }
}

// ---- Rule 2: what no stray write reached stays the same ----

// Whether a repair changed nothing but fields that a stray write reached, and with `apply_missed`,
// fields that were edited.
pub spec fn spares_the_rest(
  layouts: Layouts,
  edits: [Edit],
  apply_missed: Bool,
  damaged: [u8],
  repaired: [u8],
) -> Bool {
  fields = layouts.real.fields
  repaired.size == damaged.size
    and (every field in fields {
      is_reached(layouts, edits, field)
        or (apply_missed and is_edited(layouts, edits, field))
        or field.span.read(repaired) == field.span.read(damaged)
    })
    and (every place in 0..8 * damaged.size {
      any field in fields { field.span.covers(place) }
        or get_bit(repaired, place) == get_bit(damaged, place)
    })
}

// ---- Rule 5: no damage goes unmentioned ----

// Whether each field that a stray write reached is called damaged or measured. Only `apply_missed`
// adds others, and it leaves no edit as missed.
pub spec fn marks_reached_fields(
  layouts: Layouts,
  edits: [Edit],
  apply_missed: Bool,
  verdicts: [Verdict],
) -> Bool {
  verdicts.size == layouts.real.fields.size and every index, field in layouts.real.fields {
    if is_reached(layouts, edits, field) {
      verdicts[index] is :damaged(_) | :measured(_)
    } else if apply_missed {
      verdicts[index] is not :missed(_)
    } else {
      verdicts[index] is not :damaged(_) | :measured(_)
    }
  }
}

// Whether every bit that a stray write reached is in a damaged or measured field, or in a listed
// byte.
pub spec fn mentions_all_damage(layouts: Layouts, edits: [Edit], findings: Findings) -> Bool {
  findings.verdicts.size == layouts.real.fields.size
    and every place in 0..8 * Int(layouts.real.size) {
      if is_reached_at(layouts, edits, place) {
        is_in_a_run(findings.undeclared, place / 8) or any index, field in layouts.real.fields {
          field.span.covers(place) and findings.verdicts[index] is :damaged(_) | :measured(_)
        }
      }
    }
}

// Whether the runs hold just those bytes of the record in which a stray write reached a bit that no
// real field declares.
pub spec fn lists_hit_bytes(layouts: Layouts, edits: [Edit], runs: [Run]) -> Bool {
  are_longest(runs) and every byte: Size {
    is_in_a_run(runs, byte) == any place in 0..8 * Int(layouts.real.size) {
      place / 8 == byte
        and is_reached_at(layouts, edits, place)
        and every field in layouts.real.fields { not field.span.covers(place) }
    }
  }
}

pub spec fn is_in_a_run(runs: [Run], byte: Int) -> Bool {
  any run in runs { run.first <= byte <= run.last }
}

// Whether the runs are lowest first, and no two could be joined.
pub spec fn are_longest(runs: [Run]) -> Bool {
  every i in 1..runs.size { runs[i - 1].last + 1 < runs[i].first }
}

// ---- Rules 6 and 10: the records that are skipped ----

// Whether some past explains the record and the log, and the record's name will do for the results.
pub spec fn can_be_repaired(name: Str, damaged: [u8], edits: [Edit]) -> Bool {
  can_be_saved(name) and can_be_listed(name) and any past: Past { past.explains(damaged, edits) }
}

// ---- Rule 7: measured values ----

// Whether each lost field that was given one value is called measured and holds it, and every other
// field has the verdict and the bits that it would have if nothing were measured.
pub spec fn fills_only_losses(
  real: Layout,
  apply_missed: Bool,
  found: [Verdict],
  measurements: [Measurement],
  verdicts: [Verdict],
  damaged: [u8],
  repaired: [u8],
) -> Bool {
  found.size == real.fields.size
    and verdicts.size == found.size
    and every index, field in real.fields {
      without = unmeasured(found[index], apply_missed)
      held = field.span.read(repaired)
      has_one_value = any measurement in measurements {
        measurement.index == index and measurement.values.size == 1
      }

      if without is :damaged(:lost(_)) and has_one_value {
        verdicts[index] is :measured(_) and was_measured(measurements, index, held)
      } else {
        verdicts[index] == without
          and held == match without {
            :damaged(:recovered(bits)) => bits
            :damaged(:lost(_)) => field.safe else field.span.read(damaged)
            else => field.span.read(damaged)
          }
      }
    }
}

// Whether each measurement has its outcome. `found` has the verdicts from triage.
pub spec fn gives_outcomes(
  real: Layout,
  apply_missed: Bool,
  found: [Verdict],
  measurements: [Measurement],
  outcomes: [Outcome],
) -> Bool {
  found.size == real.fields.size
    and outcomes.size == measurements.size
    and every position, measurement in measurements {
      index = measurement.index
      index < found.size
        and is_deserved(
          outcomes[position],
          measurement.values,
          real.fields[index].format,
          unmeasured(found[index], apply_missed),
        )
    }
}

// Whether a measurement got its outcome, and changed its field's verdict just if it was written.
pub spec fn is_handled(
  measurement: Measurement,
  outcome: Outcome,
  real: Layout,
  before: [Verdict],
  after: [Verdict],
) -> Bool {
  index = measurement.index
  index < real.fields.size
    and before.size == real.fields.size
    and after.size == before.size
    and is_deserved(outcome, measurement.values, real.fields[index].format, before[index])
    and if outcome is :written | :out_of_range {
      after[index] is :measured(bits) and bits == measurement.values[0]
    } else {
      after[index] == before[index]
    }
}

// Whether the outcome is the one for these values, given their field's verdict without them.
pub spec fn is_deserved(
  outcome: Outcome,
  values: [List<Bool>],
  format: Format,
  verdict: Verdict,
) -> Bool {
  match outcome {
    :record_skipped => false
    :not_asked_for => verdict is not :damaged(:lost(_)) | :missed(:lost(_))
    :conflict => verdict is :damaged(:lost(_)) | :missed(:lost(_)) and values.size != 1
    :needs_apply_missed => verdict is :missed(:lost(_)) and values.size == 1
    :out_of_range | :written => verdict is :damaged(:lost(loss))
      and values.size == 1
      and (outcome is :written)
        == (format.kind is :bytes
          or includes(
            if loss.edited is none { loss.original } else { loss.edited },
            values[0],
            format.kind,
          ))
  }
}

// The verdict that a field would end up with if nothing were measured, given the one from triage.
spec fn unmeasured(found: Verdict, apply_missed: Bool) -> Verdict {
  if apply_missed and found is :missed(remedy) { :damaged(remedy) } else { found }
}

// Whether a field was given this value, and no other.
spec fn was_measured(measurements: [Measurement], index: Size, bits: [Bool]) -> Bool {
  (any measurement in measurements { measurement.index == index })
    and every measurement in measurements {
      if measurement.index == index {
        measurement.values.size == 1 and measurement.values[0] == bits
      }
    }
}

// ---- Rule 8: safe values ----

// Whether each lost field holds any safe value that it has, and keeps the record from being ready.
// No other field is given one: it holds its recovered or measured value, or what it held before.
pub spec fn never_passes_for_calibration(
  real: Layout,
  findings: Findings,
  damaged: [u8],
  repaired: [u8],
) -> Bool {
  findings.verdicts.size == real.fields.size and every index, field in real.fields {
    held = field.span.read(repaired)
    match findings.verdicts[index] {
      :damaged(:recovered(bits)) | :measured(bits) => held == bits
      :damaged(:lost(_)) => not findings.is_ready() and if field.safe is some(bits) { held == bits }
      else => held == field.span.read(damaged)
    }
  }
}

// ---- Rule 9: ready records ----

// Whether every field holds its right value or the one measured for it, and no stray write reached
// a bit outside the fields.
pub spec fn is_safe_to_load(
  past: Past,
  layouts: Layouts,
  edits: [Edit],
  measurements: [Measurement],
  repaired: [u8],
) -> Bool {
  fields = layouts.real.fields
  (every index, field in fields {
    holds(repaired, field, right_value(past, layouts, edits, field))
      or was_measured(measurements, index, field.span.read(repaired))
  })
    and every place in 0..8 * Int(layouts.real.size) {
      if is_reached_at(layouts, edits, place) {
        any field in fields { field.span.covers(place) }
      }
    }
}

// Whether the record isn't ready if any of its settings ended as first shown.
pub spec fn holds_back_unchanged(
  layouts: Layouts,
  damaged: [u8],
  edits: [Edit],
  findings: Findings,
) -> Bool {
  every index in 0..layouts.wrong.fields.size {
    every bits: List<Bool> {
      if ended_as_first_shown(layouts, damaged, edits, index, bits) { not findings.is_ready() }
    }
  }
}

// Whether there's a row for each setting that ended as first shown, with that value in the wrong
// layout's type, and for no other.
pub spec fn lists_unchanged(
  layouts: Layouts,
  damaged: [u8],
  edits: [Edit],
  rows: [Unchanged],
) -> Bool {
  (every row in rows {
    layouts.wrong.find(row.name) is some(index)
      and row.value.format == layouts.wrong.fields[index].format
      and ended_as_first_shown(layouts, damaged, edits, index, row.value.bits)
  })
    and every index, setting in layouts.wrong.fields {
      every bits: List<Bool> {
        if ended_as_first_shown(layouts, damaged, edits, index, bits) {
          any row in rows { row.name == setting.name }
        }
      }
    }
}

// Whether a setting that the layouts disagree on was first shown with this value, and in every
// past, its last edit entered the same one.
pub spec fn ended_as_first_shown(
  layouts: Layouts,
  damaged: [u8],
  edits: [Edit],
  index: Size,
  bits: [Bool],
) -> Bool {
  setting = layouts.wrong.fields.get(index) else return false
  (any field in layouts.real.fields { field.name == setting.name })
    and not is_shared(layouts.real, setting)
    and (any step in 0..edits.size {
      is_first_edit(edits, index, step) and edits[step].old_value is some(shown) and shown == bits
    })
    and any step in 0..edits.size {
      is_last_edit(edits, index, step) and edits[step].source is none and every past: Past {
        if past.explains(damaged, edits) { past.entered_value(step, setting.format.width) == bits }
      }
    }
}

// Whether the edit at this position is the first of a setting.
pub spec fn is_first_edit(edits: [Edit], setting: Size, step: Size) -> Bool {
  step < edits.size
    and edits[step].target.index == setting
    and every earlier in 0..step { edits[earlier].target.index != setting }
}

// Whether the edit at this position is the last of a setting.
pub spec fn is_last_edit(edits: [Edit], setting: Size, step: Size) -> Bool {
  step < edits.size
    and edits[step].target.index == setting
    and every later in step + 1..edits.size { edits[later].target.index != setting }
}
