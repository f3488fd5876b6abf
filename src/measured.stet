// Decides what becomes of each measured value. This follows the verdicts and isn't a clue for the
// replay, since a scanner may have drifted from what its record once held.
import ./edit_log { Edit }
import ./layout { Layout }
import ./measurements { Measurement, are_in_order }
import ./past { Past }
import ./triage { Layouts, Verdict, holds, is_reached_at, right_value }
import ./value { Format, includes }

pub table Outcome    | message: Str           | is_written: Bool {
  record_skipped     | "record skipped"       | false
  not_asked_for      | "not asked for"        | false
  conflict           | "conflict"             | false
  needs_apply_missed | "needs --apply-missed" | false
  out_of_range       | "written out of range" | true
  written            | "written"              | true
}

// Calls a field measured if its value is to be written, so that `triage.repair` writes it. Returns
// each measurement's outcome. Any `triage.apply_missed` has to come first.
pub fn apply(real: Layout, measurements: [Measurement], edit verdicts: [Verdict]) -> List<Outcome> {
  require verdicts.size == real.fields.size
  proved require are_in_order(measurements, real)
  claim result.size == measurements.size
  claim every position, measurement in measurements {
    is_handled(measurement, result[position], real, old verdicts, verdicts)
  }

  claim every index, before in old verdicts {
    verdicts[index] == before or any measurement in measurements { measurement.index == index }
  }

  var outcomes = List<Outcome>()
  for done, measurement in measurements {
    invariant every index, before in old verdicts {
      verdicts[index] == before or any position in 0..done { measurements[position].index == index }
    }

    index = measurement.index
    outcome = outcome_of(measurement.values, real.fields[index].format, verdicts[index])
    if outcome.is_written { verdicts[index] = :measured(measurement.values[0]) }
    outcomes.push(outcome)
  }

  outcomes
}

fn outcome_of(values: [List<Bool>], format: Format, verdict: Verdict) -> Outcome {
  claim is_deserved(result, values, format, verdict)

  :damaged(:measure(loss)) | :missed(:measure(loss)) = verdict else return :not_asked_for
  [bits] = values else return :conflict
  if verdict is :missed(_) { return :needs_apply_missed }
  if format.is_within(bits, loss.edited else loss.original) { :written } else { :out_of_range }
}

// Whether the outcome is the one for these values, given their field's verdict without them.
spec fn is_deserved(
  outcome: Outcome,
  values: [List<Bool>],
  format: Format,
  verdict: Verdict,
) -> Bool {
  match outcome {
    :record_skipped => false
    :not_asked_for => verdict is not :damaged(:measure(_)) | :missed(:measure(_))
    :conflict => verdict is :damaged(:measure(_)) | :missed(:measure(_)) and values.size != 1
    :needs_apply_missed => verdict is :missed(:measure(_)) and values.size == 1
    :out_of_range | :written => verdict is :damaged(:measure(loss))
      and values.size == 1
      and (outcome is :written)
        == (format.kind is :bytes
          or includes(
            if loss.edited is none { loss.original } else { loss.edited },
            values[0],
            format.kind,
          ))
  }
}

// Whether a measurement got its outcome, and changed its field's verdict just if it was written.
spec fn is_handled(
  measurement: Measurement,
  outcome: Outcome,
  real: Layout,
  before: [Verdict],
  after: [Verdict],
) -> Bool {
  index = measurement.index
  index < real.fields.size
    and before.size == real.fields.size
    and after.size == before.size
    and is_deserved(outcome, measurement.values, real.fields[index].format, before[index])
    and if outcome is :written | :out_of_range {
      after[index] is :measured(bits) and bits == measurement.values[0]
    } else {
      after[index] == before[index]
    }
}

// The verdict that a field would end up with if nothing were measured, given the one from triage.
spec fn unmeasured(found: Verdict, apply_missed: Bool) -> Verdict {
  if apply_missed and found is :missed(remedy) { :damaged(remedy) } else { found }
}

// Whether each measurement has its outcome. `found` has the verdicts from triage.
pub spec fn gives_outcomes(
  real: Layout,
  apply_missed: Bool,
  found: [Verdict],
  measurements: [Measurement],
  outcomes: [Outcome],
) -> Bool {
  found.size == real.fields.size
    and outcomes.size == measurements.size
    and every position, measurement in measurements {
      index = measurement.index
      index < found.size
        and is_deserved(
          outcomes[position],
          measurement.values,
          real.fields[index].format,
          unmeasured(found[index], apply_missed),
        )
    }
}

// Whether each lost field that was given one value is called measured and holds it, and every other
// field has the verdict and the bits that it would have if nothing were measured.
pub spec fn fills_only_losses(
  real: Layout,
  apply_missed: Bool,
  found: [Verdict],
  measurements: [Measurement],
  verdicts: [Verdict],
  damaged: [u8],
  repaired: [u8],
) -> Bool {
  found.size == real.fields.size
    and verdicts.size == found.size
    and every index, field in real.fields {
      without = unmeasured(found[index], apply_missed)
      held = field.span.read(repaired)
      has_one_value = any measurement in measurements {
        measurement.index == index and measurement.values.size == 1
      }

      if without is :damaged(:measure(_)) and has_one_value {
        verdicts[index] is :measured(_) and was_measured(measurements, index, held)
      } else {
        verdicts[index] == without
          and held == match without {
            :damaged(:recovered(bits)) => bits
            :damaged(:measure(_)) => field.safe else field.span.read(damaged)
            else => field.span.read(damaged)
          }
      }
    }
}

// Whether a field was given this value, and no other.
spec fn was_measured(measurements: [Measurement], index: Size, bits: [Bool]) -> Bool {
  (any measurement in measurements { measurement.index == index })
    and every measurement in measurements {
      if measurement.index == index {
        measurement.values.size == 1 and measurement.values[0] == bits
      }
    }
}

// Whether every field holds its right value or the one measured for it, and no stray write reached
// a bit outside the fields.
pub spec fn is_safe_to_load(
  past: Past,
  layouts: Layouts,
  edits: [Edit],
  measurements: [Measurement],
  repaired: [u8],
) -> Bool {
  fields = layouts.real.fields
  (every index, field in fields {
    holds(repaired, field, right_value(past, layouts, edits, field))
      or was_measured(measurements, index, field.span.read(repaired))
  })
    and every place in 0..8 * Int(layouts.real.size) {
      if is_reached_at(layouts, edits, place) {
        any field in fields { field.span.covers(place) }
      }
    }
}
