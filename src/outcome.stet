// Decides what becomes of each measured value. This follows the verdicts and isn't a clue for the
// replay, since a scanner may have drifted from what its record once held.
import ./layout { Layout }
import ./promises { is_deserved, is_handled }
import ./sheets { Measurement, are_in_layout_order }
import ./triage { Verdict }
import ./value { Format }

pub table Outcome    | message: Str           | is_written: Bool {
  record_skipped     | "record skipped"       | false
  not_asked_for      | "not asked for"        | false
  conflict           | "conflict"             | false
  needs_apply_missed | "needs --apply-missed" | false
  out_of_range       | "written out of range" | true
  written            | "written"              | true
}

// Calls a field measured if its value is to be written, so that `triage.repair` writes it. Returns
// each measurement's outcome. Any `triage.apply_missed` has to come first.
pub fn apply_measurements(
  real: Layout,
  measurements: [Measurement],
  edit verdicts: [Verdict],
) -> List<Outcome> {
  require verdicts.size == real.fields.size
  proved require are_in_layout_order(measurements, real)
  claim result.size == measurements.size
  claim every position, measurement in measurements {
    is_handled(measurement, result[position], real, old verdicts, verdicts)
  }

  claim every index, before in old verdicts {
    verdicts[index] == before or any measurement in measurements { measurement.index == index }
  }

  var outcomes = List<Outcome>()
  for done, measurement in measurements {
    invariant every index, before in old verdicts {
      verdicts[index] == before or any position in 0..done { measurements[position].index == index }
    }

    index = measurement.index
    outcome = outcome_of(measurement.values, real.fields[index].format, verdicts[index])
    if outcome.is_written { verdicts[index] = :measured(measurement.values[0]) }
    outcomes.push(outcome)
  }

  outcomes
}

fn outcome_of(values: [List<Bool>], format: Format, verdict: Verdict) -> Outcome {
  claim is_deserved(result, values, format, verdict)

  :damaged(:lost(loss)) | :missed(:lost(loss)) = verdict else return :not_asked_for
  [bits] = values else return :conflict
  if verdict is :missed(_) { return :needs_apply_missed }
  if format.is_within(bits, loss.edited else loss.original) { :written } else { :out_of_range }
}
