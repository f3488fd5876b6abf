// Decides what becomes of each measured value. This follows the verdicts and isn't a clue for the
// replay, since a scanner may have drifted from what its record once held.
import ./layout { Layout }
import ./measurements { Measurement }
import ./triage { Verdict }
import ./value { Format }

pub table Outcome    | message: Str           | is_written: Bool {
  record_skipped     | "record skipped"       | false
  not_asked_for      | "not asked for"        | false
  conflict           | "conflict"             | false
  needs_apply_missed | "needs --apply-missed" | false
  out_of_range       | "written out of range" | true
  written            | "written"              | true
}

// Calls a field measured if its value is to be written, so that `triage.repair` writes it. Returns
// each measurement's outcome. Any `triage.apply_missed` has to come first.
pub fn apply(real: Layout, measurements: [Measurement], edit verdicts: [Verdict]) -> List<Outcome> {
  require verdicts.size == real.fields.size

  var outcomes = List<Outcome>()
  for measurement in measurements {
    index = measurement.index
    outcome = outcome_of(measurement.values, real.fields[index].format, verdicts[index])
    if outcome.is_written { verdicts[index] = :measured(measurement.values[0]) }
    outcomes.push(outcome)
  }

  outcomes
}

fn outcome_of(values: [List<Bool>], format: Format, verdict: Verdict) -> Outcome {
  :damaged(:measure(loss)) | :missed(:measure(loss)) = verdict else return :not_asked_for
  [bits] = values else return :conflict
  if verdict is :missed(_) { return :needs_apply_missed }
  if format.is_within(bits, loss.edited else loss.original) { :written } else { :out_of_range }
}
