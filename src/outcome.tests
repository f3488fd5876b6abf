import ./triage { Case }

// Gives the first field these values, and returns their outcome and the repaired record.
fn Case.given(self, values: [Str], applies_missed: Bool = false) -> (Outcome, List<u8>) {
  real = @layouts().real
  var verdicts = @verdicts()
  if applies_missed { triage.apply_missed(edit verdicts) }

  parsed = values.map(text => real.fields[0].format.parse(text) else panic("{text} doesn't fit"))
  outcomes = apply_measurements(real, [Measurement { index: 0, values: parsed }], edit verdicts)
  (outcomes[0], triage.repair(real, @damaged, verdicts))
}

test "a value isn't asked for if its field is untouched or can be recovered" {
  values: List<Str> = each(["5"], ["5", "6"])
  swap = Case { real: "a 0 u8; b 1 u8", wrong: "b 0 u8; a 1 u8", log: "a,,, b,,,", damaged: [2, 1] }
  expect swap.given(values) == (:not_asked_for, [1, 2])
  expect Case { ..swap, log: "" }.given(values) == (:not_asked_for, [2, 1])

  missed = Case { ..swap, log: "a,,," }
  expect missed.given(values) == (:not_asked_for, [2, 1])
  expect missed.given(values, applies_missed: true) == (:not_asked_for, [1, 1])
}

test "a field that an edit missed needs one value, and then --apply-missed" {
  missed = Case { real: "a 0 u8", wrong: "a 1 u8", log: "a,,,", damaged: [7] }
  expect missed.given(["5", "6"], each(false, true)) == (:conflict, [7])
  expect missed.given(["5"]) == (:needs_apply_missed, [7])
  expect missed.given(["5"], applies_missed: true) == (:written, [5])
}

test "a value is written whether or not it's in the range, whose ends are inside" {
  hit = Case { real: "a 0 i16be", wrong: "x 1 u8", log: "x,,,", damaged: [0xff, 5] }
  expect hit.given(["-257"]) == (:out_of_range, [0xfe, 0xff])
  expect hit.given(["-256"]) == (:written, [0xff, 0])
  expect hit.given(["-1"]) == (:written, [0xff, 0xff])
  expect hit.given(["0"]) == (:out_of_range, [0, 0])
}

test "the edited range is the one that counts, if there is one" {
  cut = Case { real: "a 0 u16be", wrong: "a 1 u16be", log: "a,,,", damaged: [1, 2] }
  expect cut.given(["512"]) == (:written, [2, 0])
  expect cut.given(["511"]) == (:out_of_range, [1, 255])

  edited_as_bytes = Case { ..cut, wrong: "a 1 bytes 2" }
  expect edited_as_bytes.given(["512"]) == (:out_of_range, [2, 0])
  expect edited_as_bytes.given(["511"]) == (:written, [1, 255])
}

test "bytes are never out of range, even if they were edited as a number" {
  (wrong, log) = each(("x 1 u8", "x,,,"), ("a 1 u8", "a,,,"))
  expect Case { real: "a 0 bytes 2", wrong, log, damaged: [1, 2] }.given(["0xf0f1"])
    == (:written, [0xf0, 0xf1])
}
