import ./layout
import ./triage { Remedy }
import ./value { Known }

test "each verdict goes in the files that it belongs in" {
  real = layout.parse("size 2000\na 0 u8\nb 1 i8\nc 2 bytes 1\nd 3 u8\ne 4 i8")
  ones = List.filled(8, true)
  range = Range { low: -8, high: 7 }
  var report = Report(real)
  report.add("one", List.filled_by(2000, offset => u8.wrap(offset + 1)), Findings {
    verdicts: [
      :untouched,
      :damaged(:recovered(ones)),
      :damaged(:lost(Loss { reason: :overwritten, original: none, edited: none })),
      :missed(:recovered(ones)),
      :missed(:lost(Loss {
        reason: :edit_lost,
        original: Range { low: 5, high: 5 },
        edited: range,
      })),
    ],
    undeclared: [Run { first: 5, last: 5 }, Run { first: 1000, last: 1999 }],
    unmatched: [
      Unmatched { name: "x", value: Known { format: real.fields[2].format, bits: ones } },
      Unmatched { name: "y", value: none },
    ],
    unchanged: [
      Unchanged { name: "b", value: Known { format: real.fields[1].format, bits: ones } },
    ],
  })

  expect not report.has_skipped()
  report.skip("two", "too short, by far", [])
  expect report.has_skipped()

  expect report.take_files() == [
    ("fields.csv", "record,a,b,c,d,e\none,untouched,recoverable,lost,untouched,untouched\n"),
    ("recovered.csv", "record,field,found,recovered,written\none,b,2,-1,yes\none,d,4,255,no\n"),
    (
      "remeasure.csv",
      """
        record,field,reason,original_low,original_high,edited_low,edited_high
        one,c,overwritten,,,,
        one,e,the edited value didn't survive,5,5,-8,7

        """,
    ),
    ("undeclared.csv", "record,first_byte,last_byte\none,5,5\none,1000,1999\n"),
    ("unmatched.csv", "record,setting,value\none,x,0xff\none,y,\n"),
    ("unchanged.csv", "record,setting,value\none,b,-1\n"),
    ("skipped.csv", "record,reason\ntwo,\"too short, by far\"\n"),
    ("measured.csv", "record,field,value,outcome\n"),
    ("ready.csv", "record\n"),
  ]

  expect report.summary().lines() == [
    "1 record: 3 fields untouched, 1 recoverable, 1 lost",
    "2 values to measure again, in remeasure.csv",
    "1 missed edit recovered but not written, in recovered.csv (see --apply-missed)",
    "1,001 undeclared bytes hit, in undeclared.csv",
    "2 edited settings with no real field, in unmatched.csv",
    "1 edited setting ended as first shown, in unchanged.csv",
    "1 record skipped, in skipped.csv",
    "0 records ready to load, in ready.csv",
  ]
}

test "a lost value, a missed edit, an undeclared byte or an unchanged setting holds a record back" {
  real = layout.parse("size 2\na 0 u8\nb 1 bytes 1")
  recovered = Remedy.recovered(List.filled(8, true))
  lost = Remedy.lost(Loss { reason: :overwritten, original: none, edited: none })
  fine = Findings {
    verdicts: [:untouched, :untouched],
    undeclared: [],
    unmatched: [],
    unchanged: [],
  }

  shown = Known { format: real.fields[0].format, bits: List.filled(8, true) }
  var report = Report(real)
  for (name, findings) in [
    ("untouched", fine),
    ("lost", Findings { ..fine, verdicts: [:untouched, :damaged(lost)] }),
    ("recovered", Findings { ..fine, verdicts: [:untouched, :damaged(recovered)] }),
    ("measured", Findings { ..fine, verdicts: [:measured(List.filled(8, true)), :untouched] }),
    ("missed", Findings { ..fine, verdicts: [:missed(recovered), :untouched] }),
    ("missed and lost", Findings { ..fine, verdicts: [:untouched, :missed(lost)] }),
    ("undeclared", Findings { ..fine, undeclared: [Run { first: 0, last: 0 }] }),
    ("unchanged", Findings { ..fine, unchanged: [Unchanged { name: "a", value: shown }] }),
    ("unmatched", Findings { ..fine, unmatched: [Unmatched { name: "x", value: none }] }),
  ] {
    report.add(name, [0, 0], findings)
  }

  expect report.take_files()
    .has(("ready.csv", "record\nuntouched\nrecovered\nmeasured\nunmatched\n"))
  expect report.summary().ends_with("\n4 records ready to load, in ready.csv\n")
}

test "large counts of measured values have commas" {
  real = layout.parse("size 1\na 0 u8")
  bits = List.filled(8, true)
  var report = Report(real, has_sheets: true)
  for number in 0..1000 {
    report.add("{number}", [0], Findings {
      verdicts: [:measured(bits)],
      undeclared: [],
      unmatched: [],
      unchanged: [],
    })

    report.add_measured("{number}", [Measurement { index: 0, values: [bits] }], [:out_of_range])
  }

  expect not report.has_unwritten_values()
  report.skip("last", "too short", [Measurement { index: 0, values: List.filled(2000, bits) }])
  expect report.has_unwritten_values()

  expect report.summary().lines() == [
    "1,000 records: 0 fields untouched, 0 recoverable, 0 lost, 1,000 measured",
    "0 values to measure again, in remeasure.csv",
    "1 record skipped, in skipped.csv",
    "1,000 measured values written out of range, in measured.csv",
    "2,000 measured values not written, in measured.csv",
    "1,000 records ready to load, in ready.csv",
  ]
}

test "a large count of safe values has commas" {
  real = layout.parse("size 1\na 0 bytes 1 safe 0x00")
  lost = Remedy.lost(Loss { reason: :overwritten, original: none, edited: none })
  findings = Findings { verdicts: [:damaged(lost)], undeclared: [], unmatched: [], unchanged: [] }
  var report = Report(real)
  for number in 0..1000 { report.add("{number}", [0], findings) }

  expect report.summary().lines()[2] == "1,000 safe values written, to stand in until measured"
}
