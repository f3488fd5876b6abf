// The CSV files and the summary that the service manager reads.
import csv
import ./layout { Field, Layout }
import ./measured { Outcome }
import ./measurements { Measurement }
import ./record_name
import ./triage { Findings, Loss, Run, Unchanged, Unmatched, Verdict, stand_in }
import ./value { Range }

pub type Report {
  real: read Layout,
  has_sheets: Bool,  // whether --measured was given, even with no values
  fields: csv.Writer,
  recovered: csv.Writer,
  remeasure: csv.Writer,
  undeclared: csv.Writer,
  unmatched: csv.Writer,
  unchanged: csv.Writer,
  skipped: csv.Writer,
  measured: csv.Writer,
  ready: csv.Writer,
  counts: Counts = Counts {},
}

data Counts {
  records: Int = 0,
  untouched: Int = 0,
  recoverable: Int = 0,
  lost: Int = 0,
  measured: Int = 0,
  missed: Int = 0,
  remeasure: Int = 0,
  safe: Int = 0,
  undeclared_bytes: Int = 0,
  unmatched: Int = 0,
  unchanged: Int = 0,
  skipped: Int = 0,
  out_of_range: Int = 0,
  unwritten: Int = 0,
  ready: Int = 0,
}

pub fn Report.new(real: read Layout, has_sheets: Bool = false) -> Report {
  Report {
    real,
    has_sheets,
    fields: sheet(["record"] + real.fields.map(field => field.name)),
    recovered: sheet(["record", "field", "found", "recovered", "written"]),
    remeasure: sheet([
      "record", "field", "reason", "original_low", "original_high", "edited_low", "edited_high",
    ]),
    undeclared: sheet(["record", "first_byte", "last_byte"]),
    unmatched: sheet(["record", "setting", "value"]),
    unchanged: sheet(["record", "setting", "value"]),
    skipped: sheet(["record", "reason"]),
    measured: sheet(["record", "field", "value", "outcome"]),
    ready: sheet(["record"]),
  }
}

pub fn Report.add(edit self, record: Str, damaged: [u8], findings: Findings) {
  require findings.verdicts.size == @real.fields.size

  @counts.records += 1
  @fields.write_cell(record)
  for index, verdict in findings.verdicts {
    @add_status(verdict)
    field = @real.fields[index]
    if stand_in(field, verdict) is not none { @counts.safe += 1 }
    match verdict {
      :untouched | :measured(_) => {}
      :damaged(:recovered(bits)) => @add_recovered(record, field, damaged, bits, "yes")
      :missed(:recovered(bits)) => {
        @counts.missed += 1
        @add_recovered(record, field, damaged, bits, "no")
      }
      :damaged(:measure(loss)) | :missed(:measure(loss)) => @add_loss(record, field, loss)
    }
  }

  @fields.end_row()
  for run in findings.undeclared { @add_undeclared(record, run) }
  for setting in findings.unmatched { @add_unmatched(record, setting) }
  for setting in findings.unchanged { @add_unchanged(record, setting) }
  if findings.is_ready() {
    @counts.ready += 1
    @ready.write_row([record])
  }
}

pub fn Report.add_measured(
  edit self,
  record: Str,
  measurements: [Measurement],
  outcomes: [Outcome],
) {
  require outcomes.size == measurements.size

  for position, measurement in measurements {
    field = @real.fields[measurement.index]
    outcome = outcomes[position]
    for bits in measurement.values {
      if outcome is :out_of_range { @counts.out_of_range += 1 }
      if not outcome.is_written { @counts.unwritten += 1 }
      @measured.write_row([record, field.name, field.format.show(bits), outcome.message])
    }
  }
}

// Notes a record for which no repaired copy is written.
pub fn Report.skip(edit self, record: Str, reason: Str, measurements: [Measurement]) {
  @counts.skipped += 1
  name = record_name.spelled_out(record)
  @skipped.write_row([name, reason])
  @add_measured(name, measurements, measurements.map(_ => Outcome.record_skipped))
}

pub fn Report.has_skipped(self) -> Bool { @counts.skipped > 0 }

pub fn Report.has_unwritten_values(self) -> Bool { @counts.unwritten > 0 }

// Returns each file's name and text, and leaves only the summary in the report.
pub fn Report.take_files(edit self) -> List<(Text, Text)> {
  [
    ("fields.csv", @fields.take_text()),
    ("recovered.csv", @recovered.take_text()),
    ("remeasure.csv", @remeasure.take_text()),
    ("undeclared.csv", @undeclared.take_text()),
    ("unmatched.csv", @unmatched.take_text()),
    ("unchanged.csv", @unchanged.take_text()),
    ("skipped.csv", @skipped.take_text()),
    ("measured.csv", @measured.take_text()),
    ("ready.csv", @ready.take_text()),
  ]
}

pub fn Report.summary(self) -> Text {
  counts = @counts
  measured = if @has_sheets { ", {counts.measured.with_commas()} measured" } else { "" }
  var text = "{counts.records.with_noun("record", "records")}: "
    + "{counts.untouched.with_noun("field", "fields")} untouched, "
    + "{counts.recoverable.with_commas()} recoverable, {counts.lost.with_commas()} lost{measured}\n"
    + "{counts.remeasure.with_noun("value", "values")} to measure again, in remeasure.csv\n"
  if counts.safe > 0 {
    text.add("{counts.safe.with_noun("safe value", "safe values")} written, ")
    text.add("to stand in until measured\n")
  }

  if counts.missed > 0 {
    text.add("{counts.missed.with_noun("missed edit", "missed edits")} recovered but not written, ")
    text.add("in recovered.csv (see --apply-missed)\n")
  }

  if counts.undeclared_bytes > 0 {
    text.add("{counts.undeclared_bytes.with_noun("undeclared byte", "undeclared bytes")} hit, ")
    text.add("in undeclared.csv\n")
  }

  if counts.unmatched > 0 {
    text.add("{counts.unmatched.with_noun("edited setting", "edited settings")} ")
    text.add("with no real field, in unmatched.csv\n")
  }

  if counts.unchanged > 0 {
    text.add("{counts.unchanged.with_noun("edited setting", "edited settings")} ")
    text.add("ended as first shown, in unchanged.csv\n")
  }

  if counts.skipped > 0 {
    text.add("{counts.skipped.with_noun("record", "records")} skipped, in skipped.csv\n")
  }

  if counts.out_of_range > 0 {
    text.add("{counts.out_of_range.with_noun("measured value", "measured values")} ")
    text.add("written out of range, in measured.csv\n")
  }

  if counts.unwritten > 0 {
    text.add("{counts.unwritten.with_noun("measured value", "measured values")} ")
    text.add("not written, in measured.csv\n")
  }

  text.add("{counts.ready.with_noun("record", "records")} ready to load, in ready.csv\n")
  text
}

fn Report.add_status(edit self, verdict: Verdict) {
  match verdict {
    :untouched | :missed(_) => {
      @counts.untouched += 1
      @fields.write_cell("untouched")
    }
    :damaged(:recovered(_)) => {
      @counts.recoverable += 1
      @fields.write_cell("recoverable")
    }
    :damaged(:measure(_)) => {
      @counts.lost += 1
      @fields.write_cell("lost")
    }
    :measured(_) => {
      @counts.measured += 1
      @fields.write_cell("measured")
    }
  }
}

fn Report.add_recovered(
  edit self,
  record: Str,
  field: Field,
  damaged: [u8],
  bits: [Bool],
  written: Str,
) {
  found = field.format.show(field.span.read(damaged))
  @recovered.write_row([record, field.name, found, field.format.show(bits), written])
}

fn Report.add_loss(edit self, record: Str, field: Field, loss: Loss) {
  @counts.remeasure += 1
  (original_low, original_high) = ends_of(loss.original)
  (edited_low, edited_high) = ends_of(loss.edited)
  @remeasure.write_row([
    record,
    field.name,
    loss.reason.message,
    original_low,
    original_high,
    edited_low,
    edited_high,
  ])
}

fn Report.add_undeclared(edit self, record: Str, run: Run) {
  @counts.undeclared_bytes += run.last - run.first + 1
  @undeclared.write_row([record, "{run.first}", "{run.last}"])
}

fn Report.add_unmatched(edit self, record: Str, setting: Unmatched) {
  @counts.unmatched += 1
  shown = if setting.value is some(known) { known.format.show(known.bits) } else { "" }
  @unmatched.write_row([record, setting.name, shown])
}

fn Report.add_unchanged(edit self, record: Str, setting: Unchanged) {
  @counts.unchanged += 1
  @unchanged.write_row([record, setting.name, setting.value.format.show(setting.value.bits)])
}

fn ends_of(range: Range?) -> (Text, Text) {
  if range is some(known) { ("{known.low}", "{known.high}") } else { ("", "") }
}

fn sheet(header: [Text]) -> csv.Writer {
  var writer = csv.Writer.for_programs(',', line_ending: :lf)
  writer.write_row(header)
  writer
}
