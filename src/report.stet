// The CSV files and the summary that the service manager reads.
import csv
import ./layout { Field, Layout }
import ./outcome { Outcome }
import ./record_name
import ./sheets { Measurement }
import ./triage { Findings, Loss, Run, Unchanged, Unmatched, Verdict, stand_in }
import ./value { Range }

// Each file is named after its case. fields.csv also has a column for each real field.
table CsvFile | header: Str {
  fields      | "record"
  recovered   | "record,field,found,recovered,written"
  remeasure   | "record,field,reason,original_low,original_high,edited_low,edited_high"
  undeclared  | "record,first_byte,last_byte"
  unmatched   | "record,setting,value"
  unchanged   | "record,setting,value"
  skipped     | "record,reason"
  measured    | "record,field,value,outcome"
  ready       | "record"
}

fn CsvFile.file_name(self) -> Text { "{@name}.csv" }

// Returns a writer that already has the header.
fn CsvFile.start(self, real: Layout) -> csv.Writer {
  var writer = csv.Writer.for_programs(',', line_ending: :lf)
  for column in @header.split(',') { writer.write_cell(column) }
  if self is :fields {
    for field in real.fields { writer.write_cell(field.name) }
  }

  writer.end_row()
  writer
}

pub type Report {
  real: read Layout,
  has_sheets: Bool,           // whether --measured was given, even with no values
  writers: List<csv.Writer>,  // one for each CsvFile, in order
  counts: Counts = Counts {},
}

data Counts {
  records: Int = 0,
  untouched: Int = 0,
  recoverable: Int = 0,
  lost: Int = 0,
  measured: Int = 0,
  missed: Int = 0,
  remeasure: Int = 0,
  safe: Int = 0,
  undeclared_bytes: Int = 0,
  unmatched: Int = 0,
  unchanged: Int = 0,
  skipped: Int = 0,
  out_of_range: Int = 0,
  unwritten: Int = 0,
  ready: Int = 0,
}

pub fn Report.new(real: read Layout, has_sheets: Bool = false) -> Report {
  Report { real, has_sheets, writers: CsvFile.all.map(file => file.start(real)) }
}

pub fn Report.add(edit self, record: Str, damaged: [u8], findings: Findings) {
  require findings.verdicts.size == @real.fields.size

  @counts.records += 1
  @writer(:fields).write_cell(record)
  for index, verdict in findings.verdicts {
    @add_status(verdict)
    field = @real.fields[index]
    if stand_in(field, verdict) is not none { @counts.safe += 1 }
    match verdict {
      :untouched | :measured(_) => {}
      :damaged(:recovered(bits)) => @add_recovered(record, field, damaged, bits, "yes")
      :missed(:recovered(bits)) => {
        @counts.missed += 1
        @add_recovered(record, field, damaged, bits, "no")
      }
      :damaged(:lost(loss)) | :missed(:lost(loss)) => @add_loss(record, field, loss)
    }
  }

  @writer(:fields).end_row()
  for run in findings.undeclared { @add_undeclared(record, run) }
  for setting in findings.unmatched { @add_unmatched(record, setting) }
  for setting in findings.unchanged { @add_unchanged(record, setting) }
  if findings.is_ready() {
    @counts.ready += 1
    @writer(:ready).write_row([record])
  }
}

pub fn Report.add_measured(
  edit self,
  record: Str,
  measurements: [Measurement],
  outcomes: [Outcome],
) {
  require outcomes.size == measurements.size

  for position, measurement in measurements {
    field = @real.fields[measurement.index]
    outcome = outcomes[position]
    for bits in measurement.values {
      if outcome is :out_of_range { @counts.out_of_range += 1 }
      if not outcome.is_written { @counts.unwritten += 1 }
      @writer(:measured).write_row([record, field.name, field.format.show(bits), outcome.message])
    }
  }
}

// Notes a record for which no repaired copy is written.
pub fn Report.skip(edit self, record: Str, reason: Str, measurements: [Measurement]) {
  @counts.skipped += 1
  name = record_name.spelled_out(record)
  @writer(:skipped).write_row([name, reason])
  @add_measured(name, measurements, measurements.map(_ => Outcome.record_skipped))
}

pub fn Report.has_skipped(self) -> Bool { @counts.skipped > 0 }

pub fn Report.has_unwritten_values(self) -> Bool { @counts.unwritten > 0 }

// Returns each file's name and text, and leaves only the summary in the report.
pub fn Report.take_files(edit self) -> List<(Text, Text)> {
  CsvFile.all.map(file => (file.file_name(), @writer(file).take_text()))
}

pub fn Report.summary(self) -> Text {
  counts = @counts
  measured = if @has_sheets { ", {counts.measured.with_commas()} measured" } else { "" }
  "{counts.records.with_noun("record", "records")}: "
    + "{counts.untouched.with_noun("field", "fields")} untouched, "
    + "{counts.recoverable.with_commas()} recoverable, {counts.lost.with_commas()} lost{measured}\n"
    + line(counts.remeasure, "value", "to measure again, {in_file(:remeasure)}")
    + line_if_any(counts.safe, "safe value", "written, to stand in until measured")
    + line_if_any(
      counts.missed,
      "missed edit",
      "recovered but not written, {in_file(:recovered)} (see --apply-missed)",
    )
    + line_if_any(counts.undeclared_bytes, "undeclared byte", "hit, {in_file(:undeclared)}")
    + line_if_any(counts.unmatched, "edited setting", "with no real field, {in_file(:unmatched)}")
    + line_if_any(counts.unchanged, "edited setting", "ended as first shown, {in_file(:unchanged)}")
    + line_if_any(counts.skipped, "record", "skipped, {in_file(:skipped)}")
    + line_if_any(
      counts.out_of_range,
      "measured value",
      "written out of range, {in_file(:measured)}",
    )
    + line_if_any(counts.unwritten, "measured value", "not written, {in_file(:measured)}")
    + line(counts.ready, "record", "ready to load, {in_file(:ready)}")
}

fn line(count: Int, noun: Str, rest: Str) -> Text { "{count.with_noun(noun)} {rest}\n" }

fn line_if_any(count: Int, noun: Str, rest: Str) -> Text {
  if count > 0 { line(count, noun, rest) } else { "" }
}

fn in_file(file: CsvFile) -> Text { "in {file.file_name()}" }

fn Report.writer(self, file: CsvFile) -> edit csv.Writer { @writers[Int(file)] }

fn Report.add_status(edit self, verdict: Verdict) {
  match verdict {
    :untouched | :missed(_) => {
      @counts.untouched += 1
      @writer(:fields).write_cell("untouched")
    }
    :damaged(:recovered(_)) => {
      @counts.recoverable += 1
      @writer(:fields).write_cell("recoverable")
    }
    :damaged(:lost(_)) => {
      @counts.lost += 1
      @writer(:fields).write_cell("lost")
    }
    :measured(_) => {
      @counts.measured += 1
      @writer(:fields).write_cell("measured")
    }
  }
}

fn Report.add_recovered(
  edit self,
  record: Str,
  field: Field,
  damaged: [u8],
  bits: [Bool],
  written: Str,
) {
  found = field.format.show(field.span.read(damaged))
  @writer(:recovered).write_row([record, field.name, found, field.format.show(bits), written])
}

fn Report.add_loss(edit self, record: Str, field: Field, loss: Loss) {
  @counts.remeasure += 1
  (original_low, original_high) = range_cells(loss.original)
  (edited_low, edited_high) = range_cells(loss.edited)
  @writer(:remeasure).write_row([
    record,
    field.name,
    loss.reason.message,
    original_low,
    original_high,
    edited_low,
    edited_high,
  ])
}

fn Report.add_undeclared(edit self, record: Str, run: Run) {
  @counts.undeclared_bytes += run.last - run.first + 1
  @writer(:undeclared).write_row([record, "{run.first}", "{run.last}"])
}

fn Report.add_unmatched(edit self, record: Str, setting: Unmatched) {
  @counts.unmatched += 1
  shown = if setting.value is some(known) { known.show() } else { "" }
  @writer(:unmatched).write_row([record, setting.name, shown])
}

fn Report.add_unchanged(edit self, record: Str, setting: Unchanged) {
  @counts.unchanged += 1
  @writer(:unchanged).write_row([record, setting.name, setting.value.show()])
}

// Returns the cells for a range's low and high ends, which are blank if there's no range.
fn range_cells(range: Range?) -> (Text, Text) {
  if range is some(known) { ("{known.low}", "{known.high}") } else { ("", "") }
}
