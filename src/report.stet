// The CSV files and the summary that the service manager reads.
import csv
import ./layout { Field, Layout }
import ./triage { Findings, Loss, Run, Unmatched, Verdict }
import ./value { Range }

pub type Report {
  real: read Layout,
  fields: csv.Writer,
  recovered: csv.Writer,
  remeasure: csv.Writer,
  undeclared: csv.Writer,
  unmatched: csv.Writer,
  skipped: csv.Writer,
  ready: csv.Writer,
  counts: Counts = Counts {},
}

data Counts {
  records: Int = 0,
  untouched: Int = 0,
  recoverable: Int = 0,
  lost: Int = 0,
  measured: Int = 0,
  missed: Int = 0,
  remeasure: Int = 0,
  undeclared_bytes: Int = 0,
  unmatched: Int = 0,
  skipped: Int = 0,
  ready: Int = 0,
}

pub fn Report.new(real: read Layout) -> Report {
  Report {
    real,
    fields: sheet(["record"] + real.fields.map(field => field.name)),
    recovered: sheet(["record", "field", "found", "recovered", "written"]),
    remeasure: sheet([
      "record", "field", "reason", "original_low", "original_high", "edited_low", "edited_high",
    ]),
    undeclared: sheet(["record", "first_byte", "last_byte"]),
    unmatched: sheet(["record", "setting", "value"]),
    skipped: sheet(["record", "reason"]),
    ready: sheet(["record"]),
  }
}

pub fn Report.add(edit self, record: Str, damaged: [u8], findings: Findings) {
  require findings.verdicts.size == @real.fields.size

  @counts.records += 1
  @fields.write_cell(record)
  for index, verdict in findings.verdicts {
    @add_status(verdict)
    field = @real.fields[index]
    match verdict {
      :untouched | :measured(_) => {}
      :damaged(:recovered(bits)) => @add_recovered(record, field, damaged, bits, "yes")
      :missed(:recovered(bits)) => {
        @counts.missed += 1
        @add_recovered(record, field, damaged, bits, "no")
      }
      :damaged(:measure(loss)) | :missed(:measure(loss)) => @add_loss(record, field, loss)
    }
  }

  @fields.end_row()
  for run in findings.undeclared { @add_undeclared(record, run) }
  for setting in findings.unmatched { @add_unmatched(record, setting) }
  if findings.is_ready() {
    @counts.ready += 1
    @ready.write_row([record])
  }
}

// Notes a record for which no repaired copy is written.
pub fn Report.skip(edit self, record: Str, reason: Str) {
  @counts.skipped += 1
  @skipped.write_row([record, reason])
}

pub fn Report.has_skipped(self) -> Bool { @counts.skipped > 0 }

// Returns each file's name and text, and leaves only the summary in the report.
pub fn Report.take_files(edit self) -> List<(Text, Text)> {
  [
    ("fields.csv", @fields.take_text()),
    ("recovered.csv", @recovered.take_text()),
    ("remeasure.csv", @remeasure.take_text()),
    ("undeclared.csv", @undeclared.take_text()),
    ("unmatched.csv", @unmatched.take_text()),
    ("skipped.csv", @skipped.take_text()),
    ("ready.csv", @ready.take_text()),
  ]
}

pub fn Report.summary(self) -> Text {
  counts = @counts
  var text = "{counts.records.with_noun("record", "records")}: "
    + "{counts.untouched.with_noun("field", "fields")} untouched, "
    + "{counts.recoverable.with_commas()} recoverable, {counts.lost.with_commas()} lost\n"
    + "{counts.remeasure.with_noun("value", "values")} to measure again, in remeasure.csv\n"
  if counts.missed > 0 {
    text.add("{counts.missed.with_noun("missed edit", "missed edits")} recovered but not written, ")
    text.add("in recovered.csv (see --apply-missed)\n")
  }

  if counts.undeclared_bytes > 0 {
    text.add("{counts.undeclared_bytes.with_noun("undeclared byte", "undeclared bytes")} hit, ")
    text.add("in undeclared.csv\n")
  }

  if counts.unmatched > 0 {
    text.add("{counts.unmatched.with_noun("edited setting", "edited settings")} ")
    text.add("with no real field, in unmatched.csv\n")
  }

  if counts.skipped > 0 {
    text.add("{counts.skipped.with_noun("record", "records")} skipped, in skipped.csv\n")
  }

  text.add("{counts.ready.with_noun("record", "records")} ready to load, in ready.csv\n")
  text
}

fn Report.add_status(edit self, verdict: Verdict) {
  match verdict {
    :untouched | :missed(_) => {
      @counts.untouched += 1
      @fields.write_cell("untouched")
    }
    :damaged(:recovered(_)) => {
      @counts.recoverable += 1
      @fields.write_cell("recoverable")
    }
    :damaged(:measure(_)) => {
      @counts.lost += 1
      @fields.write_cell("lost")
    }
    :measured(_) => {
      @counts.measured += 1
      @fields.write_cell("measured")
    }
  }
}

fn Report.add_recovered(
  edit self,
  record: Str,
  field: Field,
  damaged: [u8],
  bits: [Bool],
  written: Str,
) {
  found = field.format.show(field.span.read(damaged))
  @recovered.write_row([record, field.name, found, field.format.show(bits), written])
}

fn Report.add_loss(edit self, record: Str, field: Field, loss: Loss) {
  @counts.remeasure += 1
  (original_low, original_high) = ends_of(loss.original)
  (edited_low, edited_high) = ends_of(loss.edited)
  @remeasure.write_row([
    record,
    field.name,
    loss.reason.message,
    original_low,
    original_high,
    edited_low,
    edited_high,
  ])
}

fn Report.add_undeclared(edit self, record: Str, run: Run) {
  @counts.undeclared_bytes += run.last - run.first + 1
  @undeclared.write_row([record, "{run.first}", "{run.last}"])
}

fn Report.add_unmatched(edit self, record: Str, setting: Unmatched) {
  @counts.unmatched += 1
  shown = if setting.value is some(known) { known.format.show(known.bits) } else { "" }
  @unmatched.write_row([record, setting.name, shown])
}

fn ends_of(range: Range?) -> (Text, Text) {
  if range is some(known) { ("{known.low}", "{known.high}") } else { ("", "") }
}

fn sheet(header: [Text]) -> csv.Writer {
  var writer = csv.Writer.for_programs(',', line_ending: :lf)
  writer.write_row(header)
  writer
}
