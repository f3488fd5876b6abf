import cli
import error
import file_trees { TreeWriter }
import io
import system
import ./inputs { Inputs, Skipped, Unusable }
import ./outcome { apply_measurements }
import ./past { Past }
import ./promises {
  can_be_repaired, explains_ranges, fills_only_losses, gives_outcomes, holds_back_unchanged,
  is_right_or_listed, is_right_or_unknowable, is_safe_to_load, lists_hit_bytes, lists_unchanged,
  lists_unmatched, marks_reached_fields, mentions_all_damage, never_passes_for_calibration,
  spares_the_rest,
}
import ./record_name { can_be_saved }
import ./replay { Contradiction }
import ./report { Report }
import ./triage

// Works out which settings survived after records were edited with the wrong layout, and repairs
// what it can.
data Options {
  real: cli.File,            // the layout that the records really have
  wrong: cli.File,           // the layout that the utility assumed
  log: cli.File,             // the utility's edits, as CSV
  records: cli.File,         // the folder of damaged records, with a file for each
  out: cli.File,             // a new folder for the repaired records and the reports
  apply_missed: Bool,        // also write an edit's value into a field that no stray write reached
  measured: List<cli.File>,  // values that were measured again, as CSV
}

Options is cli.Cli {
  real as "--real LAYOUT",
  wrong as "--wrong LAYOUT",
  log as "--log FILE",
  records as "RECORDS",
  out as "--out FOLDER",
  measured as "--measured FILE"
}

const some_left_out: u8 = 1
const bad_input: u8 = 2
const not_saved: u8 = 3

// The folder is built from the program's own output, so it needs none of an archive's limits.
const output_options = system.TreeOptions {
  max_total_bytes: Size.largest(),
  max_entries: Size.largest(),
  allow_control_chars: true,
  mode: 0o666,
}

// The claims in this file are those that users rely on, and the other modules' serve to prove them.
// Each gives the number of its rule in NOTES.md, and its terms are in promises.stet. Rule 12 has no
// claim. These first ones are about the whole run, and those on repair_record about one record.

// Rule 2: missed edits are applied only if the command line asks for that.
claim before repair_record(_, _, apply_missed, _) {
  any cli.read<Options>(_, _, _, _, _) returned options { apply_missed == options.apply_missed }
}

// Rule 6: save_record is only given what the repair of that record returned.
claim before save_record(_, name, repaired) { last repair_record(_, name, _, _) returned repaired }

// Rule 6: a record is only listed as skipped when its repair was refused.
claim before Report.skip(_, name, _, _) { repair_record(_, name, _, _) failed Skipped }

// Rule 10: the name that a record is listed under has just the bytes of its file's name.
claim before Report.add(_, name, _, _) { system.raw_name_bytes(name) == name.bytes }

// Rule 11: the results are saved as one new folder, once that's known not to be among the damaged
// records.
claim before file_trees.save_tree_with(out, options, _) {
  not options.replace_target and any inputs.load(_, _, _, records, _) returned _ {
    io.is_within(out, records.path()) returned false
  }
}

// Rule 11: no file is written in any other way.
claim never uses files except [
  files.read,
  file_trees.save_tree_with,
  TreeWriter.add_folder,
  TreeWriter.add_file,
]

fn repair_record(given: Inputs, name: Str, apply_missed: Bool, edit report: Report) -> List<u8> {
  spec layouts = given.layouts
  spec edits = given.edits_of(name)

  // Rules 1, 3, 4 and 5: whatever really happened, each recovered value and each range is right,
  // only what has to be measured is listed for that, and no wrong value is left without a word.
  claim if succeeds {
    last Inputs.read_record(_, name) returned damaged
      and last Report.add(_, name, damaged, findings) returned _
      and every past: Past {
        if past.explains(damaged, edits) {
          is_right_or_listed(past, layouts, damaged, edits, findings.verdicts, result)
        }
      }
  }

  // Rule 1: the report is told of each edited setting with no real field, and of its value just
  // when that's determined.
  claim before Report.add(_, _, damaged, findings) {
    lists_unmatched(layouts, edits, findings.unmatched) and every past: Past {
      if past.explains(damaged, edits) {
        every row in findings.unmatched {
          is_right_or_unknowable(row, past, layouts, damaged, edits)
        }
      }
    }
  }

  // Rule 2: fields that no stray write reached stay the same, unless they were edited and that's
  // asked for.
  claim if succeeds {
    last Inputs.read_record(_, name) returned damaged
      and spares_the_rest(layouts, edits, apply_missed, damaged, result)
  }

  // With rule 3: nobody is given an edited range that its field can't hold, without being told so.
  claim before Report.add(_, _, _, findings) { explains_ranges(layouts.real, findings.verdicts) }

  // Rule 5: the report calls a field damaged or measured if a stray write reached it.
  claim before Report.add(_, _, _, findings) {
    marks_reached_fields(layouts, edits, apply_missed, findings.verdicts)
  }

  // Rule 5: the report is told of every bit that a stray write reached, and of just the bytes that
  // were hit.
  claim before Report.add(_, _, _, findings) {
    mentions_all_damage(layouts, edits, findings)
      and lists_hit_bytes(layouts, edits, findings.undeclared)
  }

  // Rules 6 and 10: a record that could be read is skipped if it contradicts the log or its name
  // can't be saved or listed, and only then.
  claim every Inputs.read_record(_, _) returned damaged {
    if can_be_repaired(name, damaged, edits) { succeeds } else { fails Skipped }
  }

  // Rule 7: a measured value changes only its own field, only where it was asked for, and reads
  // back exactly.
  claim if succeeds {
    last triage.triage(_, _, _) returned found
      and last Inputs.measurements_of(_, name) returned measurements
      and last Report.add(_, name, damaged, findings) returned _
      and fills_only_losses(
        layouts.real, apply_missed, found.verdicts, measurements, findings.verdicts, damaged,
        result,
      )
  }

  // Rule 7: the report is told of each of the record's measurements, and of its outcome.
  claim if succeeds {
    last triage.triage(_, _, _) returned found
      and last Inputs.measurements_of(_, name) returned measurements
      and last Report.add_measured(_, name, measurements, outcomes) returned _
      and gives_outcomes(layouts.real, apply_missed, found.verdicts, measurements, outcomes)
  }

  // Rule 8: a safe value reads back exactly, only where the report is told of a loss, and its
  // record isn't ready.
  claim if succeeds {
    last Report.add(_, name, damaged, findings) returned _
      and never_passes_for_calibration(layouts.real, findings, damaged, result)
  }

  // Rule 9: whatever really happened, a record that's called ready is safe to load.
  claim if succeeds {
    last Inputs.measurements_of(_, name) returned measurements
      and last Report.add(_, name, damaged, findings) returned _
      and every past: Past {
        if findings.is_ready() and past.explains(damaged, edits) {
          is_safe_to_load(past, layouts, edits, measurements, result)
        }
      }
  }

  // Rule 9: a record with a setting that ended as first shown is never ready.
  claim before Report.add(_, _, damaged, findings) {
    holds_back_unchanged(layouts, damaged, edits, findings)
  }

  // Rule 9: the report is told of each setting that ended as first shown, and of no other.
  claim before Report.add(_, _, damaged, findings) {
    lists_unchanged(layouts, damaged, edits, findings.unchanged)
  }

  damaged = given.read_record(name)
  var findings = triage.triage(
    given.layouts,
    damaged,
    given.edits_of(name),
  ) catch Contradiction(e) {
    fail Skipped { reason: e.text() }
  }

  // The name is checked last, so a record with another fault too is skipped for that one.
  if record_name.reason_to_skip(name) is some(reason) { fail Skipped { reason } }

  if apply_missed { triage.apply_missed(edit findings.verdicts) }
  measurements = given.measurements_of(name)
  outcomes = apply_measurements(given.layouts.real, measurements, edit findings.verdicts)
  report.add(name, damaged, findings)
  report.add_measured(name, measurements, outcomes)
  triage.repair(given.layouts.real, damaged, findings.verdicts)
}

fn save_record(edit tree: TreeWriter, name: Str, repaired: [u8]) {
  proved require can_be_saved(name)

  tree.add_file(record_name.saved_path(name), add => add(repaired))
}

fn write_results(given: Inputs, apply_missed: Bool, edit report: Report, edit tree: TreeWriter) {
  // Rule 5: no record is left out without a word.
  claim if succeeds {
    every name in given.names {
      save_record(_, name, _) returned _ or Report.skip(_, name, _, _) returned _
    }
  }

  tree.add_folder("records")
  for name in given.names {
    repaired = repair_record(given, name, apply_missed, edit report) catch Skipped(e) {
      report.skip(name, e.reason, given.measurements_of(name))
      continue
    }

    save_record(edit tree, name, repaired)
  }

  for (name, text) in report.take_files() { tree.add_file(name, add => add(text)) }
}

fn check_destination(out: Path, records: Path) fails Unusable {
  is_inside = io.is_within(out, records) catch e { fail Unusable { message: e.unquoted() } }
  if is_inside {
    fail Unusable { message: "--out can't be inside the folder of records" }
  }
}

fn repair_fleet(options: Options) -> u8 fails Unusable {
  (records, out) = (options.records, options.out.path())
  given = inputs.load(
    options.real.path(),
    options.wrong.path(),
    options.log.path(),
    records,
    options.measured,
  )
  check_destination(out, records.path())

  var report = Report(given.layouts.real, has_sheets: not options.measured.is_empty())
  file_trees.save_tree_with(out, output_options, (edit tree) => {
    write_results(given, options.apply_missed, edit report, edit tree)
  }) catch error.Error(e) {
    return report_error(not_saved, "can't save {unsaved_path(out, given.names, e)}: {e}")
  }

  for line in report.summary().lines() { Console.print(line) }
  if report.has_skipped() or report.has_unwritten_values() { some_left_out } else { 0 }
}

// Returns the path to blame for a failed save. That's a record's if the failure is about one, as
// when a disk that ignores case refuses `one` beside `ONE`, so that the user can tell which it is.
fn unsaved_path(out: Path, names: [Text], failure: error.Error) -> Text {
  is_about_record = names.any(name => failure.subject == record_name.saved_path(name))
  if is_about_record { "{out.text()}/{failure.subject}" } else { out.text() }
}

// Prints the message on standard error, with any control characters escaped, and returns the code.
fn report_error(exit_code: u8, message: Str) -> u8 {
  io.report(exit_code, "salvage: {system.unquoted_line(message)}")
}

fn main() -> u8 {
  options = cli.read<Options>("salvage", reject_repeats: true) catch e { return cli.report(e) }
  repair_fleet(options) catch e { report_error(bad_input, e.message) }
}
