// Reads the service manager's files.
import cli
import io
import ./edit_log { Edit, are_edits_of }
import ./layout
import ./mistake { Mistake }
import ./sheets { Measurement, Measurements }
import ./triage { Layouts }

// The run can't go ahead with these inputs.
pub data Unusable { message: Text }

// One record can't be worked on, though the others may be.
pub data Skipped { reason: Text }

pub type Inputs {
  pub readonly layouts: Layouts,
  pub readonly names: List<Text>,  // the records' names, sorted
  folder: io.Folder,
  edits: Map<Text, List<Edit>>,
  measurements: Measurements,
}
  claim every _, changes in @edits { are_edits_of(changes, @layouts.wrong) }
  // No edit is for a record that won't be looked at.
  claim every name, _ in @edits { @names.has(name) }

pub fn load(real: Path, wrong: Path, log: Path, records: cli.File, sheets: [cli.File]) -> Inputs
    fails Unusable {
  {
    layouts = Layouts(parse_file(real, layout.parse), parse_file(wrong, layout.parse))
    edits = parse_file(log, text => edit_log.parse(text, layouts.wrong))
    folder = io.Folder.open_to_read(records.path())
    if is_from_earlier_run(records) {
      fail Unusable {
        message: "{records.text()} holds the results of an earlier run, "
          + "so give the damaged records instead",
      }
    }

    names = folder.list_names()

    // A mistyped name would leave a damaged record looking untouched, so it stops the whole run.
    present = Set.of(names)
    for name, changes in edits {
      if not present.has(name) {
        message = "there's no record \"{name}\""
        fail located(log, Mistake { line: changes[0].line, message })
      }
    }

    var measurements = Measurements()
    for sheet in sheets {
      parse_file(sheet.path(), text => measurements.add_sheet(text, layouts.real, present))
    }

    Inputs { layouts, names, folder, edits, measurements }
  } catch io.Error(e) {
    fail Unusable { message: e.unquoted() }
  }
}

pub fn Inputs.edits_of(self, name: Str) -> [Edit] { @edits.get(name) else [] }

pub fn Inputs.measurements_of(self, name: Str) -> List<Measurement> {
  @measurements.of(name, @layouts.real)
}

// A failure to read stops the run, since it says nothing about the record and may not happen again.
pub fn Inputs.read_record(self, name: Str) -> List<u8> fails Skipped | Unusable {
  size = @layouts.real.size
  record = @folder.read(name, max_bytes: size) catch e {
    match e.reason {
      :too_large => fail wrong_size(size)
      :is_folder | :link | :not_file => fail Skipped { reason: "it isn't a regular file" }
      else => fail Unusable { message: e.unquoted() }
    }
  }

  if record.size != size { fail wrong_size(size) }
  record
}

// A repaired record's bytes can look just like a damaged one's, so this goes by the folder's real
// name and what's beside it. After a link, `..` is the folder above the link's target.
//
// These four files are the ones that every version of the program has written. Asking for the five
// that came later would let an older version's results through. package.stet lists the same four.
fn is_from_earlier_run(records: cli.File) -> Bool {
  above = records.setting().join_path("..")
  io.real_path(records.path()).ends_with("/records")
    and io.exists("{above}/fields.csv")
    and io.exists("{above}/recovered.csv")
    and io.exists("{above}/remeasure.csv")
    and io.exists("{above}/skipped.csv")
}

fn wrong_size(size: Int) -> Skipped {
  Skipped { reason: "the real layout has {size.with_noun("byte", "bytes")} but this file doesn't" }
}

fn parse_file<T: Owned>(path: Path, parse: fn(Str) -> T fails Mistake) -> T {
  text = io.read_text(path)
  parse(text) catch e { fail located(path, e) }
}

fn located(path: Path, mistake: Mistake) -> Unusable {
  Unusable { message: "{path.text()}:{mistake.line}: {mistake.message}" }
}
