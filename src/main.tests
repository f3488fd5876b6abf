// What the tests in src/command/ share. They run the real main on a simulated machine.
import file_trees
import server/scenarios { CommandResult, read_file, write_file }

pub const sources = "--real real --wrong wrong --log log.csv"
pub const given = "{sources} fleet"
pub const repair = "{given} --out out"
pub const repair_with_sheet = "{repair} --measured sheet.csv"
pub const sheet_header = "record,field,measured\n"

// A machine with the two layouts, the log and these other files, each a path and its contents.
pub fn with_files(real: Str, wrong: Str, log: Str, files: [(Str, Str)], scene: fn()) {
  scenarios.run(
    main,
    autostart: false,
    files: [("real", real), ("wrong", wrong), ("log.csv", log)],
    () => {
      for (path, contents) in files { write_file(path, contents) }
      scene()
    },
  )
}

// The utility has gain and lamp in each other's places. It edited both in `one`, and gain in `two`.
pub fn with_fleet(scene: fn()) {
  with_files(
    "size 3\ngain 0 u8\nlamp 1 u16le",
    "size 3\nlamp 0 u8\ngain 1 u8",
    "record,setting\none,gain\ntwo,gain\none,lamp\n",
    [("fleet/one", "\u{7}\u{9}\u{1}"), ("fleet/two", "\u{3}\u{4}\u{1}"), ("fleet/unedited", "abc")],
    scene,
  )
}

// The utility has gain and dark in each other's places, and edited both in the record `one`.
pub fn with_swap(files: [(Str, Str)], scene: fn()) {
  with_files(
    "size 2\ngain 0 u8\ndark 1 u8\n",
    "size 2\ngain 1 u8\ndark 0 u8\n",
    "record,setting\none,gain\none,dark\n",
    files,
    scene,
  )
}

pub const swap_counts = """
  1 record: 0 fields untouched, 2 recoverable, 0 lost
  0 values to measure again, in remeasure.csv

  """

pub const one_ready = "1 record ready to load, in ready.csv\n"
pub const swap_summary = swap_counts + one_ready

// The utility's gain is the low byte of focus, and it edited that in the records that `log` names.
pub fn with_lost_focus(log: Str, files: [(Str, Str)], scene: fn()) {
  with_files(
    "size 3\ngain 0 u8\nfocus 1 u16be\n",
    "size 3\ngain 2 u8\n",
    "record,setting\n{log}",
    files,
    scene,
  )
}

pub fn lines_of(path: Str) -> List<Text> {
  (read_file(path) else panic("{path} is missing")).lines().map(line => copy line)
}

pub fn refusal(message: Str) -> CommandResult {
  CommandResult { exit_code: 2, stderr: "salvage: {message}\n" }
}

// Finds out by saving a tree that has just this file, with the command's own options.
pub fn can_be_in_a_tree(name: Str) -> Bool {
  file_trees.save_tree_with("trial", output_options, (edit tree) => {
    tree.add_file("records/{name}", add => add(""))
  }) catch _ {
    return false
  }

  true
}
