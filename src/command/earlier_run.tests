// Telling an earlier run's results from damaged records.
import file_details
import server/scenarios { CommandResult, read_file, run_command, write_file }
import ../main { refusal, repair, sources, swap_summary, with_swap }

fn earlier_run(records: Str) -> CommandResult {
  refusal("{records} holds the results of an earlier run, so give the damaged records instead")
}

test "a second run doesn't undo the repair" with scenarios {
  with_swap([("fleet/one", "AB")], () => {
    expect run_command(repair) == CommandResult { stdout: swap_summary }
    expect read_file("out/records/one") == "BA"
    expect run_command("{sources} out/records/ --out again --apply-missed")
      == earlier_run("out/records/")
    expect read_file("again/fields.csv") is none
  })
}

test "a folder of damaged records may be called records" with scenarios {
  with_swap([("records/one", "AB"), ("fields.csv", "my own notes\n")], () => {
    expect run_command("{sources} records --out out") == CommandResult { stdout: swap_summary }
  })
}

test "a folder is refused just when it looks like results, however it's named" with scenarios {
  name: Literal = each("records", "records2", "old-records")
  absent = each("", "fields.csv", "recovered.csv", "remeasure.csv", "skipped.csv")
  path = each(
    "top/{name}",
    "top/{name}/.",
    "./top/../top//{name}/",
    "links/records",
    "links/other/",
    "links/top/{name}",
  )
  with_swap([("top/{name}/one", "AB")], () => {
    // Those beside a link don't count.
    for report in ["fields.csv", "recovered.csv", "remeasure.csv", "skipped.csv"] {
      if report != absent { write_file("top/{report}", "") }
      write_file("links/{report}", "")
    }

    file_details.make_symlink("../top/{name}", "links/records")
    file_details.make_symlink("records", "links/other")
    file_details.make_symlink("../top", "links/top")
    result = run_command("{sources} {path} --out out")
    if name == "records" and absent == "" {
      expect result == earlier_run(path) and read_file("out/fields.csv") is none
    } else {
      expect result == CommandResult { stdout: swap_summary }
    }
  })
}

test "results are recognized even if they lack a record that the log names" with scenarios {
  with_swap([("fleet/one", "too long")], () => {
    expect run_command(repair).exit_code == 1
    expect run_command("{sources} out/records --out again") == earlier_run("out/records")
  })
}
