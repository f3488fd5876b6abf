// Where the results may go, and that they appear whole or not at all.
import server/scenarios {
  CommandResult, check_all_or_nothing, check_concurrent, read_file, run_command, write_file,
}
import ../main { given, refusal, repair, with_fleet, with_swap }

test "the results never replace anything, or land among the records" with scenarios {
  with_fleet(() => {
    write_file("earlier/fields.csv", "kept")
    for out in ["earlier", "log.csv"] {
      expect run_command("{given} --out {out}")
        == CommandResult { exit_code: 3, stderr: "salvage: can't save {out}: it already exists\n" }
    }

    expect read_file("earlier/fields.csv") == "kept"
    for out in ["fleet", "fleet/out"] {
      expect run_command("{given} --out {out}")
        == refusal("--out can't be inside the folder of records")
    }
  })
}

test "whatever fails, the results are whole or absent" with scenarios {
  with_fleet(() => check_all_or_nothing(repair))
}

test "two runs at once don't mix their results" with scenarios {
  with_fleet(() => check_concurrent(repair, repair, busy: ["busy"]))
}

test "a second run leaves the first one's results alone" with scenarios {
  with_swap([("fleet/one", "AB")], () => {
    expect run_command(repair).exit_code == 0
    expect run_command(repair)
      == CommandResult { exit_code: 3, stderr: "salvage: can't save out: it already exists\n" }
    expect read_file("out/records/one") == "BA"
  })
}
