// Records that are skipped, while the rest are repaired. Those with odd names are in names.tests.
import server/scenarios { CommandResult, read_file, run_command, write_file }
import ../main { lines_of, repair, with_files, with_fleet, with_swap }

test "a record that can't be trusted is skipped, and the rest are repaired" with scenarios {
  with_fleet(() => {
    write_file("log.csv", "record,setting,new\none,gain,8\n")
    write_file("fleet/long", "abcd")
    write_file("fleet/short", "ab")
    write_file("fleet/sub/inner", "abc")
    result = run_command(repair)
    expect result.exit_code == 1
      and result.stdout.ends_with(
        "4 records skipped, in skipped.csv\n2 records ready to load, in ready.csv\n"
      )
    expect lines_of("out/skipped.csv")[1..] == [
      "long,the real layout has 3 bytes but this file doesn't",
      "one,line 2 of the log contradicts it or an earlier line",
      "short,the real layout has 3 bytes but this file doesn't",
      "sub,it isn't a regular file",
    ]
    expect read_file("out/records/one") is none and read_file("out/records/unedited") == "abc"
  })
}

test "a record that's skipped for its name has no undeclared bytes or unmatched settings"
    with scenarios {
  with_files(
    "size 1",
    "size 1\nfan 0 u8",
    "record,setting\n.partial-tree-1,fan\n",
    [("fleet/.partial-tree-1", "A")],
    () => {
      expect run_command(repair).exit_code == 1
      expect lines_of("out/undeclared.csv").size == 1 and lines_of("out/unmatched.csv").size == 1
    },
  )
}

test "a folder is skipped, but a backup copy that the log never mentions is ready" with scenarios {
  with_swap([("fleet/one", "AB"), ("fleet/one.bak", "AB"), ("fleet/old/one", "AB")], () => {
    expect run_command(repair) == CommandResult {
      exit_code: 1,
      stdout: """
        2 records: 2 fields untouched, 2 recoverable, 0 lost
        0 values to measure again, in remeasure.csv
        1 record skipped, in skipped.csv
        2 records ready to load, in ready.csv

        """,
    }

    expect read_file("out/records/one") == "BA" and read_file("out/records/one.bak") == "AB"
    expect lines_of("out/ready.csv")[1..] == ["one", "one.bak"]
    expect lines_of("out/skipped.csv")[1..] == ["old,it isn't a regular file"]
  })
}
