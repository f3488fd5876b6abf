// Records that are skipped, while the rest are repaired. Those with odd names are in names.tests.
import server/scenarios { read_file, run_command, write_file }
import ../main { lines_of, repair, with_files, with_fleet }

test "a record that can't be trusted is skipped, and the rest are repaired" with scenarios {
  with_fleet(() => {
    write_file("log.csv", "record,setting,new\none,gain,8\n")
    write_file("fleet/long", "abcd")
    write_file("fleet/short", "ab")
    write_file("fleet/sub/inner", "abc")
    result = run_command(repair)
    expect result.exit_code == 1
      and result.stdout.ends_with(
        "4 records skipped, in skipped.csv\n2 records ready to load, in ready.csv\n"
      )
    expect lines_of("out/skipped.csv")[1..] == [
      "long,the real layout has 3 bytes but this file doesn't",
      "one,line 2 of the log contradicts it or an earlier line",
      "short,the real layout has 3 bytes but this file doesn't",
      "sub,it isn't a regular file",
    ]
    expect read_file("out/records/one") is none and read_file("out/records/unedited") == "abc"
  })
}

test "a record that's skipped for its name has no undeclared bytes or unmatched settings"
    with scenarios {
  with_files(
    "size 1",
    "size 1\nfan 0 u8",
    "record,setting\n.partial-tree-1,fan\n",
    [("fleet/.partial-tree-1", "A")],
    () => {
      expect run_command(repair).exit_code == 1
      expect lines_of("out/undeclared.csv").size == 1 and lines_of("out/unmatched.csv").size == 1
    },
  )
}
