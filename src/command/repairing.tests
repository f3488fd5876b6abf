// What's repaired, and how the rest of the damage is listed.
import server/scenarios { CommandResult, read_file, read_file_bytes, run_command, write_file }
import ../main { lines_of, repair, swap_summary, with_files, with_fleet, with_swap }

test "a fleet is repaired, and the damaged records are kept" with scenarios {
  with_fleet(() => {
    expect run_command(repair) == CommandResult {
      stdout: """
        3 records: 3 fields untouched, 2 recoverable, 1 lost
        1 value to measure again, in remeasure.csv
        1 missed edit recovered but not written, in recovered.csv (see --apply-missed)
        2 records ready to load, in ready.csv

        """,
    }

    expect read_file_bytes("out/records/one") == [9, 7, 0]
    expect read_file_bytes("out/records/two") == [3, 4, 1]
    expect read_file("out/records/unedited") == "abc"
    expect read_file_bytes("fleet/one") == [7, 9, 1]
    expect lines_of("out/fields.csv")[1..]
      == ["one,recoverable,recoverable", "two,untouched,lost", "unedited,untouched,untouched"]
    expect lines_of("out/recovered.csv")[1..]
      == ["one,gain,7,9,yes", "one,lamp,265,7,yes", "two,gain,3,4,no"]
    expect lines_of("out/remeasure.csv")[1..] == ["two,lamp,overwritten,256,511,,"]
    expect lines_of("out/undeclared.csv") == ["record,first_byte,last_byte"]
    expect lines_of("out/unmatched.csv") == ["record,setting,value"]
    expect lines_of("out/unchanged.csv") == ["record,setting,value"]
    expect lines_of("out/skipped.csv") == ["record,reason"]
    expect lines_of("out/measured.csv") == ["record,field,value,outcome"]
    expect lines_of("out/ready.csv") == ["record", "one", "unedited"]
  })
}

test "--apply-missed completes an edit that missed its field" with scenarios {
  with_fleet(() => {
    expect run_command("{repair} --apply-missed").stdout.lines() == [
      "3 records: 2 fields untouched, 3 recoverable, 1 lost",
      "1 value to measure again, in remeasure.csv",
      "2 records ready to load, in ready.csv",
    ]
    expect read_file_bytes("out/records/two") == [4, 4, 1]
    expect lines_of("out/fields.csv")[2] == "two,recoverable,lost"
    expect lines_of("out/recovered.csv")[3] == "two,gain,3,4,yes"
  })
}

test "an edited range that the real field can't hold is given as the reason" with scenarios {
  with_files(
    "size 2\ngain 0 u8\ndark 1 u8\n",
    "size 3\ngain 1 u16be\n",
    "record,setting\none,gain\n",
    [("fleet/one", "AB")],
    () => {
      expect run_command(repair) == CommandResult {
        stdout: """
          1 record: 1 field untouched, 0 recoverable, 1 lost
          2 values to measure again, in remeasure.csv
          0 records ready to load, in ready.csv

          """,
      }

      expect lines_of("out/remeasure.csv")[1..] == [
        "one,gain,the edited value doesn't fit the real field,65,65,16896,17151",
        "one,dark,overwritten,0,255,,",
      ]
    },
  )
}

test "undeclared bytes that were hit are listed, and left as they were found" with scenarios {
  with_files(
    "size 6\ngain 0 u16le\nflags 3 u8 bits 0-3\n",
    "size 7\ngain 2 u16le\nflags 5 u16le\n",
    "record,setting,old,new\none,gain,,\none,flags,,70\n",
    [("fleet/one", "ABCDEF")],
    () => {
      expect run_command(repair) == CommandResult {
        stdout: """
          1 record: 1 field untouched, 0 recoverable, 1 lost
          1 value to measure again, in remeasure.csv
          1 missed edit recovered but not written, in recovered.csv (see --apply-missed)
          3 undeclared bytes hit, in undeclared.csv
          0 records ready to load, in ready.csv

          """,
      }

      expect lines_of("out/undeclared.csv")[1..] == ["one,2,3", "one,5,5"]
      expect read_file("out/records/one") == "ABCDEF"
    },
  )
}

test "an edit of a setting that's spelled differently is listed" with scenarios {
  with_files(
    "size 2\ngain 0 u8\ndark 1 u8\n",
    "size 2\nGain 1 u8\n",
    "record,setting,old,new\none,Gain,66,\n",
    [("fleet/one", "AZ")],
    () => {
      expect run_command("{repair} --apply-missed") == CommandResult {
        stdout: """
          1 record: 1 field untouched, 1 recoverable, 0 lost
          0 values to measure again, in remeasure.csv
          1 edited setting with no real field, in unmatched.csv
          1 record ready to load, in ready.csv

          """,
      }

      expect lines_of("out/unmatched.csv")[1..] == ["one,Gain,90"]
    },
  )
}

test "unmatched settings are in the wrong layout's order, and skipped records have none"
    with scenarios {
  with_files(
    "size 4\ngain 0 u8\ndark 1 u8\n",
    "size 4\nlamp 3 u8\ngain 1 u8\nfan 2 u8\ntilt 0 u8\n",
    """
      record,setting,old,new,copied_from
      one,fan,,88,
      one,fan,,,
      one,lamp,,,gain
      one,tilt,,,
      two,gain,66,,
      three,fan,,88,

      """,
    [("fleet/one", "QBYB"), ("fleet/two", "AZCD"), ("fleet/three", "ABCD")],
    () => {
      expect run_command(repair) == CommandResult {
        exit_code: 1,
        stdout: """
          2 records: 2 fields untouched, 1 recoverable, 1 lost
          1 value to measure again, in remeasure.csv
          1 missed edit recovered but not written, in recovered.csv (see --apply-missed)
          2 undeclared bytes hit, in undeclared.csv
          3 edited settings with no real field, in unmatched.csv
          1 record skipped, in skipped.csv
          0 records ready to load, in ready.csv

          """,
      }

      expect lines_of("out/unmatched.csv")[1..] == ["one,lamp,", "one,fan,89", "one,tilt,81"]
      expect lines_of("out/undeclared.csv")[1..] == ["one,2,3"]
    },
  )
}

test "--apply-missed may be repeated" with scenarios {
  with_swap([("fleet/one", "AZ")], () => {
    write_file("log.csv", "record,setting,old\none,gain,66\n")
    expect run_command("{repair} --apply-missed --apply-missed")
      == CommandResult { stdout: swap_summary }
    expect read_file("out/records/one") == "ZB"
  })
}

test "a value that was written in place, but in another byte order or sign, is recovered"
    with scenarios {
  with_files(
    "size 4\ngain 0 u16le\ntrim 2 i8\nlamp 3 u8\n",
    "size 4\ngain 0 u16be\ntrim 2 u8\nlamp 3 u8\n",
    "record,setting\none,gain\none,trim\none,lamp\n",
    [("fleet/one", "ABCD")],
    () => {
      expect run_command(repair) == CommandResult {
        stdout: """
          1 record: 1 field untouched, 2 recoverable, 0 lost
          0 values to measure again, in remeasure.csv
          1 record ready to load, in ready.csv

          """,
      }

      expect read_file("out/records/one") == "BACD"
    },
  )
}

test "a copy is made again from the real field, if there's one and the record shows it"
    with scenarios {
  with_files(
    "size 3\ngain 0 u8\ndark 1 u8\ntilt 2 u8\n",
    "size 3\ngain 0 u8\nfan 1 u8\ndark 2 u8\n",
    "record,setting,copied_from\none,gain,dark\ntwo,gain,fan\nthree,gain,dark\n",
    [("fleet/one", "CBC"), ("fleet/two", "BBC"), ("fleet/three", "ABC")],
    () => {
      expect run_command(repair) == CommandResult {
        exit_code: 1,
        stdout: """
          2 records: 4 fields untouched, 1 recoverable, 1 lost
          1 value to measure again, in remeasure.csv
          1 record skipped, in skipped.csv
          1 record ready to load, in ready.csv

          """,
      }

      expect read_file("out/records/one") == "BBC"
      expect lines_of("out/remeasure.csv")[1..]
        == ["two,gain,copied from a setting that this model lacks,0,255,,"]
      expect lines_of("out/skipped.csv")[1..]
        == ["three,it doesn't show a copy that the log says was made"]
    },
  )
}
