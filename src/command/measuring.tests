// Values that were measured again, and given with --measured.
import io
import server/scenarios { CommandResult, read_file, read_file_bytes, run_command, write_file }
import ../main {
  given, lines_of, refusal, repair, repair_with_sheet, sheet_header, swap_summary, with_files,
  with_lost_focus, with_swap,
}

test "remeasure.csv will do as a sheet, once it has a column of measured values" with scenarios {
  sheet = """
    record,field,reason,original_low,original_high,edited_low,edited_high,measured
    one,focus,overwritten,16896,17151,,,16961
    three,focus,overwritten,18432,18687,,,
    ,,,,,,,

    """

  files = [("fleet/one", "ABC"), ("fleet/two", "DEF"), ("fleet/three", "GHI"), ("sheet.csv", sheet)]
  with_lost_focus("one,gain\nthree,gain\n", files, () => {
    expect run_command("{repair_with_sheet} --apply-missed") == CommandResult {
      stdout: """
        3 records: 2 fields untouched, 2 recoverable, 1 lost, 1 measured
        1 value to measure again, in remeasure.csv
        2 records ready to load, in ready.csv

        """,
    }

    expect read_file("out/records/one") == "CBA" and read_file("fleet/one") == "ABC"
    expect lines_of("out/fields.csv")[1..]
      == ["one,recoverable,measured", "three,recoverable,lost", "two,untouched,untouched"]
    expect lines_of("out/recovered.csv")[1..] == ["one,gain,65,67,yes", "three,gain,71,73,yes"]
    expect lines_of("out/remeasure.csv")[1..] == ["three,focus,overwritten,18432,18687,,"]
    expect lines_of("out/measured.csv") == ["record,field,value,outcome", "one,focus,16961,written"]
    expect lines_of("out/ready.csv") == ["record", "one", "two"]
  })
}

test "a value that's out of range is written, and pointed out" with scenarios {
  with_lost_focus("one,gain\ntwo,gain\n", [("fleet/one", "ABC"), ("fleet/two", "ABC")], () => {
    write_file(
      "sheet.csv",
      "measured,by,field,record\n17151,bench 2,focus,one\n17152,bench 2,focus,two\n",
    )
    expect run_command(repair_with_sheet) == CommandResult {
      stdout: """
        2 records: 2 fields untouched, 0 recoverable, 0 lost, 2 measured
        0 values to measure again, in remeasure.csv
        2 missed edits recovered but not written, in recovered.csv (see --apply-missed)
        1 measured value written out of range, in measured.csv
        0 records ready to load, in ready.csv

        """,
    }

    expect lines_of("out/measured.csv")[1..]
      == ["one,focus,17151,written", "two,focus,17152,written out of range"]
    expect read_file_bytes("out/records/two") == ['A', 0x43, 0]
  })
}

test "each different value in several sheets gets its outcome" with scenarios {
  records = [("fleet/a", "ABC"), ("fleet/b", "ABC"), ("fleet/c", "ABC"), ("fleet/d", "AB")]
  with_lost_focus("a,gain\nb,gain\n", records, () => {
    write_file(
      "monday.csv",
      "{sheet_header}d,focus,1\nb,focus,17000\na,focus,16961\nc,focus,16963\n",
    )
    write_file("tuesday.csv", "{sheet_header}a,focus,0x4241\na,gain,70\nb,focus,16999\n")
    result = run_command("{repair} --measured monday.csv --measured tuesday.csv --apply-missed")
    expect result == CommandResult {
      exit_code: 1,
      stdout: """
        3 records: 2 fields untouched, 2 recoverable, 1 lost, 1 measured
        1 value to measure again, in remeasure.csv
        1 record skipped, in skipped.csv
        5 measured values not written, in measured.csv
        2 records ready to load, in ready.csv

        """,
    }

    expect lines_of("out/ready.csv")[1..] == ["a", "c"]
    expect lines_of("out/measured.csv")[1..] == [
      "a,gain,70,not asked for",
      "a,focus,16961,written",
      "b,focus,17000,conflict",
      "b,focus,16999,conflict",
      "c,focus,16963,not asked for",
      "d,focus,1,record skipped",
    ]
    expect read_file("out/records/a") == "CBA" and read_file("out/records/b") == "CBC"
  })
}

test "a value for a field that no stray write reached needs --apply-missed" with scenarios {
  with_files(
    "size 2\ngain 0 u8\ndark 1 u8\n",
    "size 3\ngain 2 u8\n",
    "record,setting\none,gain\n",
    [("fleet/one", "AB"), ("sheet.csv", "{sheet_header}one,gain,70\n")],
    () => {
      expect run_command(repair_with_sheet) == CommandResult {
        exit_code: 1,
        stdout: """
          1 record: 2 fields untouched, 0 recoverable, 0 lost, 0 measured
          1 value to measure again, in remeasure.csv
          1 measured value not written, in measured.csv
          0 records ready to load, in ready.csv

          """,
      }

      expect lines_of("out/measured.csv")[1..] == ["one,gain,70,needs --apply-missed"]
      expect read_file("out/records/one") == "AB"

      expect run_command("{given} --out again --measured sheet.csv --apply-missed")
        == CommandResult {
          stdout: """
            1 record: 1 field untouched, 0 recoverable, 0 lost, 1 measured
            0 values to measure again, in remeasure.csv
            1 record ready to load, in ready.csv

            """,
        }

      expect read_file("again/records/one") == "FB"
    },
  )
}

test "a measurement doesn't recover a field that was meant to be its copy" with scenarios {
  with_files(
    "size 3\ngain 0 u8\ndark 1 u8\ntilt 2 u8\n",
    "size 3\ngain 1 u8\ndark 0 u8\ntilt 2 u8\n",
    "record,setting,copied_from\none,tilt,gain\none,dark,\n",
    [("fleet/one", "ABB"), ("sheet.csv", "{sheet_header}one,gain,70\n")],
    () => {
      expect run_command("{repair_with_sheet} --apply-missed") == CommandResult {
        stdout: """
          1 record: 0 fields untouched, 1 recoverable, 1 lost, 1 measured
          1 value to measure again, in remeasure.csv
          0 records ready to load, in ready.csv

          """,
      }

      expect read_file("out/records/one") == "FAB"
      expect lines_of("out/remeasure.csv")[1..]
        == ["one,tilt,the edited value didn't survive,0,255,0,255"]
    },
  )
}

test "a measured value leaves the rest of its byte alone" with scenarios {
  with_files(
    "size 2\ntilt 0 i8 bits 0-3\nmode 0 u8 bits 4-7\n",
    "size 2\nlamp 0 u8 bits 0-3\nfan 1 u8\n",
    "record,setting\none,lamp\ntwo,fan\n",
    [("fleet/one", "AB"), ("fleet/two", "CD"), ("sheet.csv", "{sheet_header}one,tilt,-2\n")],
    () => {
      expect run_command(repair_with_sheet) == CommandResult {
        stdout: """
          2 records: 3 fields untouched, 0 recoverable, 0 lost, 1 measured
          0 values to measure again, in remeasure.csv
          1 undeclared byte hit, in undeclared.csv
          2 edited settings with no real field, in unmatched.csv
          1 record ready to load, in ready.csv

          """,
      }

      expect read_file("out/records/one") == "NB" and lines_of("out/ready.csv")[1..] == ["one"]
    },
  )
}

test "a mistake in any sheet stops the run" with scenarios {
  with_lost_focus("one,gain\n", [("fleet/one", "ABC"), ("empty.csv", sheet_header)], () => {
    command = each(
      repair_with_sheet,
      "{repair_with_sheet} --measured empty.csv",
      "--measured empty.csv {repair_with_sheet}",
    )
    expect run_command(command) == refusal("sheet.csv: no such file or folder")
    write_file("sheet.csv", "{sheet_header}one,focus,16961\none,gain,256\n")
    expect run_command(command)
      == refusal("sheet.csv:3: 256 isn't a value that gain can hold in the real layout")
    write_file("sheet.csv", "{sheet_header}two,focus,1\n")
    expect run_command(command) == refusal(`sheet.csv:2: there's no record "two"`)
    expect not io.exists("out")
  })
}

test "the summary counts measured fields even if the sheet has no values" with scenarios {
  with_swap([("fleet/one", "AB"), ("sheet.csv", sheet_header)], () => {
    expect run_command(repair_with_sheet)
      == CommandResult { stdout: swap_summary.replace("0 lost", "0 lost, 0 measured") }
  })
}

test "a skipped record's values are listed in their place, whatever its fault" with scenarios {
  (path, contents) =
    each((".partial-tree-1", "ABC"), ("edited", "ABX"), ("folder/inner", "ABC"), ("long", "ABCD"))
  name = path.cut('/').0
  with_lost_focus("", [("fleet/.a", "ABC"), ("fleet/{path}", contents), ("fleet/z", "ABC")], () => {
    write_file("log.csv", "record,setting,new\n{name},gain,67\n")
    write_file(
      "sheet.csv",
      "{sheet_header}z,gain,1\n{name},focus,3\n{name},focus,2\n{name},gain,4\n.a,gain,5\n",
    )
    expect run_command(repair_with_sheet).exit_code == 1
    expect lines_of("out/measured.csv")[1..] == [
      ".a,gain,5,not asked for",
      "{name},gain,4,record skipped",
      "{name},focus,3,record skipped",
      "{name},focus,2,record skipped",
      "z,gain,1,not asked for",
    ]
    expect lines_of("out/ready.csv")[1..] == [".a", "z"]
  })
}
