// Safe values, which stand in for lost ones until those are measured.
import io
import server/scenarios { CommandResult, read_file, run_command, write_file }
import ../main {
  given, lines_of, refusal, repair, repair_with_sheet, sheet_header, with_files, with_lost_focus,
}

// The same damage as in `with_lost_focus`, where both real fields have safe values.
fn with_safe_focus(scene: fn()) {
  records = [("fleet/one", "ABC"), ("fleet/two", "DEF"), ("fleet/three", "GHI")]
  with_lost_focus("one,gain\nthree,gain\n", records, () => {
    write_file("real", "size 3\ngain 0 u8 safe 1\nfocus 1 u16be safe 16961\n")
    scene()
  })
}

test "a bad safe value in either layout stops the run" with scenarios {
  (file, text, message) = each(
    (
      "real",
      "size 3\ngain 0 u8\nfocus 1 u16be bits 0-9 safe 1024\n",
      "real:3: 1024 isn't a value that focus can hold",
    ),
    ("wrong", "size 3\ngain 2 u8 safe\n", "wrong:2: expected one value after safe"),
  )
  with_safe_focus(() => {
    write_file(file, text)
    expect run_command(repair) == refusal(message) and not io.exists("out")
  })
}

test "a lost field holds its safe value, and no other field does" with scenarios {
  with_safe_focus(() => {
    expect run_command("{repair} --apply-missed") == CommandResult {
      stdout: """
        3 records: 2 fields untouched, 2 recoverable, 2 lost
        2 values to measure again, in remeasure.csv
        2 safe values written, to stand in until measured
        1 record ready to load, in ready.csv

        """,
    }

    expect read_file("out/records/one") == "CBA" and read_file("out/records/three") == "IBA"
    expect read_file("out/records/two") == "DEF" and lines_of("out/ready.csv")[1..] == ["two"]
    expect lines_of("out/remeasure.csv")[1..]
      == ["one,focus,overwritten,16896,17151,,", "three,focus,overwritten,18432,18687,,"]
  })
}

test "a measured value wins over a safe one, if it's written" with scenarios {
  with_safe_focus(() => {
    write_file("sheet.csv", "{sheet_header}one,focus,17000\nthree,focus,18500\nthree,focus,18501\n")
    expect run_command("{repair_with_sheet} --apply-missed") == CommandResult {
      exit_code: 1,
      stdout: """
        3 records: 2 fields untouched, 2 recoverable, 1 lost, 1 measured
        1 value to measure again, in remeasure.csv
        1 safe value written, to stand in until measured
        2 measured values not written, in measured.csv
        2 records ready to load, in ready.csv

        """,
    }

    expect read_file("out/records/one") == "CBh" and read_file("out/records/three") == "IBA"
  })
}

test "the wrong layout's safe values have no effect, and a recovered value wins" with scenarios {
  with_files(
    "size 4\ngain 0 u8\nfocus 1 u16be safe 600\nlamp 3 u8\n",
    "size 4\ngain 2 u8 safe 1\nlamp 0 u8 safe 2\nfan 3 u8 safe 3\n",
    "record,setting,old\none,gain,122\none,fan,\n",
    [("fleet/one", "ABCE")],
    () => {
      expect run_command("{repair} --apply-missed") == CommandResult {
        stdout: """
          1 record: 0 fields untouched, 2 recoverable, 1 lost
          1 value to measure again, in remeasure.csv
          1 edited setting with no real field, in unmatched.csv
          0 records ready to load, in ready.csv

          """,
      }

      expect read_file("out/records/one") == "CBzE"
    },
  )
}

test "a safe value fills any kind of field, and leaves the rest of its byte alone" with scenarios {
  with_files(
    """
      size 4
      trim 0 i8 bits 0-3 safe -2
      mode 0 u8 bits 4-7
      table 1 bytes 2 safe 0x5859  # flat
      safe 3 u8 safe 0x5a

      """,
    "size 4\nblob 0 bytes 4\n",
    "record,setting\none,blob\n",
    [("fleet/one", "ABCD")],
    () => {
      expect run_command(repair) == CommandResult {
        stdout: """
          1 record: 0 fields untouched, 0 recoverable, 4 lost
          4 values to measure again, in remeasure.csv
          3 safe values written, to stand in until measured
          1 edited setting with no real field, in unmatched.csv
          0 records ready to load, in ready.csv

          """,
      }

      expect read_file("out/records/one") == "NXYZ"
    },
  )
}

test "a safe value counts even if its field held it, but not in a skipped record" with scenarios {
  with_lost_focus("one,gain\nshort,gain\n", [("fleet/one", "ABC"), ("fleet/short", "AB")], () => {
    write_file("real", "size 3\ngain 0 u8\nfocus 1 u16be safe 0x4243\n")
    expect run_command(repair) == CommandResult {
      exit_code: 1,
      stdout: """
        1 record: 1 field untouched, 0 recoverable, 1 lost
        1 value to measure again, in remeasure.csv
        1 safe value written, to stand in until measured
        1 missed edit recovered but not written, in recovered.csv (see --apply-missed)
        1 record skipped, in skipped.csv
        0 records ready to load, in ready.csv

        """,
    }

    expect read_file("out/records/one") == "ABC"
  })
}

// Rule 2 in NOTES.md keeps this field the same, though remeasure.csv lists it.
test "a safe value for a field that no stray write reached needs --apply-missed" with scenarios {
  with_files(
    "size 2\ngain 0 u8 safe 70\ndark 1 u8 safe 71\n",
    "size 3\ngain 2 u8\n",
    "record,setting\none,gain\n",
    [("fleet/one", "AB")],
    () => {
      expect run_command(repair).stdout.lines() == [
        "1 record: 2 fields untouched, 0 recoverable, 0 lost",
        "1 value to measure again, in remeasure.csv",
        "0 records ready to load, in ready.csv",
      ]
      expect read_file("out/records/one") == "AB"

      expect run_command("{given} --out again --apply-missed").stdout.lines() == [
        "1 record: 1 field untouched, 0 recoverable, 1 lost",
        "1 value to measure again, in remeasure.csv",
        "1 safe value written, to stand in until measured",
        "0 records ready to load, in ready.csv",
      ]
      expect read_file("again/records/one") == "FB"
    },
  )
}
