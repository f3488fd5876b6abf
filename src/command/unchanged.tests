// Settings that ended as first shown.
import server/scenarios { CommandResult, read_file, run_command, write_file }
import ../main { given, lines_of, repair, swap_counts, with_files, with_swap }

const typed_back = """
  record,setting,old,new
  one,gain,66,80
  one,dark,65,81
  one,gain,80,66
  one,dark,81,65

  """

test "a record whose old values were typed back, or saved as shown, isn't ready" with scenarios {
  with_swap([("fleet/one", "AB")], () => {
    write_file("log.csv", each(typed_back, "record,setting,old\none,gain,66\none,dark,65\n"))
    expect run_command(repair) == CommandResult {
      stdout: swap_counts
        + "2 edited settings ended as first shown, in unchanged.csv\n"
        + "0 records ready to load, in ready.csv\n",
    }

    expect lines_of("out/unchanged.csv") == ["record,setting,value", "one,gain,66", "one,dark,65"]
    expect lines_of("out/ready.csv") == ["record"]
    expect read_file("out/records/one") == "BA"
  })
}

// These are README.md's two ways on.
test "a value that was meant needs no new run, and one that wasn't is taken out of the log"
    with scenarios {
  with_swap([("fleet/one", "AB")], () => {
    write_file("log.csv", "record,setting,old\none,gain,66\none,dark,70\n")
    expect run_command(repair).exit_code == 0 and lines_of("out/ready.csv") == ["record"]
    expect read_file("out/records/one") == "BA"

    write_file("log.csv", "record,setting,old\none,dark,70\n")
    expect run_command("{given} --out again --apply-missed").exit_code == 0
    expect read_file("again/records/one") == "FA" and lines_of("again/ready.csv")[1..] == ["one"]
  })
}

test "a value that ran off the record's end is only unchanged if `new` says so" with scenarios {
  (row, rows) = each(("one,gain,66,66", 1), ("one,gain,66,", 0), ("one,gain,322,66", 0))
  with_swap([("fleet/one", "AB")], () => {
    write_file("wrong", "size 3\ngain 1 u16le\n")
    write_file("log.csv", "record,setting,old,new\n{row}\n")
    expect run_command(repair).exit_code == 0
    expect lines_of("out/unchanged.csv")[1..].size == rows
  })
}

test "only the first edit's old value counts as first shown" with scenarios {
  with_swap([("fleet/one", "AB"), ("fleet/two", "CD"), ("fleet/three", "EF")], () => {
    write_file(
      "log.csv",
      "record,setting,old\none,gain,66\ntwo,gain,70\nthree,gain,\nthree,gain,70\n",
    )
    expect run_command("{repair} --apply-missed") == CommandResult {
      stdout: """
        3 records: 0 fields untouched, 5 recoverable, 1 lost
        1 value to measure again, in remeasure.csv
        1 edited setting ended as first shown, in unchanged.csv
        1 record ready to load, in ready.csv

        """,
    }

    expect lines_of("out/unchanged.csv")[1..] == ["one,gain,66"]
    expect lines_of("out/ready.csv")[1..] == ["two"]
  })
}

test "agreed, unmatched and copied settings aren't unchanged, nor a skipped record's"
    with scenarios {
  with_files(
    "size 4\ngain 0 u8\ndark 1 u8\nlamp 2 u8\npad 3 u8\n",
    "size 4\ngain 1 u8\ndark 0 u8\nlamp 2 u8\nfan 3 u8\n",
    """
      record,setting,old,new,copied_from
      one,lamp,67,67,
      one,fan,68,68,
      two,gain,67,67,lamp
      three,gain,90,90,

      """,
    [("fleet/one", "ABCD"), ("fleet/two", "ACCD"), ("fleet/three", "ABCD")],
    () => {
      expect run_command("{repair} --apply-missed") == CommandResult {
        exit_code: 1,
        stdout: """
          2 records: 5 fields untouched, 3 recoverable, 0 lost
          0 values to measure again, in remeasure.csv
          1 edited setting with no real field, in unmatched.csv
          1 record skipped, in skipped.csv
          2 records ready to load, in ready.csv

          """,
      }

      expect lines_of("out/unchanged.csv") == ["record,setting,value"]
    },
  )
}
