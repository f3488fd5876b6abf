// Command lines and files that refuse the whole run.
import io
import server/scenarios { read_file, run_command, write_file }
import ../main { refusal, repair, with_fleet, with_swap }

test "a mistake in a layout or the log stops the run" with scenarios {
  with_fleet(() => {
    write_file("log.csv", "record,setting\none,gain\nthree,gain\n")
    expect run_command(repair) == refusal(`log.csv:3: there's no record "three"`)
    write_file("log.csv", "record,setting\none ,gain\n")
    expect run_command(repair) == refusal(`log.csv:2: there's no record "one "`)
    write_file("wrong", "size 3\nlamp 0 u16le\ngain 1 u8")
    expect run_command(repair) == refusal("wrong:3: gain overlaps lamp")
    expect run_command(repair.replace("--real real", "--real x"))
      == refusal("x: no such file or folder")
    expect read_file("out/fields.csv") is none
  })
}

test "a second log is refused, and doesn't replace the first" with scenarios {
  with_swap([("fleet/one", "AB"), ("fleet/two", "CD")], () => {
    write_file("jan.csv", "record,setting\none,gain\none,dark\n")
    write_file("feb.csv", "record,setting\ntwo,gain\ntwo,dark\n")
    expect run_command("--real real --wrong wrong --log jan.csv --log feb.csv fleet --out out")
      == refusal("--log was given twice (see --help)")
    expect not io.exists("out")
  })
}

test "no layout, log or folder can be given twice, however it's written" with scenarios {
  (option, value) =
    each(("--real", "real"), ("--wrong", "wrong"), ("--log", "log.csv"), ("--out", "out"))
  again = "{option}{each(" ", "=")}{each(value, "other")}"
  with_swap([("fleet/one", "AB")], () => {
    expect run_command(each("{repair} {again}", "{again} {repair}"))
      == refusal("{option} was given twice (see --help)")
    expect not io.exists("out") and not io.exists("other")
  })
}

test "a second folder of records is refused" with scenarios {
  with_swap([("fleet/one", "AB"), ("other/one", "CD")], () => {
    expect run_command(each("{repair} other", "other {repair}", "{repair} -- other"))
      == refusal("too many arguments for RECORDS: expected 1 (see --help)")
    expect not io.exists("out")
  })
}

test "fields that share one bit, or a record named in other capitals, stop the run" with scenarios {
  (file, text, message) = each(
    ("real", "size 2\ngain 0 u16be bits 4-11\ndark 1 u8 bits 0-4\n", "real:3: dark overlaps gain"),
    ("log.csv", "record,setting\none,gain\nOne,dark\n", `log.csv:3: there's no record "One"`),
  )
  with_swap([("fleet/one", "AB")], () => {
    write_file(file, text)
    expect run_command(repair) == refusal(message) and not io.exists("out")
  })
}
