import ./mistake { mistake_in }

fn wrong_layout() -> Layout {
  layout.parse("size 3\na 0 u8 bits 0-1\nb 1 u8 bits 0-1\nc 2 i8 bits 0-1")
}

fn read_log(text: Str) -> Map<Text, List<Edit>> { parse(text, wrong_layout()) }

fn setting(index: Size) -> Setting { Setting { index, span: wrong_layout().fields[index].span } }

test "edits are grouped by record, in order" {
  edits = read_log("record,setting\nx,b\ny,a\n\nx, a\n")
  expect edits == Map.of_pairs([
    ("x", [Edit { line: 2, target: setting(1) }, Edit { line: 5, target: setting(0) }]),
    ("y", [Edit { line: 3, target: setting(0) }]),
  ])
}

test "values and sources are optional, and columns come in any order" {
  edits = read_log("new,copied_from,setting,old,record\r\n-2,,c,1,x\r\n,a,b,,x\r\n")
  expect edits.get("x") == [
    Edit { line: 2, target: setting(2), old_value: [true, false], new_value: [false, true] },
    Edit { line: 3, target: setting(1), source: setting(0) },
  ]
}

test "a log may have no edits, but needs its header" {
  expect read_log("record,setting\n").is_empty()
  expect mistake_in(read_log, each("", "record,new"))
    == "1: expected a header with the columns record and setting"
  expect mistake_in(read_log, "record,setting,copy_from")
    == `1: the column "copy_from" isn't one of record, setting, old, new, copied_from`
}

test "a mistake in the header is reported at the header's line" {
  expect mistake_in(read_log, "\n\n{each("record", "record,seting")}\n").starts_with("3: ")
}

test "an edit that the utility couldn't have made is refused" {
  header = "record,setting,old,new,copied_from\n"
  expect mistake_in(read_log, "{header},a,,,") == "2: the record is blank"
  expect mistake_in(read_log, "{header}x,,,,") == "2: the setting is blank"
  expect mistake_in(read_log, header + each("x,d,,,", "x,a,,,d"))
    == "2: the wrong layout has no field called d"
  expect mistake_in(read_log, header + each("x,a,4,,", "x,a,,4,"))
    == "2: 4 isn't a value that a can hold in the wrong layout"
  expect mistake_in(read_log, "{header}x,a,,,c") == "2: a and c have different types"
  expect mistake_in(read_log, "{header}x,a,,,\nx,a").starts_with("3: ")
}

test "a damaged log is read or refused, and never panics" (position: u8, byte: u8) {
  var text = copy "record,setting,old,new,copied_from\nx,c,-1,0x1,\n\"y\",a,,,b".bytes
  text[Int(position) % text.size] = byte
  _ = mistake_in(read_log, text.utf8_lossy())
}
