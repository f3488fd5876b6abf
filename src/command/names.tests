// How a record's name is matched, saved and listed.
import csv
import io
import system
import server/scenarios {
  CommandResult, main_host, read_file, read_file_bytes, run_command, write_file,
}
import ../main {
  can_be_in_a_tree, lines_of, one_ready, repair, repair_with_sheet, sheet_header, swap_counts,
  with_fleet, with_swap,
}

// Returns the text that stands for a file name with these bytes.
fn named(bytes: [u8]) -> Text { system.decode_file_name(bytes) }

// Pieces of file names that a reader might trim, fold, unquote or take for the end of a cell.
table Piece | text: Str {
  nothing   | ""
  space     | " "
  tab       | "\t"
  newline   | "\n"
  quote     | "\""
  comma     | ","
  zero      | "0"
  small     | "é"
  capital   | "É"
  extension | ".bin"
}

// Part of a file's name. The last code points include those that stand for bytes in a listing.
type NamePart = byte(u8) | char(Char) | last_code_point(u8, is_very_last: Bool)

fn NamePart.bytes(self) -> List<u8> {
  match self {
    :byte(byte) => [byte]
    :char(char) => copy "{char}".bytes
    :last_code_point(low, is_very_last) => [
      0xf4,
      0x8f,
      (if is_very_last { 0xbc } else { 0xb8 }) + low / 64,
      0x80 + low % 64,
    ]
  }
}

test "a space at the end of a record's name is part of the name" with scenarios {
  with_fleet(() => {
    write_file("fleet/one ", "\u{5}\u{6}\u{0}")
    write_file("log.csv", "record,setting\none ,gain\none ,lamp\n")
    expect run_command(repair).exit_code == 0
    expect read_file_bytes("out/records/one ") == [6, 5, 0]
    expect read_file_bytes("out/records/one") == [7, 9, 1]
  })
}

test "edits are undone in the record that the log names, and no other" (first: Piece, last: Piece)
    with scenarios {
  edited = "{first.text}a{last.text}"
  names = Piece.all.flat_map(piece => [
    "{piece.text}a{last.text}",
    "{first.text}a{piece.text}",
    "a{piece.text}",
    "A{piece.text}",
  ])

  var log = csv.Writer.for_programs(',')
  log.write_row(["record", "setting"])
  log.write_row([edited, "gain"])
  log.write_row([edited, "lamp"])
  with_fleet(() => {
    write_file("log.csv", log.take_text())
    for name in names { write_file("fleet/{name}", "\u{5}\u{6}\u{0}") }
    expect run_command(repair).exit_code == 0
    for name in names {
      expect read_file_bytes("out/records/{name}")
        == if name == edited { [6, 5, 0] } else { [5, 6, 0] }
    }
  })
}

test "a record whose name can't be saved is skipped, and the rest are repaired" with scenarios {
  with_swap([("fleet/one", "AB"), ("fleet/.partial-tree-of-o", "CD")], () => {
    expect run_command(repair) == CommandResult {
      exit_code: 1,
      stdout: "{swap_counts}1 record skipped, in skipped.csv\n{one_ready}",
    }

    expect lines_of("out/skipped.csv")[1..] == [".partial-tree-of-o,its name can't be saved"]
    expect read_file("out/records/one") == "BA"
  })
}

// The names are like those that the library gives to its own unfinished trees and files.
test "a record is skipped for its name just when no tree can hold it" with scenarios {
  start = each(".partial-tree-", ".Partial-TREE-", "partial-tree-", ".partial-tree", ".a")
  middle =
    each("", "of", "of-", "OF-x", "0", "007", "99999999999999999999", "1a", "-1", "\\", "\u{1}")
  end = each("", " ", ".0123456789abcdef.saving~")
  name = "{start}{middle}{end}"
  with_swap([("fleet/one", "AB"), ("fleet/{name}", "CD")], () => {
    exit_code = run_command(repair).exit_code
    expect read_file("out/records/one") == "BA"
    if can_be_in_a_tree(name) {
      expect exit_code == 0 and read_file("out/records/{name}") == "CD"
    } else {
      expect exit_code == 1
        and lines_of("out/skipped.csv")[1..] == ["{name},its name can't be saved"]
      expect lines_of("out/fields.csv")[1..] == ["one,recoverable,recoverable"]
    }
  })
}

test "a record whose name can't be listed is skipped, and its name is spelled out" with scenarios {
  (name, spelled) = each(
    (named(concat(["M", [0xfc], "ller"])), `M\xfcller`),
    (named("M\u{10fefc}ller"), `M\xf4\x8f\xbb\xbcller`),
    (named(concat(["é", [0xe2, 0x82], "é", [0x80]])), `é\xe2\x82é\x80`),
  )
  with_swap([("fleet/one", "AB"), ("fleet/{name}", "CD")], () => {
    expect run_command(repair) == CommandResult {
      exit_code: 1,
      stdout: "{swap_counts}1 record skipped, in skipped.csv\n{one_ready}",
    }

    expect lines_of("out/skipped.csv")[1..] == ["{spelled},its name can't be listed"]
    expect lines_of("out/ready.csv")[1..] == ["one"] and io.list_names("out/records") == ["one"]
  })
}

test "each name in ready.csv is exactly that of a file in records/" (parts: [NamePart; 3])
    with scenarios {
  bytes = concat(["r", parts.flat_map(part => part.bytes()).filter(byte => byte is not 0 | '/')])
  with_swap([("fleet/one", "AB"), ("fleet/{named(bytes)}", "CD")], () => {
    exit_code = run_command(repair).exit_code
    ready = csv.rows(read_file("out/ready.csv") else "", ',')[1..].map(row => copy row[0].bytes)
    expect ready == io.list_names("out/records").map(name => system.raw_name_bytes(name))

    // Only the code points that stand for bytes keep a name in UTF-8 off the list.
    is_plain = bytes.utf8() is some(text)
      and text.char_list().all(char => not 0x10fe80 <= Int(char) <= 0x10feff)
    expect ready.has(bytes) == is_plain and exit_code == if is_plain { 0 } else { 1 }
  })
}

test "a name is spelled out even if its record is skipped for another reason" with scenarios {
  with_swap([("fleet/one", "AB"), ("fleet/{named([0xfc])}/inner", "CD")], () => {
    expect run_command(repair).exit_code == 1
    expect lines_of("out/skipped.csv")[1..] == [`\xfc,it isn't a regular file`]
  })
}

test "a log or a sheet may name a record that can't be listed, but only exactly" with scenarios {
  name = "M\u{10fefc}"
  with_swap([("fleet/{named(concat(["M", [0xfc]]))}", "AB")], () => {
    write_file("log.csv", "record,setting\n{name},gain\n")
    write_file("sheet.csv", "{sheet_header}{name},dark,1\n")
    expect run_command(repair).exit_code == 2

    write_file("fleet/{named(name)}", "CD")
    expect run_command(repair_with_sheet).exit_code == 1
    expect lines_of("out/measured.csv")[1..] == [`M\xf4\x8f\xbb\xbc,dark,1,record skipped`]
  })
}

// Which names clash is up to the disk, so another --out can take them all.
test "a name that only the disk refuses is given in the message" with scenarios {
  with_swap([("fleet/one", "AB"), ("fleet/ONE", "CD")], () => {
    main_host().edit_disk(disk => { disk.ignores_case = true })
    expect run_command(repair) == CommandResult {
      exit_code: 3,
      stderr: "salvage: can't save out/records/one: it already exists\n",
    }
  })
}
