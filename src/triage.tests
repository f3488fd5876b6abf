// A damaged record. The fields of each layout are split by `;`, and the log's rows by spaces. Each
// row is `setting,old,new,copied_from`.
pub data Case { real: Text, wrong: Text, log: Text, damaged: List<u8> }

pub fn Case.layouts(self) -> Layouts {
  Layouts(
    layout.parse("size {@damaged.size}\n{@real.replace(";", "\n")}"),
    layout.parse("size 16\n{@wrong.replace(";", "\n")}"),
  )
}

pub fn Case.verdicts(self) -> List<Verdict> {
  layouts = @layouts()
  rows = @log.words().map(row => "r,{row}\n").join("")
  log = edit_log.parse("record,setting,old,new,copied_from\n{rows}", layouts.wrong)
  triage(layouts, @damaged, log.get("r") else []).verdicts
}

data Outcome { verdicts: List<Text>, repaired: List<u8> }

fn Case.outcome(self) -> Outcome {
  (real, verdicts) = (@layouts().real, @verdicts())
  Outcome {
    verdicts: List.filled_by(verdicts.size, i => describe(verdicts[i], real.fields[i])),
    repaired: repair(real, @damaged, verdicts),
  }
}

fn describe(verdict: Verdict, field: Field) -> Text {
  match verdict {
    :untouched => "untouched"
    :missed(remedy) => "missed {describe_remedy(remedy, field)}"
    :damaged(remedy) => describe_remedy(remedy, field)
    :measured(_) => panic("nothing was measured")
  }
}

fn describe_remedy(remedy: Remedy, field: Field) -> Text {
  match remedy {
    :recovered(bits) => field.format.show(bits)
    :lost(loss) => "{loss.reason.name}{bounds("was", loss.original)}{bounds("edited", loss.edited)}"
  }
}

fn bounds(label: Str, range: Range?) -> Text {
  if range is some(known) { " {label} {known.low}..{known.high}" } else { "" }
}

const two_bytes = "a 0 u8; b 1 u8"
const swapped = "b 0 u8; a 1 u8"

test "values written in each other's places are put back" {
  expect Case { real: two_bytes, wrong: swapped, log: "a,,, b,,,", damaged: [2, 1] }.outcome()
    == Outcome { verdicts: ["1", "2"], repaired: [1, 2] }
}

test "a field that an edit missed is left alone, and its value is reported" {
  expect Case { real: two_bytes, wrong: swapped, log: "a,,,", damaged: [7, 1] }.outcome()
    == Outcome { verdicts: ["missed 1", "overwritten was 0..255"], repaired: [7, 1] }
}

test "a logged old value restores the field that was hit" {
  expect Case { real: two_bytes, wrong: swapped, log: "a,9,,", damaged: [1, 1] }.outcome()
    == Outcome { verdicts: ["untouched", "9"], repaired: [1, 9] }
}

test "a write where the layouts agree isn't stray" {
  agreeing = Case { real: two_bytes, wrong: "a 0 u16be bits 8-15", log: "a,,,", damaged: [1, 2] }
  expect agreeing.outcome() == Outcome { verdicts: ["untouched", "untouched"], repaired: [1, 2] }
}

test "a write to the same bytes is stray if the byte order or the sign differs" {
  flipped = Case { real: "a 0 u16le", wrong: "a 0 u16be", log: "a,,,", damaged: [0x80, 1] }
  expect flipped.outcome() == Outcome { verdicts: ["32769"], repaired: [1, 0x80] }

  signed = Case { ..flipped, wrong: "a 0 i16le" }
  expect signed.outcome() == Outcome { verdicts: ["384"], repaired: [0x80, 1] }
  expect Case { ..signed, damaged: [0xff, 0xff] }.outcome().verdicts
    == ["edit_does_not_fit was 0..65535 edited -1..-1"]
}

test "a copy from the wrong place is stray, even where the layouts agree" {
  expect Case {
    real: "a 0 u8; b 1 u8; c 2 u8",
    wrong: "a 0 u8; b 2 u8",
    log: "a,,,b",
    damaged: [3, 2, 3],
  }.outcome() == Outcome { verdicts: ["2", "untouched", "untouched"], repaired: [2, 2, 3] }
}

test "a partly overwritten number gets a range" {
  hit = Case { real: "a 0 i16be", wrong: "x 1 u8", log: "x,,,", damaged: [0xff, 5] }
  expect hit.outcome() == Outcome { verdicts: ["overwritten was -256..-1"], repaired: [0xff, 5] }
  expect Case { ..hit, real: "a 0 bytes 2" }.outcome().verdicts == ["overwritten"]
}

test "a value is converted to the real field's byte order, width and sign" {
  narrow = Case { real: "a 0 i24be", wrong: "a 0 i16le", log: "a,,,", damaged: [0xfe, 0xff, 0] }
  expect narrow.outcome() == Outcome { verdicts: ["-2"], repaired: [0xff, 0xff, 0xfe] }
  expect Case { ..narrow, real: "a 1 u16le" }.outcome().verdicts
    == ["edit_does_not_fit was 0..255 edited -2..-2"]
}

test "a value that ran off the end is lost unless it was logged" {
  cut = Case { real: "a 0 u16be", wrong: "a 1 u16be", log: "a,,,", damaged: [1, 2] }
  expect cut.outcome().verdicts == ["edit_lost was 256..511 edited 512..767"]
  expect Case { ..cut, log: "a,,515," }.outcome() == Outcome { verdicts: ["515"], repaired: [2, 3] }
}

test "a value that's partly lost doesn't fit if nothing in its range does" {
  (real, wrong, kept, verdict) = each(
    ("u8", "u16be", u8(0), "edit_lost was 7..7 edited 0..255"),
    ("u8", "u16be", u8(1), "edit_does_not_fit was 7..7 edited 256..511"),
    ("u8", "i16be", u8(0xff), "edit_does_not_fit was 7..7 edited -256..-1"),
    ("i8", "i16be", u8(0xff), "edit_lost was 7..7 edited -256..-1"),
    ("i8", "i16be", u8(0xfe), "edit_does_not_fit was 7..7 edited -512..-257"),
    ("u8", "u16le", u8(255), "edit_lost was 7..7 edited 255..65535"),
    ("i8", "u16le", u8(128), "edit_does_not_fit was 7..7 edited 128..65408"),
    ("u8 bits 0-2", "i16le", u8(9), "edit_lost was 7..7 edited -32759..32521"),
    ("bytes 1", "u16be", u8(0), "edit_does_not_fit edited 0..255"),
    ("u8", "bytes 2", u8(1), "edit_lost was 7..7"),
  )
  cut = Case { real: "a 0 {real}", wrong: "a 1 {wrong}", log: "a,,,", damaged: [7, kept] }
  expect cut.outcome().verdicts == ["missed {verdict}"]
}

test "a copy from a setting that the model lacks is lost, unless someone had entered it" {
  copied = Case { real: "a 0 u8", wrong: "a 0 u8; x 1 u8", log: "a,,,x", damaged: [4, 4] }
  expect copied.outcome().verdicts == ["no_such_source was 0..255"]
  expect Case { ..copied, log: "x,,, a,,,x" }.outcome().verdicts == ["4"]
}
