// Checks the verdicts against a model that knows nothing of symbols. It tries every history of a
// tiny record, and keeps those that explain the damaged record and the log. A value is determined
// if they all agree on it.
//
// The record is one byte, of which bits 2 to 7 are used. The wrong layout also has bits 8 and 9.
import ./edit_log
import ./layout
import ./triage { Layouts, Remedy, Run, Unmatched, Verdict }
import ./value { Range }

type Name = a | b | c | d
type Pick = Int where 0 <= it < 8
type Width = Int where 1 <= it <= 3

data FieldPlan { name: Name, has_gap: Bool, width: Width, is_signed: Bool }
data EditPlan { target: Pick, source: Pick?, entered: Pick, logs_old: Bool, logs_new: Bool }

data Slot { name: Name, low: Int, width: Int, is_signed: Bool }
data Step { target: Slot, source: Slot?, logs_old: Bool, logs_new: Bool }

fn Slot.mask(self) -> Int { ((1 << @width) - 1) << @low }
fn Slot.get(self, record: Int) -> Int { @number((record & @mask()) >> @low) }
fn Slot.holds(self, number: Int) -> Bool { @number(number.floor_mod(1 << @width)) == number }

fn Slot.number(self, bits: Int) -> Int {
  if @is_signed and 2 * bits >= 1 << @width { bits - (1 << @width) } else { bits }
}

fn Slot.put(self, record: Int, number: Int) -> Int {
  (record & ~@mask()) | (number.floor_mod(1 << @width) << @low)
}

fn lay_out(plans: [FieldPlan], end: Int) -> List<Slot> {
  var slots = List<Slot>(), next = 2
  for plan in plans {
    low = next + Int(plan.has_gap)
    if low + plan.width > end or slots.any(slot => slot.name == plan.name) { continue }
    slots.push(Slot { name: plan.name, low, width: plan.width, is_signed: plan.is_signed })
    next = low + plan.width
  }

  slots
}

fn layout_text(size: Int, word: Str, slots: [Slot]) -> Text {
  var text = "size {size}\n"
  for slot in slots {
    letter = if slot.is_signed { "i" } else { "u" }
    text.add("{slot.name.name} 0 {letter}{word} bits {slot.low}-{slot.low + slot.width - 1}\n")
  }

  text
}

fn step_of(plan: EditPlan, wrong: [Slot]) -> Step {
  target = wrong[plan.target % wrong.size]
  alike = wrong.filter(slot => slot.width == target.width and slot.is_signed == target.is_signed)
  source = plan.source.map(pick => alike[pick % alike.size])
  Step { target, source, logs_old: plan.logs_old, logs_new: plan.logs_new }
}

// What the service manager gets to see. A logged old value leaves out the bits past the record's
// end, which could read as anything.
data Evidence { record: Int, old_values: [Int?; 3], new_values: [Int?; 3] }

// `right` has the value that each name would hold if the utility had used the real layout.
data History { original: Int, evidence: Evidence, right: [Int?; 4] }

// Each input is the value entered in that step, or for a copy, what's read past the record's end.
fn run(real: [Slot], steps: [Step], original: Int, inputs: [Int]) -> History {
  var seen = Evidence { record: original, old_values: [none; 3], new_values: [none; 3] }
  var right: [Int?; 4] = [none; 4]
  for slot in real { right[Int(slot.name)] = slot.get(original) }
  for i, step in steps {
    var number = step.target.number(inputs[i] % (1 << step.target.width))
    if step.source is some(source) {
      number = source.get(seen.record | (source.put(0, number) & ~0xff))
      right[Int(step.target.name)] = right[Int(source.name)]
    } else {
      right[Int(step.target.name)] = number
    }

    if step.logs_old { seen.old_values[i] = step.target.get(seen.record) }
    if step.logs_new { seen.new_values[i] = number }
    seen.record = step.target.put(seen.record, number) & 0xff
  }

  History { original, evidence: seen, right }
}

fn histories_behind(evidence: Evidence, real: [Slot], steps: [Step]) -> List<History> {
  var choices: List<List<Int>> = [[]], found = List<History>()
  for step in steps {
    choices = choices.flat_map(start => List.filled_by(1 << step.target.width, n => start + [n]))
  }

  for original in 0..256 by 4 {
    for inputs in choices {
      history = run(real, steps, original, inputs)
      if history.evidence == evidence { found.push(history) }
    }
  }

  found
}

fn log_text(steps: [Step], evidence: Evidence) -> Text {
  var text = "record,setting,old,new,copied_from\n"
  for i, step in steps {
    old_value = evidence.old_values[i].map(n => "{n}") else ""
    new_value = evidence.new_values[i].map(n => "{n}") else ""
    source = if step.source is some(slot) { slot.name.name } else { "" }
    text.add("r,{step.target.name.name},{old_value},{new_value},{source}\n")
  }

  text
}

fn range_of(numbers: [Int]) -> Range? { Range { low: try numbers.min(), high: try numbers.max() } }

fn check_field(slot: Slot, histories: [History], verdict: Verdict, repaired: Int) {
  found = slot.get(histories[0].evidence.record)
  originals = range_of(histories.map(history => slot.get(history.original)))
  rights = range_of(histories.filter_map(history => history.right[Int(slot.name)]))
  right = if rights is some(range) and range.low == range.high {
    some(Int(range.low))
  } else {
    none
  }

  expect slot.get(repaired) == if verdict is :damaged(:recovered(_)) { right } else { some(found) }
  match verdict {
    :untouched => expect right == found
    :measured(_) => panic("nothing was measured")
    :missed(:recovered(bits)) | :damaged(:recovered(bits)) => {
      expect bits.size == slot.width
      expect right == slot.number(List.filled_by(bits.size, i => Int(bits[i]) << i).sum())
    }
    :missed(:lost(loss)) | :damaged(:lost(loss)) => {
      expect not (right is some(number) and slot.holds(number))
      expect loss.original == originals
      expect (if loss.reason is :overwritten { loss.original } else { loss.edited }) == rights
      if loss.edited is some(range) {
        numbers = List.filled_by(1 << slot.width, bits => slot.number(bits))
        expect (loss.reason is :edit_does_not_fit)
          == numbers.all(number => not range.low <= number <= range.high)
      }
    }
  }
}

fn check_unmatched(slot: Slot, histories: [History], row: Unmatched) {
  rights = range_of(histories.filter_map(history => history.right[Int(slot.name)]))
  expect row.name == slot.name.name
  expect row.value.map(known => known.format.show(known.bits))
    == if rights is some(range) and range.low == range.high { some("{range.low}") } else { none }
}

// `flip` changes a bit of the damaged record, which the log may or may not be able to explain.
test "the verdicts are exactly what every possible history agrees on" (
  real_plans: [FieldPlan; 5],
  wrong_plans: [FieldPlan; 5],
  edit_plans: [EditPlan; 3],
  edit_count: Width,
  byte: u8,
  flip: Pick?,
) {
  set_time_limit(120s)
  (real, wrong) = (lay_out(real_plans, 8), lay_out(wrong_plans, 10))
  steps = edit_plans[..edit_count].map(plan => step_of(plan, wrong))
  var evidence = run(real, steps, Int(byte) & ~3, edit_plans.map(plan => plan.entered)).evidence
  if flip is some(pick) { evidence.record ^= 4 << (pick % 6) }
  histories = histories_behind(evidence, real, steps)

  layouts =
    Layouts(layout.parse(layout_text(1, "8", real)), layout.parse(layout_text(2, "16le", wrong)))

  edits = edit_log.parse(log_text(steps, evidence), layouts.wrong).get("r") else []
  damaged = [u8(evidence.record)]
  findings = triage.triage(layouts, damaged, edits) catch _ {
    expect histories.is_empty()
    return
  }

  expect not histories.is_empty()
  verdicts = findings.verdicts
  repaired = Int(triage.repair(layouts.real, damaged, verdicts)[0])
  var damaged_bits = 0
  for index, slot in real {
    check_field(slot, histories, verdicts[index], repaired)
    hits = steps.filter(step => step.target.mask() & slot.mask() != 0)
    if hits.all(step => step.target == slot and step.source is none) {
      expect verdicts[index] is not :damaged(_)
    }

    if hits.any(step => step.target != slot) { expect verdicts[index] is :damaged(_) }
    if verdicts[index] is :damaged(_) { damaged_bits |= slot.mask() }
  }

  expect (repaired ^ evidence.record) & ~damaged_bits == 0

  // A write that reaches a bit outside the real fields can only be stray.
  gaps = 0xff & ~real.sum(slot => slot.mask())
  is_hit = steps.any(step => step.target.mask() & gaps != 0)
  expect findings.undeclared == if is_hit { [Run { first: 0, last: 0 }] } else { [] }

  unmatched = wrong.filter(slot => {
    steps.any(step => step.target == slot) and real.all(other => other.name != slot.name)
  })

  expect findings.unmatched.size == unmatched.size
  for index, slot in unmatched { check_unmatched(slot, histories, findings.unmatched[index]) }
}

// Nothing here says which value is right. The utility makes some edits, and then each setting is
// typed back as it was first shown, which leaves the record as healthy as it began.
test "a record whose edits were all undone is never changed and called ready" (
  real_plans: [FieldPlan; 5],
  wrong_plans: [FieldPlan; 5],
  edit_plans: [EditPlan; 3],
  edit_count: Width,
  byte: u8,
) {
  (real, wrong) = (lay_out(real_plans, 8), lay_out(wrong_plans, 8))
  var record = Int(byte), log = "record,setting,old,new\n", undoing = ""
  for plan in edit_plans[..edit_count] {
    target = wrong[plan.target % wrong.size]
    entered = target.number(plan.entered % (1 << target.width))
    log.add("r,{target.name.name},{target.get(record)},{entered}\n")
    record = target.put(record, entered)
    typed_back = if plan.logs_new { "{target.get(byte)}" } else { "" }
    undoing.add("r,{target.name.name},,{typed_back}\n")
  }

  layouts =
    Layouts(layout.parse(layout_text(1, "8", real)), layout.parse(layout_text(1, "8", wrong)))
  edits = edit_log.parse(log + undoing, layouts.wrong).get("r") else []
  var findings = triage.triage(layouts, [byte], edits)
  if each(false, true) { triage.apply_missed(edit findings.verdicts) }
  if findings.is_ready() {
    expect triage.repair(layouts.real, [byte], findings.verdicts) == [byte]
  }
}
