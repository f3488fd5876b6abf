// Sorts a record's real fields into untouched, recoverable and lost, and repairs those it can.
//
// A field's right value is the one that it would hold if the utility had used the real layout: the
// value last put in the setting of the same name, or else its original value.
part edited, unchanged, undeclared, unmatched, proofs/untouched

import ./edit_log { Edit, are_edits_of }
import ./layout { Field, Layout }
import ./past { Past }
import ./promises {
  Value, are_longest, differ, ended_as_first_shown, explains_range, explains_ranges, held_at_first,
  holds, is_edited, is_first_edit, is_in_a_run, is_last_edit, is_reached, is_right_or_unknowable,
  is_shared, is_sound, is_stray, is_unmatched, is_well_placed, lists_hit_bytes, lists_unchanged,
  lists_unmatched, mentions_all_damage, must_be_measured, right_setting, right_value,
}
import ./replay { Replay }
import ./span { Span, are_apart, get_bit, have_same_places, set_bit }
import ./value { Format, Known, Range, fits }

pub type Layouts {
  pub readonly real: Layout,
  pub readonly wrong: Layout,
  settings: List<Size?>,  // for each real field, the wrong layout's field of the same name
  agrees: List<Bool>,     // for each setting, whether the real field has the same place and type
}
  claim @settings.size == @real.fields.size
  claim every index, field in @real.fields { @settings[index] == @wrong.find(field.name) }
  claim @agrees.size == @wrong.fields.size
  claim every index, setting in @wrong.fields { @agrees[index] == is_shared(@real, setting) }

pub fn Layouts.new(take real: Layout, take wrong: Layout) -> Layouts {
  settings = real.fields.map(field => wrong.find(field.name))
  agrees = wrong.fields.map(setting => {
    index = real.find(setting.name) else return false
    field = real.fields[index]
    field.format == setting.format and field.span.coincides(setting.span)
  })

  Layouts { real, wrong, settings, agrees }
}

pub type Verdict =
  | untouched
  | missed(Remedy)        // It's untouched too, but an edit that was meant for it went elsewhere.
  | damaged(Remedy)       // It's recoverable or lost, according to the remedy.
  | measured(List<Bool>)  // It was lost, and this value has been measured for it since.

// A lost value has to be measured again.
pub type Remedy = recovered(List<Bool>) | lost(Loss)

// `edited` bounds the value that the field's last edit was meant to give it. Bytes have no ranges.
pub data Loss { reason: Reason, original: Range?, edited: Range? }

pub table Reason    | message: Str {
  overwritten       | "overwritten"
  edit_lost         | "the edited value didn't survive"
  edit_does_not_fit | "the edited value doesn't fit the real field"
  no_such_source    | "copied from a setting that this model lacks"
}

pub data Findings {
  verdicts: List<Verdict>,  // one for each field of the real layout, in order
  undeclared: List<Run>,
  unmatched: List<Unmatched>,
  unchanged: List<Unchanged>,
}

// Whether the repaired record can be loaded. An unmatched setting has no field that could be wrong.
pub fn Findings.is_ready(self) -> Bool {
  @undeclared.is_empty() and @unchanged.is_empty() and @verdicts.all(verdict => match verdict {
    :untouched | :damaged(:recovered(_)) | :measured(_) => true
    :missed(_) | :damaged(:lost(_)) => false
  })
}

pub fn triage(layouts: Layouts, damaged: [u8], edits: [Edit]) -> Findings {
  require damaged.size == layouts.real.size
  proved require are_edits_of(edits, layouts.wrong)
  claim if succeeds { result.verdicts.size == layouts.real.fields.size }

  // A record is refused just when it contradicts the log. So one that gets verdicts has a past.
  claim succeeds == any past: Past { past.explains(damaged, edits) }

  // Whatever really happened, every recovered value is right, and every range includes its value.
  claim every past: Past {
    if past.explains(damaged, edits) {
      succeeds and every index, field in layouts.real.fields {
        if result.verdicts[index] is :damaged(remedy) | :missed(remedy) {
          is_sound(remedy, past, field, right_value(past, layouts, edits, field))
        }
      }
    }
  }

  // Whatever really happened, a field that's called untouched already holds its right value.
  claim every past: Past {
    if past.explains(damaged, edits) {
      succeeds and every index, field in layouts.real.fields {
        if result.verdicts[index] is :untouched {
          holds(damaged, field, right_value(past, layouts, edits, field))
        }
      }
    }
  }

  // Nobody is sent to measure a value that could have been recovered.
  claim every past: Past {
    if past.explains(damaged, edits) {
      succeeds and every index, field in layouts.real.fields {
        if result.verdicts[index] is :damaged(:lost(loss)) | :missed(:lost(loss)) {
          must_be_measured(loss.reason, past, layouts, damaged, edits, field)
        }
      }
    }
  }

  claim if succeeds { explains_ranges(layouts.real, result.verdicts) }

  // A field is damaged if a stray write reached it, and only then.
  claim if succeeds {
    every index, field in layouts.real.fields {
      (result.verdicts[index] is :damaged(_)) == is_reached(layouts, edits, field)
    }
  }

  claim if succeeds {
    every verdict in result.verdicts { verdict is not :measured(_) }
  }

  // An edit can only miss the field that it was meant for.
  claim if succeeds {
    every index, field in layouts.real.fields {
      if result.verdicts[index] is :missed(_) { is_edited(layouts, edits, field) }
    }
  }

  // An edit isn't listed as missed if its field holds the value anyway.
  claim if succeeds {
    every index, field in layouts.real.fields {
      if result.verdicts[index] is :missed(:recovered(bits)) { field.span.read(damaged) != bits }
    }
  }

  claim if succeeds { lists_hit_bytes(layouts, edits, result.undeclared) }
  claim if succeeds { mentions_all_damage(layouts, edits, result) }

  // Whatever really happened, an unmatched setting's value is right, and is given if it's
  // determined.
  claim if succeeds { lists_unmatched(layouts, edits, result.unmatched) }
  claim every past: Past {
    if past.explains(damaged, edits) {
      succeeds and every row in result.unmatched {
        is_right_or_unknowable(row, past, layouts, damaged, edits)
      }
    }
  }

  claim if succeeds { lists_unchanged(layouts, damaged, edits, result.unchanged) }

  history = replay.replay(damaged, edits)
  proof replay.has_a_past(history)
  intents = intents_of(layouts, edits)
  strays = stray_spans(layouts, edits)
  verdicts: List<Verdict> = List.filled_by(layouts.real.fields.size, index => {
    field = layouts.real.fields[index]
    intent = edited_intent(intents, layouts.settings[index])
    prove every past: Past {
      right_value(past, layouts, edits, field) == meant_value(intent, past, layouts, field)
    }

    if strays.any(stray => stray.overlaps(field.span)) {
      return :damaged(remedy_for(layouts, history, field, intent))
    }

    prove every past: Past {
      if intent is none and past.explains(damaged, edits) {
        holds(damaged, field, right_value(past, layouts, edits, field))
      }
    } by {
      survives_unless_reached(past, layouts, damaged, edits, index)
    }

    if intent is none { return :untouched }
    remedy = remedy_for(layouts, history, field, intent)
    is_right = remedy is :recovered(bits) and bits == field.span.read(damaged)
    if is_right { :untouched } else { :missed(remedy) }
  })

  undeclared = undeclared_runs(layouts.real, strays, verdicts)
  edited = edited_settings(layouts.wrong, edits)
  unmatched = unmatched_settings(layouts, history, edits, edited, intents)
  unchanged = unchanged_settings(layouts, history, damaged, edits, edited)
  Findings { verdicts, undeclared, unmatched, unchanged }
}

// Counts a field that an edit missed as damaged, so that `repair` completes the edit.
pub fn apply_missed(edit verdicts: [Verdict]) {
  claim every index, before in old verdicts {
    verdicts[index] == if before is :missed(remedy) { :damaged(remedy) } else { before }
  }

  for edit verdict in verdicts {
    if verdict is :missed(remedy) { verdict = :damaged(remedy) }
  }
}

// Returns the safe value that a field is to hold until it's measured, if it's lost and has one. A
// field that an edit only missed gets none, since it still holds a value of its own.
pub fn stand_in(field: Field, verdict: Verdict) -> [Bool]? {
  if verdict is :damaged(:lost(_)) and field.safe is some(bits) { bits } else { none }
}

// Writes each recovered, measured or safe value into its field. A lost field with no safe value is
// left as it was found.
pub fn repair(real: Layout, damaged: [u8], verdicts: [Verdict]) -> List<u8> {
  require damaged.size == real.size, verdicts.size == real.fields.size
  claim result.size == damaged.size

  // A recoverable or measured field holds its value.
  claim every index in 0..verdicts.size {
    if verdicts[index] is :damaged(:recovered(bits)) | :measured(bits) {
      real.fields[index].span.read(result) == bits
    }
  }

  // A lost field holds its safe value if it has one, and every other field is as it was found.
  claim every index in 0..verdicts.size {
    if verdicts[index] is not :damaged(:recovered(_)) | :measured(_) {
      real.fields[index].span.read(result)
        == if verdicts[index] is :damaged(_) and real.fields[index].safe is some(bits) {
          bits
        } else {
          real.fields[index].span.read(damaged)
        }
    }
  }

  // So is every bit that's in no field.
  claim every place in 0..8 * damaged.size {
    if real.fields.all(field => not field.span.covers(place)) {
      get_bit(result, place) == get_bit(damaged, place)
    }
  }

  var repaired = copy damaged
  for index, verdict in verdicts {
    // The fields that are still to come are as they were found.
    invariant every later in index..verdicts.size {
      real.fields[later].span.read(repaired) == real.fields[later].span.read(damaged)
    }

    field = real.fields[index]
    if verdict is :damaged(:recovered(bits)) | :measured(bits) {
      field.span.write(edit repaired, bits)
    } else if stand_in(field, verdict) is some(bits) {
      field.span.write(edit repaired, bits)
    }
  }

  repaired
}

// Returns the span of each setting that had a stray write. A write isn't stray if the layouts agree
// on its setting, unless it copies a value that was itself read from or written to the wrong place.
fn stray_spans(layouts: Layouts, edits: [Edit]) -> List<Span> {
  proved require are_edits_of(edits, layouts.wrong)
  claim every step in 0..edits.size {
    if is_stray(layouts, edits, step) { result.has(edits[step].target.span) }
  }

  claim every stray in result {
    any step in 0..edits.size {
      is_stray(layouts, edits, step) and edits[step].target.span == stray
    }
  }

  var holds_right_value = copy layouts.agrees, strays = Map<Size, Span>()
  for done, change in edits {
    invariant every index, is_right in holds_right_value {
      is_right == is_well_placed(layouts, edits, done, index)
    }

    invariant every _, stray in strays {
      any step in 0..done {
        is_stray(layouts, edits, step) and edits[step].target.span == stray
      }
    }

    invariant every step in 0..done {
      if is_stray(layouts, edits, step) {
        strays.get(edits[step].target.index) == edits[step].target.span
      }
    }

    target = change.target
    has_right_source = if change.source is some(from) {
      holds_right_value[from.index]
    } else {
      true
    }

    holds_right_value[target.index] = layouts.agrees[target.index] and has_right_source
    if not holds_right_value[target.index] { strays[target.index] = target.span }
  }

  strays.values()
}

// The value that a setting is meant to hold: the one entered for `setting` by the edit at position
// `step`, or with no step, the original value of the real field that has that setting's name.
data Intent { setting: Size, step: Size? }

// The value that an intent stands for.
spec fn value_of(intent: Intent, past: Past, layouts: Layouts) -> Value? {
  setting = try layouts.wrong.fields.get(intent.setting)
  if intent.step is some(step) {
    Value { kind: setting.format.kind, bits: past.entered_value(step, setting.format.width) }
  } else {
    held_at_first(past, layouts.real.fields[try layouts.real.find(setting.name)])
  }
}

// The value that a field is meant to hold, given its intent if it was edited.
spec fn meant_value(intent: Intent?, past: Past, layouts: Layouts, field: Field) -> Value? {
  if intent is some(meant) { value_of(meant, past, layouts) } else { held_at_first(past, field) }
}

// Returns each setting's intent after all of the edits.
fn intents_of(layouts: Layouts, edits: [Edit]) -> List<Intent> {
  claim result.size == layouts.wrong.fields.size
  claim every setting, intent in result {
    intent == (Intent { setting, step: none })
      or any change in edits { change.target.index == setting }
  }

  claim every past: Past {
    every index, intent in result {
      value_of(intent, past, layouts) == right_setting(past, layouts, edits, edits.size, index)
    }
  }

  var intents = List.filled_by(layouts.wrong.fields.size, setting => Intent { setting, step: none })
  for step, change in edits {
    invariant every past: Past {
      every index, intent in intents {
        value_of(intent, past, layouts) == right_setting(past, layouts, edits, step, index)
      }
    }

    setting = change.target.index
    intents[setting] = if change.source is some(from) {
      intents[from.index]
    } else {
      Intent { setting, step }
    }
  }

  intents
}

// Returns none if the field is meant to hold its own original value.
fn edited_intent(intents: [Intent], namesake: Size?) -> Intent? {
  setting = try namesake
  intent = intents[setting]
  if intent == (Intent { setting, step: none }) { none } else { intent }
}

// What's known of a value.
data Partial { format: Format, bits: List<Bool?> } where bits.size == format.width

fn Partial.range(self) -> Range? { @format.range(@bits) }

fn original_value(history: Replay, field: Field) -> Partial {
  Partial { format: field.format, bits: history.original(field.span) }
}

// Returns none if the value was to be copied from a setting that the real layout doesn't have.
fn intended_value(layouts: Layouts, history: Replay, intent: Intent) -> Partial? {
  setting = layouts.wrong.fields[intent.setting]
  if intent.step is some(step) {
    return Partial { format: setting.format, bits: history.entered(step, setting.format.width) }
  }

  original_value(history, layouts.real.fields[try layouts.real.find(setting.name)])
}

fn remedy_for(layouts: Layouts, history: Replay, field: Field, intent: Intent?) -> Remedy {
  claim every past: Past {
    if history.is_true_of(past) {
      is_sound(result, past, field, meant_value(intent, past, layouts, field))
    }
  }

  claim every past: Past {
    if history.is_true_of(past) and result is :lost(loss) {
      right = meant_value(intent, past, layouts, field)
      match loss.reason {
        :overwritten | :edit_lost => any other: Past {
          history.is_true_of(other) and differ(meant_value(intent, other, layouts, field), right)
        }
        :edit_does_not_fit =>
          right is some(meant) and not fits(meant.bits, meant.kind, field.format)
        :no_such_source => right is none
      }
    }
  }

  claim if result is :lost(loss) { explains_range(loss, field) }

  original = original_value(history, field)
  meant = intent else {
    bits = value.determined(original.bits) else return lost_remedy(:overwritten, original, none)
    return :recovered(bits)
  }

  edited =
    intended_value(layouts, history, meant) else return lost_remedy(:no_such_source, original, none)
  bits = value.determined(edited.bits) else {
    range = edited.range()
    is_misfit = range is some(ends) and not field.format.can_hold_any(ends)
    return lost_remedy(if is_misfit { :edit_does_not_fit } else { :edit_lost }, original, range)
  }

  converted = edited.format.convert(bits, field.format)
    else return lost_remedy(:edit_does_not_fit, original, edited.range())
  :recovered(converted)
}

fn lost_remedy(reason: Reason, original: Partial, edited: Range?) -> Remedy {
  :lost(Loss { reason, original: original.range(), edited })
}
