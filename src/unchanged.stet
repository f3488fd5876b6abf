// Finds the settings that ended as they were first shown. The log can't tell whether such a value
// was meant, or was only typed back, and then the record may be healthy and its repair wrong.
part of triage

// `value` is in the wrong layout's type.
pub data Unchanged { name: Text, value: Known }

// Returns them in the wrong layout's order.
fn unchanged_settings(
  layouts: Layouts,
  history: Replay,
  damaged: [u8],
  edits: [Edit],
  edited: [Edited?],
) -> List<Unchanged> {
  proved require are_edits_of(edits, layouts.wrong), is_replay_of(history, damaged, edits)
  proved require lists_edited(layouts.wrong, edits, edited)
  claim lists_unchanged(layouts, damaged, edits, result)

  var unchanged = List<Unchanged>()
  for index, found in edited {
    steps = found else continue
    if unchanged_value(layouts, history, damaged, edits, index, steps) is some(bits) {
      setting = layouts.wrong.fields[index]
      unchanged.push(Unchanged {
        name: setting.name,
        value: Known { format: setting.format, bits },
      })
    }
  }

  unchanged
}

// Returns the value that a setting was first shown with, if it ended with that.
fn unchanged_value(
  layouts: Layouts,
  history: Replay,
  damaged: [u8],
  edits: [Edit],
  index: Size,
  steps: Edited,
) -> List<Bool>? {
  proved require index < layouts.wrong.fields.size, is_replay_of(history, damaged, edits)
  proved require is_first_edit(edits, index, steps.first), is_last_edit(edits, index, steps.last)
  claim if result is some(bits) { ended_as_first_shown(layouts, damaged, edits, index, bits) }
  claim every bits: List<Bool> {
    if ended_as_first_shown(layouts, damaged, edits, index, bits) { result is not none }
  }

  setting = layouts.wrong.fields[index]
  shown = try edits[steps.first].old_value
  if layouts.agrees[index] or layouts.real.find(setting.name) is none { return none }
  if edits[steps.last].source is not none { return none }
  entered = try value.determined(history.entered(steps.last, setting.format.width))
  if entered == shown { entered } else { none }
}

// Whether the replay allows just the pasts that explain the record and the log, and there is one.
spec fn is_replay_of(history: Replay, damaged: [u8], edits: [Edit]) -> Bool {
  (every past: Past { history.is_true_of(past) == past.explains(damaged, edits) })
    and any past: Past { past.explains(damaged, edits) }
}
