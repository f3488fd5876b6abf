// Finds the settings that ended as they were first shown. The log can't tell whether such a value
// was meant, or was only typed back, and then the record may be healthy and its repair wrong.
part of triage

// `value` is in the wrong layout's type.
pub data Unchanged { name: Text, value: Known }

// Returns them in the wrong layout's order.
fn unchanged_settings(
  layouts: Layouts,
  history: Replay,
  damaged: [u8],
  edits: [Edit],
) -> List<Unchanged> {
  proved require are_edits_of(edits, layouts.wrong), is_replay_of(history, damaged, edits)
  claim lists_unchanged(layouts, damaged, edits, result)

  var unchanged = List<Unchanged>()
  for index, found in ends_of(layouts.wrong, edits) {
    ends = found else continue
    if unchanged_value(layouts, history, damaged, edits, index, ends) is some(bits) {
      setting = layouts.wrong.fields[index]
      unchanged.push(Unchanged {
        name: setting.name,
        value: Known { format: setting.format, bits },
      })
    }
  }

  unchanged
}

// The positions of a setting's first and last edits.
data Ends { first: Size, last: Size }

// Returns each setting's ends, or none for one that wasn't edited.
fn ends_of(wrong: Layout, edits: [Edit]) -> List<Ends?> {
  proved require are_edits_of(edits, wrong)
  claim result.size == wrong.fields.size
  claim every setting, found in result {
    if found is some(ends) {
      is_first_edit(edits, setting, ends.first) and is_last_edit(edits, setting, ends.last)
    } else {
      every change in edits { change.target.index != setting }
    }
  }

  var found: List<Ends?> = List.filled(wrong.fields.size, none)
  for step, change in edits {
    invariant every index, so_far in found {
      if so_far is some(ends) {
        is_first_edit(edits, index, ends.first) and is_last_edit(edits[..step], index, ends.last)
      } else {
        every done in 0..step { edits[done].target.index != index }
      }
    }

    setting = change.target.index
    found[setting] = Ends { first: found[setting]?.first else step, last: step }
  }

  found
}

// Returns the value that a setting was first shown with, if it ended with that.
fn unchanged_value(
  layouts: Layouts,
  history: Replay,
  damaged: [u8],
  edits: [Edit],
  index: Size,
  ends: Ends,
) -> List<Bool>? {
  proved require index < layouts.wrong.fields.size, is_replay_of(history, damaged, edits)
  proved require is_first_edit(edits, index, ends.first), is_last_edit(edits, index, ends.last)
  claim if result is some(bits) { ended_as_first_shown(layouts, damaged, edits, index, bits) }
  claim every bits: List<Bool> {
    if ended_as_first_shown(layouts, damaged, edits, index, bits) { result is not none }
  }

  setting = layouts.wrong.fields[index]
  shown = try edits[ends.first].old_value
  if layouts.agrees[index] or layouts.real.find(setting.name) is none { return none }
  if edits[ends.last].source is not none { return none }
  entered = try value.determined(history.entered(ends.last, setting.format.width))
  if entered == shown { entered } else { none }
}

// Whether the replay allows just the pasts that explain the record and the log, and there is one.
spec fn is_replay_of(history: Replay, damaged: [u8], edits: [Edit]) -> Bool {
  (every past: Past { history.is_true_of(past) == past.explains(damaged, edits) })
    and any past: Past { past.explains(damaged, edits) }
}
