// Finds the settings that ended as they were first shown. The log can't tell whether such a value
// was meant, or was only typed back, and then the record may be healthy and its repair wrong.
part of triage

// `value` is in the wrong layout's type.
pub data Unchanged { name: Text, value: Known }

// Returns them in the wrong layout's order.
fn unchanged_settings(layouts: Layouts, history: Replay, edits: [Edit]) -> List<Unchanged> {
  proved require are_edits_of(edits, layouts.wrong)

  var unchanged = List<Unchanged>()
  for index, found in ends_of(layouts.wrong, edits) {
    ends = found else continue
    if unchanged_value(layouts, history, edits, index, ends) is some(bits) {
      setting = layouts.wrong.fields[index]
      unchanged.push(Unchanged {
        name: setting.name,
        value: Known { format: setting.format, bits },
      })
    }
  }

  unchanged
}

// The positions of a setting's first and last edits.
data Ends { first: Size, last: Size }

// Returns each setting's ends, or none for one that wasn't edited.
fn ends_of(wrong: Layout, edits: [Edit]) -> List<Ends?> {
  proved require are_edits_of(edits, wrong)

  var found: List<Ends?> = List.filled(wrong.fields.size, none)
  for step, change in edits {
    setting = change.target.index
    found[setting] = Ends { first: found[setting]?.first else step, last: step }
  }

  found
}

// Returns the value that a setting was first shown with, if it ended with that.
fn unchanged_value(
  layouts: Layouts,
  history: Replay,
  edits: [Edit],
  index: Size,
  ends: Ends,
) -> List<Bool>? {
  setting = layouts.wrong.fields[index]
  shown = try edits[ends.first].old_value
  if layouts.agrees[index] or layouts.real.find(setting.name) is none { return none }
  if edits[ends.last].source is not none { return none }
  entered = try value.determined(history.entered(ends.last, setting.format.width))
  if entered == shown { entered } else { none }
}
