// Finds the settings that were edited but have no real field of the same name.
part of triage

// `value` is what the setting's last edit would have given it under the real layout. It's none if
// there's no such value, or if any bit of it is undetermined.
pub data Unmatched { name: Text, value: Known? }

// Returns them in the wrong layout's order.
fn unmatched_settings(
  layouts: Layouts,
  history: Replay,
  edits: [Edit],
  edited: [Edited?],
  intents: [Intent],
) -> List<Unmatched> {
  proved require are_edits_of(edits, layouts.wrong), lists_edited(layouts.wrong, edits, edited)
  require intents.size == layouts.wrong.fields.size
  claim lists_unmatched(layouts, edits, result)
  claim every row in result {
    layouts.wrong.find(row.name) is some(index)
      and is_known_of(row.value, layouts, history, intents[index])
  }

  var unmatched = List<Unmatched>()
  for index, setting in layouts.wrong.fields {
    invariant every row in unmatched { is_unmatched(layouts, edits, row.name) }

    if edited[index] is not none and layouts.real.find(setting.name) is none {
      unmatched.push(Unmatched {
        name: setting.name,
        value: known_value(layouts, history, intents[index]),
      })
    }
  }

  unmatched
}

// Whether this is an intent's value in every past that the replay allows, or none if they differ.
spec fn is_known_of(found: Known?, layouts: Layouts, history: Replay, intent: Intent) -> Bool {
  every past: Past {
    if history.is_true_of(past) {
      meant = value_of(intent, past, layouts)
      if found is some(known) {
        meant == Value { kind: known.format.kind, bits: known.bits }
      } else {
        meant is none or any other: Past {
          history.is_true_of(other) and differ(value_of(intent, other, layouts), meant)
        }
      }
    }
  }
}

fn known_value(layouts: Layouts, history: Replay, intent: Intent) -> Known? {
  claim is_known_of(result, layouts, history, intent)

  partial = try intended_value(layouts, history, intent)
  Known { format: partial.format, bits: try value.determined(partial.bits) }
}
