// Finds the settings that were edited but have no real field of the same name.
part of triage

// `value` is what the setting's last edit would have given it under the real layout. It's none if
// there's no such value, or if any bit of it is undetermined.
pub data Unmatched { name: Text, value: Known? }

pub data Known { format: Format, bits: List<Bool> } where bits.size == format.width

// Returns them in the wrong layout's order.
fn unmatched_settings(
  layouts: Layouts,
  history: Replay,
  edits: [Edit],
  intents: [Intent],
) -> List<Unmatched> {
  var was_edited = List.filled(layouts.wrong.fields.size, false), unmatched = List<Unmatched>()
  for change in edits { was_edited[change.target.index] = true }
  for index, setting in layouts.wrong.fields {
    if was_edited[index] and layouts.real.find(setting.name) is none {
      unmatched.push(Unmatched {
        name: setting.name,
        value: known_value(layouts, history, intents[index]),
      })
    }
  }

  unmatched
}

fn known_value(layouts: Layouts, history: Replay, intent: Intent) -> Known? {
  partial = try intended_value(layouts, history, intent)
  Known { format: partial.format, bits: try value.determined(partial.bits) }
}
