// Finds the settings that were edited, from which unmatched.stet and unchanged.stet pick theirs.
part of triage

// The positions in the log of a setting's first and last edits.
data Edited { first: Size, last: Size }

// Returns an entry for each field of the wrong layout, which is none if it wasn't edited.
fn edited_settings(wrong: Layout, edits: [Edit]) -> List<Edited?> {
  proved require are_edits_of(edits, wrong)
  claim lists_edited(wrong, edits, result)

  var edited: List<Edited?> = List.filled(wrong.fields.size, none)
  for step, change in edits {
    setting = change.target.index
    edited[setting] = Edited { first: edited[setting]?.first else step, last: step }
  }

  edited
}

spec fn lists_edited(wrong: Layout, edits: [Edit], edited: [Edited?]) -> Bool {
  edited.size == wrong.fields.size and every setting, found in edited {
    if found is some(steps) {
      is_first_edit(edits, setting, steps.first) and is_last_edit(edits, setting, steps.last)
    } else {
      every change in edits { change.target.index != setting }
    }
  }
}
