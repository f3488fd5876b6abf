# Notes

## Open questions
None.

## Rules that must always hold
1. A value is called recovered only when every one of its bits is determined, and then it's the value
   that the field would hold if the utility had used the right layout.
2. A field that no stray write reached stays byte for byte the same, unless `--apply-missed` asks
   for an edit that missed it to be completed.
3. The range reported for a partly lost number includes its original value.
4. Nobody is sent to measure a value that the records and the log determine, and every damaged field
   is repaired, measured or listed to be measured again.
5. A record that contradicts the log is never passed off as repaired.
6. The damaged records are never changed, and the results appear whole or not at all.
7. In a record that isn't skipped, every bit that a stray write reached is in a field called
   recoverable, lost or measured, or in a byte that undeclared.csv lists.
8. unmatched.csv gives a value only when every one of its bits is determined.
9. A measured value changes only its own field, only where the run asked for it, and reads back exactly.
10. A measurement says nothing about the past. It never recovers another field, narrows a range or
    makes a record contradict the log.
11. In a ready record, every field holds its right value or the one measured for it, and no undeclared
    byte was hit.
12. A safe value never passes for a calibration: its field is still listed to be measured, and its
    record isn't ready.
13. A safe value reads back exactly, and never replaces a recovered or measured one.
14. No log, layout or folder that's given is silently dropped.
15. A record with a setting that ended as first shown is never ready.
16. Each name in ready.csv is exactly that of a file in records/.

## Other rules
- A write is stray unless both layouts give its setting the same bits and type. Even then, a copy is
  stray if its source is misplaced or holds a misplaced value.
- An edit writes just its setting's bits, and an entered value doesn't depend on what the utility showed.
- What's written past the end of a record is dropped, and what's read there could be anything.
- A recovered number is converted to the real field's width, sign and byte order. If it doesn't fit,
  it's listed to be measured again. Bytes only fit a `bytes` field of the same length.
- No number fits a `bytes` field, so its edited range never does. A value that was edited as bytes has no
  range, so if part of it is lost, the reason is that it didn't survive, whatever the real field's type.
- A field that was both edited and damaged is recovered with the edited value or not at all, and never
  with its old one.
- A copy from a setting that the real layout lacks has no right value, unless an earlier edit gave that
  setting one. Its target is listed to be measured again.
- A missed edit whose value can't be recovered is listed to be measured again, though its field is
  untouched. One whose value the field already holds isn't listed at all.
- With `--apply-missed`, a field that an edit missed counts as recoverable, lost or measured.
- undeclared.csv lists a byte whether or not its value changed, and nothing past the record's end.
- A setting's value in unmatched.csv is what its last edit would have given it under the real layout.
  One that was copied from a real field is shown in that field's type, even if the setting's is narrower.
- undeclared.csv, unmatched.csv and unchanged.csv have no rows for a skipped record. `--apply-missed` and
  sheets don't change them, and they don't change the exit code. The last two list a record's settings
  in the wrong layout's order.
- A record only shows a value if all of its bits are inside the record. So a setting that runs past the
  end only ended as first shown if its last edit's `new` says so.
- The names that can't be saved are `.partial-tree-` followed by digits, or by `of-` and anything, in
  capitals or not.
- A record whose name can't be saved or listed, and that's also skipped for another reason, is listed with
  that one. Its bytes are spelled out all the same, in measured.csv too. A backslash in a name is left as it is.
- A log or a sheet has to be UTF-8, so one that names a record in Latin-1 refuses the run.
- A name that only the disk of `--out` refuses, such as `one` beside `ONE` on a disk that ignores case,
  isn't skipped. Nothing is saved, the exit code is 3 and the message names the record.
- The whole run is refused for overlapping fields, an unknown column, setting or record in the log, a
  logged value that doesn't fit its setting, a copy between different types, a file that can't be read,
  or `--out` inside the records' folder.
- A logged, measured or safe number in hex is the raw bits, so 0xfe in an `i8` is -2.
- In a `--measured` file, as in the log, headings are exact, and a row with more or fewer cells than the
  header refuses the run, since there's no telling which cell is which. Ignored columns may share a name.
- A value for a skipped record still has to be one that its field can hold.
- All of a field's values have the same outcome. A later file doesn't overrule an earlier one.
- The summary doesn't count a safe value that's withheld because no stray write reached its field.
- A lost field whose measured values conflict is still lost, so it gets its safe value.
- A layout's size is below 4 GiB, and its lines may end in LF, CR LF or CR.
