# Notes

## Rules that must always hold
1. A value is called recovered, or given in unmatched.csv, only when every one of its bits is determined.
   It's then the value that it would be if the utility had used the real layout. So a field that was both
   edited and damaged is recovered with the edited value or not at all.
2. A field that no stray write reached stays byte for byte the same, unless `--apply-missed` asks
   for an edit that missed it to be completed.
3. The range reported for a partly lost number includes its original value.
4. Nobody is sent to measure a value that the records and the log determine.
5. No damage goes unmentioned. In a record that isn't skipped, every damaged field is repaired, measured
   or listed to be measured again, and any other bit that a stray write reached is in a byte that
   undeclared.csv lists.
6. A record that contradicts the log is never passed off as repaired.
7. A measured value changes only its own field, only where the run asked for it, and reads back exactly.
   It says nothing about the past, so it never recovers another field, narrows a range or makes a record
   contradict the log.
8. A safe value reads back exactly, and never passes for a calibration. It never replaces a recovered or
   measured value, its field is still listed to be measured, and its record isn't ready.
9. In a ready record, every field holds its right value or the one measured for it, no undeclared byte
   was hit, and no setting ended as first shown.
10. Each name in ready.csv is exactly that of a file in records/.
11. The damaged records are never changed, and the results appear whole or not at all.
12. No log, layout or folder that's given is silently dropped.

## Other rules
**Edits**
- An edit writes just its setting's bits, and an entered value doesn't depend on what the utility showed.
- What's written past the end of a record is dropped, and undeclared.csv doesn't list it. What's read there
  could be anything. So a setting that runs past the end only ended as first shown if its last edit's `new`
  says so.
- A copy from a setting that the real layout lacks has no right value, unless an earlier edit gave that
  setting one. Without one, its target is listed to be measured again.

**Values**
- A recovered number is converted to the real field's width, sign and byte order. Bytes only fit a `bytes`
  field of the same length, and no number or range fits one. A value that doesn't fit is listed to be
  measured again.
- A value that was edited as bytes has no range, so if part of it is lost, the reason is that it didn't
  survive, whatever the real field's type.
- A logged, measured or safe number in hex is the raw bits, so 0xfe in an `i8` is -2.

**The lists**
- A missed edit whose value can't be recovered is listed to be measured again, though its field counts as
  untouched. With `--apply-missed`, a field that an edit missed counts as recoverable, lost or measured.
- undeclared.csv lists a byte whether or not its value changed.
- In unmatched.csv, a value that was copied from a real field is shown in that field's type, even if the
  setting's is narrower.
- undeclared.csv, unmatched.csv and unchanged.csv have no rows for a skipped record, and don't depend on
  `--apply-missed` or the sheets.
- All of a field's measured values have the same outcome, so a later sheet doesn't overrule an earlier one.
  If they conflict, a lost field is still lost, and gets its safe value.
- The summary doesn't count a safe value that's withheld because no stray write reached its field.

**Names**
- The names that can't be saved are `.partial-tree-` followed by digits, or by `of-` and anything, in
  capitals or not.
- A record whose name can't be saved or listed, and that's also skipped for another reason, is listed with
  that one. Its name is spelled out all the same, in measured.csv too. A backslash in a name isn't escaped.
- A name that only the disk of `--out` refuses, such as `one` beside `ONE` on a disk that ignores case,
  isn't skipped. Nothing is saved, the exit code is 3 and the message names the record.

**The inputs**
- The whole run is refused for overlapping fields, an unknown column, setting or record in the log, a
  logged value that doesn't fit its setting, a copy between different types, a file that can't be read,
  or `--out` inside the records' folder.
- A log or a sheet has to be UTF-8, so one that names a record in Latin-1 refuses the run.
- In both, headings are exact, and a row with more or fewer cells than the header refuses the run, since
  there's no telling which cell is which. A sheet's ignored columns may share a name.
- A measured value for a skipped record still has to be one that its field can hold.
- A layout's lines may end in LF, CR LF or CR.
