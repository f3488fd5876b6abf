# Notes

## Open questions
- **Should a misplaced value be written into a field that no stray write reached?** SPEC.md asks for
  misplaced values to be recovered, and also for such fields to stay byte for byte the same. The two
  conflict when an edit missed its field and nothing else hit that field. The promise wins: the field
  is left alone, and the recovered value is listed for the service manager, who can pass
  `--apply-missed` to have it written. Should that be the default?
- **Which is the "original value" of a field that was both edited and damaged?** It could be what the
  field held before, or what the technician entered. A range is reported for each.
- **Should a stray write between fields be reported?** Bits that the real layout doesn't declare stay
  as they were found, with no mention, even if the log has their old value. They could be listed,
  and restored where they're known.
- **Should an edit of a setting that the real layout lacks be listed?** Only the damage that it did is.
  So if the layouts spell one setting differently, as `gain` and `Gain`, its edited value is in no
  report. The summary could name such settings.
- **Should the log be able to identify a damaged record?** Run on its own output, the command can
  swap two fields back and call them recoverable. A column with each damaged record's hash would stop
  that. Nothing would show a missing row, short of a checksum in the record.
- **Do the records have a checksum?** None is recalculated, so a scanner that checks one may refuse a
  repaired record. A layout would have to say where it is and how it's worked out.
- **Should a record with a lost field be kept apart?** It's in records/ with the rest, and that field
  holds what the stray write left. Such records could go in a folder of their own, so that nobody
  loads one before it's measured.
- **Are the results private, and are they opened in a spreadsheet?** They get the usual permissions
  of new files, even if the records were private. The CSV cells are exact, so a spreadsheet would round
  a number of over 15 digits, and run a name that starts with `=`. Escaping those would alter what
  a program reads.

## Rules that must always hold
1. A value is called recovered only when every one of its bits is determined, and then it's the value
   that the field would hold if the utility had used the right layout.
2. A field that no stray write reached stays byte for byte the same, unless `--apply-missed` asks
   for an edit that missed it to be completed.
3. The range reported for a partly lost number includes its original value.
4. Nobody is sent to measure a value that the records and the log determine, and every damaged field
   is either repaired or listed to be measured again.
5. A record that contradicts the log is never passed off as repaired.
6. The damaged records are never changed, and the results appear whole or not at all.

## Other rules
- A write is stray unless both layouts give its setting the same bits and type. Even then, a copy is
  stray if its source is misplaced or holds a misplaced value.
- An edit writes just its setting's bits, and an entered value doesn't depend on what the utility showed.
- What's written past the end of a record is dropped, and what's read there could be anything.
- A recovered number is converted to the real field's width, sign and byte order. If it doesn't fit,
  it's listed to be measured again. Bytes only fit a `bytes` field of the same length.
- A field that was both edited and damaged gets the edited value or none, and never its old one.
- A copy from a setting that the real layout lacks has no right value, unless an earlier edit gave that
  setting one. Its target is listed to be measured again.
- A missed edit whose value can't be recovered is listed to be measured again, though its field is
  untouched. One whose value the field already holds isn't listed at all.
- With `--apply-missed`, a field that an edit missed counts as recoverable or lost.
- The whole run is refused for overlapping fields, an unknown column, setting or record in the log, a
  logged value that doesn't fit its setting, a copy between different types, a file that can't be read,
  or `--out` inside the records' folder.
- A logged number in hex is the setting's raw bits, so 0xfe in an `i8` is -2.
- A layout's size is below 4 GiB, and its lines may end in LF, CR LF or CR.
