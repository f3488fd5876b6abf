# Notes

## Open questions
- **Should a misplaced value be written into a field that no stray write reached?** SPEC.md asks for
  misplaced values to be recovered, and also for such fields to stay byte for byte the same. The two
  conflict when an edit missed its field and nothing else hit that field. The promise wins: the field
  is left alone, and the recovered value is listed for the service manager, who can pass
  `--apply-missed` to have it written. Should that be the default?
- **Which is the "original value" of a field that was both edited and damaged?** It could be what the
  field held before, or what the technician entered. A range is reported for each.

## Rules that must always hold
1. A value is called recovered only when every one of its bits is determined, and then it's the value
   that the field would hold if the utility had used the right layout.
2. A field that no stray write reached stays byte for byte the same, unless `--apply-missed` asks
   for an edit that missed it to be completed.
3. The range reported for a partly lost number includes its original value.
4. Nobody is sent to measure a value that the records and the log determine, and every damaged field
   is either repaired or listed to be measured again.
5. A record that contradicts the log is never passed off as repaired.
6. The damaged records are never changed, and the results appear whole or not at all.
