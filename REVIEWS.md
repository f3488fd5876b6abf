# Reviews

## 2027-01-09, at 6084b07

### Bugs, worst first
**1. A second `--log` silently replaces the first, and a damaged record is called ready to load.**
Split the example's log in two, and give both parts, as README.md has you do with sheets:

    head -3 example/edits.csv > tmp/jan.csv
    (head -1 example/edits.csv; tail -2 example/edits.csv) > tmp/feb.csv
    tmp/salvage --real example/real.layout --wrong example/wrong.layout \
      --log tmp/jan.csv --log tmp/feb.csv example/fleet --out tmp/two --apply-missed

- Right: refuse the run with exit code 2, or use both logs, which gives SC01 a `gain` of 1040 and a
  `dark_offset` of -9. Every edit was supplied, and by NOTES.md's rules 4 and 11 a damaged field is
  repaired or listed, and a ready record holds the right values.
- Seen: exit code 0, and no warning. SC01.bin is `untouched` in every field and is in ready.csv, with
  `gain` still 65527 and `dark_offset` 1040. The first log may even be a file that doesn't exist.
  A repeated `--real` is dropped in the same way.

**2. (Minor) A record whose name isn't UTF-8 is listed under a name that no file has.** Add an
undamaged record named `M\xfcller`, which is Müller in Latin-1, to a fleet.

- Right: list it by its exact name, or skip it as a name that can't be saved. README.md says that CSV
  cells are exact, and to load the records that ready.csv lists.
- Seen: exit code 0, and no warning. It's saved as records/`M\xfcller`, but ready.csv has
  `M\xf4\x8f\xbb\xbcller`, so loading by that list misses it. If it's damaged, a log that has its exact
  name refuses the whole run, as not UTF-8.

### Gaps, for the owner to decide
Each was tried. Most are named in README.md or NOTES.md, and none is counted as a bug.
1. **Records that are read back from the scanners get repaired twice, and a safe value can then pass for
   a calibration.** The round of measuring now puts repaired records on the scanners, so this is easier
   to do by mistake. The real layout is `size 3`, `a 0 u8`, `b 1 u8 safe 2`, the wrong one has `a 1 u8`,
   and the log has one edit of `a`, with no values. With `--apply-missed`, record `ABC` becomes `B\x02C`.
   Run on a copy of that, with `b` measured, `a` is "recovered" as 2 where 66 is right, and the record
   is ready, with exit code 0. The first run's own records/ is accepted too, once its remeasure.csv has
   been moved away to serve as the sheet. Should a run be able to tell which records it was meant for?
2. **A field in remeasure.csv can go without its safe value,** which the ticket gives to each one. With
   `a 0 u8 safe 1`, and an edit of `a` that landed past the record's end, `a` is listed but keeps its
   65, unless `--apply-missed` is given. This is NOTES.md's open question. It does keep SPEC.md's promise.
3. **Nothing says which records are safe to start for measuring.** A lost field with no safe value,
   and an undeclared byte that was hit, still hold the stray bytes. Only the summary's counts differ, so
   one misplaced `#` before `safe` is easy to miss.
4. **A sheet or log that's cut short can give a ready record.** A last row cut from `640` to `64` is
   written, though the range is 512 to 767. The summary mentions it, but the record is ready and the exit
   code is 0. A record whose rows were cut from the log is called untouched and ready, with no sign.
5. **A value is copied on from a field that couldn't have held it.** Enter 300 in `b`, which is really
   a `u8`, and copy `b` to `c`, a `u16le`. `b` is listed to be measured, but `c` is recovered as 300.
6. **Edits of a large table are slow even where the layouts agree.** One edit of a 64 KB `bytes` field
   in each of 200 records took 12 seconds, with nothing to repair. That's a minute for each thousand.

### Tried, with nothing else found
- 600 generated fleets against a model written for this review, with bit fields, both byte orders, 1 to
  8 bytes, writes past the end, sheets and safe values. All 90,700 fields were as it expected.
- 20 odd `safe` lines, such as a field named `safe`, the ends of a signed bit field, hex and comments.
  19 spellings of a measured value, and 30 odd record names.
- Byte-order marks, lone CRs, stray quotes, blank rows, the same sheet twice, and empty logs and fleets.
- Links, pipes, `--out` inside the records by several spellings, and a run's results fed back to it.
- A kill while saving, a second run at the same time, and a record cut short or removed during a run.
- 100,000 records (3 s), 65,536 fields that were all edited (9 s for 5 records), 500,000 edits of one
  record (4 s), and 300,000 conflicting measurements (0.1 s).
