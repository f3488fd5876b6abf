# Reviews

## 2027-01-09, at 6084b07

### Bugs, worst first
**1. A second `--log` silently replaces the first, and a damaged record is called ready to load.**
Split the example's log in two, and give both parts, as README.md has you do with sheets:

    head -3 example/edits.csv > tmp/jan.csv
    (head -1 example/edits.csv; tail -2 example/edits.csv) > tmp/feb.csv
    tmp/salvage --real example/real.layout --wrong example/wrong.layout \
      --log tmp/jan.csv --log tmp/feb.csv example/fleet --out tmp/two --apply-missed

- Right: refuse the run with exit code 2, or use both logs, which gives SC01 a `gain` of 1040 and a
  `dark_offset` of -9. Every edit was supplied, and by NOTES.md's rules 4 and 11 a damaged field is
  repaired or listed, and a ready record holds the right values.
- Seen: exit code 0, and no warning. SC01.bin is `untouched` in every field and is in ready.csv, with
  `gain` still 65527 and `dark_offset` 1040. The first log may even be a file that doesn't exist.
  A repeated `--real` is dropped in the same way.

**2. (Minor) A record whose name isn't UTF-8 is listed under a name that no file has.** Add an
undamaged record named `M\xfcller`, which is Müller in Latin-1, to a fleet.

- Right: list it by its exact name, or skip it as a name that can't be saved. README.md says that CSV
  cells are exact, and to load the records that ready.csv lists.
- Seen: exit code 0, and no warning. It's saved as records/`M\xfcller`, but ready.csv has
  `M\xf4\x8f\xbb\xbcller`, so loading by that list misses it. If it's damaged, a log that has its exact
  name refuses the whole run, as not UTF-8.

### Gaps, for the owner to decide
Each was tried. Most are named in README.md or NOTES.md, and none is counted as a bug.
1. **Records that are read back from the scanners get repaired twice, and a safe value can then pass for
   a calibration.** The round of measuring now puts repaired records on the scanners, so this is easier
   to do by mistake. The real layout is `size 3`, `a 0 u8`, `b 1 u8 safe 2`, the wrong one has `a 1 u8`,
   and the log has one edit of `a`, with no values. With `--apply-missed`, record `ABC` becomes `B\x02C`.
   Run on a copy of that, with `b` measured, `a` is "recovered" as 2 where 66 is right, and the record
   is ready, with exit code 0. The first run's own records/ is accepted too, once its remeasure.csv has
   been moved away to serve as the sheet. Should a run be able to tell which records it was meant for?
2. **A field in remeasure.csv can go without its safe value,** which the ticket gives to each one. With
   `a 0 u8 safe 1`, and an edit of `a` that landed past the record's end, `a` is listed but keeps its
   65, unless `--apply-missed` is given. This is NOTES.md's open question. It does keep SPEC.md's promise.
3. **Nothing says which records are safe to start for measuring.** A lost field with no safe value,
   and an undeclared byte that was hit, still hold the stray bytes. Only the summary's counts differ, so
   one misplaced `#` before `safe` is easy to miss.
4. **A sheet or log that's cut short can give a ready record.** A last row cut from `640` to `64` is
   written, though the range is 512 to 767. The summary mentions it, but the record is ready and the exit
   code is 0. A record whose rows were cut from the log is called untouched and ready, with no sign.
5. **A value is copied on from a field that couldn't have held it.** Enter 300 in `b`, which is really
   a `u8`, and copy `b` to `c`, a `u16le`. `b` is listed to be measured, but `c` is recovered as 300.
6. **Edits of a large table are slow even where the layouts agree.** One edit of a 64 KB `bytes` field
   in each of 200 records took 12 seconds, with nothing to repair. That's a minute for each thousand.

### Tried, with nothing else found
- 600 generated fleets against a model written for this review, with bit fields, both byte orders, 1 to
  8 bytes, writes past the end, sheets and safe values. All 90,700 fields were as it expected.
- 20 odd `safe` lines, such as a field named `safe`, the ends of a signed bit field, hex and comments.
  19 spellings of a measured value, and 30 odd record names.
- Byte-order marks, lone CRs, stray quotes, blank rows, the same sheet twice, and empty logs and fleets.
- Links, pipes, `--out` inside the records by several spellings, and a run's results fed back to it.
- A kill while saving, a second run at the same time, and a record cut short or removed during a run.
- 100,000 records (3 s), 65,536 fields that were all edited (9 s for 5 records), 500,000 edits of one
  record (4 s), and 300,000 conflicting measurements (0.1 s).

## 2027-01-09, a second review, at 6c7e129

### Bugs
No new one was found. Both of those above are still there, and a repeated `--wrong` or `--out` is
dropped as `--log` is.

### More gaps, for the owner to decide
Each was tried, and follows from a rule in README.md or NOTES.md, so none is counted as a bug. Unless
it says otherwise, the real layout is `size 2`, `a 0 u8`, `b 1 u8`, the wrong one has `a 1 u8` and
`b 0 u8`, and the record is `one`. The exit code was 0 in all but the last.

7. **An edit that changed nothing, or was undone, spoils a healthy record, which is then called ready.**
   The record is `AB`, and the log has `record,setting,old,new`, `one,a,66,66` and `one,b,65,65`, as when
   a technician saves the screen as it was shown. The record is still exactly its original, but the
   repair makes it `BA`, even without `--apply-missed`. The same happens if the technician changes both
   values, sees that the scanner misbehaves, and types the old ones back. NOTES.md says that an entered
   value doesn't depend on what the utility showed, but these do, and README.md doesn't warn of it.
   Should a setting whose last `new` equals its first `old` be pointed out, or count as not edited?
8. **A copy of a damaged record is called untouched and ready.** Copy the example's SC01.bin to
   SC01.bin.bak in its fleet. ready.csv lists both, and the copy still has `gain` and `dark_offset`
   swapped. A hard link is ready too, and so is any other file of the right size. Should the report
   say which records the log never mentions? That would also show a record cut from the log (gap 4).
9. **A log that's newest first can give a wrong value in a ready record.** In `AB`, `a` was set to 88 and
   then 89, which left `AY`. Give the rows of `record,setting,old` as `one,a,88` and then `one,a,66`, with
   `--apply-missed`: `b` is "recovered" as 88 where 66 is right. The log can't have a column of times, so
   nothing can check the order.
10. **An edited range can lie wholly outside what its field can hold.** The wrong layout is `size 3`,
    `a 1 u16be`, the record is `AB`, and `a` was edited once, with no values. remeasure.csv gives `a`,
    a `u8`, the edited range 16896 to 17151, and says just that the value didn't survive. No measured
    value can be in that range, and the likely cause, a mistake in a layout, isn't hinted at.
11. **Logged values of a large table take about 55 MB for each edit of 64 KB,** even where the layouts
    agree. 80 such edits of one record, with `old` and `new`, are a log of 21 MB, and took 4.5 GB and
    10 seconds. Without the values they took 65 MB and 1 second. README.md gives only one edit's cost.
12. **What a killed run leaves behind is accepted as damaged records.** Given
    `.partial-tree-of-o/.partial-tree-N/records` and another `--out`, a run swapped `one`'s repaired fields
    back and listed it as ready. The exit code was 1, but only for a record that the kill had cut short.
    The folder is hidden, so this is unlikely.

### Tried, with nothing else found
- 1,536 measured values at and past the ends of every width from 1 to 64 bits, signed and unsigned, in
  decimal and hex, checking the saved bytes and measured.csv. Also the given cases' exit codes and output.
- 720 orders of the arguments, 13 mistaken options, and 19 odd names for each of the records' folder,
  `--out`, the log and the working folder.
- 546 record names, with each allowed ASCII character first, last and in the middle, through the log,
  records/ and ready.csv. The only three that failed hold private-use characters from U+10FE80 to
  U+10FEFC, which a log can't name. That's bug 2 from the other side.
- Logs that are doubled, in UTF-16, split by semicolons or have repeated columns, and a mistake's line
  number after blank lines and quoted line breaks. Copies from a setting itself, and from past the end.
- A limit on file size or open files, a full or closed standard output, umasks, SIGTERM and SIGHUP with
  a rerun, and the records' folder being replaced or `--out` appearing during a run.
- Layouts of size 0 and of 4 GiB less one byte, five 16 MB tables (9 s), a 1 MB safe or measured value
  (0.2 s), and 500 records with 4,096 shifted fields each (4 s).

Not tried: a user who lacks permission for a file, a disk that's really full, or one that ignores case.
