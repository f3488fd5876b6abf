# salvage

A service utility built for another scanner model has edited a fleet's calibration records at the
wrong offsets. `salvage` replays the logged edits symbolically, tracking where every bit came from.
It sorts the real fields into untouched, recoverable and lost, and writes repaired records and a
list of values to measure again.

    stet build -o tmp/salvage
    tmp/salvage --real example/real.layout --wrong example/wrong.layout \
      --log example/edits.csv example/fleet --out tmp/repaired

```
4 records: 28 fields untouched, 3 recoverable, 1 lost
1 value to measure again, in remeasure.csv
1 safe value written, to stand in until measured
2 missed edits recovered but not written, in recovered.csv (see --apply-missed)
2 records ready to load, in ready.csv
```

- In SC01, `gain` and `dark_offset` were written in each other's places, and both are put back.
- In SC02, the new `gamma` landed on the low byte of `focus`, which was between 512 and 767.
- In SC03, the new `focus` landed on `motor_steps`, which the log's old value restores.

The last two edits *missed*: their own fields were never written. Those fields stay as they are, and
the values meant for them are listed. Add `--apply-missed` to have them written too.

## Measuring what's lost
1. **Run** it as above. tmp/repaired/remeasure.csv asks for SC02's `focus`. Until that's measured,
   its repaired record holds the *safe value* from example/real.layout in place of the stray byte:

       focus        8   u16be  safe 600

2. **Measure** each value, with the scanner started on its repaired record. Copy remeasure.csv, add a
   `measured` column and fill it in, as in example/sheet.csv:

       record,field,reason,original_low,original_high,edited_low,edited_high,measured
       SC02.bin,focus,overwritten,512,767,,,640

3. **Run again,** on the same damaged records and with a new `--out`:

       tmp/salvage --real example/real.layout --wrong example/wrong.layout \
         --log example/edits.csv example/fleet --out tmp/finished \
         --measured example/sheet.csv --apply-missed

```
4 records: 26 fields untouched, 5 recoverable, 0 lost, 1 measured
0 values to measure again, in remeasure.csv
4 records ready to load, in ready.csv
```

The measured 640 has taken the safe value's place. Load the records that ready.csv lists. Nothing is
kept from one run to the next, so as more values come in, give `--measured` once for each sheet so far.

## Settings that ended as first shown
Someone may have typed the old values back, or saved a screen just as it was shown. The record is then
healthy, and its repair would spoil it. The log can't tell whether such a value was meant, so
unchanged.csv lists a record's setting if all of these hold:
- It has a real field, and the layouts disagree on its place or type.
- Its first edit has an `old`.
- Its last edit isn't a copy, and wrote that same value, as its `new` or the record itself shows.

The record is repaired as if the value was meant, but it isn't in ready.csv. Find out which it was:
- **If the value was meant,** the repair is right. Load it from records/, once none of the other things
  that keep a record out of ready.csv applies to it.
- **If it wasn't,** don't load that repair. Take the record's rows for that setting out of the log, and run
  again on the same damaged records. If another row copied from the setting between those edits, empty
  that row's `copied_from` too, and check the value that its field gets by hand.

Without the first edit's `old`, this isn't noticed, and a spoiled record can be called ready.

## What you supply
Only `--measured` can be given more than once. Any other option that's repeated refuses the run, so
join several logs into one, oldest first and with one header.

**The records** are a folder with one binary file for each scanner. They're only read.

Repairing a record twice can undo the repair, so an earlier run's results are refused. That's any
folder named `records` that has fields.csv, recovered.csv, remeasure.csv and skipped.csv beside it,
however its path is spelled. A copy that's kept elsewhere isn't noticed.

**A layout** gives the record's size in bytes, and then a line for each field. Fields with the same
name in both layouts are the same setting, in the same units.

    size 16
    serial       0     bytes  4
    dark_offset  0x06  i16le  safe -2
    bulb_type    13    u16le  bits 12-15   # 0 is the word's lowest bit

A number is unsigned (`u`) or two's complement (`i`): `u8`, `i8`, or 2 to 8 bytes with a byte order,
from `u16le` to `i64be`. Declare anything else, such as a float, as `bytes`, which get no range.
Only declared fields are repaired. Other bits that a stray write reached stay as they were found, and
their bytes are listed in undeclared.csv. To have them repaired, declare them as a field.
Checksums aren't recalculated.

Any field's line may end with `safe VALUE`, a harmless stand-in for the field while it's lost. It's
read as in the log, and one that's missing or doesn't fit refuses the run. In the wrong layout it's
checked, but has no effect. A lost field gets the whole value, even if some of its bits survived or
the value is outside its range. It's still listed to be measured, and no CSV file or exit code changes.
A field in remeasure.csv that no stray write reached, because its edit missed, only gets its safe value
with `--apply-missed`. Without that, it keeps the value that it had.

**The log** is CSV with a header, and a row for each edit, oldest first. Only the first two columns
are needed, but each value that you have can save a measurement.

| Column | Holds |
|-|-|
| `record` | the record's exact file name. Spaces around it count |
| `setting` | the field of the wrong layout that was edited |
| `old` | the value that the utility showed before the edit |
| `new` | the value that it wrote |
| `copied_from` | the setting that it copied the value from, if nobody entered it |

A value is decimal, or hex after `0x`. The log has to list every write, and the records have to be as
the utility left them. A missing row, or a record that's already repaired, can't always be noticed.

**A sheet** for `--measured` is CSV whose header has `record`, `field` and `measured`, in any order.
Other columns are ignored, and so is a row whose `measured` is blank. Names and values are read as in
the log, but by the real layout. An unknown record or field, or a value that its field can't hold,
refuses the run. Each value gets the first outcome that applies:

| Outcome | When |
|-|-|
| `record skipped` | its record is in skipped.csv |
| `not asked for` | without `--measured`, this run wouldn't list the field in remeasure.csv |
| `conflict` | the field was given different values. To settle it, blank out the wrong ones |
| `needs --apply-missed` | no stray write reached the field, and that option isn't given |
| `written out of range` | it's a number outside the edited range, or the original range if there's no edited one. Scanners drift, so it's written anyway |
| `written` | otherwise |

Only the last two change anything. A measurement says nothing about the past, so it never recovers
another field, even one that was meant to be its copy.

## What you get
`--out` names a new folder, which appears whole or not at all.

| File | Holds |
|-|-|
| records/ | the repaired records. A lost field holds its safe value, or with none is left as it was found. Either way, it's wrong until it's measured |
| fields.csv | `untouched`, `recoverable`, `lost` or `measured`, for each field of each record |
| recovered.csv | each recovered value, what the field held, and whether the value was written |
| remeasure.csv | each value to measure again, and why. A number has the range of its original value, and of the edited value if there was one. If nothing in the edited range fits the real field, the reason says so, and a layout may be mistaken |
| undeclared.csv | each run of bytes in which a stray write reached a bit that no real field declares, as decimal offsets |
| unmatched.csv | each edited setting that has no real field of exactly that name, and the value that its last edit would have given it under the real layout. That's empty if there's none, or if any bit of it is undetermined |
| unchanged.csv | each setting that ended as first shown, and that value in the wrong layout's type |
| skipped.csv | each record that has the wrong size, isn't a file, contradicts the log or has a name that can't be saved or listed. It gets no repaired copy |
| measured.csv | each different value that was given for a field, and its outcome |
| ready.csv | each record that's ready to load: it isn't skipped, has no row in remeasure.csv, undeclared.csv or unchanged.csv, and has no missed edit left unwritten. A row in unmatched.csv doesn't hold it back |

A name can't be listed if it isn't UTF-8, or has one of the private characters U+10FE80 to U+10FEFF.
skipped.csv spells out each such byte, as in `M\xfcller`. Rename the file, in the log too, and run again.

The results get the usual permissions of new files, even if the records were private. CSV cells are
exact and aren't escaped for a spreadsheet, which may round a number of over 15 digits, or run a name
that starts with `=`.

The exit code is 0 if every record was sorted, even with lost fields, 1 if some were skipped or a
measured value wasn't written, 2 if the input can't be used, and 3 if the results couldn't be saved.
If they were saved but the summary can't be printed, it's 101, or 141 for a closed pipe.

100,000 records of 256 bytes, with about a million edits, took 12 seconds and 450 MB. Each bit
that's written is traced, so one edit of a 1 MB `bytes` field takes a second or two and 800 MB.
80 edits of a 64 KB field in one record, each with its `old` and `new`, take 2 seconds and 300 MB. Sheets
with 1.6 million rows added 3 seconds and 300 MB to the large fleet.

## What's proved
The proofs are about each record's repaired bits and the findings on it, before they're written to
files. They take the layouts, log and sheets as they were read. They assume that the layouts are correct,
that the log lists every write, and that the record is as the utility left it. If not, even a ready record
can be wrong. They also take each entered value as meant.

A *past* is one way that the damaged record and the log could have come about: an original record, and
the values that were entered. The rules hold for every past, even one that disagrees with what was
measured. A field's *right* value is the one that it would hold if the utility had used the real layout,
with each copy passing on the whole value, even from a field too narrow for it. A write is *stray* if the
layouts disagree on its setting's place or type, or if it copies a misplaced value.

**Recovering**
- A recovered value is the right one. So a value that could have been either of two is never called
  recovered.
- Every field of a repaired record holds its right value, unless it's called measured, or listed as
  one to measure again or as a missed edit. A recovered edit isn't listed as missed if its field
  already holds the value. With `--apply-missed`, no edit is left as missed.
- A field that no stray write reached keeps its bits, and so does every gap between fields. With
  `--apply-missed`, such a field can change only if the log has an edit of its setting.
- A record of the right size that could be read is skipped if it contradicts the log, so that it has no
  past, or if its name can't be saved or listed, and only then. Which names those are is only tested.

**Listing the damage**
- Without `--apply-missed`, a field is called recoverable, lost or measured if a stray write reached
  it, and only then.
- The original range of a lost number includes its original value. If an edit was meant to give it
  another number, there's an edited range too, which includes that number. If the field can hold nothing
  in that range, the reason is that the edited value doesn't fit.
- Nobody is sent to measure a value that could have been recovered. Either two pasts give it different
  right values, or its right value doesn't fit the real field, or it has none, as when it was copied from
  a setting that the real layout lacks.
- Every bit of the record that a stray write reached is in a field called recoverable, lost or
  measured, or in a byte that's listed as undeclared. Only bytes that were hit are listed, lowest first,
  with neighbours joined into one run.
- A setting is listed as unmatched if it was edited and has no real field, and only then. A value that's
  given for it is the right one. If none is given, it has no right value, or two pasts give it different
  ones.
- A setting is listed as unchanged if it ended as first shown, and only then, with that value. Here, its
  last edit wrote the value if it did so in every past. A record with such a setting is never ready.

**Measuring and loading**
- A field that would be lost, and was given one measured value, is called measured and holds exactly
  that value. Every other field has the status, ranges and bits that it would have with no sheets.
- Each measured value of a record that isn't skipped gets the outcome in the table above.
- A lost field that has a safe value holds exactly that value. It's still called lost, and its record
  isn't ready. Only lost fields get safe values, so none replaces a recovered or measured one. A field
  that's listed to be measured but is called untouched gets none.
- In a ready record, every field holds its right value or the one measured for it, and no undeclared
  byte was hit. That no record is held back needlessly is only tested.

**The whole run**
- Missed edits are applied only if `--apply-missed` was given.
- If the run finishes, every record that was found has been skipped, or handed over to be saved just as it
  was repaired and under its own name. It's only skipped if its repair was refused.
- The name that a repaired record is reported under has exactly the bytes of its file's name.
- The command only writes by saving a new folder, after finding that `--out` isn't inside the records'
  folder.

The claims are in src/main.stet, most of them on `repair_record`. src/past.stet, src/promises.stet and
src/measured.stet define their terms.

## What's only tested
- Reading the command line, and refusing an option that's repeated.
- Reading the layouts and the log, and finding a record's file and its edits. It is proved that the
  fields that were read are inside the record and don't overlap, and that each edit names a setting of
  the wrong layout and a record that was found.
- Turning the text of a logged, measured or safe value into bits, and bits back into text.
- Reading the sheets, finding a record's values and counting a repeated one once. Also the outcome
  `record skipped`, and the order of measured.csv.
- That safe values change no CSV file or exit code, and that the wrong layout's have no effect.
- Refusing an earlier run's results.
- Where a field's bits lie, given its offset and byte order. The code and the claims share this.
- That ranges are as narrow as they can be, and that a value isn't said not to fit while some number in its
  edited range does.
- That each unmatched or unchanged setting is listed once, in the wrong layout's order.
- That a record whose edits were all typed back, with each `old` logged, is never changed and called ready.
- Writing each record's file, turning the findings into the CSV files, the summary and the exit code.
- That the results are whole or absent after a kill, a power loss, a disk error or a second run at
  the same time, in simulation.

src/every_history.tests compares the findings on generated one-byte records with all of their
possible histories. test/fleet.py damages fleets with wide fields, under layouts that are unrelated
or nearly agree, and checks the built program's files with and without `--apply-missed`. Where a
value is lost, it shows a second history with the same record and log, and one for each end of a
range. It then runs each fleet with sheets, checks that nothing else changes, and compares the ready
records with the truth. Last, it repeats each run with safe values, and checks that only the lost
fields and one line of the summary change. test/large_table.py checks that 80 logged edits of a 64 KB
table take less than 1 GB.

Indexes and sums that aren't proved safe are checked as the program runs, and so is its limit of
writing only to `--out`. The proofs say nothing of a run that such a check stops.
