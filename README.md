# salvage

`salvage` repairs scanners' calibration records after a service utility has edited them with another
model's layout, so that its values went to the wrong places. You give it both layouts, the damaged
records and the utility's log. It replays the edits, tracking where every bit came from, and writes the
repaired records, a list of the values to measure again, and a list of the records that are ready to load.

This page uses a few words in a fixed sense.
- A layout divides a record into named *fields*. The *real layout* is the one that the records have. The
  *wrong layout* is the one that the utility assumed, and its fields are also called *settings*.
- A real field's *right value* is the one that it would hold if the utility had used the real layout.
- A write is *stray* unless both layouts give its setting the same bits and type. Even then, a copy from
  another setting is stray if that one is misplaced, or holds a misplaced value.
- A field is *untouched* if no stray write reached it. Otherwise it's *recoverable* if its right value can
  be worked out and fits it, and *lost* if not.
- An edit *missed* if it went elsewhere, and left its own field untouched and without the new value.

## An example
The folder example/ has four records, two layouts and a log. From the top of the project, build the
program and repair them. The folder that `--out` names mustn't exist yet.

    stet build -o tmp/salvage
    tmp/salvage --real example/real.layout --wrong example/wrong.layout \
      --log example/edits.csv example/fleet --out tmp/repaired

```
4 records: 28 fields untouched, 3 recoverable, 1 lost
1 value to measure again, in remeasure.csv
1 safe value written, to stand in until measured
2 missed edits recovered but not written, in recovered.csv (see --apply-missed)
2 records ready to load, in ready.csv
```

- In SC01, `gain` and `dark_offset` were written in each other's places, and both are put back.
- In SC02, the new `gamma` landed on the low byte of `focus`. That's lost, but was between 512 and 767.
- In SC03, the new `focus` landed on `motor_steps`, which the log's old value restores.
- SC04 wasn't edited.

The edits of SC02 and SC03 missed. Their own fields stay as they are, and the values meant for them are
listed. Add `--apply-missed` to have those written too.

Three steps finish the job.
1. **Look up what's lost.** tmp/repaired/remeasure.csv asks for SC02's `focus`. Until that's measured,
   its repaired record holds a harmless *safe value* from example/real.layout in place of the stray byte:

       focus        8   u16be  safe 600

2. **Measure each value,** with the scanner started on its repaired record. First read the [limits](#limits),
   since not every record is safe to start. Copy remeasure.csv, add a `measured` column and fill it in. That
   makes a *sheet*, like example/sheet.csv:

       record,field,reason,original_low,original_high,edited_low,edited_high,measured
       SC02.bin,focus,overwritten,512,767,,,640

3. **Run again,** on the same damaged records and with a new `--out`:

       tmp/salvage --real example/real.layout --wrong example/wrong.layout \
         --log example/edits.csv example/fleet --out tmp/finished \
         --measured example/sheet.csv --apply-missed

```
4 records: 26 fields untouched, 5 recoverable, 0 lost, 1 measured
0 values to measure again, in remeasure.csv
4 records ready to load, in ready.csv
```

The measured 640 has taken the safe value's place. Load the records that ready.csv lists. Nothing is
kept from one run to the next, so as more values come in, give `--measured` once for each sheet so far.

## What you supply
Give `--real`, `--wrong`, `--log`, `--out` and the folder of records once each, since a second one refuses
the run. If you have several logs, join them into one, oldest first and with one header. You can give
`--measured` as often as you have sheets, and repeating `--apply-missed` makes no difference.

**The records** are a folder with one binary file for each scanner. They're only read.

Repairing a record twice can undo the repair, so an earlier run's results are refused. That's any
folder named `records` that has fields.csv, recovered.csv, remeasure.csv and skipped.csv beside it,
however its path is spelled.

**A layout** gives the record's size in bytes, and then a line for each field. Fields with the same
name in both layouts mean the same thing, in the same units.

    size 16
    serial       0     bytes  4
    dark_offset  0x06  i16le  safe -2
    bulb_type    13    u16le  bits 12-15   # 0 is the word's lowest bit

A number is unsigned (`u`) or two's complement (`i`): `u8`, `i8`, or 2 to 8 bytes with a byte order,
from `u16le` to `i64be`. Declare anything else, such as a float, as `bytes`, which get no range.
Only declared fields are repaired. Other bits that a stray write reached stay as they were found, and
their bytes are listed in undeclared.csv. To have them repaired, declare them as a field.

Any field's line may end with `safe VALUE`, which stands in for the field while it's lost. It's
read as in the log, and one that's missing or doesn't fit refuses the run. In the wrong layout it's
checked, but has no effect. A lost field gets the whole value, even if some of its bits survived or
the value is outside its range. It's still listed to be measured, and no CSV file or exit code changes.
A field in remeasure.csv that no stray write reached, because its edit missed, only gets its safe value
with `--apply-missed`. Without that, it keeps the value that it had.

**The log** is CSV with a header, and a row for each edit, oldest first. Only the first two columns
are needed, but each value that you have can save a measurement.

| Column | Holds |
|-|-|
| `record` | the record's exact file name. Spaces around it count |
| `setting` | the field of the wrong layout that was edited |
| `old` | the value that the utility showed before the edit |
| `new` | the value that it wrote |
| `copied_from` | the setting that it copied the value from, if nobody entered it |

A value is decimal, or hex after `0x`.

**A sheet** for `--measured` is CSV whose header has `record`, `field` and `measured`, in any order.
Other columns are ignored, and so is a row whose `measured` is blank. Names and values are read as in
the log, but by the real layout. An unknown record or field, or a value that its field can't hold,
refuses the run. Each value gets the first outcome that applies:

| Outcome | When |
|-|-|
| `record skipped` | its record is in skipped.csv |
| `not asked for` | without `--measured`, this run wouldn't list the field in remeasure.csv |
| `conflict` | the field was given different values. To settle it, blank out the wrong ones |
| `needs --apply-missed` | no stray write reached the field, and that option isn't given |
| `written out of range` | it's a number outside the edited range, or the original range if there's no edited one. Scanners drift, so it's written anyway |
| `written` | otherwise |

Only the last two change anything. A measurement says nothing about the past, so it never recovers
another field, even one that was meant to be its copy.

## What you get
`--out` names a new folder, which appears whole or not at all.

| File | Holds |
|-|-|
| records/ | the repaired records. A lost field holds its safe value, or with none is left as it was found. Either way, it's wrong until it's measured |
| fields.csv | `untouched`, `recoverable`, `lost` or `measured`, for each field of each record |
| recovered.csv | each recovered value, what the field held, and whether the value was written |
| remeasure.csv | each value to measure again, and why. A number has the range of its original value, and of the edited value if there was one. If nothing in the edited range fits the real field, the reason says so, and a layout may be mistaken |
| undeclared.csv | each run of bytes in which a stray write reached a bit that no real field declares, as decimal offsets |
| unmatched.csv | each edited setting that has no real field of exactly that name, and the value that its last edit would have given it under the real layout. That's empty if there's none, or if any bit of it is undetermined |
| unchanged.csv | each setting that [ended as first shown](#settings-that-ended-as-first-shown), and that value in the wrong layout's type |
| skipped.csv | each record that has the wrong size, isn't a file, contradicts the log or has a name that can't be saved or listed. It gets no repaired copy |
| measured.csv | each different value that was given for a field, and its outcome |
| ready.csv | each record that's ready to load: it isn't skipped, has no row in remeasure.csv, undeclared.csv or unchanged.csv, and has no missed edit left unwritten. A row in unmatched.csv doesn't hold it back |

unmatched.csv and unchanged.csv give a record's settings in the wrong layout's order.

A name can't be listed if it isn't UTF-8, or has one of the private characters U+10FE80 to U+10FEFF.
skipped.csv spells out each such byte, as in `M\xfcller`. Rename the file, in the log too, and run again.

The exit code is 0 if every record was sorted, even with lost fields, 1 if some were skipped or a
measured value wasn't written, 2 if the input can't be used, and 3 if the results couldn't be saved.
If they were saved but the summary can't be printed, it's 101, or 141 for a closed pipe.

## Settings that ended as first shown
Someone may have typed the old values back into the utility, or saved a screen just as it was shown. The
record is then healthy, and its repair would spoil it. The log can't tell whether such a value was meant,
so unchanged.csv lists a record's setting if all of these hold:
- It has a real field, and the layouts disagree on its place or type.
- Its first edit has an `old`.
- Its last edit isn't a copy, and wrote that same value, as its `new` or the record itself shows.

The record is repaired as if the value was meant, but it isn't in ready.csv. Find out which it was:
- **If the value was meant,** the repair is right. Load it from records/, once none of the other things
  that keep a record out of ready.csv applies to it.
- **If it wasn't,** don't load that repair. Take the record's rows for that setting out of the log, and run
  again on the same damaged records. If another row copied from the setting between those edits, empty
  that row's `copied_from` too, and check the value that its field gets by hand.

## Limits
**It trusts what you give it.** The layouts have to be correct, the log has to list every write in order,
and the records have to be as the utility left them. If not, even a ready record can be wrong.
- A record that the log never mentions is taken as healthy and is ready, even if it's a backup copy of a
  damaged one.
- A log that's in the wrong order, or lacks a row, can't always be noticed.
- A setting that ended as first shown isn't noticed unless its first edit has an `old`, so a record that
  the repair has spoiled can be called ready.
- Repaired records aren't recognized if they're read back from the scanners or copied elsewhere, if
  remeasure.csv or another of the four files that mark them was moved away, or if a killed run left them.
  They're then repaired twice.

**It doesn't repair everything.**
- A lost field with no safe value, and an undeclared byte that was hit, still hold stray bytes when the
  scanner is started for measuring.
- Checksums aren't recalculated.

**Take care with its files.**
- The results get the usual permissions of new files, even if the records were private.
- CSV cells are exact and aren't escaped for a spreadsheet, which may round a number of over 15 digits, or
  run a name that starts with `=`.

**Large inputs take memory,** since each bit that's written is traced.
- A layout's size has to be below 4 GiB.
- 100,000 records of 256 bytes, with about a million edits, took 12 seconds and 450 MB. Sheets with 1.6
  million rows added 3 seconds and 300 MB to that.
- One edit of a 1 MB `bytes` field takes a second or two and 800 MB.
- 80 edits of a 64 KB field in one record, each with its `old` and `new`, take 2 seconds and 300 MB.

## What's proved
The proofs are about each record's repaired bits and the findings on it, before they're written to
files. They take the layouts, log and sheets as they were read, and trust them as the limits above say.
They also take each entered value as meant.

A *past* is one way that the damaged record and the log could have come about: an original record, and
the values that were entered. The rules hold for every past, even one that disagrees with what was
measured. In working out a right value, each copy passes on the whole value, even from a field too narrow
for it.

**Recovering**
- A recovered value is the right one. So a value that could have been either of two is never called
  recovered.
- Every field of a repaired record holds its right value, unless it's called measured, or listed as
  one to measure again or as a missed edit. A recovered edit isn't listed as missed if its field
  already holds the value. With `--apply-missed`, no edit is left as missed.
- A field that no stray write reached keeps its bits, and so does every gap between fields. With
  `--apply-missed`, such a field can change only if the log has an edit of its setting.
- A record of the right size that could be read is skipped if it contradicts the log, so that it has no
  past, or if its name can't be saved or listed, and only then. Which names those are is only tested.

**Listing the damage**
- Without `--apply-missed`, a field is called recoverable, lost or measured if a stray write reached
  it, and only then.
- The original range of a lost number includes its original value. If an edit was meant to give it
  another number, there's an edited range too, which includes that number. If the field can hold nothing
  in that range, the reason is that the edited value doesn't fit.
- Nobody is sent to measure a value that could have been recovered. Either two pasts give it different
  right values, or its right value doesn't fit the real field, or it has none, as when it was copied from
  a setting that the real layout lacks.
- Every bit of the record that a stray write reached is in a field called recoverable, lost or
  measured, or in a byte that's listed as undeclared. Only bytes that were hit are listed, lowest first,
  with neighbours joined into one run.
- A setting is listed as unmatched if it was edited and has no real field, and only then. A value that's
  given for it is the right one. If none is given, it has no right value, or two pasts give it different
  ones.
- A setting is listed as unchanged if it ended as first shown, and only then, with that value. Here, its
  last edit wrote the value if it did so in every past. A record with such a setting is never ready.

**Measuring and loading**
- A field that would be lost, and was given one measured value, is called measured and holds exactly
  that value. Every other field has the status, ranges and bits that it would have with no sheets.
- Each measured value of a record that isn't skipped gets the outcome in the table above.
- A lost field that has a safe value holds exactly that value. It's still called lost, and its record
  isn't ready. Only lost fields get safe values, so none replaces a recovered or measured one. A field
  that's listed to be measured but is called untouched gets none.
- In a ready record, every field holds its right value or the one measured for it, and no undeclared
  byte was hit. That no record is held back needlessly is only tested.

**The whole run**
- Missed edits are applied only if `--apply-missed` was given.
- If the run finishes, every record that was found has been skipped, or handed over to be saved just as it
  was repaired and under its own name. It's only skipped if its repair was refused.
- The name that a repaired record is reported under has exactly the bytes of its file's name.
- The command only writes by saving a new folder, after finding that `--out` isn't inside the records'
  folder.

The claims are in src/main.stet, each with the number of its rule in NOTES.md. src/promises.stet and
src/past.stet define their terms.

## What's only tested
These jobs and rules have tests, but no proof:
- Reading the command line, and refusing a second layout, log or folder.
- Reading the layouts and the log, and finding a record's file and its edits. It is proved that the
  fields that were read are inside the record and don't overlap, and that each edit names a setting of
  the wrong layout and a record that was found.
- Turning the text of a logged, measured or safe value into bits, and bits back into text.
- Reading the sheets, finding a record's values and counting a repeated one once. Also the outcome
  `record skipped`, and the order of measured.csv.
- That safe values change no CSV file or exit code, and that the wrong layout's have no effect.
- Refusing an earlier run's results.
- Where a field's bits lie, given its offset and byte order. The code and the claims share this.
- That ranges are as narrow as they can be, and that a value isn't said not to fit while some number in its
  edited range does.
- That each unmatched or unchanged setting is listed once, in the wrong layout's order.
- That a record whose edits were all typed back, with each `old` logged, is never changed and called ready.
- Writing each record's file, turning the findings into the CSV files, the summary and the exit code.
- That the results are whole or absent after a kill, a power loss, a disk error or a second run at
  the same time, in simulation.

The tests in src/command/ run the whole command on a simulated machine.
src/every_history.tests compares the findings on generated one-byte records with all of their
possible histories. test/fleet.py damages fleets with wide fields, under layouts that are unrelated
or nearly agree, and checks the built program's files with and without `--apply-missed`. Where a
value is lost, it shows a second history with the same record and log, and one for each end of a
range. It then runs each fleet with sheets, checks that nothing else changes, and compares the ready
records with the truth. Last, it repeats each run with safe values, and checks that only the lost
fields and one line of the summary change. test/large_table.py checks that 80 logged edits of a 64 KB
table take less than 1 GB.

Indexes and sums that aren't proved safe are checked as the program runs, and so is its limit of
writing only to `--out`. The proofs say nothing of a run that such a check stops.
