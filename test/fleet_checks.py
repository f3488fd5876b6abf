"""Compares a run's results with the model. Each check counts the kinds of result in `seen`."""
import os

from fleet_model import Origin, agrees, origin_of, outcome_of, unchanged_rows, undeclared_rows

OVERWRITTEN = "overwritten"
EDIT_LOST = "the edited value didn't survive"
DOES_NOT_FIT = "the edited value doesn't fit the real field"
NO_SUCH_SOURCE = "copied from a setting that this model lacks"
WRITTEN = ["written", "written out of range"]


def check_repair(run, seen):
    """Checks every result of a run that had no sheets and no safe values."""
    assert run.exit_code == 0, run.out
    records, rows = run.fleet.records, run.rows("fields.csv")
    recovered, remeasure = run.rows_by_field("recovered.csv"), run.rows_by_field("remeasure.csv")
    assert [row["record"] for row in rows] == sorted(records), "every record has a row"
    for statuses in rows:
        check_record(run, records[statuses["record"]], statuses, recovered, remeasure, seen)
    assert not recovered and not remeasure, "no row is left unchecked"
    check_lists(run, seen)
    check_ready(run, {}, seen)


def check_record(run, record, statuses, recovered, remeasure, seen):
    """Checks and removes the record's rows, and checks its repaired copy."""
    fleet, name = run.fleet, record.name
    assert (fleet.folder / "fleet" / name).read_bytes() == record.damaged, (fleet.folder, name)
    repaired = bytearray(record.damaged)
    for field in fleet.real.values():
        key, where = (name, field.name), (run.out, name, field.name)
        status, is_reached = statuses[field.name], record.is_reached(field)
        found, value = field.get(record.damaged), record.right[field.name]
        is_listed = key in recovered or key in remeasure
        assert (status != "untouched") == (is_reached or run.apply_missed and is_listed), where
        assert is_reached or field.name in record.edited or not is_listed, where
        seen[status] += 1
        is_wide_edit = field.name in record.edited and field.width > 8
        if is_wide_edit and agrees(fleet.real, fleet.wrong[field.name]):
            seen[f"agreed and {status}"] += 1
        if is_listed and not is_reached:
            seen[f"missed and {status}"] += 1

        if row := recovered.pop(key, None):
            assert status != "lost" and (is_reached or found != value), where
            assert (row["found"], row["recovered"]) == (str(found), str(value)), where
            assert row["written"] == ("yes" if status == "recoverable" else "no"), where
            if status == "recoverable":
                field.put(repaired, value)
        elif row := remeasure.pop(key, None):
            seen[row["reason"]] += 1
            assert status != "recoverable", where
            if not run.apply_missed:  # With it, check_same_lists expects the same rows.
                check_loss(row, field, fleet.real, record)
        else:
            assert status == "untouched" and found == value, where
    assert run.repaired(name) == repaired, (run.out, name)


def check_loss(row, field, real, record):
    """Checks that a field couldn't have been recovered, and that no narrower range would do."""

    def check_range(column, origin, value):
        """Returns the ends of the range that aren't the true value. Each has to be possible."""
        low, high = row[f"{column}_low"], row[f"{column}_high"]
        if origin is None or origin.field.kind == "bytes":
            assert low == high == "", row
            return set()
        others = {int(low), int(high)} - {value}
        assert int(low) <= value <= int(high), row
        assert all(record.is_possible(origin, end) for end in others), row
        return others

    def is_misfit():
        """Whether nothing in the edited range fits, or for bytes, whether the value is known."""
        if origin.field.kind == "bytes":
            return record.determines(origin, right)
        if field.kind == "bytes":
            return True
        least = -(1 << field.width - 1) if field.kind == "i" else 0
        return int(row["edited_high"]) < least or int(row["edited_low"]) >= least + 2**field.width

    right = record.right[field.name]
    own, origin = Origin(field, None), origin_of(field.name, real, record.edits)
    other_originals = check_range("original", own, field.get(record.original))
    other_edits = check_range("edited", None if origin == own else origin, right)
    if origin is None:
        assert row["reason"] == NO_SUCH_SOURCE, row
    elif origin != own and is_misfit():
        assert row["reason"] == DOES_NOT_FIT and not field.can_hold(right), row
    else:
        assert row["reason"] == (OVERWRITTEN if origin == own else EDIT_LOST), row
        if origin.field.kind == "bytes":
            assert not record.determines(origin, right), row
        else:
            assert other_originals if origin == own else other_edits, row


def check_lists(run, seen):
    """Checks undeclared.csv, unchanged.csv and unmatched.csv."""
    fleet, undeclared, unchanged, unmatched = run.fleet, [], [], []
    for name, record in sorted(fleet.records.items()):
        undeclared += undeclared_rows(record, fleet.real)
        unchanged += unchanged_rows(record, fleet.real, fleet.wrong)
        lacking = record.edited - set(fleet.real)
        unmatched += [(name, setting) for setting in fleet.wrong if setting in lacking]
    assert run.rows("undeclared.csv") == undeclared, run.out
    seen.update("undeclared" for _ in undeclared)
    assert run.rows("unchanged.csv") == unchanged, run.out
    seen.update("unchanged" for _ in unchanged)
    rows = run.rows("unmatched.csv")
    assert [(row["record"], row["setting"]) for row in rows] == unmatched, run.out
    for row in rows:
        seen["unmatched with a value" if row["value"] else "unmatched with none"] += 1
        if not run.apply_missed:  # With it, check_same_lists expects the same rows.
            check_unmatched(row, fleet.real, fleet.records[row["record"]])


def check_unmatched(row, real, record):
    """Checks that a value is given just when no other would have left the same record and log."""
    origin, right = origin_of(row["setting"], real, record.edits), record.right[row["setting"]]
    assert row["value"] == (str(right) if origin and record.determines(origin, right) else ""), row


def check_ready(run, written, seen):
    """Checks that ready.csv follows from the other files, and that its records are right."""
    held_back = run.rows("remeasure.csv") + run.rows("undeclared.csv") + run.rows("unchanged.csv")
    held_back += [row for row in run.rows("recovered.csv") if row["written"] == "no"]
    ready = sorted(set(run.fleet.records) - {row["record"] for row in held_back})
    assert run.rows("ready.csv") == [{"record": name} for name in ready], run.out
    for name in ready:
        record = run.fleet.records[name]
        expected = bytearray(record.original)
        for field in run.fleet.real.values():
            field.put(expected, written.get((name, field.name), record.right[field.name]))
        assert run.repaired(name) == expected, (run.out, name)
        seen["ready"] += 1


def check_same_lists(run, before, file_names):
    for name in file_names:
        assert run.contents(name) == before.contents(name), (run.out, name)


def check_measured(run, before, given, seen):
    """Checks that the results differ from those without the sheets just by what was written."""
    asked, statuses = before.rows_by_field("remeasure.csv"), before.rows("fields.csv")
    outcomes, written = [], {}
    for status in statuses:
        name = status["record"]
        record, expected = run.fleet.records[name], before.repaired(name)
        for field in run.fleet.real.values():
            key, may_write = (name, field.name), run.may_write(record, field)
            for value in given.get(key, []):
                outcome = outcome_of(field, value, given[key], asked.get(key), may_write)
                outcomes.append([*key, str(value), outcome])
                seen[outcome] += 1
                if outcome in WRITTEN:
                    field.put(expected, value)
                    written[key], status[field.name] = value, "measured"
        assert run.repaired(name) == expected, (run.out, name)

    assert [list(row.values()) for row in run.rows("measured.csv")] == outcomes, run.out
    assert run.exit_code == int(len(written) < len(outcomes)), run.out
    assert run.rows("fields.csv") == statuses, run.out
    still_asked = [row for key, row in asked.items() if key not in written]
    assert run.rows("remeasure.csv") == still_asked, run.out
    stems = "recovered", "undeclared", "unmatched", "unchanged", "skipped"
    check_same_lists(run, before, [f"{stem}.csv" for stem in stems])
    check_ready(run, written, seen)


def check_safe(run, before, safe, seen):
    """Checks that safe values change only the fields that wait to be measured, and one line."""
    assert sorted(os.listdir(run.out)) == sorted(os.listdir(before.out)), run.out
    check_same_lists(run, before, [path.name for path in before.out.glob("*.csv")])

    asked, count = before.rows_by_field("remeasure.csv"), 0
    for name, record in run.fleet.records.items():
        expected = before.repaired(name)
        for field in run.fleet.real.values():
            if (name, field.name) not in asked:
                continue
            if field.name not in safe:
                seen["no safe value"] += 1
            elif run.may_write(record, field):
                field.put(expected, safe[field.name])
                seen["safe value written"] += 1
                count += 1
            else:
                seen["safe value withheld"] += 1
        assert run.repaired(name) == expected, (run.out, name)

    line = f"{count:,} safe value{'s' * (count != 1)} written, to stand in until measured"
    assert run.summary == before.summary[:2] + [line] * (count > 0) + before.summary[2:], run.out
    assert run.exit_code == before.exit_code, run.out
