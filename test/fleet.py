#!/usr/bin/env python3
"""Damages fleets for real, repairs them with $PROGRAM, and compares the results with the truth.

It covers what the exhaustive model in src/ is too small for: wide fields, both byte orders and
bytes. One large fleet has unrelated layouts, and many small ones have layouts that nearly agree.
Each is then run again with measured values, and all of those runs again with safe values.
An argument sets the number of records in the large one.
"""
import csv
import os
import random
import subprocess
import sys
import time
from collections import Counter
from itertools import product
from pathlib import Path

from fleet_draws import (
    draw_edits, draw_layout, draw_measured, draw_similar_layout, rng, spell, type_back,
)
from fleet_model import (
    OVERHANG, Origin, agrees, damage, damage_if, origin_of, outcome_of, right_values, stray_bits,
    unchanged_rows, undeclared_rows,
)

OVERWRITTEN = "overwritten"
EDIT_LOST = "the edited value didn't survive"
DOES_NOT_FIT = "the edited value doesn't fit the real field"
NO_SUCH_SOURCE = "copied from a setting that this model lacks"
SHEETS = ["monday.csv", "tuesday.csv"]
WRITTEN = ["written", "written out of range"]
NOT_WRITTEN = ["not asked for", "conflict", "needs --apply-missed"]
SAFE = ["safe value written", "safe value withheld", "no safe value"]
STATUSES = ["untouched", "recoverable", "lost"]
REASONS = [OVERWRITTEN, EDIT_LOST, DOES_NOT_FIT, NO_SUCH_SOURCE]
LISTED = ["undeclared", "unchanged", "unmatched with a value", "unmatched with none"]
RESULTS = STATUSES + REASONS + LISTED + [f"missed and {status}" for status in STATUSES]
RESULTS += WRITTEN + NOT_WRITTEN + SAFE + ["ready"]
AGREED = [f"agreed and {status}" for status in STATUSES]


def check_loss(row, field, right, real, original, edits, evidence):
    """Checks that a field couldn't have been recovered, and that no narrower range would do.

    A value is possible if the utility would have left the same record and log with it.
    """

    def is_possible(origin, value):
        is_valid = origin.field.can_hold(value)
        return is_valid and damage_if(origin, value, original, edits) == evidence

    def check_range(column, origin, value):
        """Returns the ends of the range that aren't the true value. Each has to be possible."""
        low, high = row[f"{column}_low"], row[f"{column}_high"]
        if origin is None or origin.field.kind == "bytes":
            assert low == high == "", row
            return set()
        others = {int(low), int(high)} - {value}
        assert int(low) <= value <= int(high), row
        assert all(is_possible(origin, end) for end in others), row
        return others

    def is_misfit():
        """Whether nothing in the edited range fits, or for bytes, whether the value is known."""
        if origin.field.kind == "bytes":
            return not any(is_possible(origin, other) for other in origin.field.neighbors(right))
        if field.kind == "bytes":
            return True
        least = -(1 << field.width - 1) if field.kind == "i" else 0
        return int(row["edited_high"]) < least or int(row["edited_low"]) >= least + 2**field.width

    own, origin = Origin(field, None), origin_of(field.name, real, edits)
    other_originals = check_range("original", own, field.get(original))
    other_edits = check_range("edited", None if origin == own else origin, right)
    if origin is None:
        assert row["reason"] == NO_SUCH_SOURCE, row
    elif origin != own and is_misfit():
        assert row["reason"] == DOES_NOT_FIT and not field.can_hold(right), row
    else:
        assert row["reason"] == (OVERWRITTEN if origin == own else EDIT_LOST), row
        if origin.field.kind == "bytes":
            assert any(is_possible(origin, other) for other in origin.field.neighbors(right)), row
        else:
            assert other_originals if origin == own else other_edits, row


def check_unmatched(row, real, original, edits):
    """Checks that a value is given just when no other would have left the same record and log."""
    origin = origin_of(row["setting"], real, edits)
    right, evidence = right_values(real, original, edits)[row["setting"]], damage(original, edits)
    is_determined = origin and all(
        damage_if(origin, other, original, edits) != evidence
        for other in origin.field.neighbors(right)
    )
    assert row["value"] == (str(right) if is_determined else ""), row


def rows_of(path):
    with open(path, newline="") as file:
        return list(csv.DictReader(file))


def rows_by_field(path):
    rows = rows_of(path)
    by_field = {(row["record"], row["field"]): row for row in rows}
    assert len(by_field) == len(rows), f"no field is in {path} twice"
    return by_field


class Fleet:
    """Damaged records in a folder of their own, with the two layouts and the log."""

    def __init__(self, folder, size, real, wrong, count):
        self.folder, self.real, self.wrong, self.pasts = Path(folder), real, wrong, {}
        self.runs = {}
        os.makedirs(self.folder / "fleet")
        for name, fields, length in ("real", real, size), ("wrong", wrong, size + OVERHANG):
            lines = [field.line() for field in fields.values()]
            (self.folder / name).write_text(f"size {length}\n" + "".join(lines))
        with open(self.folder / "log.csv", "w", newline="") as log_file:
            log = csv.writer(log_file)
            log.writerow(["record", "setting", "old", "new", "copied_from"])
            for number in range(count):
                name = f"{number}.bin"
                original, edits = rng.randbytes(size), draw_edits(wrong)
                self.pasts[name] = original, type_back(f"{folder}/{name}", original, edits)
                damaged, rows = damage(*self.pasts[name])
                (self.folder / "fleet" / name).write_bytes(damaged)
                log.writerows([name, *row] for row in rows)

    def run(self, out, apply_missed, sheets=(), layouts="--real real --wrong wrong"):
        """Returns the exit code, and keeps it in `runs` with the summary's lines."""
        arguments = f"{layouts} --log log.csv fleet --out {out}".split()
        arguments += ["--apply-missed"] if apply_missed else []
        arguments += [f"--measured={sheet}" for sheet in sheets]
        start = time.monotonic()
        command = [os.environ["PROGRAM"], *arguments]
        done = subprocess.run(command, cwd=self.folder, stdout=subprocess.PIPE, text=True)
        print(f"{done.stdout}took {time.monotonic() - start:.2f} s")
        self.runs[out] = done.returncode, done.stdout.splitlines()
        return done.returncode

    def check(self, apply_missed, seen):
        """Repairs the fleet, checks every result, and counts the kinds of result in `seen`."""
        out = "applied" if apply_missed else "out"
        assert self.run(out, apply_missed) == 0, self.folder

        out = self.folder / out
        recovered = rows_by_field(out / "recovered.csv")
        remeasure = rows_by_field(out / "remeasure.csv")
        rows = rows_of(out / "fields.csv")
        assert [row["record"] for row in rows] == sorted(self.pasts), "every record has a row"
        for statuses in rows:
            name = statuses["record"]
            repaired = self.check_record(name, apply_missed, statuses, recovered, remeasure, seen)
            assert (out / "records" / name).read_bytes() == repaired, (out, name)
        assert not recovered and not remeasure, "no row is left unchecked"

        undeclared, unmatched, unchanged = [], [], []
        for name, (original, edits) in sorted(self.pasts.items()):
            undeclared += undeclared_rows(name, len(original), self.real, edits)
            unchanged += unchanged_rows(name, self.real, self.wrong, original, edits)
            lacking = {edit.target.name for edit in edits} - set(self.real)
            unmatched += [(name, setting) for setting in self.wrong if setting in lacking]
        assert rows_of(out / "undeclared.csv") == undeclared, out
        seen.update("undeclared" for _ in undeclared)
        assert rows_of(out / "unchanged.csv") == unchanged, out
        seen.update("unchanged" for _ in unchanged)
        rows = rows_of(out / "unmatched.csv")
        assert [(row["record"], row["setting"]) for row in rows] == unmatched, out
        for row in rows:
            seen["unmatched with a value" if row["value"] else "unmatched with none"] += 1
            if not apply_missed:  # With it, check_fleets expects the same rows.
                check_unmatched(row, self.real, *self.pasts[row["record"]])
        self.check_ready(out, {}, seen)

    def check_ready(self, out, written, seen):
        """Checks that ready.csv follows from the other files, and that its records are right."""
        held_back = rows_of(out / "remeasure.csv") + rows_of(out / "undeclared.csv")
        held_back += rows_of(out / "unchanged.csv")
        held_back += [row for row in rows_of(out / "recovered.csv") if row["written"] == "no"]
        ready = sorted(set(self.pasts) - {row["record"] for row in held_back})
        assert rows_of(out / "ready.csv") == [{"record": name} for name in ready], out
        for name in ready:
            original, edits = self.pasts[name]
            right, expected = right_values(self.real, original, edits), bytearray(original)
            for field in self.real.values():
                field.put(expected, written.get((name, field.name), right[field.name]))
            assert (out / "records" / name).read_bytes() == expected, (out, name)
            seen["ready"] += 1

    def write_sheets(self):
        """Spreads values over two sheets, and returns each field's different ones in order."""
        rng = random.Random(str(self.folder))  # This leaves the later fleets as they were.
        asked, rows, given = rows_by_field(self.folder / "out" / "remeasure.csv"), [], {}
        for name, past in self.pasts.items():
            right = right_values(self.real, *past)
            for field in self.real.values():
                values = draw_measured(field, right[field.name], asked.get((name, field.name)), rng)
                rows += [(name, field, value) for value in values]
        rng.shuffle(rows)
        for sheet, part in zip(SHEETS, (rows[::2], rows[1::2])):
            with open(self.folder / sheet, "w", newline="") as file:
                writer = csv.writer(file)
                writer.writerow(["field", "measured", "record"])
                for name, field, value in part:
                    writer.writerow([field.name, spell(field, value, rng), name])
                    given.setdefault((name, field.name), {})[value] = True
        return given

    def check_measured(self, given, apply_missed, seen):
        """Checks that the results differ from those without the sheets just by what was written."""
        before = self.folder / ("applied" if apply_missed else "out")
        out = self.folder / f"{before.name}-measured"
        exit_code = self.run(out.name, apply_missed, SHEETS)
        asked, statuses = rows_by_field(before / "remeasure.csv"), rows_of(before / "fields.csv")
        outcomes, written = [], {}
        for status in statuses:
            name = status["record"]
            record = bytearray((before / "records" / name).read_bytes())
            strays = stray_bits(self.real, self.pasts[name][1])
            for field in self.real.values():
                key, may_write = (name, field.name), apply_missed or field.mask() & strays != 0
                for value in given.get(key, []):
                    outcome = outcome_of(field, value, given[key], asked.get(key), may_write)
                    outcomes.append([*key, str(value), outcome])
                    seen[outcome] += 1
                    if outcome in WRITTEN:
                        field.put(record, value)
                        written[key], status[field.name] = value, "measured"
            assert (out / "records" / name).read_bytes() == record, (out, name)

        assert [list(row.values()) for row in rows_of(out / "measured.csv")] == outcomes, out
        assert exit_code == int(len(written) < len(outcomes)), out
        assert rows_of(out / "fields.csv") == statuses, out
        still_asked = [row for key, row in asked.items() if key not in written]
        assert rows_of(out / "remeasure.csv") == still_asked, out
        for stem in "recovered", "undeclared", "unmatched", "unchanged", "skipped":
            name = f"{stem}.csv"
            assert (out / name).read_bytes() == (before / name).read_bytes(), (out, name)
        self.check_ready(out, written, seen)

    def write_safe_layout(self, name, fields):
        """Copies a layout with a safe value for most of its fields, and returns those values."""
        rng = random.Random(f"{self.folder}/{name}")  # This leaves the later fleets as they were.
        lines, safe = (self.folder / name).read_text().splitlines(), {}
        for number, field in enumerate(fields.values(), 1):
            if rng.random() < 0.7:
                safe[field.name] = field.value_of(rng.getrandbits(field.width))
                lines[number] += f" safe {spell(field, safe[field.name], rng)}"
        (self.folder / f"{name}-safe").write_text("\n".join(lines))
        return safe

    def check_safe(self, safe, apply_missed, sheets, seen):
        """Checks that safe values change only the fields that wait to be measured, and one line."""
        plain = ("applied" if apply_missed else "out") + ("-measured" if sheets else "")
        before, out = self.folder / plain, self.folder / f"{plain}-safe"
        self.run(out.name, apply_missed, sheets, "--real real-safe --wrong wrong-safe")
        assert sorted(os.listdir(out)) == sorted(os.listdir(before)), out
        for path in before.glob("*.csv"):
            assert (out / path.name).read_bytes() == path.read_bytes(), (out, path.name)

        asked, count = rows_by_field(before / "remeasure.csv"), 0
        for name, (_, edits) in self.pasts.items():
            record = bytearray((before / "records" / name).read_bytes())
            strays = stray_bits(self.real, edits)
            for field in self.real.values():
                if (name, field.name) not in asked:
                    continue
                if field.name not in safe:
                    seen["no safe value"] += 1
                elif apply_missed or field.mask() & strays:
                    field.put(record, safe[field.name])
                    seen["safe value written"] += 1
                    count += 1
                else:  # Rule 2 in NOTES.md keeps it the same.
                    seen["safe value withheld"] += 1
            assert (out / "records" / name).read_bytes() == record, (out, name)

        exit_code, lines = self.runs[plain]
        line = f"{count:,} safe value{'s' * (count != 1)} written, to stand in until measured"
        assert self.runs[out.name] == (exit_code, lines[:2] + [line] * (count > 0) + lines[2:]), out

    def check_record(self, name, apply_missed, statuses, recovered, remeasure, seen):
        """Checks and removes the record's rows, and returns what its repaired copy should hold."""
        original, edits = self.pasts[name]
        damaged, _ = evidence = damage(original, edits)
        assert (self.folder / "fleet" / name).read_bytes() == damaged, (self.folder, name)
        right, strays = right_values(self.real, original, edits), stray_bits(self.real, edits)
        edited = {edit.target.name for edit in edits}
        repaired = bytearray(damaged)
        for field in self.real.values():
            key, where = (name, field.name), (self.folder, name, field.name, apply_missed)
            status, found, value = statuses[field.name], field.get(damaged), right[field.name]
            is_reached = field.mask() & strays != 0
            is_listed = key in recovered or key in remeasure
            assert (status != "untouched") == (is_reached or apply_missed and is_listed), where
            assert is_reached or field.name in edited or not is_listed, where
            seen[status] += 1
            is_wide_edit = field.name in edited and field.width > 8
            if is_wide_edit and agrees(self.real, self.wrong[field.name]):
                seen[f"agreed and {status}"] += 1
            if is_listed and not is_reached:
                seen[f"missed and {status}"] += 1

            if row := recovered.pop(key, None):
                assert status != "lost" and (is_reached or found != value), where
                assert (row["found"], row["recovered"]) == (str(found), str(value)), where
                assert row["written"] == ("yes" if status == "recoverable" else "no"), where
                if status == "recoverable":
                    field.put(repaired, value)
            elif row := remeasure.pop(key, None):
                seen[row["reason"]] += 1
                assert status != "recoverable", where
                if not apply_missed:  # With it, check_fleets expects the same rows.
                    check_loss(row, field, value, self.real, original, edits, evidence)
            else:
                assert status == "untouched" and found == value, where
        return repaired


def check_fleets(fleets, expected):
    seen = Counter()
    for fleet in fleets:
        fleet.check(False, seen)
        fleet.check(True, seen)
        for name in "remeasure.csv", "unmatched.csv":
            lists = [(fleet.folder / out / name).read_text() for out in ("out", "applied")]
            assert lists[0] == lists[1], f"--apply-missed changed {name} in {fleet.folder}"
        given = fleet.write_sheets()
        fleet.check_measured(given, False, seen)
        fleet.check_measured(given, True, seen)
        safe = fleet.write_safe_layout("real", fleet.real)
        fleet.write_safe_layout("wrong", fleet.wrong)
        for apply_missed, sheets in product([False, True], [[], SHEETS]):
            fleet.check_safe(safe, apply_missed, sheets, seen)
    print(dict(seen))
    assert set(expected) <= set(seen) <= set(RESULTS + AGREED), f"the kinds of result: {seen}"


def similar_fleet(number):
    real = draw_layout(40)
    return Fleet(f"similar-{number}", 40, real, draw_similar_layout(real, 40), 100)


count = int(sys.argv[1]) if sys.argv[1:] else 5000
check_fleets([Fleet("large", 256, draw_layout(256), draw_layout(256 + OVERHANG), count)], RESULTS)
check_fleets(map(similar_fleet, range(40)), RESULTS + AGREED)
