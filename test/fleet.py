#!/usr/bin/env python3
"""Damages fleets for real, repairs them with $PROGRAM, and compares the results with the truth.

It covers what the exhaustive model in src/ is too small for: wide fields, both byte orders and
bytes. One large fleet has unrelated layouts, and many small ones have layouts that nearly agree.
Each is then run again with measured values, and all of those runs again with safe values.
An argument sets the number of records in the large one.
"""
import csv
import os
import random
import subprocess
import sys
import time
from collections import Counter, namedtuple
from functools import cache
from itertools import groupby, product
from pathlib import Path

OVERHANG = 16  # The wrong layout has this many more bytes than the records do.
OVERWRITTEN = "overwritten"
EDIT_LOST = "the edited value didn't survive"
DOES_NOT_FIT = "the edited value doesn't fit the real field"
NO_SUCH_SOURCE = "copied from a setting that this model lacks"
SHEETS = ["monday.csv", "tuesday.csv"]
WRITTEN = ["written", "written out of range"]
NOT_WRITTEN = ["not asked for", "conflict", "needs --apply-missed"]
SAFE = ["safe value written", "safe value withheld", "no safe value"]
rng = random.Random(1)


class Field(namedtuple("Field", "name offset size order kind low width")):
    def word(self, record):
        return int.from_bytes(record[self.offset:self.offset + self.size], self.order)

    def get(self, record):
        return self.value_of(self.word(record) >> self.low)

    def value_of(self, bits):
        bits %= 1 << self.width
        if self.kind == "bytes":
            return "0x" + bits.to_bytes(self.size, self.order).hex()
        return bits - (1 << self.width) if self.kind == "i" and bits >> (self.width - 1) else bits

    def put(self, record, value):
        bits = int(value, 16) if self.kind == "bytes" else value % (1 << self.width)
        word = self.word(record) & ~(((1 << self.width) - 1) << self.low) | bits << self.low
        record[self.offset:self.offset + self.size] = word.to_bytes(self.size, self.order)

    @cache
    def places(self):
        """Returns a mask of the record for each of the field's bits, lowest first."""
        records = [bytearray(self.offset + self.size) for _ in range(self.width)]
        for bit, record in enumerate(records):
            self.put(record, self.value_of(1 << bit))
        return [int.from_bytes(record, "little") for record in records]

    @cache
    def mask(self):
        return sum(self.places())

    def can_hold(self, value):
        if self.kind == "bytes":
            return isinstance(value, str) and len(value) == 2 + 2 * self.size
        return isinstance(value, int) and self.value_of(value) == value

    def neighbors(self, value):
        """Yields all the values that differ from this one in a single bit."""
        bits = int(value, 16) if self.kind == "bytes" else value
        return (self.value_of(bits ^ 1 << bit) for bit in range(self.width))

    def line(self):
        if self.kind == "bytes":
            return f"{self.name} {self.offset} bytes {self.size}\n"
        word = f"{self.kind}{8 * self.size}{self.order[0] + 'e' if self.size > 1 else ''}"
        return f"{self.name} {self.offset} {word} bits {self.low}-{self.low + self.width - 1}\n"


def draw_layout(size):
    fields, offset = {}, 0
    for name in rng.sample([f"f{n}" for n in range(100)], 100):
        kind = rng.choice(["u", "u", "i", "i", "bytes"])
        length = rng.choice([1, 2, 2, 3, 4, 8, rng.randint(1, 12 if kind == "bytes" else 8)])
        if offset + length > size:
            break
        order = "big" if kind == "bytes" else rng.choice(["little", "big"])
        low, spare = (0, 0) if kind == "bytes" else (rng.choice([0, 0, 3]), rng.choice([0, 0, 2]))
        fields[name] = Field(name, offset, length, order, kind, low, 8 * length - low - spare)
        offset += length
    return fields


def vary(field):
    """Returns the field as a similar model might have it, and often just as it is."""
    choices = [field, field]
    if field.size <= 8:
        whole = field._replace(low=0, width=8 * field.size)
        choices += [whole._replace(kind="u"), whole._replace(kind="bytes", order="big")]
    if field.kind != "bytes":
        choices += [
            field._replace(order="big" if field.order == "little" else "little"),
            field._replace(kind="u" if field.kind == "i" else "i"),
            field._replace(width=field.width - 1),
        ]
    if field.kind != "bytes" and field.size < 8:  # These are the same bits, in a longer word.
        longer = field._replace(size=field.size + 1)
        choices.append(longer._replace(low=field.low + 8) if field.order == "big" else longer)
    return rng.choice(choices)


def draw_similar_layout(real, size):
    """Varies each field, swaps two names, and adds a copy of one field past the record's end."""
    fields = [vary(field) for field in real.values()]
    fields.append(rng.choice(fields)._replace(name="extra", offset=size))
    a, b = rng.sample(list(real), 2)
    names = [{a: b, b: a}.get(field.name, field.name) for field in fields]
    return {name: field._replace(name=name) for name, field in zip(names, fields)}


# `entered` is none for a copy. `beyond` is what the utility finds past the record's end.
Edit = namedtuple("Edit", "target source entered beyond logs_old logs_new")


def draw_edits(wrong):
    edits, settings = [], list(wrong.values())
    for target in rng.choices(settings, k=rng.randrange(20)):
        source, entered = None, target.value_of(rng.getrandbits(target.width))
        if rng.random() < 0.2:
            alike = [s for s in settings if (s.kind, s.width) == (target.kind, target.width)]
            source, entered = rng.choice(alike), None
        logs_old, logs_new = rng.random() < 0.5, rng.random() < 0.5
        edits.append(Edit(target, source, entered, rng.randbytes(OVERHANG), logs_old, logs_new))
    return edits


def type_back(name, original, edits):
    """Now and then, adds edits that enter what some settings were first shown with."""
    rng = random.Random(name)  # This leaves the other edits as they were.
    if rng.random() > 0.2:
        return edits
    logged = [edit._replace(logs_old=True) for edit in edits]
    shown = {row[0]: row[1] for row in reversed(damage(original, logged)[1])}
    return edits + [
        edit._replace(source=None, entered=shown[edit.target.name], logs_new=rng.random() < 0.5)
        for edit in edits
        if rng.random() < 0.5
    ]


def damage(original, edits):
    """Returns all that the service manager gets to see: the damaged record and the log's rows."""
    record, rows = bytearray(original), []
    for target, source, entered, beyond, logs_old, logs_new in edits:
        record[len(original):] = beyond
        value = source.get(record) if source else entered
        old, new = target.get(record) if logs_old else "", value if logs_new else ""
        rows.append([target.name, old, new, source.name if source else ""])
        target.put(record, value)
    return bytes(record[:len(original)]), rows


def right_values(real, original, edits):
    """Returns what each setting would hold if the utility had used the real layout."""
    right = {field.name: field.get(original) for field in real.values()}
    for edit in edits:
        right[edit.target.name] = right.get(edit.source.name) if edit.source else edit.entered
    return right


# Where a value came from: the edit at position `step`, or with none, a real field's original value.
Origin = namedtuple("Origin", "field step")


def origin_of(name, real, edits):
    """Follows a setting's right value back through the copies. Returns none if it has none."""
    for step, edit in reversed(list(enumerate(edits))):
        if edit.target.name == name:
            if not edit.source:
                return Origin(edit.target, step)
            name = edit.source.name
    return Origin(real[name], None) if name in real else None


def damage_if(origin, value, original, edits):
    """Returns what `damage` would have, had the value at this origin been another."""
    original, edits = bytearray(original), list(edits)
    if origin.step is None:
        origin.field.put(original, value)
    else:
        edits[origin.step] = edits[origin.step]._replace(entered=value)
    return damage(original, edits)


def check_loss(row, field, right, real, original, edits, evidence):
    """Checks that a field couldn't have been recovered, and that no narrower range would do.

    A value is possible if the utility would have left the same record and log with it.
    """

    def is_possible(origin, value):
        is_valid = origin.field.can_hold(value)
        return is_valid and damage_if(origin, value, original, edits) == evidence

    def check_range(column, origin, value):
        """Returns the ends of the range that aren't the true value. Each has to be possible."""
        low, high = row[f"{column}_low"], row[f"{column}_high"]
        if origin is None or origin.field.kind == "bytes":
            assert low == high == "", row
            return set()
        others = {int(low), int(high)} - {value}
        assert int(low) <= value <= int(high), row
        assert all(is_possible(origin, end) for end in others), row
        return others

    def is_misfit():
        """Whether nothing in the edited range fits, or for bytes, whether the value is known."""
        if origin.field.kind == "bytes":
            return not any(is_possible(origin, other) for other in origin.field.neighbors(right))
        if field.kind == "bytes":
            return True
        least = -(1 << field.width - 1) if field.kind == "i" else 0
        return int(row["edited_high"]) < least or int(row["edited_low"]) >= least + 2**field.width

    own, origin = Origin(field, None), origin_of(field.name, real, edits)
    other_originals = check_range("original", own, field.get(original))
    other_edits = check_range("edited", None if origin == own else origin, right)
    if origin is None:
        assert row["reason"] == NO_SUCH_SOURCE, row
    elif origin != own and is_misfit():
        assert row["reason"] == DOES_NOT_FIT and not field.can_hold(right), row
    else:
        assert row["reason"] == (OVERWRITTEN if origin == own else EDIT_LOST), row
        if origin.field.kind == "bytes":
            assert any(is_possible(origin, other) for other in origin.field.neighbors(right)), row
        else:
            assert other_originals if origin == own else other_edits, row


def check_unmatched(row, real, original, edits):
    """Checks that a value is given just when no other would have left the same record and log."""
    origin = origin_of(row["setting"], real, edits)
    right, evidence = right_values(real, original, edits)[row["setting"]], damage(original, edits)
    is_determined = origin and all(
        damage_if(origin, other, original, edits) != evidence
        for other in origin.field.neighbors(right)
    )
    assert row["value"] == (str(right) if is_determined else ""), row


def agrees(real, setting):
    field = real.get(setting.name)
    return field is not None and (field.kind, field.places()) == (setting.kind, setting.places())


def unchanged_rows(name, real, wrong, original, edits):
    """Follows the rule in README.md, from just the damaged record and the log's rows."""
    damaged, log = damage(original, edits)
    for setting in wrong.values():
        rows = [row for row in log if row[0] == setting.name]
        if not rows or setting.name not in real or agrees(real, setting):
            continue
        (_, shown, _, _), (_, _, written, source) = rows[0], rows[-1]
        if written == "" and setting.mask() >> 8 * len(damaged) == 0:
            written = setting.get(damaged + bytes(OVERHANG))
        if shown != "" and not source and written == shown:
            yield {"record": name, "setting": setting.name, "value": str(shown)}


def stray_bits(real, edits):
    """Returns a mask of the bits that stray writes reached."""
    misplaced, mask = set(), 0
    for target, source, *_ in edits:
        has_bad_source = source and (source.name in misplaced or not agrees(real, source))
        if has_bad_source or not agrees(real, target):
            misplaced.add(target.name)
            mask |= target.mask()
        else:
            misplaced.discard(target.name)
    return mask


def undeclared_rows(name, size, real, edits):
    declared = sum(field.mask() for field in real.values())
    hits = (stray_bits(real, edits) & ~declared).to_bytes(size + OVERHANG, "little")
    runs = [list(run) for is_hit, run in groupby(range(size), lambda at: hits[at] != 0) if is_hit]
    return [{"record": name, "first_byte": str(run[0]), "last_byte": str(run[-1])} for run in runs]


def rows_of(path):
    with open(path, newline="") as file:
        return list(csv.DictReader(file))


def rows_by_field(path):
    rows = rows_of(path)
    by_field = {(row["record"], row["field"]): row for row in rows}
    assert len(by_field) == len(rows), f"no field is in {path} twice"
    return by_field


def draw_measured(field, right, row, rng):
    """Returns some values for a field. `row` is its row in remeasure.csv, if it has one."""
    if rng.random() > (0.9 if row else 0.02):
        return []
    choices = [right, field.value_of(rng.getrandbits(field.width))]
    if row and row["original_low"]:
        ends = [int(row[column]) for column in list(row)[3:] if row[column]]
        choices += [end + step for end in ends for step in (-1, 0, 1)]
    return rng.choices([v for v in choices if field.can_hold(v)], k=rng.choice([1, 1, 1, 2, 3]))


def spell(field, value, rng):
    is_plain = field.kind == "bytes" or rng.random() < 0.5
    return value if is_plain else hex(value % (1 << field.width))


def outcome_of(field, value, values, row, may_write):
    """Follows README's table, given the field's row from a run without --measured."""
    if not row:
        return "not asked for"
    if len(values) > 1:
        return "conflict"
    if not may_write:
        return "needs --apply-missed"
    column = "edited" if row["edited_low"] else "original"
    if field.kind == "bytes" or int(row[f"{column}_low"]) <= value <= int(row[f"{column}_high"]):
        return "written"
    return "written out of range"


class Fleet:
    """Damaged records in a folder of their own, with the two layouts and the log."""

    def __init__(self, folder, size, real, wrong, count):
        self.folder, self.real, self.wrong, self.pasts = Path(folder), real, wrong, {}
        self.runs = {}
        os.makedirs(self.folder / "fleet")
        for name, fields, length in ("real", real, size), ("wrong", wrong, size + OVERHANG):
            lines = [field.line() for field in fields.values()]
            (self.folder / name).write_text(f"size {length}\n" + "".join(lines))
        with open(self.folder / "log.csv", "w", newline="") as log_file:
            log = csv.writer(log_file)
            log.writerow(["record", "setting", "old", "new", "copied_from"])
            for number in range(count):
                name = f"{number}.bin"
                original, edits = rng.randbytes(size), draw_edits(wrong)
                self.pasts[name] = original, type_back(f"{folder}/{name}", original, edits)
                damaged, rows = damage(*self.pasts[name])
                (self.folder / "fleet" / name).write_bytes(damaged)
                log.writerows([name, *row] for row in rows)

    def run(self, out, apply_missed, sheets=(), layouts="--real real --wrong wrong"):
        """Returns the exit code, and keeps it in `runs` with the summary's lines."""
        arguments = f"{layouts} --log log.csv fleet --out {out}".split()
        arguments += ["--apply-missed"] if apply_missed else []
        arguments += [f"--measured={sheet}" for sheet in sheets]
        start = time.monotonic()
        command = [os.environ["PROGRAM"], *arguments]
        done = subprocess.run(command, cwd=self.folder, stdout=subprocess.PIPE, text=True)
        print(f"{done.stdout}took {time.monotonic() - start:.2f} s")
        self.runs[out] = done.returncode, done.stdout.splitlines()
        return done.returncode

    def check(self, apply_missed, seen):
        """Repairs the fleet, checks every result, and counts the kinds of result in `seen`."""
        out = "applied" if apply_missed else "out"
        assert self.run(out, apply_missed) == 0, self.folder

        out = self.folder / out
        recovered = rows_by_field(out / "recovered.csv")
        remeasure = rows_by_field(out / "remeasure.csv")
        rows = rows_of(out / "fields.csv")
        assert [row["record"] for row in rows] == sorted(self.pasts), "every record has a row"
        for statuses in rows:
            name = statuses["record"]
            repaired = self.check_record(name, apply_missed, statuses, recovered, remeasure, seen)
            assert (out / "records" / name).read_bytes() == repaired, (out, name)
        assert not recovered and not remeasure, "no row is left unchecked"

        undeclared, unmatched, unchanged = [], [], []
        for name, (original, edits) in sorted(self.pasts.items()):
            undeclared += undeclared_rows(name, len(original), self.real, edits)
            unchanged += unchanged_rows(name, self.real, self.wrong, original, edits)
            lacking = {edit.target.name for edit in edits} - set(self.real)
            unmatched += [(name, setting) for setting in self.wrong if setting in lacking]
        assert rows_of(out / "undeclared.csv") == undeclared, out
        seen.update("undeclared" for _ in undeclared)
        assert rows_of(out / "unchanged.csv") == unchanged, out
        seen.update("unchanged" for _ in unchanged)
        rows = rows_of(out / "unmatched.csv")
        assert [(row["record"], row["setting"]) for row in rows] == unmatched, out
        for row in rows:
            seen["unmatched with a value" if row["value"] else "unmatched with none"] += 1
            if not apply_missed:  # With it, check_fleets expects the same rows.
                check_unmatched(row, self.real, *self.pasts[row["record"]])
        self.check_ready(out, {}, seen)

    def check_ready(self, out, written, seen):
        """Checks that ready.csv follows from the other files, and that its records are right."""
        held_back = rows_of(out / "remeasure.csv") + rows_of(out / "undeclared.csv")
        held_back += rows_of(out / "unchanged.csv")
        held_back += [row for row in rows_of(out / "recovered.csv") if row["written"] == "no"]
        ready = sorted(set(self.pasts) - {row["record"] for row in held_back})
        assert rows_of(out / "ready.csv") == [{"record": name} for name in ready], out
        for name in ready:
            original, edits = self.pasts[name]
            right, expected = right_values(self.real, original, edits), bytearray(original)
            for field in self.real.values():
                field.put(expected, written.get((name, field.name), right[field.name]))
            assert (out / "records" / name).read_bytes() == expected, (out, name)
            seen["ready"] += 1

    def write_sheets(self):
        """Spreads values over two sheets, and returns each field's different ones in order."""
        rng = random.Random(str(self.folder))  # This leaves the later fleets as they were.
        asked, rows, given = rows_by_field(self.folder / "out" / "remeasure.csv"), [], {}
        for name, past in self.pasts.items():
            right = right_values(self.real, *past)
            for field in self.real.values():
                values = draw_measured(field, right[field.name], asked.get((name, field.name)), rng)
                rows += [(name, field, value) for value in values]
        rng.shuffle(rows)
        for sheet, part in zip(SHEETS, (rows[::2], rows[1::2])):
            with open(self.folder / sheet, "w", newline="") as file:
                writer = csv.writer(file)
                writer.writerow(["field", "measured", "record"])
                for name, field, value in part:
                    writer.writerow([field.name, spell(field, value, rng), name])
                    given.setdefault((name, field.name), {})[value] = True
        return given

    def check_measured(self, given, apply_missed, seen):
        """Checks that the results differ from those without the sheets just by what was written."""
        before = self.folder / ("applied" if apply_missed else "out")
        out = self.folder / f"{before.name}-measured"
        exit_code = self.run(out.name, apply_missed, SHEETS)
        asked, statuses = rows_by_field(before / "remeasure.csv"), rows_of(before / "fields.csv")
        outcomes, written = [], {}
        for status in statuses:
            name = status["record"]
            record = bytearray((before / "records" / name).read_bytes())
            strays = stray_bits(self.real, self.pasts[name][1])
            for field in self.real.values():
                key, may_write = (name, field.name), apply_missed or field.mask() & strays != 0
                for value in given.get(key, []):
                    outcome = outcome_of(field, value, given[key], asked.get(key), may_write)
                    outcomes.append([*key, str(value), outcome])
                    seen[outcome] += 1
                    if outcome in WRITTEN:
                        field.put(record, value)
                        written[key], status[field.name] = value, "measured"
            assert (out / "records" / name).read_bytes() == record, (out, name)

        assert [list(row.values()) for row in rows_of(out / "measured.csv")] == outcomes, out
        assert exit_code == int(len(written) < len(outcomes)), out
        assert rows_of(out / "fields.csv") == statuses, out
        still_asked = [row for key, row in asked.items() if key not in written]
        assert rows_of(out / "remeasure.csv") == still_asked, out
        for stem in "recovered", "undeclared", "unmatched", "unchanged", "skipped":
            name = f"{stem}.csv"
            assert (out / name).read_bytes() == (before / name).read_bytes(), (out, name)
        self.check_ready(out, written, seen)

    def write_safe_layout(self, name, fields):
        """Copies a layout with a safe value for most of its fields, and returns those values."""
        rng = random.Random(f"{self.folder}/{name}")  # This leaves the later fleets as they were.
        lines, safe = (self.folder / name).read_text().splitlines(), {}
        for number, field in enumerate(fields.values(), 1):
            if rng.random() < 0.7:
                safe[field.name] = field.value_of(rng.getrandbits(field.width))
                lines[number] += f" safe {spell(field, safe[field.name], rng)}"
        (self.folder / f"{name}-safe").write_text("\n".join(lines))
        return safe

    def check_safe(self, safe, apply_missed, sheets, seen):
        """Checks that safe values change only the fields that wait to be measured, and one line."""
        plain = ("applied" if apply_missed else "out") + ("-measured" if sheets else "")
        before, out = self.folder / plain, self.folder / f"{plain}-safe"
        self.run(out.name, apply_missed, sheets, "--real real-safe --wrong wrong-safe")
        assert sorted(os.listdir(out)) == sorted(os.listdir(before)), out
        for path in before.glob("*.csv"):
            assert (out / path.name).read_bytes() == path.read_bytes(), (out, path.name)

        asked, count = rows_by_field(before / "remeasure.csv"), 0
        for name, (_, edits) in self.pasts.items():
            record = bytearray((before / "records" / name).read_bytes())
            strays = stray_bits(self.real, edits)
            for field in self.real.values():
                if (name, field.name) not in asked:
                    continue
                if field.name not in safe:
                    seen["no safe value"] += 1
                elif apply_missed or field.mask() & strays:
                    field.put(record, safe[field.name])
                    seen["safe value written"] += 1
                    count += 1
                else:  # Rule 2 in NOTES.md keeps it the same.
                    seen["safe value withheld"] += 1
            assert (out / "records" / name).read_bytes() == record, (out, name)

        exit_code, lines = self.runs[plain]
        line = f"{count:,} safe value{'s' * (count != 1)} written, to stand in until measured"
        assert self.runs[out.name] == (exit_code, lines[:2] + [line] * (count > 0) + lines[2:]), out

    def check_record(self, name, apply_missed, statuses, recovered, remeasure, seen):
        """Checks and removes the record's rows, and returns what its repaired copy should hold."""
        original, edits = self.pasts[name]
        damaged, _ = evidence = damage(original, edits)
        assert (self.folder / "fleet" / name).read_bytes() == damaged, (self.folder, name)
        right, strays = right_values(self.real, original, edits), stray_bits(self.real, edits)
        edited = {edit.target.name for edit in edits}
        repaired = bytearray(damaged)
        for field in self.real.values():
            key, where = (name, field.name), (self.folder, name, field.name, apply_missed)
            status, found, value = statuses[field.name], field.get(damaged), right[field.name]
            is_reached = field.mask() & strays != 0
            is_listed = key in recovered or key in remeasure
            assert (status != "untouched") == (is_reached or apply_missed and is_listed), where
            assert is_reached or field.name in edited or not is_listed, where
            seen[status] += 1
            is_wide_edit = field.name in edited and field.width > 8
            if is_wide_edit and agrees(self.real, self.wrong[field.name]):
                seen[f"agreed and {status}"] += 1
            if is_listed and not is_reached:
                seen[f"missed and {status}"] += 1

            if row := recovered.pop(key, None):
                assert status != "lost" and (is_reached or found != value), where
                assert (row["found"], row["recovered"]) == (str(found), str(value)), where
                assert row["written"] == ("yes" if status == "recoverable" else "no"), where
                if status == "recoverable":
                    field.put(repaired, value)
            elif row := remeasure.pop(key, None):
                seen[row["reason"]] += 1
                assert status != "recoverable", where
                if not apply_missed:  # With it, check_fleets expects the same rows.
                    check_loss(row, field, value, self.real, original, edits, evidence)
            else:
                assert status == "untouched" and found == value, where
        return repaired


def check_fleets(fleets, expected):
    seen = Counter()
    for fleet in fleets:
        fleet.check(False, seen)
        fleet.check(True, seen)
        for name in "remeasure.csv", "unmatched.csv":
            lists = [(fleet.folder / out / name).read_text() for out in ("out", "applied")]
            assert lists[0] == lists[1], f"--apply-missed changed {name} in {fleet.folder}"
        given = fleet.write_sheets()
        fleet.check_measured(given, False, seen)
        fleet.check_measured(given, True, seen)
        safe = fleet.write_safe_layout("real", fleet.real)
        fleet.write_safe_layout("wrong", fleet.wrong)
        for apply_missed, sheets in product([False, True], [[], SHEETS]):
            fleet.check_safe(safe, apply_missed, sheets, seen)
    print(dict(seen))
    assert set(expected) <= set(seen) <= set(RESULTS + AGREED), f"the kinds of result: {seen}"


def similar_fleet(number):
    real = draw_layout(40)
    return Fleet(f"similar-{number}", 40, real, draw_similar_layout(real, 40), 100)


STATUSES = ["untouched", "recoverable", "lost"]
REASONS = [OVERWRITTEN, EDIT_LOST, DOES_NOT_FIT, NO_SUCH_SOURCE]
LISTED = ["undeclared", "unchanged", "unmatched with a value", "unmatched with none"]
RESULTS = STATUSES + REASONS + LISTED + [f"missed and {status}" for status in STATUSES]
RESULTS += WRITTEN + NOT_WRITTEN + SAFE + ["ready"]
AGREED = [f"agreed and {status}" for status in STATUSES]

count = int(sys.argv[1]) if sys.argv[1:] else 5000
check_fleets([Fleet("large", 256, draw_layout(256), draw_layout(256 + OVERHANG), count)], RESULTS)
check_fleets(map(similar_fleet, range(40)), RESULTS + AGREED)
