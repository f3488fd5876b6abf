"""Writes a damaged fleet's files, runs $PROGRAM on them, and reads the results."""
import csv
import os
import subprocess
import time
from pathlib import Path

from fleet_draws import draw_edits, draw_measured, rng, spell, type_back
from fleet_model import OVERHANG, Record

SHEETS = ["monday.csv", "tuesday.csv"]


def write_csv(path, header, rows):
    with open(path, "w", newline="") as file:
        csv.writer(file).writerows([header, *rows])


class Fleet:
    """Damaged records in a folder of their own, with the two layouts and the log."""

    def __init__(self, folder, size, real, wrong, count):
        self.folder, self.real, self.wrong, self.records = Path(folder), real, wrong, {}
        os.makedirs(self.folder / "fleet")
        for name, fields, length in ("real", real, size), ("wrong", wrong, size + OVERHANG):
            lines = [field.line() for field in fields.values()]
            (self.folder / name).write_text(f"size {length}\n" + "".join(lines))
        for number in range(count):
            name, original = f"{number}.bin", rng.randbytes(size)
            edits = type_back(original, draw_edits(wrong))
            self.records[name] = Record(name, real, original, edits)
            (self.folder / "fleet" / name).write_bytes(self.records[name].damaged)
        rows = [[name, *row] for name, record in self.records.items() for row in record.log]
        write_csv(self.folder / "log.csv", ["record", "setting", "old", "new", "copied_from"], rows)

    def write_sheets(self, asked):
        """Spreads values over two sheets, and returns each field's different ones in order.

        Most are for the fields in `asked`, which has the rows of a remeasure.csv.
        """
        drawn, given = [], {}
        for name, record in self.records.items():
            for field in self.real.values():
                right, row = record.right[field.name], asked.get((name, field.name))
                drawn += [(name, field, value) for value in draw_measured(field, right, row)]
        rng.shuffle(drawn)
        for sheet, part in zip(SHEETS, (drawn[::2], drawn[1::2])):
            rows = [[field.name, spell(field, value), name] for name, field, value in part]
            write_csv(self.folder / sheet, ["field", "measured", "record"], rows)
            for name, field, value in part:
                given.setdefault((name, field.name), {})[value] = True
        return given

    def write_safe_layout(self, name, fields):
        """Copies a layout with a safe value for most of its fields, and returns those values."""
        lines, safe = (self.folder / name).read_text().splitlines(), {}
        for number, field in enumerate(fields.values(), 1):
            if rng.random() < 0.7:
                safe[field.name] = field.value_of(rng.getrandbits(field.width))
                lines[number] += f" safe {spell(field, safe[field.name])}"
        (self.folder / f"{name}-safe").write_text("\n".join(lines))
        return safe


class Run:
    """One run of the program on a fleet, and its results. Its options give its folder's name."""

    def __init__(self, fleet, apply_missed, has_sheets=False, has_safe_values=False):
        self.fleet, self.apply_missed, self.has_sheets = fleet, apply_missed, has_sheets
        safe = "-safe" if has_safe_values else ""
        out = ("applied" if apply_missed else "out") + ("-measured" if has_sheets else "") + safe
        self.out = fleet.folder / out

        arguments = f"--real real{safe} --wrong wrong{safe} --log log.csv fleet --out {out}".split()
        arguments += ["--apply-missed"] if apply_missed else []
        arguments += [f"--measured={sheet}" for sheet in SHEETS] if has_sheets else []
        start = time.monotonic()
        command = [os.environ["PROGRAM"], *arguments]
        done = subprocess.run(command, cwd=fleet.folder, stdout=subprocess.PIPE, text=True)
        print(f"{done.stdout}took {time.monotonic() - start:.2f} s")
        self.exit_code, self.summary = done.returncode, done.stdout.splitlines()

    def may_write(self, record, field):
        """Rule 2 in NOTES.md keeps any other field the same."""
        return self.apply_missed or record.is_reached(field)

    def contents(self, file_name):
        return (self.out / file_name).read_bytes()

    def repaired(self, name):
        return bytearray(self.contents(f"records/{name}"))

    def rows(self, file_name):
        with open(self.out / file_name, newline="") as file:
            return list(csv.DictReader(file))

    def rows_by_field(self, file_name):
        rows = self.rows(file_name)
        by_field = {(row["record"], row["field"]): row for row in rows}
        assert len(by_field) == len(rows), f"no field is in {self.out / file_name} twice"
        return by_field
