#!/usr/bin/env python3
"""Runs $PROGRAM on 80 logged edits of a 64 KB table, and checks its answers and its peak memory."""
import os
import random
import subprocess
from pathlib import Path

SIZE, EDITS = 65536, 80
MAX_BYTES = 10**9
rng = random.Random(1)


def run(folder, real, wrong, rows, record):
    """Runs on a fleet of one record, and returns the exit code and the folder of results."""
    folder = Path(folder)
    os.makedirs(folder / "fleet")
    (folder / "fleet" / "one").write_bytes(record)
    (folder / "real").write_text(real)
    (folder / "wrong").write_text(wrong)
    with open(folder / "log.csv", "w") as log:
        log.write("record,setting,old,new,copied_from\n")
        for setting, old, new, source in rows:
            cells = [f"0x{value.hex()}" if value else "" for value in (old, new)]
            log.write(",".join(["one", setting, *cells, source]) + "\n")

    arguments = "--real real --wrong wrong --log log.csv fleet --out out".split()
    child = subprocess.Popen([os.environ["PROGRAM"], *arguments], cwd=folder)
    _, status, usage = os.wait4(child.pid, 0)
    peak = usage.ru_maxrss * (1 if os.uname().sysname == "Darwin" else 1024)
    print(f"{folder}: {peak // 10**6} MB, {usage.ru_utime + usage.ru_stime:.1f} s", flush=True)
    assert peak < MAX_BYTES, f"{folder} took {peak:,} bytes"
    return os.waitstatus_to_exitcode(status), folder / "out"


def rows_of(path):
    return path.read_text().splitlines()[1:]


layout = f"size {SIZE}\ntable 0 bytes {SIZE}\n"
values = [rng.randbytes(SIZE) for _ in range(EDITS + 1)]
edits = [("table", old, new, "") for old, new in zip(values, values[1:])]

code, out = run("agreed", layout, layout, edits, values[-1])
assert code == 0 and rows_of(out / "fields.csv") == ["one,untouched"]
assert rows_of(out / "ready.csv") == ["one"] and (out / "records/one").read_bytes() == values[-1]

# Either logged value alone says what each edit entered.
for name, rows in [
    ("old-only", [("table", old, None, "") for _, old, _, _ in edits]),
    ("new-only", [("table", None, new, "") for _, _, new, _ in edits]),
]:
    code, out = run(name, layout, layout, rows, values[-1])
    assert code == 0 and rows_of(out / "ready.csv") == ["one"], name

# The utility's table starts a byte late, so it runs past the end, and is put back from the log.
shifted = f"size {SIZE + 1}\ntable 1 bytes {SIZE}\n"
code, out = run("shifted", layout, shifted, edits, b"\0" + values[-1][:-1])
assert code == 0 and (out / "records/one").read_bytes() == values[-1]

# Copies bring nothing in, so all of their logged values are about the same bits.
pair = f"size {2 * SIZE}\ntable 0 bytes {SIZE}\nspare {SIZE} bytes {SIZE}\n"
copies = [("spare", values[0], values[0], "table")] * EDITS
code, out = run("copied", pair, pair, copies, values[0] * 2)
assert code == 0 and rows_of(out / "ready.csv") == ["one"]

# The first line that doesn't fit is the one named, though a later one doesn't either.
for step in 70, 75:
    edits[step] = ("table", values[step][:-1] + bytes([values[step][-1] ^ 0x80]), None, "")
code, out = run("contradicted", layout, layout, edits, values[-1])
assert code == 1
assert rows_of(out / "skipped.csv") == ["one,line 72 of the log contradicts it or an earlier line"]
