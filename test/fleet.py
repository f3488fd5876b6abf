#!/usr/bin/env python3
"""Damages a large fleet for real, repairs it with $PROGRAM, and compares the results with the truth.

It covers what the exhaustive model in src/ is too small for: wide fields, both byte orders and
bytes. An argument sets the number of records.
"""
import csv
import os
import random
import subprocess
import sys
import time
from collections import Counter, namedtuple

RECORD_SIZE = 256
rng = random.Random(1)


class Field(namedtuple("Field", "name offset size order kind low width")):
    def word(self, record):
        return int.from_bytes(record[self.offset:self.offset + self.size], self.order)

    def get(self, record):
        return self.value_of(self.word(record) >> self.low)

    def value_of(self, bits):
        bits %= 1 << self.width
        if self.kind == "bytes":
            return "0x" + bits.to_bytes(self.size, self.order).hex()
        return bits - (1 << self.width) if self.kind == "i" and bits >> (self.width - 1) else bits

    def put(self, record, value):
        bits = int(value, 16) if self.kind == "bytes" else value % (1 << self.width)
        word = self.word(record) & ~(((1 << self.width) - 1) << self.low) | bits << self.low
        record[self.offset:self.offset + self.size] = word.to_bytes(self.size, self.order)

    def line(self):
        if self.kind == "bytes":
            return f"{self.name} {self.offset} bytes {self.size}\n"
        word = f"{self.kind}{8 * self.size}{self.order[0] + 'e' if self.size > 1 else ''}"
        return f"{self.name} {self.offset} {word} bits {self.low}-{self.low + self.width - 1}\n"


def make_layout(path, size):
    fields, offset = {}, 0
    for name in rng.sample([f"f{n}" for n in range(100)], 100):
        length, kind = rng.choice([1, 2, 2, 3, 4, 8]), rng.choice(["u", "u", "i", "i", "bytes"])
        if offset + length > size:
            break
        order = "big" if kind == "bytes" else rng.choice(["little", "big"])
        low, spare = (0, 0) if kind == "bytes" else (rng.choice([0, 0, 3]), rng.choice([0, 0, 2]))
        fields[name] = Field(name, offset, length, order, kind, low, 8 * length - low - spare)
        offset += length
    with open(path, "w") as file:
        file.writelines([f"size {size}\n"] + [field.line() for field in fields.values()])
    return fields


def damage(name, original, log):
    """Returns the damaged record, each setting's right value, and a mask of the bits written."""
    record, written = bytearray(original + bytes(16)), bytearray(RECORD_SIZE + 16)
    right = {field.name: field.get(original) for field in real.values()}
    for target in rng.choices(list(wrong.values()), k=rng.randrange(20)):
        source = rng.choice(alike[target.name]) if rng.random() < 0.2 else None
        value = source.get(record) if source else target.value_of(rng.getrandbits(target.width))
        right[target.name] = right.get(source.name) if source else value
        old, new = (rng.choice([logged, ""]) for logged in (target.get(record), value))
        log.writerow([name, target.name, old, new, source.name if source else ""])
        target.put(record, value)
        target.put(written, target.value_of(-1))
        record[RECORD_SIZE:] = rng.randbytes(16)
    return bytes(record[:RECORD_SIZE]), right, written


def rows_of(path):
    with open(path, newline="") as file:
        return list(csv.DictReader(file))


real, wrong = make_layout("real", RECORD_SIZE), make_layout("wrong", RECORD_SIZE + 16)
alike = {
    a.name: [b for b in wrong.values() if (a.kind, a.width) == (b.kind, b.width)]
    for a in wrong.values()
}
os.mkdir("fleet")
truth = {}
with open("log.csv", "w", newline="") as log_file:
    log = csv.writer(log_file)
    log.writerow(["record", "setting", "old", "new", "copied_from"])
    for number in range(int(sys.argv[1]) if sys.argv[1:] else 5000):
        name, original = f"{number}.bin", rng.randbytes(RECORD_SIZE)
        truth[name] = (original, *damage(name, original, log))
        with open(f"fleet/{name}", "wb") as file:
            file.write(truth[name][1])

start = time.monotonic()
arguments = "--real real --wrong wrong --log log.csv fleet --out out".split()
subprocess.run([os.environ["PROGRAM"], *arguments], check=True)
print(f"took {time.monotonic() - start:.2f} s")

recovered = {(row["record"], row["field"]): row for row in rows_of("out/recovered.csv")}
remeasure = {(row["record"], row["field"]): row for row in rows_of("out/remeasure.csv")}
seen = Counter()
for statuses in rows_of("out/fields.csv"):
    name = statuses["record"]
    original, damaged, right, written = truth.pop(name)
    expected = bytearray(damaged)
    for field in real.values():
        key, status, value = (name, field.name), statuses[field.name], right[field.name]
        seen[status] += 1
        assert (status == "untouched") == (field.get(written) == field.value_of(0)), key
        if key in recovered:
            assert recovered[key]["recovered"] == str(value) and status != "lost", key
            if status == "recoverable":
                field.put(expected, value)
        elif key in remeasure:
            row = remeasure[key]
            seen[row["reason"]] += 1
            assert status != "recoverable", key
            if field.kind != "bytes":
                low, high = int(row["original_low"]), int(row["original_high"])
                assert low <= field.get(original) <= high, key
            if row["edited_low"]:
                assert int(row["edited_low"]) <= value <= int(row["edited_high"]), key
        else:
            assert status == "untouched" and field.get(damaged) == value, key
    with open(f"out/records/{name}", "rb") as file:
        assert file.read() == expected, name

assert not truth, "every record has a row"
assert len(seen) == 7, f"every status and every reason came up: {seen}"
