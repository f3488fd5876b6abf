"""A slow model of the utility and of README.md's rules, which shares nothing with the program."""
from collections import namedtuple
from functools import cache
from itertools import groupby

OVERHANG = 16  # The wrong layout has this many more bytes than the records do.


class Field(namedtuple("Field", "name offset size order kind low width")):
    def word(self, record):
        return int.from_bytes(record[self.offset:self.offset + self.size], self.order)

    def get(self, record):
        return self.value_of(self.word(record) >> self.low)

    def value_of(self, bits):
        bits %= 1 << self.width
        if self.kind == "bytes":
            return "0x" + bits.to_bytes(self.size, self.order).hex()
        return bits - (1 << self.width) if self.kind == "i" and bits >> (self.width - 1) else bits

    def put(self, record, value):
        bits = int(value, 16) if self.kind == "bytes" else value % (1 << self.width)
        word = self.word(record) & ~(((1 << self.width) - 1) << self.low) | bits << self.low
        record[self.offset:self.offset + self.size] = word.to_bytes(self.size, self.order)

    @cache
    def places(self):
        """Returns a mask of the record for each of the field's bits, lowest first."""
        records = [bytearray(self.offset + self.size) for _ in range(self.width)]
        for bit, record in enumerate(records):
            self.put(record, self.value_of(1 << bit))
        return [int.from_bytes(record, "little") for record in records]

    @cache
    def mask(self):
        return sum(self.places())

    def can_hold(self, value):
        if self.kind == "bytes":
            return isinstance(value, str) and len(value) == 2 + 2 * self.size
        return isinstance(value, int) and self.value_of(value) == value

    def neighbors(self, value):
        """Yields all the values that differ from this one in a single bit."""
        bits = int(value, 16) if self.kind == "bytes" else value
        return (self.value_of(bits ^ 1 << bit) for bit in range(self.width))

    def line(self):
        if self.kind == "bytes":
            return f"{self.name} {self.offset} bytes {self.size}\n"
        word = f"{self.kind}{8 * self.size}{self.order[0] + 'e' if self.size > 1 else ''}"
        return f"{self.name} {self.offset} {word} bits {self.low}-{self.low + self.width - 1}\n"


# `entered` is none for a copy. `beyond` is what the utility finds past the record's end.
Edit = namedtuple("Edit", "target source entered beyond logs_old logs_new")


# Where a value came from: the edit at position `step`, or with none, a real field's original value.
Origin = namedtuple("Origin", "field step")


def damage(original, edits):
    """Returns all that the service manager gets to see: the damaged record and the log's rows."""
    record, rows = bytearray(original), []
    for target, source, entered, beyond, logs_old, logs_new in edits:
        record[len(original):] = beyond
        value = source.get(record) if source else entered
        old, new = target.get(record) if logs_old else "", value if logs_new else ""
        rows.append([target.name, old, new, source.name if source else ""])
        target.put(record, value)
    return bytes(record[:len(original)]), rows


def right_values(real, original, edits):
    """Returns what each setting would hold if the utility had used the real layout."""
    right = {field.name: field.get(original) for field in real.values()}
    for edit in edits:
        right[edit.target.name] = right.get(edit.source.name) if edit.source else edit.entered
    return right


def origin_of(name, real, edits):
    """Follows a setting's right value back through the copies. Returns none if it has none."""
    for step, edit in reversed(list(enumerate(edits))):
        if edit.target.name == name:
            if not edit.source:
                return Origin(edit.target, step)
            name = edit.source.name
    return Origin(real[name], None) if name in real else None


def agrees(real, setting):
    field = real.get(setting.name)
    return field is not None and (field.kind, field.places()) == (setting.kind, setting.places())


def stray_bits(real, edits):
    """Returns a mask of the bits that stray writes reached."""
    misplaced, mask = set(), 0
    for target, source, *_ in edits:
        has_bad_source = source and (source.name in misplaced or not agrees(real, source))
        if has_bad_source or not agrees(real, target):
            misplaced.add(target.name)
            mask |= target.mask()
        else:
            misplaced.discard(target.name)
    return mask


class Record:
    """One record's true past, and what follows from it."""

    def __init__(self, name, real, original, edits):
        self.name, self.original, self.edits = name, original, edits
        self.damaged, self.log = damage(original, edits)
        self.right, self.strays = right_values(real, original, edits), stray_bits(real, edits)
        self.edited = {edit.target.name for edit in edits}

    def is_reached(self, field):
        return field.mask() & self.strays != 0

    def is_possible(self, origin, value):
        """Whether the utility would have left the same record and log with this value there."""
        if not origin.field.can_hold(value):
            return False
        original, edits = bytearray(self.original), list(self.edits)
        if origin.step is None:
            origin.field.put(original, value)
        else:
            edits[origin.step] = edits[origin.step]._replace(entered=value)
        return damage(original, edits) == (self.damaged, self.log)

    def determines(self, origin, value):
        """Whether no bit of the true value at this origin could have been otherwise."""
        return not any(self.is_possible(origin, other) for other in origin.field.neighbors(value))


def undeclared_rows(record, real):
    name, size = record.name, len(record.original)
    declared = sum(field.mask() for field in real.values())
    hits = (record.strays & ~declared).to_bytes(size + OVERHANG, "little")
    runs = [list(run) for is_hit, run in groupby(range(size), lambda at: hits[at] != 0) if is_hit]
    return [{"record": name, "first_byte": str(run[0]), "last_byte": str(run[-1])} for run in runs]


def unchanged_rows(record, real, wrong):
    """Follows the rule in README.md, from just the damaged record and the log's rows."""
    name, damaged, log = record.name, record.damaged, record.log
    for setting in wrong.values():
        rows = [row for row in log if row[0] == setting.name]
        if not rows or setting.name not in real or agrees(real, setting):
            continue
        (_, shown, _, _), (_, _, written, source) = rows[0], rows[-1]
        if written == "" and setting.mask() >> 8 * len(damaged) == 0:
            written = setting.get(damaged + bytes(OVERHANG))
        if shown != "" and not source and written == shown:
            yield {"record": name, "setting": setting.name, "value": str(shown)}


def outcome_of(field, value, values, row, may_write):
    """Follows README's table, given the field's row from a run without --measured."""
    if not row:
        return "not asked for"
    if len(values) > 1:
        return "conflict"
    if not may_write:
        return "needs --apply-missed"
    column = "edited" if row["edited_low"] else "original"
    if field.kind == "bytes" or int(row[f"{column}_low"]) <= value <= int(row[f"{column}_high"]):
        return "written"
    return "written out of range"
