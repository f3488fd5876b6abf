"""Draws layouts, edits and measured values at random."""
import random

from fleet_model import OVERHANG, Edit, Field, damage

rng = random.Random(1)  # Every draw comes from here, so each run tries the same fleets.


def draw_layout(size):
    fields, offset = {}, 0
    for name in rng.sample([f"f{n}" for n in range(100)], 100):
        kind = rng.choice(["u", "u", "i", "i", "bytes"])
        length = rng.choice([1, 2, 2, 3, 4, 8, rng.randint(1, 12 if kind == "bytes" else 8)])
        if offset + length > size:
            break
        order = "big" if kind == "bytes" else rng.choice(["little", "big"])
        low, spare = (0, 0) if kind == "bytes" else (rng.choice([0, 0, 3]), rng.choice([0, 0, 2]))
        fields[name] = Field(name, offset, length, order, kind, low, 8 * length - low - spare)
        offset += length
    return fields


def vary(field):
    """Returns the field as a similar model might have it, and often just as it is."""
    choices = [field, field]
    if field.size <= 8:
        whole = field._replace(low=0, width=8 * field.size)
        choices += [whole._replace(kind="u"), whole._replace(kind="bytes", order="big")]
    if field.kind != "bytes":
        choices += [
            field._replace(order="big" if field.order == "little" else "little"),
            field._replace(kind="u" if field.kind == "i" else "i"),
            field._replace(width=field.width - 1),
        ]
    if field.kind != "bytes" and field.size < 8:  # These are the same bits, in a longer word.
        longer = field._replace(size=field.size + 1)
        choices.append(longer._replace(low=field.low + 8) if field.order == "big" else longer)
    return rng.choice(choices)


def draw_similar_layout(real, size):
    """Varies each field, swaps two names, and adds a copy of one field past the record's end."""
    fields = [vary(field) for field in real.values()]
    fields.append(rng.choice(fields)._replace(name="extra", offset=size))
    a, b = rng.sample(list(real), 2)
    names = [{a: b, b: a}.get(field.name, field.name) for field in fields]
    return {name: field._replace(name=name) for name, field in zip(names, fields)}


def draw_edits(wrong):
    edits, settings = [], list(wrong.values())
    for target in rng.choices(settings, k=rng.randrange(20)):
        source, entered = None, target.value_of(rng.getrandbits(target.width))
        if rng.random() < 0.2:
            alike = [s for s in settings if (s.kind, s.width) == (target.kind, target.width)]
            source, entered = rng.choice(alike), None
        logs_old, logs_new = rng.random() < 0.5, rng.random() < 0.5
        edits.append(Edit(target, source, entered, rng.randbytes(OVERHANG), logs_old, logs_new))
    return edits


def type_back(original, edits):
    """Now and then, adds edits that enter what some settings were first shown with."""
    if rng.random() > 0.2:
        return edits
    logged = [edit._replace(logs_old=True) for edit in edits]
    shown = {row[0]: row[1] for row in reversed(damage(original, logged)[1])}
    return edits + [
        edit._replace(source=None, entered=shown[edit.target.name], logs_new=rng.random() < 0.5)
        for edit in edits
        if rng.random() < 0.5
    ]


def draw_measured(field, right, row):
    """Returns some values for a field. `row` is its row in remeasure.csv, if it has one."""
    if rng.random() > (0.9 if row else 0.02):
        return []
    choices = [right, field.value_of(rng.getrandbits(field.width))]
    if row and row["original_low"]:
        ends = [int(row[column]) for column in list(row)[3:] if row[column]]
        choices += [end + step for end in ends for step in (-1, 0, 1)]
    return rng.choices([v for v in choices if field.can_hold(v)], k=rng.choice([1, 1, 1, 2, 3]))


def spell(field, value):
    is_plain = field.kind == "bytes" or rng.random() < 0.5
    return value if is_plain else hex(value % (1 << field.width))
