// Replays one record's edits on symbols in place of bits, so that each bit of the damaged record is
// traced to its origin. The record and the logged values then say what some of those origins were.
//
// Only the places that were written are stored, so the work doesn't grow with the record's size.
part learned, proofs/possible

import ./edit_log { Edit }
import ./past { Past }
import ./span { Span, get_bit }
import ./value { matches }

pub type Origin =
  | original(place: Size)  // what the record held before the first edit
  // A bit that an edit brought in: someone entered it, or it was copied from past the record's end.
  | entered(step: Size, bit: Size)

// Returns the origin that's some bits further on, in the record or in the same entered value.
fn Origin.after(self, count: Size) -> Origin {
  require @position() + count <= Size.largest()

  match self {
    :original(place) => :original(place + count)
    :entered(step, bit) => :entered(step, bit + count)
  }
}

fn Origin.position(self) -> Size {
  match self {
    :original(position) | :entered(_, position) => position
  }
}

// No history of the record explains both it and the log. `line` is the line of the log whose value
// doesn't fit, or none if the record's own bytes show that a logged copy wasn't made.
pub data Contradiction { line: Size? }

pub Contradiction is Shown {
  fn text(self) -> Text {
    line = @line else return "it doesn't show a copy that the log says was made"
    "line {line} of the log contradicts it or an earlier line"
  }
}

// Where each bit of a record has come from. What's written past the record's end is dropped.
type Trace { size: Size, written: Map<Size, Origin> = Map() }

// The log's line says that the bits from the origin `first` on had these values. Clues are kept
// until the last edit has been traced, so one for each bit would take too much memory.
data Clue { first: Origin, bits: List<Bool>, line: Size }
  where first.position() + bits.size <= Size.largest()

pub type Replay { damaged: [u8], trace: Trace, learned: Learned = Learned {} }
  claim every place: Size {
    if @learned.get(:original(place)) is not none { @trace.written.has(place) }
  }

pub fn replay(damaged: [u8], edits: [Edit]) -> Replay fails Contradiction {
  // Whatever really happened, a truthful log isn't refused, and nothing false is learned from it.
  claim every past: Past {
    if past.explains(damaged, edits) { succeeds and result.is_true_of(past) }
  }

  // No clue is overlooked: a past that agrees with what was learned explains the record and log.
  claim if succeeds {
    every past: Past {
      if result.is_true_of(past) { past.explains(damaged, edits) }
    }
  }

  var trace = Trace { size: 8 * damaged.size }, clues = List<Clue>()
  for step in 0..edits.size {
    invariant trace.size == 8 * damaged.size
    invariant every place, _ in trace.written { place < trace.size }
    invariant every past: Past { trace.tracks(past, edits, step) }
    invariant every past: Past {
      if past.explains(damaged, edits) { are_true(clues, past) }
    }

    invariant every past: Past {
      if are_true(clues, past) {
        every done in 0..step { past.bears_out(trace.size, edits, done) }
      }
    }

    trace.add_clues(edits, step, edit clues)
    trace.apply(edits, step)
  }

  var history = Replay { damaged, trace }
  for place, origin in trace.written {
    invariant every past: Past {
      if past.explains(damaged, edits) { history.is_true_of(past) }
    }

    invariant every past: Past {
      if history.is_true_of(past) {
        every done, from in trace.written {
          _rest.has(done) or get_bit(damaged, done) == bit_from(from, past)
        }
      }
    }

    history.learn(origin, get_bit(damaged, place), none)
  }

  for done, clue in clues {
    invariant every past: Past {
      if past.explains(damaged, edits) { history.is_true_of(past) }
    }

    invariant every past: Past {
      if history.is_true_of(past) { trace.shows(damaged, past) and are_true(clues[..done], past) }
    }

    history.learn_clue(clue)
  }

  history
}

// Returns where the bit that's now at a place came from.
pub fn Replay.origin(self, place: Size) -> Origin { @trace.origin(place) }

// Returns what's known of the bits that a span held before the first edit.
pub fn Replay.original(self, span: Span) -> List<Bool?> {
  require span.end() <= @damaged.size
  claim every past: Past {
    if @is_true_of(past) { matches(past.original_value(span), result) }
  }

  claim if result.has(none) { @leaves_original_open(span) } by {
    if result.find(none) is some(bit) { original_can_differ(self, span, bit) }
  }

  List.filled_by(span.width, bit => @value(:original(span.place_of(bit))))
}

// Returns what's known of the value that was entered by the edit at this position.
pub fn Replay.entered(self, step: Size, width: Size) -> List<Bool?> {
  claim every past: Past {
    if @is_true_of(past) { matches(past.entered_value(step, width), result) }
  }

  claim if result.has(none) { @leaves_entered_open(step, width) } by {
    if result.find(none) is some(bit) { entered_can_differ(self, step, width, bit) }
  }

  List.filled_by(width, bit => @value(:entered(step, bit)))
}

fn Replay.value(self, origin: Origin) -> Bool? {
  claim every past: Past {
    if @is_true_of(past) and result is some(is_set) { is_set == bit_from(origin, past) }
  }

  if origin is :original(place) and not @trace.written.has(place) {
    return get_bit(@damaged, place)
  }

  @learned.get(origin)
}

fn Replay.learn(edit self, origin: Origin, is_set: Bool, line: Size?) {
  claim every past: Past {
    if (old self).is_true_of(past) and is_set == bit_from(origin, past) {
      succeeds and @is_true_of(past)
    }
  }

  claim every past: Past {
    if succeeds and @is_true_of(past) {
      (old self).is_true_of(past) and is_set == bit_from(origin, past)
    }
  }

  if @value(origin) is some(known) {
    if known != is_set { fail Contradiction { line } }
  } else {
    @learned.put(origin, is_set)
  }
}

fn Replay.learn_clue(edit self, clue: Clue) {
  claim every past: Past {
    if (old self).is_true_of(past) and is_true(clue, past) { succeeds and @is_true_of(past) }
  }

  claim every past: Past {
    if succeeds and @is_true_of(past) { (old self).is_true_of(past) and is_true(clue, past) }
  }

  for done, is_set in clue.bits {
    invariant every past: Past {
      if (old self).is_true_of(past) and is_true(clue, past) { @is_true_of(past) }
    }

    @learn(clue.first.after(done), is_set, clue.line)
  }
}

fn Trace.origin(self, place: Size) -> Origin { @written.get(place) else :original(place) }

// Returns the origin of one bit of the value that an edit is about to write.
fn Trace.incoming(self, edits: [Edit], step: Size, bit: Size) -> Origin {
  require step < edits.size, bit < edits[step].target.span.width
  claim every past: Past {
    if @tracks(past, edits, step) {
      bit_from(result, past) == past.wrote(@size, edits, step, bit)
    }
  }

  if edits[step].source is some(source) {
    place = source.span.place_of(bit)
    if place < @size { return @origin(place) }
  }

  :entered(step, bit)
}

// Adds what an edit's logged values say. The edit mustn't have been applied yet.
fn Trace.add_clues(self, edits: [Edit], step: Size, edit clues: List<Clue>) {
  require step < edits.size
  claim every past: Past {
    if @tracks(past, edits, step)
        and past.bears_out(@size, edits, step)
        and are_true(old clues, past) {
      are_true(clues, past)
    }
  }

  claim every past: Past {
    if @tracks(past, edits, step) and are_true(clues, past) {
      past.bears_out(@size, edits, step) and are_true(old clues, past)
    }
  }

  change = edits[step]
  target = change.target.span
  if change.old_value is some(bits) {
    for bit in 0..target.width {
      invariant every past: Past {
        are_true(clues, past)
          == (are_true(old clues, past) and every done in 0..bit {
            if target.place_of(done) < @size {
              bits[done] == bit_from(@origin(target.place_of(done)), past)
            }
          })
      }

      place = target.place_of(bit)
      if place < @size { add_clue(edit clues, @origin(place), bits[bit], change.line) }
    }
  }

  spec earlier = clues
  if change.new_value is some(bits) {
    for bit in 0..target.width {
      invariant every past: Past {
        if @tracks(past, edits, step) {
          are_true(clues, past)
            == (are_true(earlier, past)
              and every done in 0..bit { bits[done] == past.wrote(@size, edits, step, done) })
        }
      }

      add_clue(edit clues, @incoming(edits, step, bit), bits[bit], change.line)
    }
  }
}

// Adds one bit's value, to the last clue if it follows on from that.
fn add_clue(edit clues: List<Clue>, origin: Origin, is_set: Bool, line: Size) {
  claim every past: Past {
    are_true(clues, past) == (are_true(old clues, past) and is_set == bit_from(origin, past))
  }

  if edit clues.last() is some(clue)
      and clue.line == line
      and clue.first.after(clue.bits.size) == origin {
    clue.bits.push(is_set)
  } else {
    clues.push(Clue { first: origin, bits: [is_set], line })
  }
}

fn Trace.apply(edit self, edits: [Edit], step: Size) {
  require step < edits.size
  claim every past: Past {
    if (old self).tracks(past, edits, step) { @tracks(past, edits, step + 1) }
  }

  // The whole value is read before any of it is written.
  target = edits[step].target.span
  origins = List.filled_by(target.width, bit => @incoming(edits, step, bit))
  @write(target, origins)
}

fn Trace.write(edit self, target: Span, origins: [Origin]) {
  require origins.size == target.width
  claim every place, _ in @written { place < @size or (old @written).has(place) }
  claim every place in 0..@size {
    @origin(place)
      == if target.bit_at(place) is some(bit) { origins[bit] } else { (old self).origin(place) }
  }

  for done, origin in origins {
    invariant every place in 0..@size {
      @origin(place)
        == if target.bit_at(place) is some(bit) and bit < done {
          origins[bit]
        } else {
          (old self).origin(place)
        }
    }

    place = target.place_of(done)
    if place < @size { @written[place] = origin }
  }
}

spec fn bit_from(origin: Origin, past: Past) -> Bool {
  match origin {
    :original(place) => past.original.has(place)
    :entered(step, bit) => past.entered.has((step, bit))
  }
}

spec fn is_true(clue: Clue, past: Past) -> Bool {
  every bit, is_set in clue.bits { is_set == bit_from(clue.first.after(bit), past) }
}

spec fn are_true(clues: [Clue], past: Past) -> Bool {
  every clue in clues { is_true(clue, past) }
}

// Whether the origins give the record as it was after some number of edits.
spec fn Trace.tracks(self, past: Past, edits: [Edit], steps: Int) -> Bool {
  every place in 0..@size {
    bit_from(@origin(place), past) == past.held(@size, edits, steps, place)
  }
}

// Whether the origins give the damaged record.
spec fn Trace.shows(self, damaged: [u8], past: Past) -> Bool {
  every place in 0..8 * damaged.size { get_bit(damaged, place) == bit_from(@origin(place), past) }
}

// Whether every bit that's taken as known had that value.
pub spec fn Replay.is_true_of(self, past: Past) -> Bool {
  (every origin: Origin {
    if @learned.get(origin) is some(is_set) { is_set == bit_from(origin, past) }
  })
    and (every place in 0..8 * @damaged.size {
      @trace.written.has(place) or get_bit(@damaged, place) == past.original.has(place)
    })
}

// Whether, whatever a span really held at first, it could as well have held something else.
spec fn Replay.leaves_original_open(self, span: Span) -> Bool {
  every past: Past {
    if @is_true_of(past) {
      any other: Past {
        @is_true_of(other) and other.original_value(span) != past.original_value(span)
      }
    }
  }
}

// The same, for the value that was entered by the edit at this position.
spec fn Replay.leaves_entered_open(self, step: Size, width: Size) -> Bool {
  every past: Past {
    if @is_true_of(past) {
      any other: Past {
        @is_true_of(other) and other.entered_value(step, width) != past.entered_value(step, width)
      }
    }
  }
}
