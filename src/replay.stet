// Replays one record's edits on symbols in place of bits, so that each bit of the damaged record is
// traced to its origin. The record and the logged values then say what some of those origins were.
//
// Only the places that were written are stored, so the work doesn't grow with the record's size.
import ./edit_log { Edit }
import ./span { Span, get_bit }

pub type Origin =
  | original(place: Size)  // what the record held before the first edit
  // A bit that an edit brought in: someone entered it, or it was copied from past the record's end.
  | entered(step: Size, bit: Size)

// No history of the record explains both it and the log. `line` is the line of the log whose value
// doesn't fit, or none if the record's own bytes show that a logged copy wasn't made.
pub data Contradiction { line: Size? }

pub Contradiction is Shown {
  fn text(self) -> Text {
    line = @line else return "it doesn't show a copy that the log says was made"
    "line {line} of the log contradicts it or an earlier line"
  }
}

// Where each bit of a record has come from. What's written past the record's end is dropped.
type Trace { size: Size, written: Map<Size, Origin> = Map() }

// The log's line says that the bit from this origin had this value.
data Clue { origin: Origin, is_set: Bool, line: Size }

pub type Replay { damaged: [u8], trace: Trace, learned: Map<Origin, Bool> = Map() }

pub fn replay(damaged: [u8], edits: [Edit]) -> Replay fails Contradiction {
  var trace = Trace { size: 8 * damaged.size }, clues = List<Clue>()
  for step, change in edits {
    target = change.target.span
    if change.old_value is some(bits) {
      for bit, is_set in bits {
        place = target.place_of(bit)
        if place < trace.size {
          clues.push(Clue { origin: trace.origin(place), is_set, line: change.line })
        }
      }
    }

    origins = List.filled_by(target.width, bit => trace.incoming(change, step, bit))
    if change.new_value is some(bits) {
      for bit, is_set in bits {
        clues.push(Clue { origin: origins[bit], is_set, line: change.line })
      }
    }

    trace.write(target, origins)
  }

  var result = Replay { damaged, trace }
  for place, origin in trace.written { result.learn(origin, get_bit(damaged, place), none) }
  for clue in clues { result.learn(clue.origin, clue.is_set, clue.line) }
  result
}

// Returns where the bit that's now at a place came from.
pub fn Replay.origin(self, place: Size) -> Origin { @trace.origin(place) }

// Returns what's known of the bits that a span held before the first edit.
pub fn Replay.original(self, span: Span) -> List<Bool?> {
  require span.end() <= @damaged.size

  List.filled_by(span.width, bit => @value(:original(span.place_of(bit))))
}

// Returns what's known of the value that was entered by the edit at this position.
pub fn Replay.entered(self, step: Size, width: Size) -> List<Bool?> {
  List.filled_by(width, bit => @value(:entered(step, bit)))
}

fn Replay.value(self, origin: Origin) -> Bool? {
  if origin is :original(place) and not @trace.written.has(place) {
    return get_bit(@damaged, place)
  }

  @learned.get(origin)
}

fn Replay.learn(edit self, origin: Origin, is_set: Bool, line: Size?) {
  if @value(origin) is some(known) {
    if known != is_set { fail Contradiction { line } }
  } else {
    @learned[origin] = is_set
  }
}

fn Trace.origin(self, place: Size) -> Origin { @written.get(place) else :original(place) }

// Returns the origin of one bit of the value that an edit is about to write.
fn Trace.incoming(self, change: Edit, step: Size, bit: Size) -> Origin {
  require bit < change.target.span.width

  if change.source is some(source) {
    place = source.span.place_of(bit)
    if place < @size { return @origin(place) }
  }

  :entered(step, bit)
}

fn Trace.write(edit self, target: Span, origins: [Origin]) {
  require origins.size == target.width

  for bit, origin in origins {
    place = target.place_of(bit)
    if place < @size { @written[place] = origin }
  }
}
