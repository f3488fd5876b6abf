// The bits whose values a replay has found out.
part of replay

// There are no more original bits than the record has. But each edit can enter as many again, so
// those are kept in a list for each step, which only goes as far as its last known bit.
type Learned { original: Map<Size, Bool> = Map(), entered: List<List<Bool?>> = [] }

fn Learned.get(self, origin: Origin) -> Bool? {
  match origin {
    :original(place) => @original.get(place)
    :entered(step, bit) => try (try @entered.get(step)).get(bit)
  }
}

fn Learned.put(edit self, origin: Origin, is_set: Bool) {
  claim every other: Origin {
    @get(other) == if other == origin { some(is_set) } else { (old self).get(other) }
  }

  match origin {
    :original(place) => @original[place] = is_set
    :entered(step, bit) => {
      @entered.grow_to(step + 1, [])
      @entered[step].grow_to(bit + 1, none)
      @entered[step][bit] = is_set
    }
  }
}
