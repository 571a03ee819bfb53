// The words of a copy whose original is dead, while a collection makes room for it.
//
// The collection may overwrite the original, so they wait outside the heap. They're treated as a
// survivor's words are: ordinary references keep their targets alive, and weak ones don't.
import ./bits { block_words }
import ./live_map { LiveMap }

// Which of 64 words in a row hold each kind of reference.
pub data Kinds { ordinary: u64, weak: u64 }

// A reference's value is the address that it points at.
pub data Draft { values: List<u64> = [], kinds: List<Kinds> = [] }

pub spec fn Draft.is_ordinary(self, offset: Int) -> Bool {
  0 <= offset < 64 * @kinds.size and bits.has(@kinds[offset / 64].ordinary, offset % 64)
}

pub spec fn Draft.is_weak(self, offset: Int) -> Bool {
  0 <= offset < 64 * @kinds.size and bits.has(@kinds[offset / 64].weak, offset % 64)
}

pub spec fn Draft.value(self, offset: Int) -> Int {
  if 0 <= offset < @values.size { Int(@values[offset]) } else { 0 }
}

// Whether each reference is one of the words, is of one kind, and points below `top`.
pub spec fn Draft.is_below(self, top: Int) -> Bool {
  every offset: Int {
    if @is_ordinary(offset) or @is_weak(offset) {
      offset < @values.size and @value(offset) < top and @is_ordinary(offset) != @is_weak(offset)
    }
  }
}

pub spec fn Draft.holds(self, address: Int) -> Bool {
  any offset in 0..@values.size { @is_ordinary(offset) and @value(offset) == address }
}

// Adds the addresses that the draft keeps alive to a list.
pub fn Draft.add_targets(self, edit addresses: List<Size>, top: ProofOnly<Size>) {
  proved require @is_below(top)

  addresses.reserve_exact(@kinds.sum(kinds => kinds.ordinary.count_ones()))
  for row, kinds in @kinds {
    var rest = kinds.ordinary
    while rest != 0 {
      addresses.push(Size(@values[row * block_words + bits.lowest(rest)]))
      rest = bits.without_lowest(rest)
    }
  }
}

// Turns the weak references to the dead into the number 0.
pub fn Draft.clear_dead(edit self, live: LiveMap, top: ProofOnly<Size>) {
  proved require @is_below(top) and live.covers(top)

  for row in 0..@kinds.size {
    var rest = @kinds[row].weak
    while rest != 0 {
      position = bits.lowest(rest)
      edit value = @values[row * block_words + position]
      if not live.is_live(Size(value)) {
        value = 0
        @kinds[row].weak &= ~bits.only(position)
      }

      rest = bits.without_lowest(rest)
    }
  }
}

pub fn Draft.relocate(edit self, live: LiveMap, top: ProofOnly<Size>) {
  proved require @is_below(top) and live.is_added_up(top)

  for row, kinds in @kinds {
    var rest = kinds.ordinary | kinds.weak
    while rest != 0 {
      edit value = @values[row * block_words + bits.lowest(rest)]
      value = u64(live.new_address(Size(value)))
      rest = bits.without_lowest(rest)
    }
  }
}
