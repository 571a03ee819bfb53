// The words of a copy whose original is dead, while a collection makes room for it.
//
// The collection may overwrite the original, so they wait outside the heap. Their references are
// cleared and rewritten as a survivor's are.
import ./bits { block_words }
import ./live_map { LiveMap }
import ./space { Space }
import ./span { Span }
import ./weak_words { WeakWords }

// Which of 64 words in a row hold each kind of reference.
pub data Kinds { ordinary: u64, weak: u64 }

// Describes one row of some words. The last row leaves out whatever comes after them.
pub inline fn Kinds.new(space: Space, weak: WeakWords, words: Span, row: Size) -> Kinds {
  spec first = words.start + 64 * row
  proved require space.is_valid() and first < words.end <= space.top
  claim every at in 0..64 {
    bits.has(result.ordinary, at) == (words.has(first + at) and space.is_reference(first + at))
      and bits.has(result.weak, at) == (words.has(first + at) and weak.is_weak(first + at))
  }

  address = words.start + row * block_words
  wanted = bits.through(min(words.end - address, block_words) - 1)
  Kinds {
    ordinary: space.references_from(address) & wanted,
    weak: weak.bits_from(address) & wanted,
  }
}

// A reference's value is the address that it points at.
pub data Draft { values: List<u64>, kinds: List<Kinds> }

pub spec fn Draft.is_ordinary(self, offset: Int) -> Bool {
  0 <= offset < 64 * @kinds.size and bits.has(@kinds[offset / 64].ordinary, offset % 64)
}

pub spec fn Draft.is_weak(self, offset: Int) -> Bool {
  0 <= offset < 64 * @kinds.size and bits.has(@kinds[offset / 64].weak, offset % 64)
}

pub spec fn Draft.is_reference(self, offset: Int) -> Bool {
  @is_ordinary(offset) or @is_weak(offset)
}

pub spec fn Draft.value(self, offset: Int) -> Int {
  if 0 <= offset < @values.size { Int(@values[offset]) } else { 0 }
}

// Whether each reference is one of the words, is of one kind, and points below `top`.
pub spec fn Draft.is_below(self, top: Int) -> Bool {
  every offset: Int {
    if @is_reference(offset) {
      offset < @values.size and @value(offset) < top and @is_ordinary(offset) != @is_weak(offset)
    }
  }
}

// Whether it has just these words, and their kinds.
pub spec fn Draft.has_words_of(self, space: Space, weak: WeakWords, words: Span) -> Bool {
  @values.size == words.size() and @kinds.size == (words.size() + 63) / 64 and every offset: Int {
    from = words.start + offset
    @is_ordinary(offset) == (words.has(from) and space.is_reference(from))
      and @is_weak(offset) == (words.has(from) and weak.is_weak(from))
      and (not words.has(from) or @value(offset) == space.value(from))
  }
}

// Whether it's `before`, with the number 0 for each weak reference to a word that isn't marked.
pub spec fn Draft.is_cleared(self, before: Draft, live: LiveMap) -> Bool {
  @has_size_of(before) and every offset: Int {
    @has_word_of(before, offset, not live.is_marked(before.value(offset)))
  }
}

spec fn Draft.has_word_of(self, before: Draft, offset: Int, drops_weak: Bool) -> Bool {
  @is_ordinary(offset) == before.is_ordinary(offset)
    and @is_weak(offset) == (before.is_weak(offset) and not drops_weak)
    and @value(offset)
      == if before.is_weak(offset) and drops_weak { 0 } else { before.value(offset) }
}

// Whether it's `before`, with each reference changed to the count of the marks below its target.
pub spec fn Draft.is_relocated(self, before: Draft, live: LiveMap) -> Bool {
  @kinds == before.kinds and @has_size_of(before) and every offset in 0..@values.size {
    was = before.value(offset)
    @value(offset) == if before.is_reference(offset) { live.marked_below(was) } else { was }
  }
}

pub spec fn Draft.has_size_of(self, other: Draft) -> Bool {
  @values.size == other.values.size and @kinds.size == other.kinds.size
}

pub fn Draft.new(space: Space, weak: WeakWords, words: Span) -> Draft {
  proved require space.is_valid() and words.start <= words.end <= space.top
  claim result.has_words_of(space, weak, words)

  rows = words.size().ceil_div(block_words)
  Draft {
    values: space.words_in(words),
    kinds: List.filled_by(rows, row => Kinds(space, weak, words, row)),
  }
}

// Turns the weak references to the dead into the number 0.
pub fn Draft.clear_dead(edit self, live: LiveMap, top: ProofOnly<Size>) {
  proved require @is_below(top) and live.covers(top)
  claim @is_cleared(old self, live) and @is_below(top)

  for row in 0..@kinds.size {
    invariant @has_size_of(old self) and every offset: Int {
      @has_word_of(
        old self,
        offset,
        offset < 64 * row and not live.is_marked((old self).value(offset)),
      )
    }

    var rest = @kinds[row].weak
    while rest != 0 {
      invariant every at in 0..64 {
        if bits.has(rest, at) { (old self).is_weak(64 * row + at) }
      }

      invariant @has_size_of(old self) and every offset: Int {
        is_done = offset < 64 * row + 64 and not bits.has_at(rest, 64 * row, offset)
        @has_word_of(old self, offset, is_done and not live.is_marked((old self).value(offset)))
      }

      decreases rest

      position = bits.lowest(rest)
      edit value = @values[row * block_words + position]
      if not live.is_live(Size(value)) {
        value = 0
        @kinds[row].weak &= ~bits.only(position)
      }

      rest = bits.without_lowest(rest)
    }
  }
}

pub fn Draft.relocate(edit self, live: LiveMap, top: ProofOnly<Size>) {
  proved require @is_below(top) and live.is_added_up(top)
  claim @is_relocated(old self, live)

  for row, kinds in @kinds {
    invariant @has_size_of(old self) and every offset in 0..@values.size {
      was = (old self).value(offset)
      is_done = offset < 64 * row and (old self).is_reference(offset)
      @value(offset) == if is_done { live.marked_below(was) } else { was }
    }

    var rest = kinds.ordinary | kinds.weak
    while rest != 0 {
      invariant every position in 0..64 {
        if bits.has(rest, position) { (old self).is_reference(64 * row + position) }
      }

      invariant @has_size_of(old self) and every offset in 0..@values.size {
        was = (old self).value(offset)
        is_done = offset < 64 * row + 64
          and (old self).is_reference(offset)
          and not bits.has_at(rest, 64 * row, offset)
        @value(offset) == if is_done { live.marked_below(was) } else { was }
      }

      decreases rest

      edit value = @values[row * block_words + bits.lowest(rest)]
      value = u64(live.new_address(Size(value)))
      rest = bits.without_lowest(rest)
    }
  }
}
