// Makes a copy, and carries its words through the collection that it may need.
part of compactor

// Where the words that a copy takes are now. They only leave the heap if a collection finds their
// object dead, since it may then overwrite them.
type Original = in_heap(Span) | in_draft(Draft)

// Collects, so that a copy of this size fits, and returns where its words have gone.
fn ObjectHeap.make_room_to_copy(edit self, copied: Span, size: ObjectSize) -> Original
    fails OutOfMemory {
  proved require copied.start < copied.end <= @used()
  proved require every at in copied.start + 1..copied.end { not @space.is_start(at) }

  spec before = (old self).snapshot_with(copied)
  claim fails == (size > before.available())
  claim @allowance == old @allowance and @capacity() == (old self).capacity()
  claim if fails problem {
    problem.requested == size
      and problem.available == before.available()
      and identical(self, ObjectHeap { ..old self, live: @live })
  } else {
    succeeds
      and @has_collected_for(before, size, @used())
      and size <= @capacity() - @used()
      and result.is_in(self)
      and result.size() == copied.size()
      and result.has_followed(self, before)
  }

  marking = @mark_for(size, copied)
  spec marked = @live
  if @live.is_live(copied.start) {
    @compact_for(size, marking)
    proof words_move_together(self, before, @last_prefix(), copied)
    start = @live.new_address(copied.start)
    return :in_heap(Span { start, end: start + copied.size() })
  }

  old_top: ProofOnly<Size> = proof_only(@used())
  var draft = Draft(@space, @weak, copied)
  spec taken = draft
  draft.clear_dead(@live, old_top)
  spec cleared = draft
  @compact_for(size, marking)
  draft.relocate(@live, old_top)
  proof draft_follows(self, before, marked, taken, cleared, draft)
  :in_draft(draft)
}

// Adds an object that starts with the original's words. It writes them all as numbers, and then
// makes references of those that should be, 64 at a time. It's inline so that a copy with room
// doesn't pay for the other kind of Original.
inline fn ObjectHeap.push_copy(edit self, original: Original, size: ObjectSize) -> Ref {
  proved require original.is_in(self) and original.size() <= size <= @capacity() - @used()
  claim @is_new_object(result, size) and @has_only_added_to(old self, result.address)
  claim every at in result.address..@used() {
    offset = at - result.address
    @space.value(at) == original.value(old self, offset)
      and @space.is_reference(at) == original.is_ordinary(old self, offset)
      and @weak.is_weak(at) == original.is_weak(old self, offset)
  }

  address = @space.push(size)
  match original {
    :in_heap(words) => @space.copy_numbers(words, address)
    :in_draft(draft) => @space.put_numbers(address, draft.values)
  }

  spec filled = self
  for row in 0..original.size().ceil_div(block_words) {
    invariant @has_values_of(filled) and every at: Int {
      is_done = at < address + 64 * row
      @space.is_reference(at)
          == (filled.space.is_reference(at)
            or (is_done and original.is_ordinary(old self, at - address)))
        and @weak.is_weak(at)
          == (filled.weak.is_weak(at) or (is_done and original.is_weak(old self, at - address)))
    }

    kinds = match original {
      :in_heap(words) => Kinds(@space, @weak, words, row)
      :in_draft(draft) => draft.kinds[row]
    }

    @put_kinds(address + row * block_words, kinds)
  }

  @ref_to(address)
}

inline fn Original.size(self) -> Int {
  match self {
    :in_heap(words) => words.size()
    :in_draft(draft) => draft.values.size
  }
}

// Turns numbers into references to the addresses that they hold.
inline fn ObjectHeap.put_kinds(edit self, address: Size, kinds: Kinds) {
  proved require address < @used() and every at: Int {
    is_ordinary = bits.has_at(kinds.ordinary, address, at)
    is_weak = bits.has_at(kinds.weak, address, at)
    if is_ordinary or is_weak {
      is_ordinary != is_weak
        and at < @used()
        and @space.value(at) < @used()
        and @kind_of(at) == :number
    }
  }

  claim @has_values_of(old self) and every at: Int {
    @space.is_reference(at)
        == ((old @space).is_reference(at) or bits.has_at(kinds.ordinary, address, at))
      and @weak.is_weak(at) == ((old @weak).is_weak(at) or bits.has_at(kinds.weak, address, at))
  }

  @space.add_references(address, kinds.ordinary)
  @weak.add_bits(address, kinds.weak)
}
