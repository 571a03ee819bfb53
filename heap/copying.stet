// Makes a copy, and carries its words through the collection that it may need.
part of compactor

// Finishes a collection and then a copy, once marking has found the original alive.
fn ObjectHeap.copy_survivor(
  edit self,
  start: Size,
  end: Size,
  size: ObjectSize,
  live_words: Size,
) -> Ref {
  proved require @is_marked_for(size, live_words)
  proved require start < end <= @used() and end - start <= size and @is_reachable(start)
  proved require every at in start + 1..end { not @space.is_start(at) }
  claim @allowance == old @allowance and @capacity() == (old self).capacity() and not @is_copying()
  claim @is_new_object(result, size) and @has_collected_for(old self, size, result.address)
  claim @has_collected_copy_at(result.address, old self, start, end)

  @compact_for(size, live_words)
  moved = @live.new_address(start)
  spec collected = self
  proof words_move_together(self, old self, @last_prefix(), start, end)
  made = @push_copy(moved, moved + end - start, size)
  proof adding_keeps_the_collection(self, collected, old self, size, made.address)
  made
}

// The same for an original that's dead, and so may be overwritten.
fn ObjectHeap.copy_dead(
  edit self,
  start: Size,
  end: Size,
  size: ObjectSize,
  live_words: Size,
) -> Ref {
  proved require @is_marked_for(size, live_words)
  proved require start < end and end - start <= size and @roots.copied == Span { start, end }
  claim @allowance == old @allowance and @capacity() == (old self).capacity() and not @is_copying()
  claim @is_new_object(result, size) and @has_collected_for(old self, size, result.address)
  claim @has_collected_copy_at(result.address, old self, start, end)

  old_top: ProofOnly<Size> = proof_only(@used())
  var draft = Draft(@space, @weak, start, end)
  spec taken = draft
  draft.clear_dead(@live, old_top)
  spec cleared = draft
  @compact_for(size, live_words)
  draft.relocate(@live, old_top)
  spec collected = self
  proof draft_follows(old self, taken, cleared, draft, @live, @last_prefix())
  made = @push_draft(draft, size)
  proof adding_keeps_the_collection(self, collected, old self, size, made.address)
  made
}

// Adds an object that starts with the words in start..end.
fn ObjectHeap.push_copy(edit self, start: Size, end: Size, size: ObjectSize) -> Ref {
  proved require start < end <= @used() and end - start <= size <= @capacity() - @used()
  claim @is_new_object(result, size) and @has_only_added_to(old self, result.address)
  claim @has_copy_at(result.address, old self, start, end)

  address = @space.push(size)
  @space.copy_numbers(start, end, address)
  spec filled = self
  for row in 0..(end - start).ceil_div(block_words) {
    invariant @has_values_of(filled) and every at: Int {
      from = if address <= at < address + min(64 * row, end - start) {
        at - address + start
      } else {
        at
      }

      @space.is_reference(at) == filled.space.is_reference(from)
        and @weak.is_weak(at) == filled.weak.is_weak(from)
    }

    offset = row * block_words
    @put_kinds(address + offset, Kinds(@space, @weak, start + offset, end))
  }

  @ref_to(address)
}

fn ObjectHeap.push_draft(edit self, draft: Draft, size: ObjectSize) -> Ref {
  proved require draft.is_below(@used()) and 64 * draft.kinds.size < draft.values.size + 64
  proved require draft.values.size <= size <= @capacity() - @used()
  claim @is_new_object(result, size) and @has_only_added_to(old self, result.address)
  claim every at in result.address..@used() {
    offset = at - result.address
    @space.value(at) == draft.value(offset)
      and @space.is_reference(at) == draft.is_ordinary(offset)
      and @weak.is_weak(at) == draft.is_weak(offset)
  }

  address = @space.push(size)
  @space.put_numbers(address, draft.values)
  spec filled = self
  for row, kinds in draft.kinds {
    invariant @has_values_of(filled) and every at: Int {
      is_done = at < address + 64 * row
      @space.is_reference(at)
          == (filled.space.is_reference(at) or (is_done and draft.is_ordinary(at - address)))
        and @weak.is_weak(at)
          == (filled.weak.is_weak(at) or (is_done and draft.is_weak(at - address)))
    }

    @put_kinds(address + row * block_words, kinds)
  }

  @ref_to(address)
}

// Turns numbers into references to the addresses that they hold.
inline fn ObjectHeap.put_kinds(edit self, address: Size, kinds: Kinds) {
  proved require address < @used() and every at: Int {
    is_ordinary = bits.has_at(kinds.ordinary, address, at)
    is_weak = bits.has_at(kinds.weak, address, at)
    if is_ordinary or is_weak {
      is_ordinary != is_weak
        and at < @used()
        and @space.value(at) < @used()
        and @kind_of(at) == :number
    }
  }

  claim @has_values_of(old self) and every at: Int {
    @space.is_reference(at)
        == ((old @space).is_reference(at) or bits.has_at(kinds.ordinary, address, at))
      and @weak.is_weak(at) == ((old @weak).is_weak(at) or bits.has_at(kinds.weak, address, at))
  }

  @space.add_references(address, kinds.ordinary)
  @weak.add_bits(address, kinds.weak)
}
