// The plain version of the heap, written from SPEC.md and NOTES.md. It has no bitmaps and shares no
// code with the package. Its references name an object and an offset, so moving an object changes
// none of them.

pub data Pointer { id: Int, offset: Int }
pub type Word = number(u64) | pointer(Pointer) | weak(Pointer)
pub data Object { address: Int, words: List<Word> }
pub type Copied = made(Int) | refused(Int)
pub data Watched { id: Int, tag: u64, has_ended: Bool = false }

pub data Model {
  capacity: Int,
  allowance: Int,
  // By id, in the order that they were allocated.
  objects: Map<Int, Object> = Map(),
  roots: List<Pointer> = [],
  // Every watch that was ever made, in order.
  watches: List<Watched> = [],
  notices: List<u64> = [],
  next_id: Int = 0,
  used: Int = 0,
  prefix_words: Int = 0,
  collections: Int = 0,
  total_bytes_moved: Int = 0,
  // What the last collection did.
  weak_refs_cleared: Int = 0,
  notices_queued: Int = 0,
}

pub fn Model.reachable(self) -> Set<Int> {
  var found = Set<Int>(), pending = @roots.map(root => root.id)
  while pending.pop() is some(id) {
    if found.has(id) { continue }
    found.add(id)
    for word in @objects[id].words {
      if word is :pointer(target) { pending.push(target.id) }
    }
  }

  found
}

pub fn Model.live_words(self) -> Int { @reachable().keys().sum(id => @objects[id].words.size) }

// Returns the new object's id, or none if it wouldn't fit after a full compaction.
pub fn Model.allocate(edit self, size: Int) -> Int? {
  if @used + size > @capacity {
    spare = @capacity - @live_words() - size
    if spare < 0 { return none }
    @collect(min(@allowance, spare / 2))
  }

  id = @next_id
  @objects[id] = Object { address: @used, words: List.filled(size, Word.number(0)) }
  @next_id += 1
  @used += size
  id
}

// Returns the copy's id, or how many words are available if it's refused.
pub fn Model.copy_object(edit self, original: Int, size: Int) -> Copied {
  words = copy @objects[original].words.first_items(size)
  held = @roots.size
  for word in words {
    if word is :pointer(target) { @roots.push(target) }
  }

  available = @capacity - @live_words()
  made = @allocate(size)
  @roots.truncate(held)
  id = made else return :refused(available)

  for offset, word in words {
    if word is :weak(target) and not @objects.has(target.id) { continue }
    @objects[id].words[offset] = word
  }

  :made(id)
}

pub fn Model.collect(edit self, allowance: Int) {
  reachable = @reachable()
  @end_watches(reachable)
  @objects.retain((id, _) => reachable.has(id))
  @clear_weak_refs(reachable)
  @prefix_words = @dense_prefix(allowance)

  @used = @prefix_words
  for _, edit object in @objects {
    if object.address < @prefix_words { continue }
    if object.address != @used { @total_bytes_moved += 8 * object.words.size }
    object.address = @used
    @used += object.words.size
  }

  @collections += 1
}

fn Model.end_watches(edit self, reachable: Set<Int>) {
  waiting = @notices.size
  for id in @objects.keys() {
    if reachable.has(id) { continue }
    for edit watch in @watches {
      if watch.id == id and not watch.has_ended {
        watch.has_ended = true
        @notices.push(watch.tag)
      }
    }
  }

  @notices_queued = @notices.size - waiting
}

fn Model.clear_weak_refs(edit self, reachable: Set<Int>) {
  var cleared = 0
  for _, edit object in @objects {
    for edit word in object.words {
      if word is :weak(target) and not reachable.has(target.id) {
        word = :number(0)
        cleared += 1
      }
    }
  }

  @weak_refs_cleared = cleared
}

// Of the prefixes that end with a survivor and are within the allowance, this picks the longest of
// those that save the most, where leaving a dead word costs as much as moving seven live ones.
fn Model.dense_prefix(self, allowance: Int) -> Int {
  var best_end = 0, best_saving = 0, live = 0
  for _, object in @objects {
    live += object.words.size
    end = object.address + object.words.size
    dead = end - live
    if dead <= allowance and live - 7 * dead >= best_saving {
      (best_end, best_saving) = (end, live - 7 * dead)
    }
  }

  best_end
}
