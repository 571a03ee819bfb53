// The objects whose deaths the caller has asked to hear of, and the notices of those that have
// died.
import ./live_map { LiveMap }

// Names a watch on an object, and lasts across collections. Use it only with the heap that it came
// from.
pub type Watch { serial: Int }

Watch is Equal

// `object` is the address of the object's first word.
pub data Entry { watch: Watch, object: Size, tag: u64, is_cancelled: Bool = false }

// The entries are in the order that they were made. No serial is used twice, so a watch that has
// ended needs no entry to be told from a later one.
pub type Watches {
  entries: List<Entry> = [],
  made: Int = 0,
  // How many of the entries are cancelled. They're dropped in batches, to keep cancelling quick.
  cancelled: Size = 0,
  // The watches whose notices are waiting to be taken.
  pub readonly queue: List<Entry> = [],
}
  claim @made >= 0 and @cancelled == @entries.count(entry => entry.is_cancelled)
  claim every entry in @entries { 0 <= entry.watch.serial < @made }
  claim are_oldest_first(@entries)

// Returns none unless the watch has been made, and hasn't ended.
pub spec fn Watches.get(self, watch: Watch) -> Entry? {
  opaque

  claim if result is some(found) {
    @entries.has(found) and found.watch == watch and not found.is_cancelled
  } else {
    every entry in @entries { entry.watch != watch or entry.is_cancelled }
  }

  @entries.first_where(entry => entry.watch == watch and not entry.is_cancelled)
}

pub spec fn Watches.has_made(self, watch: Watch) -> Bool { 0 <= watch.serial < @made }

pub spec fn Watches.has_ended(self, watch: Watch) -> Bool {
  @has_made(watch) and @get(watch) is none
}

pub spec fn Watch.is_older_than(self, other: Watch) -> Bool { @serial < other.serial }

pub spec fn Watches.are_below(self, top: Int) -> Bool {
  every entry in @entries { entry.object < top }
}

// Whether it has made the same watches as `other`, and the same ones have ended.
pub spec fn Watches.has_watches_of(self, other: Watches) -> Bool {
  @made == other.made and identical(@entries, other.entries)
}

spec fn are_oldest_first(entries: [Entry]) -> Bool {
  every later in 0..entries.size, earlier in 0..later {
    entries[earlier].watch.is_older_than(entries[later].watch)
  }
}

// Whether they're in order of their objects, and then of their watches, with none there twice.
pub spec fn are_in_order(entries: [Entry]) -> Bool {
  every later in 0..entries.size, earlier in 0..later {
    (a, b) = (entries[earlier], entries[later])
    a.object < b.object or (a.object == b.object and a.watch.is_older_than(b.watch))
  }
}

// Whether just the watches on unmarked objects have ended since `before`, and have joined the
// queue.
pub spec fn Watches.have_ended_for(self, before: Watches, live: LiveMap) -> Bool {
  if not before.queue.is_prefix_of(@queue) { return false }
  ended = @queue[before.queue.size..]
  are_in_order(ended)
    and (every entry in ended {
      before.get(entry.watch) == entry and not live.is_marked(entry.object)
    })
    and every watch: Watch {
      @has_made(watch) == before.has_made(watch)
        and if before.get(watch) is some(was) {
          if live.is_marked(was.object) {
            @get(watch) == was
          } else {
            @get(watch) is none and ended.has(was)
          }
        } else {
          @get(watch) is none
        }
    }
}

pub spec fn Watches.are_relocated(self, before: Watches, live: LiveMap) -> Bool {
  @queue == before.queue and every watch: Watch {
    @has_made(watch) == before.has_made(watch)
      and if before.get(watch) is some(was) {
        @get(watch) is some(now)
          and now.tag == was.tag
          and now.object == live.marked_below(was.object)
      } else {
        @get(watch) is none
      }
  }
}

pub spec fn Watches.are_marked(self, live: LiveMap) -> Bool {
  every entry in @entries { live.is_marked(entry.object) }
}

// No two entries are for the same watch, so each that isn't cancelled is the one that's found.
proof fn entries_are_found(watches: Watches) {
  claim every entry in watches.entries {
    watches.get(entry.watch) == if entry.is_cancelled { none } else { some(entry) }
  }
}

pub fn Watches.new() -> Watches { Watches {} }

pub fn Watches.add(edit self, object: Size, tag: u64) -> Watch {
  claim @get(result) == Entry { watch: result, object, tag } and @queue == old @queue
  claim @has_made(result) and every other: Watch {
    if (old self).has_made(other) { @has_made(other) and other.is_older_than(result) }
  }

  claim (old self).get(result) is none
  claim every other: Watch { other == result or @get(other) == (old self).get(other) }
  claim every top: Size {
    if (old self).are_below(top) and object < top { @are_below(top) }
  }

  watch = Watch { serial: @made }
  @made += 1
  @entries.push(Entry { watch, object, tag })
  watch
}

// Returns false if the watch had already ended.
pub fn Watches.cancel(edit self, watch: Watch) -> Bool {
  claim result == ((old self).get(watch) is not none) and @queue == old @queue
  claim if result { @has_ended(watch) } else { identical(self, old self) }
  claim every other: Watch { @has_made(other) == (old self).has_made(other) }
  claim every other: Watch { other == watch or @get(other) == (old self).get(other) }
  claim every top: Size {
    if (old self).are_below(top) { @are_below(top) }
  }

  index = @entries.partition_point(entry => entry.watch.serial < watch.serial)
  edit entry = @entries.get(index) else return false
  if entry.watch != watch or entry.is_cancelled { return false }

  entry.is_cancelled = true
  @cancelled += 1
  proof entries_are_found(self)
  if 2 * @cancelled > @entries.size { @drop_cancelled() }
  true
}

fn Watches.drop_cancelled(edit self) {
  claim @made == old @made and @queue == old @queue and @cancelled == 0
  claim every entry in @entries { not entry.is_cancelled and (old @entries).has(entry) }
  claim every watch: Watch { @get(watch) == (old self).get(watch) }

  @entries.retain(entry => not entry.is_cancelled)
  @cancelled = 0
}

// Ends the watches on the objects that aren't marked, and returns how many notices that queued.
pub fn Watches.end_dead(edit self, live: LiveMap, top: ProofOnly<Size>) -> Size {
  proved require @are_below(top) and live.covers(top)
  claim @have_ended_for(old self, live) and result == @queue.size - old @queue.size
  claim @are_below(top) and @are_marked(live)

  @drop_cancelled()
  spec active = self
  var ended = @remove_dead(live, top)
  sort_by_object(edit ended)
  spec removed = self
  @queue.extend(ended)
  proof entries_are_found(active)
  proof entries_are_found(removed)
  prove @queue[old @queue.size..] == ended
  ended.size
}

fn Watches.remove_dead(edit self, live: LiveMap, top: ProofOnly<Size>) -> List<Entry> {
  proved require @are_below(top) and live.covers(top) and @cancelled == 0
  claim @made == old @made and @queue == old @queue and are_oldest_first(result)
  claim every entry in result {
    (old @entries).has(entry) and not live.is_marked(entry.object)
  }

  claim every entry in @entries { (old @entries).has(entry) and live.is_marked(entry.object) }
  claim every entry in old @entries { @entries.has(entry) or result.has(entry) }

  var dead = List<Entry>(), living = List<Entry>()
  for entry in @entries {
    if live.is_live(entry.object) { living.push(entry) } else { dead.push(entry) }
  }

  @entries = living
  dead
}

// Addresses are in the order of allocation, and the sort keeps an object's watches in theirs.
fn sort_by_object(edit entries: [Entry]) {
  proved require are_oldest_first(entries)
  claim are_in_order(entries) and is_permutation(entries, old entries)

  entries.sort_by_int(entry => entry.object)
}

pub fn Watches.relocate(edit self, live: LiveMap, top: ProofOnly<Size>) {
  proved require @are_below(top) and @are_marked(live) and live.is_added_up(top)
  claim @are_relocated(old self, live) and @are_below(live.marked_below(top))

  for edit entry in @entries {
    proof live_map.origin_undoes_count(live, top, entry.object)
    entry.object = live.new_address(entry.object)
  }

  proof entries_are_found(self)
}

pub fn Watches.take_notices(edit self) -> List<u64> {
  claim result == (old @queue).map(entry => entry.tag) and @queue.is_empty()
  claim @has_watches_of(old self)

  @queue.take().map(entry => entry.tag)
}
