// The objects whose deaths the caller has asked to hear of, and the notices of those that have
// died.
import ./live_map { LiveMap }

// Names a watch on an object, and lasts across collections. Use it only with the heap that it came
// from.
pub type Watch { serial: Int }

Watch is Equal

// `object` is the address of the object's first word.
pub data Entry { serial: Int, object: Size, tag: u64, is_cancelled: Bool = false }

// The entries are in the order that they were made. No serial is used twice, so a watch that has
// ended needs no entry to be told from a later one.
pub type Watches {
  entries: List<Entry> = [],
  made: Int = 0,
  // How many of the entries are cancelled. They're dropped in batches, to keep cancelling quick.
  cancelled: Size = 0,
  // The watches whose notices are waiting to be taken.
  queue: List<Entry> = [],
}

pub fn Watches.new() -> Watches { Watches {} }

pub fn Watches.add(edit self, object: Size, tag: u64) -> Watch {
  serial = @made
  @made += 1
  @entries.push(Entry { serial, object, tag })
  Watch { serial }
}

// Returns false if the watch had already ended.
pub fn Watches.cancel(edit self, watch: Watch) -> Bool {
  index = @entries.partition_point(entry => entry.serial < watch.serial)
  edit entry = @entries.get(index) else return false
  if entry.serial != watch.serial or entry.is_cancelled { return false }

  entry.is_cancelled = true
  @cancelled += 1
  if 2 * @cancelled > @entries.size { @drop_cancelled() }
  true
}

fn Watches.drop_cancelled(edit self) {
  @entries.retain(entry => not entry.is_cancelled)
  @cancelled = 0
}

// Ends the watches on the objects that aren't marked, and returns how many notices that queued.
pub fn Watches.end_dead(edit self, live: LiveMap) -> Size {
  @drop_cancelled()
  var ended = @entries.filter(entry => not live.is_live(entry.object))
  @entries.retain(entry => live.is_live(entry.object))

  // Addresses are in the order of allocation, and the sort keeps an object's watches in theirs.
  ended.sort_by_int(entry => entry.object)
  @queue.extend(ended)
  ended.size
}

pub fn Watches.relocate(edit self, live: LiveMap) {
  for edit entry in @entries { entry.object = live.new_address(entry.object) }
}

pub fn Watches.take_notices(edit self) -> List<u64> { @queue.take().map(entry => entry.tag) }
