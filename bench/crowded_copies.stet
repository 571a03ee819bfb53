// Times a copy of a million words that has to collect, in a heap where much else is alive, against
// doing that by hand. The times go to the log.
import compactor { ObjectHeap, Ref }
import random
import /support/checking { check }
import /support/copy_race { Contents, allocate_original, race, time_copy, words }

// Most of either time is a collection's, which varies by more than the copy takes. So the call only
// has to win a few rounds. If it's slower, it wins hardly any.
const wins_needed = 4

// Leaves the copy no room, so that it has to collect.
fn fill_with_garbage(edit heap: ObjectHeap) { _ = heap.allocate(heap.capacity() - heap.used()) }

// An unheld original of numbers lies above the held objects, so nothing moves either way.
fn time_above(objects: Int, size: Int, is_by_hand: Bool) -> Duration {
  held = objects * size
  var heap = ObjectHeap(held + 2 * words)
  var last = heap.allocate(size)
  _ = heap.hold(last)
  for _ in 1..objects {
    last = heap.allocate(size)
    _ = heap.hold(last)
  }

  original = allocate_original(edit heap, :numbers, last)
  fill_with_garbage(edit heap)
  (twin, elapsed) = time_copy(edit heap, original, is_by_hand, collections: 1)
  for offset in 0..words {
    check(heap.read_number(twin, offset) == u64(offset), "a number")
  }

  if not is_by_hand {
    report = heap.last_report else panic("it didn't collect")
    check(twin.address == held and report.bytes_moved == 0, "its address")
    check(report.live_words == held and report.reclaimed_words == 2 * words, "the report")
  }

  elapsed
}

// The original lies below a held object, and the allowance lets it stay there, dead.
fn time_in_prefix(held: Int, is_by_hand: Bool) -> Duration {
  var heap = ObjectHeap(held + 4 * words, allowance: words)
  target = heap.allocate(1)
  original = allocate_original(edit heap, :numbers, target)
  _ = heap.hold(target)
  _ = heap.hold(heap.allocate(held))

  fill_with_garbage(edit heap)
  (_, elapsed) = time_copy(edit heap, original, is_by_hand, collections: 1)
  check(heap.total_bytes_moved == 0, "something moved")
  elapsed
}

// What's held besides the original. Each makes a different part of a collection the slow one.
type Crowd = many_roots | one_object | list

// Where the original lies. Freeing it from any of these moves no more of the crowd than by hand.
type Place = on_top | above_garbage | in_prefix | in_prefix_with_a_far_hole

data Scene {
  crowd: Crowd,
  place: Place,
  contents: Contents,
  is_held: Bool,
  // Whether the original's last word is the only way to reach a long list.
  has_own_list: Bool,
}

const crowd_words = 50_000_000
const list_nodes = 300_000

fn draw_scene(edit rng: random.Rng, crowd: Crowd, contents: Contents) -> Scene {
  place = Place.all[rng.below(Place.all.size)]
  Scene { crowd, place, contents, is_held: rng.chance(0.25), has_own_list: rng.chance(0.5) }
}

// The nodes are in no order, so marking waits for memory at each one.
fn allocate_list(edit heap: ObjectHeap) -> Ref {
  var nodes = List<Ref>(), rng = random.new(0)
  for _ in 0..list_nodes { nodes.push(heap.allocate(24)) }
  rng.shuffle(edit nodes)
  for at in 1..nodes.size { heap.write_ref(nodes[at - 1], 0, nodes[at]) }
  nodes[0]
}

fn allocate_crowd(edit heap: ObjectHeap, crowd: Crowd) {
  match crowd {
    :many_roots => for _ in 0..words { _ = heap.hold(heap.allocate(8)) }
    :one_object => _ = heap.hold(heap.allocate(crowd_words))
    :list => _ = heap.hold(allocate_list(edit heap))
  }
}

fn time_scene(scene: Scene, is_by_hand: Bool) -> Duration {
  is_low = scene.place is (:in_prefix | :in_prefix_with_a_far_hole)
  capacity = 22 * words + if scene.crowd == :one_object { crowd_words } else { 0 }
  var heap = ObjectHeap(capacity, allowance: if is_low { 2 * words } else { 0 })
  if scene.place == :above_garbage { _ = heap.allocate(words) }
  target = heap.allocate(1)
  _ = heap.hold(target)
  if not is_low { allocate_crowd(edit heap, scene.crowd) }

  own_list: Ref? = if scene.has_own_list { allocate_list(edit heap) } else { none }
  original = allocate_original(edit heap, scene.contents, target)
  if own_list is some(head) { heap.write_ref(original, words - 1, head) }
  if scene.is_held { _ = heap.hold(original) }

  if is_low { allocate_crowd(edit heap, scene.crowd) }
  if scene.place == :in_prefix_with_a_far_hole {
    _ = heap.allocate(1)
    _ = heap.hold(heap.allocate(8))
  }

  fill_with_garbage(edit heap)
  (_, elapsed) = time_copy(edit heap, original, is_by_hand, collections: 1)
  may_take_more = not scene.is_held and scene.contents is (:ordinary | :items)
  if is_by_hand and may_take_more { elapsed + elapsed / 10 } else { elapsed }
}

fn main() {
  var results: List<Bool> = [
    race(
      "above 4 million objects",
      wins_needed,
      is_by_hand => time_above(4_000_000, 2, is_by_hand),
    ),
    race(
      "above 130 million words",
      wins_needed,
      is_by_hand => time_above(1, 130_000_000, is_by_hand),
    ),
    race(
      "left below 130 million words",
      wins_needed,
      is_by_hand => time_in_prefix(130_000_000, is_by_hand),
    ),
  ]

  var rng = random.new(1)
  for crowd in Crowd.all {
    for contents in Contents.all {
      scene = draw_scene(edit rng, crowd, contents)
      results.push(race("{scene}", wins_needed, is_by_hand => time_scene(scene, is_by_hand)))
    }
  }

  check(not results.has(false), "the call is slower than by hand, where it won too few rounds")
}
