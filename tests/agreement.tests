// Takes the same steps in the package and in the plain model, and compares all that they hold.
import compactor { ObjectHeap, OutOfMemory, Ref, Root, Watch }
import random
import ./helpers { target_of }
import ./model { Model, Pointer, Watched }

pub type ObjectSize = Int where 1 <= it <= 150
pub type Words = Int where 0 <= it <= 700

// Picks one of the roots, and a word of its object.
pub data Pick { root: u8, offset: u8 }

pub type Step =
  | allocate(ObjectSize)
  // If the Bool is true, the original's root is released first.
  | copy_object(Pick, ObjectSize?, Bool)
  | write_number(Pick, u64)
  | write_ref(Pick, Pick)
  | write_weak_ref(Pick, Pick)
  | hold(Pick)
  | follow(Pick)
  | release(Pick)
  | watch(Pick, u64)
  // Counts back from the latest watch, whether or not they have ended.
  | cancel(u8)
  | take_notices
  | collect(Words?)

// The roots and watches are in the same order as the model's.
type Pair { heap: ObjectHeap, model: Model, roots: List<Root> = [], watches: List<Watch> = [] }

fn Pair.new(take heap: ObjectHeap) -> Pair {
  Pair { model: Model { capacity: heap.capacity(), allowance: heap.allowance }, heap }
}

fn Pair.index(self, pick: Pick) -> Int { Int(pick.root) % @roots.size }

fn Pair.word(self, pick: Pick) -> (Ref, Pointer) {
  held = @model.roots[@index(pick)]
  offset = Int(pick.offset) % @model.objects[held.id].words.size
  ref = @heap.interior(@heap.get(@roots[@index(pick)]), offset - held.offset)
  (ref, Pointer { id: held.id, offset })
}

fn Pair.hold(edit self, ref: Ref, pointer: Pointer) {
  @roots.push(@heap.hold(ref))
  @model.roots.push(pointer)
}

fn Pair.release(edit self, index: Int) {
  @heap.release(@roots.remove(index))
  @model.roots.remove(index)
}

fn Pair.cancel(edit self, index: Int) {
  if @model.watches[index].has_ended {
    expect @heap.cancel(@watches[index]) fails :ended_watch
  } else {
    @heap.cancel(@watches[index])
    @model.watches[index].has_ended = true
  }
}

fn Pair.step(edit self, step: Step) {
  if @roots.is_empty() and step is not (:allocate(_) | :cancel(_) | :take_notices | :collect(_)) {
    return
  }

  match step {
    :allocate(size) => if @model.allocate(size) is some(id) {
      @hold(@heap.allocate(size), Pointer { id, offset: 0 })
    } else {
      available = @model.capacity - @model.live_words()
      expect @heap.allocate(size) fails OutOfMemory { requested: size, available }
    }
    :copy_object(pick, size, is_released) => {
      (ref, at) = @word(pick)
      if is_released { @release(@index(pick)) }
      requested = size else @model.objects[at.id].words.size
      match @model.copy_object(at.id, requested) {
        :made(id) => @hold(@heap.copy_object(ref, size), Pointer { id, offset: 0 })
        :refused(available) => {
          expect @heap.copy_object(ref, size) fails OutOfMemory { requested, available }
          if available >= 1 {
            var retried = copy @heap
            expect retried.size_of(retried.copy_object(ref, size: available)) == available
          }
        }
      }
    }
    :write_number(pick, number) => {
      (ref, at) = @word(pick)
      @heap.write_number(ref, 0, number)
      @model.objects[at.id].words[at.offset] = :number(number)
    }
    :write_ref(pick, target_pick) => {
      (ref, at) = @word(pick)
      (target_ref, target) = @word(target_pick)
      @heap.write_ref(ref, 0, target_ref)
      @model.objects[at.id].words[at.offset] = :pointer(target)
    }
    :write_weak_ref(pick, target_pick) => {
      (ref, at) = @word(pick)
      (target_ref, target) = @word(target_pick)
      @heap.write_weak_ref(ref, 0, target_ref)
      @model.objects[at.id].words[at.offset] = :weak(target)
    }
    :hold(pick) => {
      (ref, pointer) = @word(pick)
      @hold(ref, pointer)
    }
    :follow(pick) => {
      (ref, at) = @word(pick)
      target = match @model.objects[at.id].words[at.offset] {
        :number(_) => return
        :pointer(pointer) | :weak(pointer) => pointer
      }

      @heap.set(@roots[@index(pick)], target_of(@heap, ref, 0))
      @model.roots[@index(pick)] = target
    }
    :release(pick) => @release(@index(pick))
    :watch(pick, tag) => {
      (ref, at) = @word(pick)
      @watches.push(@heap.watch(ref, tag))
      @model.watches.push(Watched { id: at.id, tag })
    }
    :cancel(back) => if not @watches.is_empty() {
      @cancel(@watches.size - 1 - Int(back) % @watches.size)
    }
    :take_notices => expect @heap.take_notices() == @model.notices.take()
    :collect(allowance) => {
      before = copy @model
      @model.collect(allowance else @model.allowance)
      report = @heap.collect(allowance)
      expect report.bytes_moved == @model.total_bytes_moved - before.total_bytes_moved
      expect report.live_words == @model.live_words()
      expect report.reclaimed_words == before.used - @model.used
      expect report.prefix_words == @model.prefix_words
      expect report.dead_words == @heap.used() - @model.live_words()
      expect report.dead_words <= (allowance else @model.allowance)
    }
  }

  expect @heap.used() == @model.used and @heap.collections == @model.collections
  expect @heap.total_bytes_moved == @model.total_bytes_moved
  if @heap.last_report is some(report) {
    expect report.weak_refs_cleared == @model.weak_refs_cleared
    expect report.notices_queued == @model.notices_queued
  }
}

// Walks from the roots in both, and compares every address, size, offset and word. It goes
// through weak references too, and so sees the dead objects that could still be rescued.
fn Pair.expect_same_objects(self) {
  var seen = Set<Int>()
  var pending = List.filled_by(@roots.size, i => (@heap.get(@roots[i]), @model.roots[i]))
  while pending.pop() is some((ref, pointer)) {
    object = @model.objects[pointer.id]
    expect ref.address == object.address + pointer.offset
    expect @heap.offset_of(ref) == pointer.offset and @heap.size_of(ref) == object.words.size
    if seen.has(pointer.id) { continue }
    seen.add(pointer.id)

    for index, word in object.words {
      offset = index - pointer.offset
      expect @heap.is_weak(ref, offset) == (word is :weak(_))
      match word {
        :number(number) => expect @heap.read_number(ref, offset) == number
        :pointer(target) | :weak(target) => {
          pending.push((target_of(@heap, ref, offset), target))
        }
      }
    }
  }
}

pub type Steps = List<Step> where it.size <= 60

pub fn expect_agreement(take heap: ObjectHeap, steps: Steps) {
  var pair = Pair(heap)
  for step in steps + [Step.collect(none), Step.take_notices] {
    pair.step(step)
    pair.expect_same_objects()
  }
}

test "the heap agrees with the model" (capacity: Words, allowance: Words, steps: Steps) {
  expect_agreement(ObjectHeap(capacity, allowance), steps)
}

fn random_pick(edit rng: random.Rng) -> Pick {
  Pick { root: u8(rng.below(256)), offset: u8(rng.below(256)) }
}

fn random_copy(edit rng: random.Rng, largest: Int) -> Step {
  size: ObjectSize? = if rng.chance(0.5) { rng.between(1, largest) } else { none }
  :copy_object(random_pick(edit rng), size, rng.chance(0.7))
}

fn random_step(edit rng: random.Rng, largest: Int) -> Step {
  match rng.below(155) {
    0..=29 => :allocate(rng.between(1, if rng.chance(0.1) { largest } else { 4 }))
    30..=39 => :write_number(random_pick(edit rng), rng.next() >> rng.below(64))
    40..=64 => :write_ref(random_pick(edit rng), random_pick(edit rng))
    65..=67 => :hold(random_pick(edit rng))
    68..=72 => :follow(random_pick(edit rng))
    73..=98 => :release(random_pick(edit rng))
    99..=113 => :write_weak_ref(random_pick(edit rng), random_pick(edit rng))
    114..=130 => :watch(random_pick(edit rng), rng.next())
    131..=137 => :cancel(u8(rng.below(12)))
    138 => :take_notices
    139..=153 => random_copy(edit rng, largest)
    else => :collect(if rng.chance(0.3) { rng.below(10) } else { none })
  }
}

// Generated lists of steps are too short to fill and fragment a heap again and again.
pub fn expect_agreement_over_long_run(take heap: ObjectHeap, seed: Int, largest: Int) {
  var rng = random.new(seed), pair = Pair(heap)
  for _ in 0..3100 {
    collections = pair.heap.collections
    pair.step(random_step(edit rng, largest))
    if pair.heap.collections > collections { pair.expect_same_objects() }
  }

  pair.step(:take_notices)
  pair.expect_same_objects()
  expect pair.heap.collections > 5 and pair.heap.total_bytes_moved > 0
}

test "the heap agrees with the model over a long run" {
  set_time_limit(120s)
  seed = each(0..6)
  heap = ObjectHeap(each(64, 333, 1024), each(0, 5, 1000))
  expect_agreement_over_long_run(heap, seed, each(4, 150))
}

// Random steps release roots about as fast as they make them, so few objects survive. This fills
// the heap with objects that refer to one another at random, and then thins them out.
pub fn expect_agreement_when_crowded(take heap: ObjectHeap, seed: Int, largest: Int) {
  var rng = random.new(seed), pair = Pair(heap)
  for released_one_in in [50, 8, 2] {
    while pair.heap.used() + largest <= pair.heap.capacity() {
      pair.step(:allocate(rng.between(1, if rng.chance(0.05) { largest } else { 12 })))
      for _ in 0..rng.below(2) * rng.below(8) {
        pair.step(:write_ref(random_pick(edit rng), random_pick(edit rng)))
      }

      pair.step(:write_weak_ref(random_pick(edit rng), random_pick(edit rng)))
      pair.step(:watch(random_pick(edit rng), rng.next()))
    }

    for index in reverse 0..pair.roots.size {
      if rng.below(released_one_in) == 0 { pair.release(index) }
    }

    pair.step(:collect(none))
    pair.step(:take_notices)
    pair.expect_same_objects()
  }

  // These fill the heap again, so that some of them collect and some are refused.
  for _ in 0..40 { pair.step(random_copy(edit rng, largest)) }
  pair.step(:take_notices)
  pair.expect_same_objects()
}
