# compactor
A program that runs for a long time can have plenty of free memory, but no hole that's big enough
for its next object. This package gives such a program, an interpreter for example, a simulated heap
where that can't happen. When an object doesn't fit, the heap frees the objects that can no longer
be reached, and slides the survivors together in the order that they were allocated. So a request is
refused only if the live objects leave too little room in all.

An object is a row of 64-bit words. Each word holds a number or a reference, and a reference may
point into the middle of an object. You say which objects you need by holding them as roots, and
whatever they refer to stays alive too. The main rules are [proved](#whats-proved), while time and
memory are [only tested](#whats-only-tested).

## Using the heap
Add the package to your program with `stet add PATH-TO-THIS-FOLDER local/compactor`. This example
asks for 80 words, when the heap has a hole of 40 at the bottom and 48 words free at the top.

```stet
import local/compactor { ObjectHeap }

fn main() {
  var heap = ObjectHeap(capacity: 100)
  _ = heap.allocate(40)  // Nothing holds this, so it's garbage.
  owner = heap.hold(heap.allocate(2))

  // The owner refers to the array's word 7, which keeps the whole array alive.
  array = heap.allocate(10)
  heap.write_number(array, 7, 42)
  heap.write_ref(heap.get(owner), 0, heap.interior(array, 7))

  large = heap.allocate(80)  // This collects, which moves the owner and the array down.
  Console.print("allocated at {large.address}")  // allocated at 12
  Console.print("moved {heap.total_bytes_moved} bytes")  // moved 96 bytes

  item = heap.read_ref(heap.get(owner), 0) else panic("the owner holds a reference")
  Console.print("word {heap.offset_of(item)} is {heap.read_number(item, 0)}")  // word 7 is 42
}
```

**A `Ref` is good until the next collection, and any `allocate` or `copy_object` may collect.** So
`hold` what you'll need again, and `get` it after you allocate, not before. A stale Ref fails with
`:stale_reference`.

**Use a Ref, a Root or a Watch only with the heap that it came from.** Another heap may take it for
one of its own, and then reads, writes, releases or cancels the wrong thing without failing.

| Call | What it does |
|-|-|
| `ObjectHeap(capacity, allowance = 0)` | Makes a heap, and reserves its memory at once. Sizes, offsets and the [allowance](#moving-less-with-an-allowance) count words. |
| `allocate(size)` | Returns a Ref to a new object of zeros, and collects first if it has to. It fails with `OutOfMemory` only if the object wouldn't fit after a full compaction. |
| `copy_object(ref, size = none)` | Returns a Ref to a new object that starts with the words of another. It collects or fails as `allocate` does. |
| `read_number`, `write_number`, `read_ref`, `write_ref` | Use the word at an offset from a Ref. An offset outside the object fails. `read_ref` returns none for a number, and any write replaces what the word held. |
| `write_weak_ref(ref, offset, target)`, `is_weak(ref, offset)` | Store a reference that keeps nothing alive, and ask whether a word holds one. |
| `watch(ref, tag)`, `cancel(watch)`, `take_notices()` | Ask for a 64-bit tag as a notice when an object dies, call that off, and take the waiting notices. |
| `interior(ref, offset)`, `offset_of(ref)`, `size_of(ref)` | Point at another word of an object, and find its bounds. |
| `hold(ref)`, `get(root)`, `set(root, ref)`, `release(root)` | Manage the roots, which keep objects alive and follow them when they move. |
| `collect()` | Collects now, and returns a `Report` with the bytes moved, the weak references cleared in survivors and the notices queued. `collect(allowance: 0)` compacts fully. |
| `capacity()`, `used()`, `collections`, `total_bytes_moved`, `last_report` | Describe the heap, and all its collections so far. |

## Moving less with an allowance
Closing a small hole near the bottom of the heap moves everything above it, and gains little. So a
collection can leave the bottom of the heap where it is, dead objects included. That part is called
the *skipped prefix*, and the *allowance* is the most dead words that it may hold.

The allowance is 0 unless you give one, so by default every hole is closed. `Size.largest()` is the
allowance with no limit. Whatever the allowance, a hole is left only if at least seven live words
stay put for each dead one, and never if a request needs the room.

```stet
import local/compactor { ObjectHeap }

fn main() {
  var heap = ObjectHeap(capacity: 1000, allowance: Size.largest())
  _ = heap.allocate(2)  // Nothing holds this, so it leaves a hole below the next object.
  _ = heap.hold(heap.allocate(500))

  lazy = heap.collect()
  Console.print("moved {lazy.bytes_moved}, left {lazy.dead_words} dead")  // moved 0, left 2 dead

  full = heap.collect(allowance: 0)  // This allowance is for the one call.
  Console.print("moved {full.bytes_moved}, left {full.dead_words} dead")  // moved 4000, left 0 dead
}
```

demo/main.stet draws a small heap with an allowance of 2 as it's compacted. A letter is a live word,
a dot is a dead one, and an underscore is free. Build and run it with
`stet build demo/main.stet -o tmp/demo && tmp/demo`.

    AAAAAAAA.BBBBBBBBBBBB.......CCCC......DDDDD.....  no hole has room for 10 words
    AAAAAAAA.BBBBBBBBBBBBCCCCDDDDDEEEEEEEEEE________  E fits, with 72 bytes moved
    AAAAAAAABBBBBBBBBBBBCCCCDDDDDEEEEEEEEEEFFFFFFFFF  F fits, with 320 bytes moved in all

## Weak references and notices of death
A weak reference keeps nothing alive, and a watch gives you a notice when its object dies. An object
is alive only if roots and ordinary references lead to it. The first collection that finds it dead
turns each weak reference to it into the number 0, and ends each watch on it with a notice. That
goes for a collection that `allocate` starts too, and for an object in a skipped prefix.

```stet
import local/compactor { ObjectHeap }

fn main() {
  var heap = ObjectHeap(capacity: 1000)
  cache = heap.hold(heap.allocate(1))
  file = heap.allocate(4)
  heap.write_weak_ref(heap.get(cache), 0, file)
  heap.watch(file, 3)

  heap.collect()
  if heap.read_ref(heap.get(cache), 0) is none { Console.print("it has left the cache") }
  for descriptor in heap.take_notices() { Console.print("close {descriptor}") }  // close 3
}
```

- Until it's cleared, `read_ref` gives an ordinary Ref for a weak reference, and `read_number`
  fails. Holding that Ref, or storing it in a live object, rescues the target.
- Earlier collections' notices come first. Those of one collection are in the order that their
  objects were allocated, and those of one object in the order that its watches were made.
- Cancelling a watch that has given its notice, or been cancelled, fails with `:ended_watch`.
- Watches and notices take none of the capacity. Notices wait until you take them.
- A refused request queues no notices. To get them, [collect](#when-a-request-is-refused).

## Copying an object
```stet
import local/compactor { ObjectHeap }

fn main() {
  var heap = ObjectHeap(capacity: 1000)
  vector = heap.hold(heap.allocate(4))
  heap.write_number(heap.get(vector), 3, 42)

  grown = heap.copy_object(heap.get(vector), size: 8)
  heap.set(vector, grown)
  Console.print("{heap.read_number(grown, 3)} and {heap.read_number(grown, 7)}")  // 42 and 0
}
```

- The copy starts from the original's first word, wherever the Ref points. It has the original's
  size unless you give one. A smaller copy takes the words that fit, and a larger one ends in zeros.
- References stay ordinary or weak, and point at the same words, even those in the original itself.
  Roots and watches stay with the original.
- You needn't hold the original. If the copy has to collect, an original that's out of reach dies as
  any object would, and the copy is still made. That collection counts the copy's ordinary
  references as roots, and turns its weak references to the dead into 0.

## When a request is refused
`OutOfMemory` has the size that was `requested`, and the words `available`. That's the room that's
left once the live objects, and whatever this request would keep alive, are counted. If it's at
least one word, and your next call makes the same request at that size, it succeeds.

It isn't the most that any request could get. A copy keeps alive what its ordinary references lead
to, so `allocate`, or a smaller copy that leaves some of them out, may have more room.

**A refusal takes as long as marking the heap,** since it has to count the live objects. So free
room in batches. A full cache that releases one entry and asks again marks the whole heap for each
entry.

**A refusal changes nothing, so it queues no notices.** If you free room when a notice comes, asking
again will never be enough. Collect, act on the notices, and then ask again:

```stet
import local/compactor { ObjectHeap, OutOfMemory }

fn main() {
  var heap = ObjectHeap(capacity: 10)
  heap.watch(heap.allocate(1), 7)  // Nothing holds this handle, so it's dead.
  buffer = heap.hold(heap.allocate(8))  // This is to be released when the handle's notice comes.

  object = heap.allocate(5) catch OutOfMemory(refusal) {
    Console.print("{refusal.available} available")  // 2 available
    heap.collect()
    for tag in heap.take_notices() {
      if tag == 7 { heap.release(buffer) }
    }

    heap.allocate(5)
  }

  Console.print("allocated at {object.address}")  // allocated at 0
}
```

What you release may have watches too, so go round again for as long as you're refused and
collecting gives notices. Collecting makes every Ref stale, so to retry a copy this way, hold its
original first.

## How it works
Objects have no header and no forwarding word. Tables beside the heap describe it in blocks of 64
words, and add 6.6% to its size. Roots take 32 bytes each, for the most that have been held at once.
Weak references add a bit for each word up to the highest of them, which is up to 1.6%. A watch or a
waiting notice takes 32 bytes. Those lists may have as much again in spare room, and a collection
makes new ones before it frees the old.

A collection (heap/collecting.stet) has four main steps:

1. It sets a bit for every word of every reachable object. Each thread takes a region of the heap
   (heap/marking.stet), and follows its references in batches (heap/tracing.stet). The work lists
   take 8 to 16 bytes for each reference that's waiting to be followed, and have no cap. For a heap
   that's nothing but references, that can be more than the heap itself.
2. It chooses a prefix to leave in place (heap/dense_prefix.stet). That takes in each stretch that's
   at least seven eighths live, as long as the dead words add up to no more than the allowance.
3. It adds up the bits of each block. A word's new address is then its block's total plus a count
   of the bits below it, for an interior word as for any other (heap/live_map.stet).
4. It moves the words and rewrites their references in one pass, with each thread filling a chunk of
   the compacted heap (heap/sliding.stet). A buffer for that takes up to 1 MiB.

Marking and moving take a weak reference for a number. Separate passes on one thread clear it or
rewrite it (heap/weak_words.stet), and end the watches or have them follow (heap/watches.stet).

A copy's collection marks once, from the roots and the words to be copied together. If that finds
the original dead, those words then wait outside the heap (heap/draft.stet), and take 8.25 bytes
each until the call ends. So in a full heap, a copy peaks at no more than a collection with the
original held does, plus those bytes, with a tenth to spare.

A collection uses the cores that are idle, and its results are the same on any number of them. Set
`STET_CORES` to limit them.

## Speed
These times are for a 256 MiB heap on a shared 2 GHz Xeon, where they vary by a quarter or more.

bench/interpreter.stet keeps a third of the heap alive, and then makes and uses 100 million objects,
with about 85 collections. With or without an allowance, that takes 8 to 10 s on four cores and 14 s
on one. It peaks at 288 MiB, and a run three times as long levels off at up to 300 MiB. About two
thirds of the time on four cores is spent between collections, and half of that in the benchmark's
own code. Run it with
`stet build bench/interpreter.stet -o tmp/interpreter && tmp/interpreter`.

These are for one collection of a full heap. For your own, run
`stet build bench/large_heaps.stet -o tmp/large && tmp/large`.

| Heap | Survivors | Moved | Four cores | One core |
|-|-:|-:|-:|-:|
| A chain or a tree of small objects, half dead | 4.2 million | 128 MiB | 0.16 s | 0.22 s |
| A random graph of small objects, half dead | 4.2 million | 128 MiB | 0.16 s | 0.5 s |
| Objects of 4 to 8 KB, half dead | 22,000 | 127 MiB | 0.015 s | 0.04 s |
| A tree, 1% dead | 1.1 million | 253 MiB | 0.07 s | 0.14 s |
| The same, with an allowance of 2% | 1.1 million | 0 | 0.05 s | 0.08 s |

A skipped prefix is still marked, and if anything moves its references are still rewritten, so it
saves far more in bytes moved than in time.

Collecting a million objects that each have a weak reference and a watch, half of them dead, takes
about 0.06 s (bench/million_deaths.stet). If you use neither, each read or write pays for one more
comparison, which is about 1% of the benchmark's time. Watches that have ended, and roots that have
been released, don't slow later collections.

Copying a million words takes 1 to 4 ms, against 5 to 10 ms by hand (bench/million_words.stet). A
large copy that has to collect is no slower than by hand either (bench/crowded_copies.stet), with
three exceptions. All are for an original that's dead, so you can avoid them by holding it.

- **Freeing the original may move other survivors.** By hand they stay until the next collection.
  With 250 MB held above the original, a million words take about 20 ms on four cores and 55 on one,
  against about 10 by hand.
- **If it's all ordinary references,** the call may take a tenth more.
- **If it's watched,** the call queues its notices, which by hand wait for the next collection. A
  million of them add up to 5 ms, which makes the call up to 15% slower than by hand.

## What's proved
These hold for every heap, however its work is cut into regions and chunks, and for every call that
returns. The claims are in compactor.stet and promises.stet. rules.stet and heap/reachability.stet
define their terms, one word at a time. A word is "reachable" if roots and ordinary references lead
to its object.

- **Survivors are unchanged.** After a collection, every word that could be reached from a root
  holds the number that it did, or refers to the word that it did, unless that was a weak reference
  to the dead. Every root has followed its word. The `Report` counts just the reachable words as
  live.
- **A weak reference never leads to another object.** After a collection, a survivor's weak
  reference to a survivor is still weak, and points at the same word. One to a dead object is the
  number 0, and the `Report` counts just those. Nothing else changes it but a write to its word.
- **Each watch gives exactly one notice, unless it's cancelled.** A collection ends just the watches
  whose objects are out of reach, queues one notice for each in the order given above, and reports
  how many. Nothing else adds to the queue, and only `take_notices` takes from it. A watch that has
  ended stays ended, and cancelling it fails and changes nothing.
- **Weak references and watches keep nothing alive.** Writing a weak reference brings nothing within
  reach, and a watch changes no word or root.
- **Survivors keep their order and their offsets.** A new object goes at the top, and a collection
  never swaps two survivors. An object that's reached at any word survives whole, at the size that
  it had.
- **The dead space is within the allowance.** That's the words of dead objects that the collection
  leaves in place, and it's what the `Report` says. It's at most an eighth of the skipped prefix. If
  a request started the collection, it's also at most half of the words that would be spare after a
  full compaction and that request. No call changes the heap's own allowance or its capacity.
- **The skipped prefix is as long as it could be.** Any stretch that could be added to it is more
  than an eighth dead, or would take the dead space past those limits.
- **A request is refused if and only if** it's larger than the capacity less the reachable words. A
  refusal leaves the objects, roots, weak references, watches and notices as they were, and makes no
  Ref stale. A request that fits in the free space doesn't collect. A new object is all zeros.
- **A copy holds what its original does.** It's a new object at the top. Each word that it takes has
  the value and the kind of the original's, and the rest are the number 0. If it fits in the free
  space, no other word, root or watch changes. A stale Ref is refused, whatever the size.
- **A copy that doesn't fit in the free space collects or is refused as above,** but the ordinary
  references that it takes count as roots during the call. So it can be refused where `allocate` of
  the same size wouldn't be. After a collection, the copy's references have followed their targets,
  and its weak ones to the dead are 0. The original dies too, if nothing leads to it.
- **A refused copy can be retried.** If at least one word was available, and the next call copies
  the same object at that size, it succeeds.
- **`bytes_moved` is eight times the number of reachable words whose address changed.**
- **A bad offset, a stale Ref or a released Root can't reach another object.** An offset is refused
  if and only if it's outside the Ref's object. A Ref from before a collection is refused from then
  on, and so is a released Root. A refused call changes nothing, and a write changes only its one
  word.
- **No index, sum or shift can fail** inside the package, apart from the counts below. A build still
  tests many of them as it runs, since the proofs don't remove those tests.

`stet add` checks that last rule again on your machine, which takes a few minutes the first time. To
check them all, run `stet prove deps`.

## Where the proofs stop
- A Ref, a Root or a Watch from another heap is taken for one of this heap's if its numbers fit, as
  they often do. That includes a saved copy of a whole `ObjectHeap`. If you go back to one, don't
  use the Refs, Roots or Watches that you got after saving it.
- Asking for an object of less than one word is a panic, and so is a capacity or an allowance that's
  negative or above 2^56. So is a count of collections, of a root's reuses, of watches or of bytes
  moved that reaches 2^63. A capacity that the machine can't reserve stops the program.
- Threads are proved as if they ran in turn. That they keep to their own parts is checked by the
  compiler.

## What's only tested
Time and memory are only tested, and so is the fact that a collection ends. Marking's loops
(heap/marking.stet and heap/tracing.stet) and one of sliding's (`link_across_chunks` in
heap/sliding.stet) have no proof that they do.

The tests take generated steps and long random runs through both the package and a plain model
(tests/model.tests), and compare every reachable address and word, and every notice. They do that
again with the work cut into tiny regions and chunks, as a large heap's would be. Real threads run
only in the scripts, which are in test/.

| Script | What it checks |
|-|-|
| large_heaps.sh | Every survivor is right in each of the large heaps that are timed above. |
| interpreter.sh | The benchmark gives the results that it did before the package was tuned. |
| million_deaths.sh | A million weak references and watches give the same answers on one core as on four. |
| after_a_peak.stet | A heap that once had a million roots, or millions of watches, is collected as quickly as a new one. |
| million_words.sh | A copy of a million words is right, and if it has room it's no slower than one by hand. |
| crowded_copies_one_core.sh, crowded_copies_four_cores.sh | Such a copy is also no slower when it has to collect, and much else is alive. |
| peak_memory.sh | A copy in a full heap keeps to the peak memory that's given above. |
| readme.sh | Each example on this page runs, and prints what its comments say. |

## Where things are
| Place | What belongs there |
|-|-|
| compactor.stet | The public types and calls, with their claims. |
| promises.stet | The claims that are about more than one call. |
| rules.stet | The terms that those claims use. |
| heap/ | The code behind the calls. Start with collecting.stet. A file whose name ends in `_proofs` has only proofs. |
| tests/ | Tests that use the package as a caller would, on small heaps. Those that need a module's private names are beside it, in a .tests file of the same name. `stet test` runs both kinds. |
| test/ | Scripts that pass or fail, for what only a built program shows: real threads, time and memory. `stet test --scripts` runs them. |
| bench/ | The programs that give the times on this page. Each checks its answers too, so a script in test/ runs it. |
| demo/ | The program that draws a small heap. |
| proofs/ | The proofs that `stet prove` has saved, because they took a long search. |
| support/ | The code that the programs in bench/ share, and any program that's only there for a script to run, such as the check of peak memory. |
