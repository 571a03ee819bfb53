# Reviews

## 2027-01-07, of ccbacc0
One bug, which is in speed. No wrong answer, lost data or hang was found.

### Bug: a copy that collects is slower than by hand, if there are many roots and the original is dead
Input: make a heap of capacity 4,000,000. Allocate and hold a million objects of 2 words. Allocate
A(1,000,000), write the number n in each A[n], and don't hold it. Allocate a million words of
garbage, which fills the heap. Then time `copy_object(A)`, against `copy_by_hand` from
bench/million_words.stet on a heap that's built the same way. Each collects once.

Right answer: the call takes no longer. TICKET.md says that copying a million words "is no slower
than doing it by hand", and so does NOTES.md. README.md says that a copy that collects takes 5 to 45%
less time, and its one exception is an original that's all ordinary references.

What it did: the copy is right, but takes a quarter to two thirds longer. These are medians of 11
tries. In another run on four cores the same three rows were slower, by 13 to 43%. The capacity is
the held words plus 2,000,000.

| Held | Four cores: the call | by hand | One core: the call | by hand |
|-|-:|-:|-:|-:|
| 1 object of 1 word | 7 ms | 8 ms | 8 ms | 13 ms |
| 1 million objects of 2 words | 46 ms | 36 ms | 60 ms | 45 ms |
| 4 million objects of 2 words | 166 ms | 108 ms | 246 ms | 151 ms |
| 1 object of 130 million words | 35 ms | 28 ms | 63 ms | 48 ms |

The last row shows that a very large heap does it too, with one root. If A is held, the call's
median is no slower than by hand in any row.

### For the owner to decide
Each of these was seen. README.md or NOTES.md allows for them, but they could hurt a user.
1. **A handle from another heap is taken without warning.** With two new heaps that each have one
   held and watched object, giving the second the first's Ref, Root and Watch overwrote its number,
   freed its object and lost its notice. Undo does it with one variable: save a copy of the heap,
   allocate A, put the saved heap back, and allocate B. A write through A's Ref then changes B. Should
   rule 7 cover these?
2. **A copy of an unheld original depends on whether it collects** (open question 1). Give A(2) a
   weak reference to itself and a watch, and copy it. With capacity 4, the copy has that weak
   reference and there's no notice. With capacity 3, it has the number 0, and the notice is queued
   during the call. The ticket's first "must hold" rule has no such exception.
3. **A refused copy can report less room than there is.** With capacity 10, allocate X(7) and A(3),
   put an ordinary reference to X in A[2], and hold nothing. A copy of size 9 is refused with "there's
   room for 3", and `allocate(10)` then succeeds. Or take an unheld A(6) whose last word refers to A.
   Its copy is refused with room for 4, and a copy of size 5 then succeeds. The comment on
   `OutOfMemory` says that nothing larger than `available` would fit.
4. **An allowance above 2^56 is a panic,** so `Int.max_value()` can't be used to mean "no limit".
   README.md named only negative ones, and now names this too.

### What was tried
All of it ran from a separate program, which added the package with `stet add`.
- Random calls against a new word-by-word model, with about 400,000 collections. Capacities went from
  0 to 4 million words, so the largest used real threads, and allowances from 0 to 2^56. Sizes sat on
  the edges of blocks, and numbers looked like addresses. It had copies of live and dead originals,
  refusals, weak references, watches and copies of the whole heap. Every report, address, word and
  notice agreed.
- Full heaps of 256 MiB in shapes that might stall marking: 1 to 5,000 shuffled chains, lists of
  nodes with 100 to 4,096 references, and one object that refers all over itself. The slowest was one
  shuffled chain, at 4 s, or 5 s with four such programs running at once.
- Three million watches on one object, as many cancels, five million notices left waiting, 50
  million small copies, and 100,000 collections of a nearly empty 8 GiB heap. None took 3 s.
- Sizes, offsets, capacities and allowances at and beyond their limits, and README.md's examples.

## 2027-01-07, of 36c0a23
The code is the same as above, and this review looked elsewhere. One more bug, also in speed. No
wrong answer, lost data or hang was found.

### Bug: a copy that collects can be many times slower than by hand, if a dead original is low down
Input: make a heap of 256 MiB (capacity 33,554,432). Allocate A(1,000,000), write the number n in
each A[n], and don't hold it. Then allocate and hold B(31,554,432), and allocate a million words of
garbage, which fills the heap. Time `copy_object(A)`, against `copy_by_hand` from
bench/million_words.stet on a heap that's built the same way. Each collects once.

Right answer: the call takes no longer, as TICKET.md and NOTES.md say. README.md says that a copy
that collects takes 5 to 45% less time, with one exception that isn't this.

What it did: the copy is right, but these are the medians of 11 tries in a release build. A plain
build was slower than by hand in the same rows. The capacity is B's size plus 2,000,000.

| B's words | Four cores: the call | by hand | One core: the call | by hand |
|-|-:|-:|-:|-:|
| 8,000,000 | 11 ms | 7 ms | 30 ms | 8 ms |
| 31,554,432 | 30 ms | 10 ms | 106 ms | 14 ms |
| 130,000,000 | 115 ms | 21 ms | 423 ms | 34 ms |

This differs from the first review's bug, so try both after a fix. Here the call reports all of B as
moved, and by hand nothing moves. With A above B nothing moves either way, and the middle row is 11
ms against 10 on four cores. With A held, the call is the faster in every row. By hand, A is left
for a later collection to free, so the owner may prefer to narrow the promise (open question 1).

### For the owner to decide
Each of these was seen. README.md or NOTES.md allows for them, but they could hurt a user.
1. **A refusal withholds the notice that would end it.** With capacity 10, allocate H(1), watch it
   and drop it. Hold B(8), meaning to release it when H's notice comes. `allocate(5)` is refused and
   `take_notices()` gives nothing, however often they're tried. After `collect()` the notice comes,
   and with B released the request fits. Should README.md say to collect after a refusal?
2. **Every refusal takes as long as marking the heap,** even if the request is above the capacity.
   That was 0.1 s each with a list of 4 million objects. A full cache of 500,000 held objects that
   releases one on each refusal, and tries again, took 20 s for 1,000 inserts.
3. **A copy can take four times the heap's memory.** In a 256 MiB heap, allocate X(1), fill the rest
   with one unheld object of ordinary references to X, and copy that. The program peaks at 1,050 MiB.

### What was tried
- One seeded run of calls of every kind, on 24 heaps of 7 to 1.2 million words, with about 95,000
  collections. Its digests were the same in development, plain and release builds, in JavaScript and
  Wasm, and with the heaps on several threads at once.
- That run and test/large_heaps.stet with `STET_CORES` from 3 to 256, and pinned to one core
  with it at 8 or 16. Nothing differed or stalled.
- The benchmark as it was before weak references, before copying, and now. The bytes moved and the
  checksums are the same, and the times differ by less than the noise. By a count of instructions,
  copying added nothing, and weak references and watches added 5%.
- Forging a Ref, a Root or a Watch, or setting a heap's fields, from a caller. None compiles. Nested
  calls such as `heap.interior(heap.allocate(10), 3)` are right, and don't copy the heap.
- Moving an object of 5.6 GB, with both kinds of reference past 2^32 bytes. Also 100,000 small heaps,
  100 million watches cancelled as they're made, the order of 4 million notices whose watches were
  made in a random order, a vector grown a word at a time, and the demo against README.md.
