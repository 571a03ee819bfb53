# Notes

## Open questions
1. Should notices be a third exception to a copy's speed? A dead original's watches have to give
   their notices during the call, where by hand they wait for the next collection. With a million
   watches on the original, that makes the call up to 15% slower than by hand. For now the notices
   stay as they are, and README.md gives their cost.

## Rules that must always hold
1. Whatever I can reach from a root by ordinary references survives a collection. Its contents are
   unchanged, but for its weak references to the dead.
2. Survivors stay in the order in which I allocated them.
3. An ordinary reference into the middle of an object keeps all of it alive, and points at the same
   word of it afterward.
4. A collection never leaves more dead space than I allowed.
5. My request is refused only if it wouldn't fit after a full compaction.
6. The bytes that a collection reports as moved are those of the objects whose address changed.
7. I can't read or write another object by mistake, with a bad offset, a reference from before a
   collection or a root that I've released.
8. A weak reference that I haven't overwritten gives me the very word that I pointed it at, until a
   collection finds that object dead, and 0 from then on. It never leads to another object.
9. Each watch that I don't cancel gives exactly one notice, from the first collection that finds its
   object dead, and none before.
10. Neither a weak reference nor a watch keeps anything alive, or causes a request to be refused.
11. Each word of a copy holds what the original's word at that offset holds, and is of the same
    kind. Any further words are the number 0. If the copy collects, rule 8 applies to its weak
    references as it does to the original's.
12. Writing to a copy never changes the original, or the other way round.
13. If a copy is refused with at least one word available, and my next call copies the same object at
    that size, it succeeds.

## Other rules
- "Nearly full" is seven words in eight. A hole is left only if it fits in the allowance and at
  least seven live words stay put for each dead word that's left.
- The allowance counts words of eight bytes, like every size and offset. Only the amount moved is
  reported in bytes.
- There are no empty objects, and no references past an object's end. Asking for an empty object is
  a panic.
- Keeping Refs, Roots and Watches to their own heap is the caller's job, and README.md warns of it.
- Marking's memory has no cap, and that marking ends needs no proof.
- The guards are proved when the package is added to a program.
- A collection that a request starts leaves dead at most half of the words that would be spare after
  a full compaction and that request, even if the allowance is larger.
- Dead objects in a skipped prefix keep nothing alive, and are judged afresh by each collection.
  Weak references to them are cleared and watches on them end, even when nothing moves.
- A report counts the weak references that were cleared in survivors, and not those in the dead.
- Earlier collections' notices come first. Those of one collection are in the order that their
  objects were allocated, and those of one object in the order that its watches were made.
- What a refusal says is available is the room that's left once the live objects, and whatever that
  request would keep alive, are counted. Another request may have more.
- A refused request clears no weak reference and queues no notice.
- Cancelling a watch that has ended fails and changes nothing, whatever watches were made since.
- A program that uses neither weak references nor watches isn't slowed by them, and watches that
  have ended don't slow later collections.
- A copy is a request like any other. If it collects, the ordinary references that it takes count as
  roots, both in the report and in what a refusal says is available. Those that don't fit in a
  smaller copy don't count.
- A copy that collects doesn't keep an unheld original, whose weak references and watches end as any
  dead object's do.
- A stale Ref is refused as stale, even with a size of less than one word.
- A copy comes after the collection that it starts, so that report counts neither its words nor its
  cleared weak references.
- In a full heap, a copy peaks at no more than a collection with the original held does, plus 8.25
  bytes for each word copied, with a tenth to spare.
- A program that never copies isn't slowed by copying.
- A large copy is no slower than one made by hand, unless freeing the original moves other
  survivors. It may also take a tenth more if the original is dead and is all ordinary references.
