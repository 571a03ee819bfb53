# Notes

## Rules that must always hold
1. Whatever I can reach from a root by ordinary references survives a collection. Its contents are
   unchanged, but for its weak references to the dead. An ordinary reference into the middle of an
   object keeps all of it alive, and points at the same word of it afterward.
2. Survivors stay in the order in which I allocated them.
3. A collection never leaves more dead space than I allowed.
4. My request is refused only if it wouldn't fit after a full compaction. If a copy is refused with
   at least one word available, and my next call copies the same object at that size, it succeeds.
5. The bytes that a collection reports as moved are those of the objects whose address changed.
6. I can't read or write another object by mistake, with a bad offset, a reference from before a
   collection or a root that I've released.
7. A weak reference that I haven't overwritten gives me the very word that I pointed it at, until a
   collection finds that object dead, and 0 from then on. It never leads to another object.
8. Each watch that I don't cancel gives exactly one notice, from the first collection that finds its
   object dead, and none before.
9. Neither a weak reference nor a watch keeps anything alive, or causes a request to be refused.
10. Each word of a copy holds what the original's word at that offset holds, and is of the same
    kind. Any further words are the number 0. If the copy collects, rule 7 applies to its weak
    references as it does to the original's. Writing to either object never changes the other.

## Other rules
- Dead objects in a skipped prefix keep nothing alive, and each collection decides afresh whether
  to leave them.
- A copy comes after the collection that it starts, so that report counts neither its words nor its
  cleared weak references.
- If a call is wrong in two ways, a bad offset is reported before a stale target, and a stale Ref
  before a released Root.
