# Notes

## Open questions
SPEC.md leaves these open. Each has the answer that the package gives today.

- **How full is "nearly full"?** Seven words in eight. A hole is left only if it fits in the
  allowance and at least seven live words stay put for each dead word that's left.
- **What is the allowance measured in?** Words of eight bytes, like every size and offset. Only the
  amount moved is reported in bytes.
- **Can an object be empty, or a reference point just past an object's end?** No. Either would have
  the address of the next object, and would keep that one alive instead. Asking for an empty object
  is a panic, so a caller with an empty array has to ask for one word.
- **Should a heap refuse a Ref or a Root from another heap?** It usually doesn't. Given two new
  heaps, a write through the first one's Ref changes an object in the second, and releasing the
  first one's Root frees one there. To refuse them, each heap would need a tag, which every Ref and
  Root would carry. The caller would have to supply it or grant the package Random, and a copy of a
  heap would still share it.

## Rules that must always hold
1. Whatever I can reach from a root survives a collection, with its contents unchanged.
2. Survivors stay in the order in which I allocated them.
3. A reference into the middle of an object keeps all of it alive, and points at the same word of it
   afterward.
4. A collection never leaves more dead space than I allowed.
5. My request is refused only if it wouldn't fit after a full compaction.
6. The bytes that a collection reports as moved are those of the objects whose address changed.
7. I can't read or write another object by mistake, with a bad offset, a reference from before a
   collection or a root that I've released.

## Other rules
- A collection that a request starts leaves dead at most half of the words that would be spare after
  a full compaction and that request, even if the allowance is larger.
- Dead objects in a skipped prefix keep nothing alive, and are judged afresh by each collection.
