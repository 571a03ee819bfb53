// No heap has more blocks than this, since a list has room for 2^48 items.
pub const most_blocks = 1 << 43

// How a collection divides its work among threads. None of this changes a result. Tests choose tiny
// numbers, so that a small heap takes the paths that a large one does.
pub data Sharing {
  // The least that one thread marks by itself.
  region_blocks: Size where it.is_power_of_two() and it <= most_blocks = 8192,
  // Marking stays on one thread until this many references are waiting to be followed.
  backlog: Size = 512,
  // A region pauses once it has found this many references for others, which limits their memory.
  outbox: Size where it >= 1 = 32_768,
  // What one thread fills at a time while sliding.
  chunk_blocks: Size where 1 <= it <= most_blocks = 64,
}
