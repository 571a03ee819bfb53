test "a seed spreads up to the next stop" (seeds: u64, stops: u64) {
  var is_on = false
  for position in 0..64 {
    is_on = (is_on or has(seeds, position)) and not has(stops, position)
    expect has(spread(seeds, stops), position) == is_on
  }
}

test "a search finds the first bit that's as wanted" (blocks: [u64; 3], from: u8, wanted: Bool) {
  var first: Size? = none
  for address in reverse Int(from)..3 * block_words {
    if has(blocks[block_of(address)], position_of(address)) == wanted { first = address }
  }

  expect find(blocks, from, wanted) == first
}
