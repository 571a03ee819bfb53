test "a seed spreads up to the next stop" (seeds: u64, stops: u64) {
  var is_on = false
  for position in 0..64 {
    is_on = (is_on or has(seeds, position)) and not has(stops, position)
    expect has(spread(seeds, stops), position) == is_on
  }
}
