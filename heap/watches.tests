test "cancelled watches don't pile up between collections" {
  var watches = Watches()
  _ = watches.add(0, 0)
  for tag in 0..100 {
    expect watches.cancel(watches.add(0, u64(tag)))
    expect watches.entries.size <= 2
  }
}
