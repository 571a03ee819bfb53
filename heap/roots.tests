test "a steady turnover of roots needs no more slots" {
  var roots = Roots()
  for address in 0..100 { expect roots.remove(roots.add(address)) }
  expect roots.slots.size == 1
}
