// These sizes put objects inside a block, across several, and exactly on their edges.
type ObjectSize = Int where 1 <= it <= 200
type ObjectSizes = List<ObjectSize> where it.size <= 20

fn expect_exact_bounds(sizes: [ObjectSize]) {
  var space = Space(sizes.sum(size => Int(size)))
  starts = sizes.map(size => space.push(size))
  expect space.room() == 0

  var start = 0
  for index, size in sizes {
    expect starts[index] == start
    for address in start..start + size {
      expect space.start_of(address) == start and space.end_of(address) == start + size
      (lowest, highest) = (start - address, start + size - 1 - address)
      expect space.is_in_object(address, lowest) and not space.is_in_object(address, lowest - 1)
      expect space.is_in_object(address, highest) and not space.is_in_object(address, highest + 1)
    }

    start += size
  }
}

test "every word leads to the bounds of its object" (sizes: ObjectSizes) {
  expect_exact_bounds(sizes)
}

test "objects may start and end on either side of a block's edge" {
  expect_exact_bounds([each(1, 63, 64, 65, 127, 128), each(1, 63, 64, 65, 128), each(1, 64)])
}

test "a word holds a reference until a number replaces it" {
  var space = Space(130)
  _ = space.push(130)
  address = each(0, 63, 64, 129)
  space.put_reference(address, 7)
  for other in 0..130 { expect space.holds_reference(other) == (other == address) }

  space.put_number(address, 7)
  expect not space.holds_reference(address) and space.word(address) == 7
}
