test "an interior reference marks all of its object, and garbage marks nothing" {
  var space = Space(300), roots = Roots(), live = LiveMap(300)
  held = space.push(70)
  garbage = space.push(3)
  target = space.push(200)
  only_from_garbage = space.push(2)
  space.put_reference(held + 69, target + 150)
  space.put_reference(target, held + 1)
  space.put_reference(garbage, only_from_garbage)
  space.put_reference(only_from_garbage, garbage)
  _ = roots.add(held + 30)

  expect mark_reachable(space, roots, edit live) == 270
  for address in 0..275 {
    expect live.is_live(address) == (address < garbage or target <= address < only_from_garbage)
  }
}

test "a number that looks like an address keeps nothing alive" {
  var space = Space(2), roots = Roots(), live = LiveMap(2)
  held = space.push(1)
  space.put_number(held, u64(space.push(1)))
  _ = roots.add(held)
  expect mark_reachable(space, roots, edit live) == 1
}

test "a second marking forgets the first" {
  var space = Space(5), roots = Roots(), live = LiveMap(5)
  root = roots.add(space.push(5))
  expect mark_reachable(space, roots, edit live) == 5
  expect roots.remove(root)
  expect mark_reachable(space, roots, edit live) == 0 and not live.is_live(0)
}

test "every reference is followed, however many an object has and wherever it starts" {
  gap = each(1, 30, 63, 64)
  size = each(1, 4, 5, 63, 64, 65, 5000)
  var space = Space(20_000), roots = Roots(), live = LiveMap(20_000)
  _ = space.push(gap)
  holder = space.push(size)
  garbage = space.push(1)
  space.put_reference(garbage, 0)
  for offset in 0..size { space.put_reference(holder + offset, space.push(2) + 1) }
  _ = roots.add(holder + size - 1)
  expect mark_reachable(space, roots, edit live) == 3 * size
}
