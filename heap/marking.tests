import random

test "an interior reference marks all of its object, and garbage marks nothing" {
  var space = Space(300), roots = Roots(), live = LiveMap(300)
  held = space.push(70)
  garbage = space.push(3)
  target = space.push(200)
  only_from_garbage = space.push(2)
  space.put_reference(held + 69, target + 150)
  space.put_reference(target, held + 1)
  space.put_reference(garbage, only_from_garbage)
  space.put_reference(only_from_garbage, garbage)
  _ = roots.add(held + 30)

  expect mark_reachable(space, roots, edit live) == 270
  for address in 0..275 {
    expect live.is_live(address) == (address < garbage or target <= address < only_from_garbage)
  }
}

test "a number that looks like an address keeps nothing alive" {
  var space = Space(2), roots = Roots(), live = LiveMap(2)
  held = space.push(1)
  space.put_number(held, u64(space.push(1)))
  _ = roots.add(held)
  expect mark_reachable(space, roots, edit live) == 1
}

test "a second marking forgets the first" {
  var space = Space(5), roots = Roots(), live = LiveMap(5)
  root = roots.add(space.push(5))
  expect mark_reachable(space, roots, edit live) == 5
  expect roots.remove(root)
  expect mark_reachable(space, roots, edit live) == 0 and not live.is_live(0)
}

test "every reference is followed, however many an object has and wherever it starts" {
  gap = each(1, 30, 63, 64)
  size = each(1, 4, 5, 63, 64, 65, 5000)
  var space = Space(20_000), roots = Roots(), live = LiveMap(20_000)
  _ = space.push(gap)
  holder = space.push(size)
  garbage = space.push(1)
  space.put_reference(garbage, 0)
  for offset in 0..size { space.put_reference(holder + offset, space.push(2) + 1) }
  _ = roots.add(holder + size - 1)
  expect mark_reachable(space, roots, edit live) == 3 * size
}

// In a tree each object has only one way to be reached, so a reference that's dropped as work
// changes hands always shows.
test "no reference is lost between regions" {
  var rng = random.new(each(0..3)), space = Space(9000), roots = Roots(), live = LiveMap(9000)
  size = each(2, 3, 40)
  var nodes = List.filled_by(200, _ => space.push(size))
  rng.shuffle(edit nodes)
  for child in 1..nodes.size {
    space.put_reference(
      nodes[(child - 1) / size] + (child - 1) % size,
      nodes[child] + rng.below(size),
    )
  }

  _ = roots.add(nodes[0])
  sharing = Sharing { region_blocks: each(1, 4), backlog: each(1, 8, 30), outbox: each(1, 1000) }
  expect mark_reachable(space, roots, edit live, sharing) == 200 * size
}
