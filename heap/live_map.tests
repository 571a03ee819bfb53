const top = 320

type Address = Int where 0 <= it <= top

test "a new address is the number of marked words below the old one" (spans: [(Address, Address)]) {
  var map = LiveMap(top), plain = List.filled(top + 1, false)
  for (a, b) in spans {
    if a == b { continue }
    map.mark(min(a, b), max(a, b))
    plain[min(a, b)..max(a, b)].fill(true)
  }

  map.add_up(top)
  var below = 0
  for address, is_live in plain {
    expect map.is_live(address) == is_live and map.new_address(address) == below
    if is_live { expect map.old_address(below, top) == address }
    below += Int(is_live)
  }
}

test "a mark may start and end on either side of a block's edge" {
  start = each(0, 1, 63, 64, 65)
  end = each(66, 127, 128, 129, 320)
  var map = LiveMap(top)
  map.mark(start, end)
  for address in 0..=top { expect map.is_live(address) == (start <= address < end) }

  map.clear(end - 1)
  for address in 0..=top { expect not map.is_live(address) }
}

test "totals run on from one page to the next, and old_address undoes new_address" {
  end = 3 * page_words + each(0, 1)
  var map = LiveMap(end)
  map.mark(each(0, 100), page_words + 1)
  map.mark(each(2 * page_words - 1, 3 * page_words - 1), end)
  map.add_up(end)

  var below = 0
  for address in 0..end {
    is_near_edge = (address + 2) % (page_words / 2) < 4
    if is_near_edge { expect map.new_address(address) == below }
    if is_near_edge and map.is_live(address) { expect map.old_address(below, end) == address }
    below += Int(map.is_live(address))
  }

  expect map.new_address(end) == below
}
