// The addresses that the caller has asked to keep alive.
import ./live_map { LiveMap }

// Keeps an object alive until it's released, and follows it when it moves. Use it only with the
// heap that it came from.
pub type Root { index: Size, generation: Int }
  claim @generation % 2 == 1

Root is Equal

// The generation counts the times that the slot has been taken or released. So it's odd while the
// slot is held, and a released Root never matches it again. `position` is its place in `order`.
type Slot { generation: Int, address: Size, position: Size }

// A slot has to be kept for good, for its generation. So `order` lists the `held` slots and then
// the vacant ones, and a collection looks only at the first part.
pub type Roots { slots: List<Slot> = [], order: List<Size> = [], held: Size = 0 }
  claim @held <= @order.size == @slots.size
  claim every slot in @slots {
    slot.generation >= 0 and slot.is_held() == (slot.position < @held)
  }
  // Each slot is listed once, where it says that it is.
  claim every index, slot in @slots { @order.get(slot.position) == index }
  claim every position, index in @order {
    index < @slots.size and @slots[index].position == position
  }
  claim every method {
    every root: Root {
      if (old self).has_released(root) { @has_released(root) }
    }
  }

pub spec fn Roots.has_released(self, root: Root) -> Bool {
  root.index < @slots.size and @slots[root.index].generation > root.generation
}

pub spec fn Roots.holds(self, address: Int) -> Bool {
  any slot in @slots { slot.is_held() and slot.address == address }
}

pub spec fn Roots.are_below(self, top: Int) -> Bool {
  every slot in @slots {
    if slot.is_held() { slot.address < top }
  }
}

pub spec fn Roots.are_relocated(self, before: Roots, live: LiveMap) -> Bool {
  every root: Root {
    if before.get(root) is some(was) {
      @get(root) is some(now) and now == live.marked_below(was)
    } else {
      @get(root) is none
    }
  }
}

pub fn Roots.new() -> Roots { Roots {} }

pub inline fn Roots.add(edit self, address: Size) -> Root {
  claim @get(result) == address and (old self).get(result) is none
  claim every other: Root { other == result or @get(other) == (old self).get(other) }
  claim every top: Size {
    if (old self).are_below(top) and address < top { @are_below(top) }
  }

  if @held == @slots.size { @add_vacant_slot() }
  index = @order[@held]
  @held += 1
  edit slot = @slots[index]
  slot = Slot { ..slot, generation: slot.generation + 1, address }
  Root { index, generation: slot.generation }
}

fn Roots.add_vacant_slot(edit self) {
  index = @slots.size
  @slots.push(Slot { generation: 0, address: 0, position: index })
  @order.push(index)
}

// Returns none if the root has been released.
pub inline fn Roots.get(self, root: Root) -> Size? {
  claim if result is some(address) { @holds(address) and not @has_released(root) }

  slot = try @slots.get(root.index)
  if slot.generation == root.generation { slot.address } else { none }
}

// Returns false if the root has been released.
pub inline fn Roots.set(edit self, root: Root, address: Size) -> Bool {
  claim result == ((old self).get(root) is not none)
  claim if result { @get(root) == address } else { identical(self, old self) }
  claim every other: Root { other == root or @get(other) == (old self).get(other) }
  claim every top: Size {
    if (old self).are_below(top) and address < top { @are_below(top) }
  }

  if @get(root) is none { return false }
  @slots[root.index].address = address
  true
}

// Returns false if the root had already been released.
pub inline fn Roots.remove(edit self, root: Root) -> Bool {
  claim result == ((old self).get(root) is not none)
  claim if result { @has_released(root) } else { identical(self, old self) }
  claim every other: Root { other == root or @get(other) == (old self).get(other) }
  claim every top: Size {
    if (old self).are_below(top) { @are_below(top) }
  }

  if @get(root) is none { return false }

  // It changes places with the last slot that's held.
  @held -= 1
  position = @slots[root.index].position
  last = @order[@held]
  @order[position] = last
  @order[@held] = root.index
  @slots[last].position = position
  @slots[root.index].position = @held
  @slots[root.index].generation += 1
  true
}

fn Slot.is_held(self) -> Bool { @generation & 1 == 1 }

pub fn Roots.addresses(self) -> List<Size> {
  claim every address in result { @holds(address) }
  claim every address: Size {
    if @holds(address) { result.has(address) }
  }

  @order[..@held].map(index => @slots[index].address)
}

pub fn Roots.relocate(edit self, live: LiveMap, top: ProofOnly<Size>) {
  proved require @are_below(top) and live.is_added_up(top)
  claim @are_relocated(old self, live)
  claim every limit: Size {
    if (every was in 0..top {
      if (old self).holds(was) { live.marked_below(was) < limit }
    }) {
      @are_below(limit)
    }
  }

  for position in 0..@held {
    invariant every at, now in @slots {
      was = (old @slots)[at]
      now.generation == was.generation
        and now.position == was.position
        and now.address
          == if was.position < position { live.marked_below(was.address) } else { was.address }
    }

    edit slot = @slots[@order[position]]
    slot.address = live.new_address(slot.address)
  }
}

// Nothing is held but what some Root gives.
pub proof fn held_address_has_a_root(roots: Roots, address: Size) {
  require roots.holds(address)
  claim any root: Root { roots.get(root) == address }

  if roots.slots.find_where(slot => slot.is_held() and slot.address == address) is some(index) {
    prove roots.get(Root { index, generation: roots.slots[index].generation }) == address
  }
}
