// The addresses that the caller has asked to keep alive.

// Keeps an object alive until it's released, and follows it when it moves. Use it only with the
// heap that it came from.
pub type Root { index: Size, generation: Int }

Root is Equal

// The generation counts the times that the slot has been taken or released. So it's odd while the
// slot is held, and a released Root never matches it again. In a vacant slot, `address` is the
// index of the next vacant one.
type Slot { generation: Int, address: Size }

// The chain of vacant slots ends at the index just past the last slot.
pub type Roots { slots: List<Slot> = [], first_vacant: Size = 0 }

pub fn Roots.new() -> Roots { Roots {} }

pub inline fn Roots.add(edit self, address: Size) -> Root {
  index = @first_vacant
  if index == @slots.size { @add_vacant_slot() }
  edit slot = @slots[index]
  @first_vacant = slot.address
  slot = Slot { generation: slot.generation + 1, address }
  Root { index, generation: slot.generation }
}

fn Roots.add_vacant_slot(edit self) {
  @slots.push(Slot { generation: 0, address: @slots.size + 1 })
}

// Returns none if the root has been released.
pub inline fn Roots.get(self, root: Root) -> Size? {
  slot = try @slots.get(root.index)
  if slot.generation == root.generation { slot.address } else { none }
}

// Returns false if the root has been released.
pub inline fn Roots.set(edit self, root: Root, address: Size) -> Bool {
  if @get(root) is none { return false }
  @slots[root.index].address = address
  true
}

// Returns false if the root had already been released.
pub inline fn Roots.remove(edit self, root: Root) -> Bool {
  if @get(root) is none { return false }
  @slots[root.index] = Slot { generation: root.generation + 1, address: @first_vacant }
  @first_vacant = root.index
  true
}

fn Slot.is_held(self) -> Bool { @generation & 1 == 1 }

pub inline fn Roots.each(self, visit: fn(Size)) {
  for slot in @slots {
    if slot.is_held() { visit(slot.address) }
  }
}

pub inline fn Roots.relocate(edit self, new_address: fn(Size) -> Size) {
  for edit slot in @slots {
    if slot.is_held() { slot.address = new_address(slot.address) }
  }
}
