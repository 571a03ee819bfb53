// The addresses that the caller has asked to keep alive.

// Keeps an object alive until it's released, and follows it when it moves. Use it only with the
// heap that it came from.
pub type Root { index: Size, generation: Int }

Root is Equal

// The generation counts the slot's releases, so a released Root never matches the slot again.
type Slot { generation: Int = 0, address: Size? = none }

pub type Roots { slots: List<Slot> = [], vacant: List<Size> = [] }

pub fn Roots.new() -> Roots { Roots {} }

pub fn Roots.add(edit self, address: Size) -> Root {
  index = @vacant.pop() else {
    @slots.push(Slot {})
    @slots.size - 1
  }

  @slots[index].address = address
  Root { index, generation: @slots[index].generation }
}

// Returns none if the root has been released.
pub fn Roots.get(self, root: Root) -> Size? {
  slot = try @slots.get(root.index)
  if slot.generation == root.generation { slot.address } else { none }
}

// Returns false if the root has been released.
pub fn Roots.set(edit self, root: Root, address: Size) -> Bool {
  if @get(root) is none { return false }
  @slots[root.index].address = address
  true
}

// Returns false if the root had already been released.
pub fn Roots.remove(edit self, root: Root) -> Bool {
  if @get(root) is none { return false }
  @slots[root.index] = Slot { generation: root.generation + 1 }
  @vacant.push(root.index)
  true
}

pub inline fn Roots.each(self, visit: fn(Size)) {
  for slot in @slots {
    if slot.address is some(address) { visit(address) }
  }
}

pub inline fn Roots.relocate(edit self, new_address: fn(Size) -> Size) {
  for edit slot in @slots {
    if slot.address is some(address) { slot.address = new_address(address) }
  }
}
