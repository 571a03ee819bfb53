// The words of a copy, while a collection makes room for it.
//
// The original may move or die in that collection, so they wait outside the heap. They're treated
// as a survivor's words are: ordinary references keep their targets alive, and weak ones don't.
import ./live_map { LiveMap }

// What a word holds. A reference is the address that it points at.
pub type Word = number(u64) | ordinary(Size) | weak(Size)

pub data Draft { words: List<Word> = [] }

// Adds the addresses that the draft keeps alive to a list.
pub fn Draft.add_targets(self, edit addresses: List<Size>) {
  for word in @words {
    if word is :ordinary(target) { addresses.push(target) }
  }
}

// Turns the weak references to the dead into the number 0.
pub fn Draft.clear_dead(edit self, live: LiveMap, top: ProofOnly<Size>) {
  proved require @is_below(top) and live.covers(top)

  for edit word in @words {
    if word is :weak(target) and not live.is_live(target) { word = :number(0) }
  }
}

pub fn Draft.relocate(edit self, live: LiveMap, top: ProofOnly<Size>) {
  proved require @is_below(top) and live.is_added_up(top)

  for edit word in @words {
    match word {
      :number(_) => {}
      :ordinary(target) => word = :ordinary(live.new_address(target))
      :weak(target) => word = :weak(live.new_address(target))
    }
  }
}

// Whether it's a number, or points at a word below `top`.
pub spec fn Word.is_below(self, top: Int) -> Bool {
  match self {
    :number(_) => true
    :ordinary(target) | :weak(target) => target < top
  }
}

pub spec fn Draft.is_below(self, top: Int) -> Bool {
  every word in @words { word.is_below(top) }
}
