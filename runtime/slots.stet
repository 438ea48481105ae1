// A list whose places are used again once they've been freed.

pub type Slots<T: Owned> { pub items: List<T> = [], unused: List<u32> = [] }

pub fn Slots.new() -> Slots<T> { Slots {} }

// Returns the item's index in `items`.
pub inline fn Slots.add(edit self, take item: T) -> u32 {
  if @unused.pop() is some(index) {
    @items[index] = item
    return index
  }

  index = u32(@items.size)
  @items.push(item)
  index
}

pub inline fn Slots.free(edit self, index: u32) { @unused.push(index) }

pub inline fn Slots.count(self) -> Int { @items.size - @unused.size }
