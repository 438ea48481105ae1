// A list whose indexes are used again once they've been freed.

pub type Slots<T: Owned> { pub items: List<T> = [], unused: List<u32> = [] }
  // No index is free twice over, so none is given to two items.
  claim every j in 0..@unused.size {
    every i in 0..j { @unused[i] != @unused[j] }
  }

pub spec fn Slots.is_free(self, index: Int) -> Bool {
  any each in @unused { each == index }
}

pub spec fn Slots.is_taken(self, index: Int) -> Bool {
  0 <= index < @items.size and not @is_free(index)
}

// Says that only indexes which exist are free.
pub spec fn Slots.is_tidy(self) -> Bool {
  every index in @unused { index < @items.size }
}

pub fn Slots.new() -> Slots<T> {
  claim result.items.size == 0 and result.is_tidy()

  Slots {}
}

// Returns the item's index in `items`.
pub inline fn Slots.add(edit self, take item: T) -> u32 {
  proved require @is_tidy()
  claim @is_tidy() and not (old self).is_taken(result)
  claim every index: Int {
    @is_taken(index) == (index == result or (old self).is_taken(index))
  }

  claim identical(
    @items,
    if result < old @items.size {
      (old @items).with_item_at(result, old item)
    } else {
      old @items + [old item]
    },
  )
  claim result <= old @items.size

  if @unused.pop() is some(index) {
    @items[index] = item
    return index
  }

  index = u32(@items.size)
  @items.push(item)
  index
}

pub inline fn Slots.free(edit self, index: u32) {
  proved require @is_tidy(), @is_taken(index)
  claim @is_tidy() and identical(@items, old @items)
  claim every other: Int {
    @is_taken(other) == (other != index and (old self).is_taken(other))
  }

  @unused.push(index)
}

pub inline fn Slots.count(self) -> Int { @items.size - @unused.size }
