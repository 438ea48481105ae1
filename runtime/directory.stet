// Gives each lock's name a place, counting from 0. A place is used again once its name is removed.

// Names are usually small numbers, which can index a list. It may have this many items for each
// place, and a name that's beyond those goes in a Map.
const max_spread = 32

pub type Directory {
  size: Size = 0,
  pub readonly names: ProofOnly<List<Int?>> = proof_only([]),  // Each place's name, if it has one.
  vacant: List<Size> = [],

  // Each item is one more than that name's place, or 0 if it isn't recorded here.
  by_index: List<u32> = [],
  others: Map<Int, Size> = Map(),
}
  claim @names.size == @size
  // No name has two places.
  claim every j in 0..@names.size {
    every i in 0..j { @names[i] is none or @names[i] != @names[j] }
  }
  // What's recorded is right, and every name is recorded.
  claim every name, found in @by_index {
    found == 0 or (found <= @names.size and @names[found - 1] == name)
  }
  claim every name, place in @others { place < @names.size and @names[place] == name }
  claim every entry in @names {
    if entry is some(name) {
      @others.has(name) or (0 <= name and name < @by_index.size and @by_index[name] != 0)
    }
  }
  // Just the places with no name are vacant, and each is listed once.
  claim every place in @vacant { place < @names.size and @names[place] is none }
  claim every place, name in @names {
    name is not none or any each in @vacant { each == place }
  }
  claim every j in 0..@vacant.size {
    every i in 0..j { @vacant[i] != @vacant[j] }
  }

// Says that the name is at this place, which was its own or vacant, or is new as none was vacant.
spec fn has_placed(before: [Int?], after: [Int?], name: Int, place: Size) -> Bool {
  if place < before.size {
    (before[place] is none or before[place] == name) and after == before.with_item_at(place, name)
  } else {
    place == before.size and after == before + [some(name)] and not before.has(none)
  }
}

pub fn Directory.new() -> Directory { Directory {} }

pub inline fn Directory.place_of(edit self, name: Int) -> Size {
  claim has_placed(old @names, @names, name, result)

  if @by_index.get(name) is some(found) and found != 0 { Int(found) - 1 } else { @look_up(name) }
}

pub inline fn Directory.prefetch(self, name: Int) { @by_index.prefetch(name) }

// Returns the name's place if that's quick to find, and otherwise -1.
pub inline fn Directory.guess(self, name: Int) -> Int { Int(@by_index.get(name) else 0) - 1 }

fn Directory.look_up(edit self, name: Int) -> Size {
  proved require not (@by_index.get(name) is some(found) and found != 0)
  claim has_placed(old @names, @names, name, result)

  can_index = 0 <= name and name / max_spread < @size + max_spread and @size < u32.max_value()
  unused = @vacant.last() else @size
  place = if can_index {
    @others.get(name) else unused
  } else {
    @others.get_or_insert(name, unused)
  }

  if place == @size {
    @size += 1
    @names = proof_only(@names + [some(name)])
  } else if place == unused {
    _ = @vacant.pop()
    @names = proof_only(@names.with_item_at(place, name))
  }

  if can_index {
    @by_index.grow_to(name + 1, 0)
    @by_index[name] = u32(place + 1)
  }

  place
}

pub fn Directory.remove(edit self, name: Int, place: Size) {
  proved require place < @names.size, @names[place] == name
  claim @names == (old @names).with_item_at(place, none)

  // A name is in both if the list has grown to reach it.
  if 0 <= name < @by_index.size { @by_index[name] = 0 }
  @others.swap_remove(name)
  @vacant.push(place)
  @names = proof_only(@names.with_item_at(place, none))
}
