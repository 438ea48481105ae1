// Gives each lock's name a place, counting from 0 in the order that they're first asked for.

// Names are usually small numbers, which can index a list. It may have this many items for each
// lock, and a name that's beyond those goes in a Map.
const max_spread = 32

pub type Directory {
  size: Size = 0,
  pub readonly names: ProofOnly<List<Int>> = proof_only([]),  // Each place's name.

  // Each item is one more than that name's place, or 0 if it isn't recorded here.
  by_index: List<u32> = [],
  others: Map<Int, Size> = Map(),
}
  claim @names.size == @size
  // No name has two places.
  claim every j in 0..@names.size {
    every i in 0..j { @names[i] != @names[j] }
  }
  // What's recorded is right, and every name is recorded.
  claim every name, found in @by_index {
    found == 0 or (found <= @names.size and @names[found - 1] == name)
  }
  claim every name, place in @others { place < @names.size and @names[place] == name }
  claim every name in @names {
    @others.has(name) or (0 <= name and name < @by_index.size and @by_index[name] != 0)
  }

pub fn Directory.new() -> Directory { Directory {} }

pub inline fn Directory.place_of(edit self, name: Int) -> Size {
  claim result < @names.size and @names[result] == name
  claim @names == if result < old @names.size { old @names } else { old @names + [name] }

  if @by_index.get(name) is some(found) and found != 0 { Int(found) - 1 } else { @look_up(name) }
}

pub inline fn Directory.prefetch(self, name: Int) { @by_index.prefetch(name) }

// Returns the name's place if that's quick to find, and otherwise -1.
pub inline fn Directory.guess(self, name: Int) -> Int { Int(@by_index.get(name) else 0) - 1 }

fn Directory.look_up(edit self, name: Int) -> Size {
  proved require not (@by_index.get(name) is some(found) and found != 0)
  claim result < @names.size and @names[result] == name
  claim @names == if result < old @names.size { old @names } else { old @names + [name] }

  can_index = 0 <= name and name / max_spread < @size + max_spread and @size < u32.max_value()
  place = if can_index { @others.get(name) else @size } else { @others.get_or_insert(name, @size) }
  if place == @size {
    @size += 1
    @names = proof_only(@names + [name])
  }

  if can_index {
    @by_index.grow_to(name + 1, 0)
    @by_index[name] = u32(place + 1)
  }

  place
}
