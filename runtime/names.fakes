// Lets tests compare a step's locks with a plain list.

pub fn listed(names: LockNames) -> List<Int> { List.filled_by(names.size(), at => names.get(at)) }
