// Lets tests outside this folder see what a worker was given.

import ./steps { Batch }

// Returns each step's number, and the work that it declared.
pub fn steps_in<T: Owned, V: Owned>(batch: Batch<T, V>) -> List<(Int, Size)> {
  batch.grants.map(grant => (grant.number, grant.ask.work))
}
