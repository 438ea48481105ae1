// Lets other files' tests see which steps have been started.

// Says for each step that has been admitted, by its number from 1, whether it has been started.
pub fn started<T: Owned, V: Owned>(scheduler: Scheduler<T, V>) -> List<Bool> {
  var started = List.filled(scheduler.step_count, true)
  for grant in scheduler.ready { started[grant.number - 1] = false }
  for blocked in scheduler.blocked.items {
    if blocked.grant is some(grant) { started[grant.number - 1] = false }
  }

  started
}
