// How the scheduler, and the tables that it keeps, refer to a task.

// A task's index in the scheduler. Seats are reused, and which one a task gets depends on timing,
// so a seat must never decide an order or be shown to a task.
pub type Seat = u32
