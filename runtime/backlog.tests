test "a backlog may grow by a fixed amount in each millisecond, and by less at first" {
  var limit = BacklogLimit.new(is_enforced: true)
  expect limit.update(0, 0) == 2000 and limit.update(0, 1500) == 2000
  expect limit.update(1, 1500) == 5500
  expect limit.update(100, 0) == 4000 * backlog_of(1)
}

test "a limit that isn't enforced allows any backlog" {
  var limit = BacklogLimit.new(is_enforced: false)
  expect limit.update(0, 0) == Int.max_value()
}
