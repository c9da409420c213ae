import ./samples { situation_of, speed_of }

test "slack leaves room for the changeover and for all the work at the pessimistic pace" {
  fast = speed_of(10, cost: 30, changeover: 5, pessimistic: 8)
  expect situation_of([fast], 81, time_left: 100).slack(fast) == 84
  expect situation_of([fast], 81, time_left: 16).slack(fast) == 0
  expect situation_of([fast], 81, time_left: 15).slack(fast) is none
}

test "there's no slack if the fastest level might make no progress" {
  fast = speed_of(10, cost: 30, pessimistic: 0)
  expect situation_of([fast], 1, time_left: 100).slack(fast) is none
}
