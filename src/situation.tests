import ./samples { due_back, situation_of, speed_of }

test "slack leaves room for the changeover and for all the work at the pessimistic pace" {
  fast = speed_of(10, cost: 30, changeover: 5, pessimistic: 8)
  expect situation_of([fast], 81, time_left: 100).slack(fast) == 84
  expect situation_of([fast], 81, time_left: 16).slack(fast) == 0
  expect situation_of([fast], 81, time_left: 15).slack(fast) is none
}

test "there's no slack if the fastest level might make no progress" {
  fast = speed_of(10, cost: 30, pessimistic: 0)
  expect situation_of([fast], 1, time_left: 100).slack(fast) is none
}

test "the fastest level is the fastest of those that can be reached in time" {
  speeds = [speed_of(5, cost: 9), speed_of(50, cost: 99, changeover: 30), speed_of(2, cost: 1)]
  expect situation_of(speeds, 100, time_left: 32).fastest() == 1
  expect situation_of(speeds, 100, time_left: 31).fastest() == 0
  expect situation_of(speeds, 100, time_left: 19).fastest() is none
}

test "the fastest level is one that would safely finish, wherever it's listed" {
  position = each(0..=2)
  var speeds: List<Speed> = [speed_of(9, cost: 1, pessimistic: 1), speed_of(4, cost: 1)]
  speeds.insert(position, speed_of(5, cost: 9, pessimistic: 2))
  expect situation_of(speeds, 100, time_left: 50).fastest() == position
}

test "a level that's out is the fastest only if it would safely finish once it's back" {
  fast = speed_of(10, cost: 30, changeover: 5, pessimistic: 8)
  unsafe = speed_of(2, cost: 1, pessimistic: 1)
  expect situation_of([unsafe, due_back(fast, 75)], 160, time_left: 100).fastest() == 1
  expect situation_of([unsafe, due_back(fast, 76)], 160, time_left: 100).fastest() == 0
  expect situation_of([due_back(fast, 76)], 160, time_left: 100).fastest() is none
}

test "of equally fast levels, the fastest is the one that's safe for longer, and then the cheaper" {
  erratic = speed_of(5, cost: 1, pessimistic: 1)
  speeds = [erratic, speed_of(5, cost: 9), speed_of(5, cost: 8)]
  expect situation_of(speeds, 100, time_left: 50).fastest() == 2
}

test "of equally fast levels, one that might make no progress is the last choice" {
  speeds = [speed_of(5, cost: 1, pessimistic: 0), speed_of(5, cost: 9, pessimistic: 1)]
  expect situation_of(speeds, 100, time_left: 500).fastest() == 1
}

test "of equally fast levels, one whose changeover is over can be left until later" {
  in_use = Speed { ..speed_of(5, cost: 9, changeover: 10), changeover_left: 0 }
  speeds = [speed_of(5, cost: 1, changeover: 3), in_use]
  expect situation_of(speeds, 100, time_left: 50).fastest() == 1
}
