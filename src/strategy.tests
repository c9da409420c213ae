import ./samples { due_back, situation_of, speed_of }

fn fastest_in(job: Situation) -> Size? { best_strategy(job)?.fastest }

fn favorite_in(job: Situation) -> Size { favorite_of(job, equally_fastest(job)) }

test "the fastest level is the fastest of those that can be reached in time" {
  speeds = [speed_of(5, cost: 9), speed_of(50, cost: 99, changeover: 30), speed_of(2, cost: 1)]
  expect fastest_in(situation_of(speeds, 100, time_left: 32)) == 1
  expect fastest_in(situation_of(speeds, 100, time_left: 31)) == 0
  expect fastest_in(situation_of(speeds, 100, time_left: 19)) is none
}

test "the fastest level is one that would safely finish, wherever it's listed" {
  position = each(0..=2)
  var speeds: List<Speed> = [speed_of(9, cost: 1, pessimistic: 1), speed_of(4, cost: 1)]
  speeds.insert(position, speed_of(5, cost: 9, pessimistic: 2))
  expect fastest_in(situation_of(speeds, 100, time_left: 50)) == position
}

test "a level that's out is the fastest only if it would safely finish once it's back" {
  fast = speed_of(10, cost: 30, changeover: 5, pessimistic: 8)
  unsafe = speed_of(2, cost: 1, pessimistic: 1)
  expect fastest_in(situation_of([unsafe, due_back(fast, 75)], 160, time_left: 100)) == 1
  expect fastest_in(situation_of([unsafe, due_back(fast, 76)], 160, time_left: 100)) == 0
  expect fastest_in(situation_of([due_back(fast, 76)], 160, time_left: 100)) is none
}

// Where this level is listed, the mix uses it alone, whichever of the others is counted on.
const cheap = speed_of(2, cost: 1)

test "a tie goes first to the level that allows the best mix, even if it takes over later" {
  speeds = [speed_of(10, cost: 30), speed_of(10, cost: 2, changeover: 5)]
  job = situation_of(speeds, 100, time_left: 15)
  expect favorite_in(job) == 0 and fastest_in(job) == 1
}

test "then to the one that the mix starts at" {
  speeds = [speed_of(10, cost: 30), speed_of(10, cost: 2, changeover: 5)]
  job = situation_of(speeds, 100, time_left: 100)
  expect cheapest_mix(job, 0) == cheapest_mix(job, 1)
  expect favorite_in(job) == 0 and fastest_in(job) == 1
}

test "then to the one that needs the least time to take over" {
  in_use = Speed { ..speed_of(10, cost: 30, changeover: 8), changeover_left: 0 }
  job = situation_of([cheap, in_use, speed_of(10, cost: 31, changeover: 5)], 100, time_left: 100)
  expect favorite_in(job) == 1 and fastest_in(job) == 2
}

test "then to the favorite" {
  job = situation_of([cheap, speed_of(10, cost: 31), speed_of(10, cost: 30)], 100, time_left: 100)
  expect favorite_in(job) == 2 and fastest_in(job) == 2
}

test "and if the favorite has already lost, to the one that's listed first, even if it's dearer" {
  in_use = Speed { ..speed_of(10, cost: 30, changeover: 8), changeover_left: 0 }
  twins = [speed_of(10, cost: 31, changeover: 5), speed_of(10, cost: 30, changeover: 5)]
  job = situation_of([cheap, in_use] + twins, 100, time_left: 100)
  expect favorite_in(job) == 1 and fastest_in(job) == 2
}

test "the favorite is the level that's safe for longer, and then the cheaper" {
  erratic = speed_of(5, cost: 1, pessimistic: 1)
  speeds = [erratic, speed_of(5, cost: 9), speed_of(5, cost: 8)]
  expect favorite_in(situation_of(speeds, 100, time_left: 50)) == 2
}

test "a level that might make no progress is the last to be the favorite" {
  speeds = [speed_of(5, cost: 1, pessimistic: 0), speed_of(5, cost: 9, pessimistic: 1)]
  expect favorite_in(situation_of(speeds, 100, time_left: 500)) == 1
}

test "a changeover that's over doesn't count against being the favorite" {
  in_use = Speed { ..speed_of(5, cost: 9, changeover: 10), changeover_left: 0 }
  speeds = [speed_of(5, cost: 1, changeover: 3), in_use]
  expect favorite_in(situation_of(speeds, 100, time_left: 50)) == 1
}
