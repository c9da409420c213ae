import ./units { max_ticks, max_work }

fn per_tick(work: Work) -> Parts { parts_per_tick(Rate { work }) }

test "the listed pace stands until a window has been seen" {
  var estimate = Estimate.new(per_tick(10), window: 10)
  estimate.observe(0, 9)
  expect estimate.expected() == per_tick(10)
  expect estimate.pessimistic(20) == per_tick(8)
  expect estimate.revised_in() == 1
}

test "short reports add up to a window" {
  var estimate = Estimate.new(per_tick(10), window: 10)
  for tick in 0..10 {
    estimate.observe(if tick % 2 == 0 { 12 } else { 0 }, 1)
  }

  expect estimate.expected() == per_tick(8)
  expect estimate.pessimistic(0) == per_tick(6)
}

test "a steady pace is learned exactly in four windows, however often it's reported" {
  gap = each(1, 2, 5, 10, 20, 40)
  var estimate = Estimate.new(per_tick(10), window: 10)
  for _ in 0..40 / gap { estimate.observe(3 * gap, gap) }
  expect estimate.expected() == per_tick(3)
  expect estimate.pessimistic(0) == per_tick(3)
}

test "a bad window keeps the estimate wary until four better ones have passed" {
  var estimate = Estimate.new(per_tick(10), window: 10)
  estimate.observe(20, 10)
  estimate.observe(300, 30)
  expect estimate.expected() == per_tick(8)
  expect estimate.pessimistic(0) == per_tick(2)

  estimate.observe(100, 10)
  expect estimate.pessimistic(0) == per_tick(10)
}

test "the largest work and the longest time can be observed" {
  var estimate = Estimate.new(per_tick(max_work), window: 1)
  for _ in 0..4 { estimate.observe(max_work, 1) }
  expect estimate.expected() == per_tick(max_work)

  estimate.observe(max_work, max_ticks)
  expect estimate.expected() == per_tick(100)
}
