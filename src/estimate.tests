import ./units { max_ticks, max_work, parts_per_tick, parts_per_unit }

fn per_tick(work: Work) -> Parts { parts_per_tick(Rate { work }) }

test "the listed rate stands until a window has been seen" {
  var estimate = Estimate.new(Rate { work: 10 }, window: 10)
  estimate.observe(0, 9)
  expect estimate.expected().parts == per_tick(10)
  expect estimate.pessimistic(20) == per_tick(8)
  expect estimate.revised_in() == 1
}

test "short reports add up to a window" {
  var estimate = Estimate.new(Rate { work: 10 }, window: 10)
  for tick in 0..10 {
    estimate.observe(if tick % 2 == 0 { 12 } else { 0 }, 1)
  }

  expect estimate.expected().parts == per_tick(8)
  expect estimate.pessimistic(0) == per_tick(6)
}

test "a steady rate is learned exactly in four windows, however often it's reported" {
  gap = each(1, 2, 5, 10, 20, 40)
  var estimate = Estimate.new(Rate { work: 10 }, window: 10)
  for _ in 0..40 / gap { estimate.observe(3 * gap, gap) }
  expect estimate.expected().parts == per_tick(3)
  expect estimate.pessimistic(0) == per_tick(3)
}

test "a bad window keeps the estimate wary until four better ones have passed" {
  var estimate = Estimate.new(Rate { work: 10 }, window: 10)
  estimate.observe(20, 10)
  estimate.observe(300, 30)
  expect estimate.expected().parts == per_tick(8)
  expect estimate.pessimistic(0) == per_tick(2)

  estimate.observe(100, 10)
  expect estimate.pessimistic(0) == per_tick(10)
}

test "the largest work and the longest time can be observed" {
  var estimate = Estimate.new(Rate { work: max_work }, window: 1)
  for _ in 0..4 { estimate.observe(max_work, 1) }
  expect estimate.expected().parts == per_tick(max_work)

  estimate.observe(max_work, max_ticks)
  expect estimate.expected().parts == per_tick(100)
}

test "the expected rate is the exact mean, rounded down just once" (
  listed: (u8, u8),
  windows: [(u8, u8); 3],
) {
  var ticks = Int(listed.1) + 1, work = Int(listed.0)
  var estimate = Estimate.new(Rate { work, ticks }, window: 256)
  for at, (done, extra_ticks) in windows {
    measured = 256 + Int(extra_ticks)
    estimate.observe(done, measured)
    work = work * measured + done * ticks
    ticks *= measured
    expect estimate.expected().parts == work * parts_per_unit / (ticks * (at + 2))
  }
}
