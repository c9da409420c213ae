// Translates what the controller knows into the Situation that the planner works from.

part of effort

fn Controller.situation(self) -> Situation {
  require @done < @total
  claim @is_described_by(result)

  size = grain_size(@total - @done, @learner.estimates, @back_at)
  Situation {
    speeds: List.filled_by(@levels.size, level => @speed(level, size)),
    current: @still_running()?.level,
    work_to_plan: work_to_plan(@total - @done, size),
    now: @now,
    time_left: max(@deadline - @now, 0),
  }
}

// A plan has to count the work that's left, and a tick's work at each level that it could use.
fn grain_size(left: Work, estimates: [Estimate], back_at: [Ticks?]) -> GrainSize {
  require back_at.size == estimates.size
  claim to_parts(left) <= result * units.max_grains
  claim every level, estimate in estimates {
    back_at[level] is none or estimate.expected().parts <= result * units.max_grains
  }

  claim result * units.precision <= to_parts(max(left, 1)) or any level, estimate in estimates {
    back_at[level] is not none and result * units.precision <= estimate.expected().parts
  }

  claim units.parts_per_unit % result == 0

  var largest = to_parts(left)
  for level, estimate in estimates {
    invariant every earlier in 0..level {
      back_at[earlier] is none or estimates[earlier].expected().parts <= largest
    }

    if back_at[level] is not none { largest = max(largest, estimate.expected().parts) }
  }

  grain_size_for(largest)
}

fn Controller.speed(self, level: Size, size: GrainSize) -> Speed {
  listed = @levels[level]
  estimate = @learner.estimates[level]
  expected = estimate.expected()
  service = @service(level)
  can_work = service != :out_indefinitely
  Speed {
    cost: listed.cost,
    changeover: listed.changeover,
    service,
    changeover_left: @changeover_left(level),
    listed_rate: parts_per_tick(listed.rate),
    expected_rate: expected,
    pace: if can_work { to_grains(expected.parts, size) } else { 0 },
    pessimistic_pace: if can_work {
      to_grains(estimate.pessimistic(@margin_percent), size)
    } else {
      0
    },
    next_estimate_in: estimate.revised_in(),
  }
}

fn Controller.service(self, level: Size) -> Service {
  due = @back_at[level] else return :out_indefinitely
  if due > @now { :due_in(due - @now) } else { :in_service }
}

fn Controller.changeover_left(self, level: Size) -> Ticks {
  if @still_running() is some(running) and running.level == level { return running.changeover_left }
  @levels[level].changeover
}

// A level that's taken out stays as `running` for the rest of the tick, so that bringing it back in
// that tick costs no changeover. But a plan can't carry on at it.
fn Controller.still_running(self) -> Running? {
  running = try @running
  if @service(running.level) == :in_service { running } else { none }
}
