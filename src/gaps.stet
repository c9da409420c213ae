// From the same calls, the least gap changes nothing but a plan's check, and never makes it sooner.
//
// Nothing runs these functions. They make each call on a controller that has a gap, and on one that
// has none. The two are in step from the start, and every call keeps them so.

part of effort

spec fn Controller.is_in_step_with(self, plain: Controller) -> Bool {
  @knows_the_same_as(plain) and planning.is_put_off(@advice, plain.advice)
}

// This covers every field but the gap and the advice, even one that's added later.
spec fn Controller.knows_the_same_as(self, plain: Controller) -> Bool {
  identical(plain, Controller { ..self, least_gap: 1, advice: plain.advice })
}

fn start_both(job: Job) -> (Controller, Controller) {
  claim if succeeds { result.0.is_in_step_with(result.1) }

  spaced = Controller(job)
  plain = Controller(Job { ..job, least_gap: 1 })
  proof advice_keeps_step(spaced, plain)
  (spaced, plain)
}

fn report_to_both(
  edit spaced: Controller,
  edit plain: Controller,
  now: Ticks,
  done: Work,
  total: Work?,
) {
  claim if (old spaced).is_in_step_with(old plain) { spaced.is_in_step_with(plain) }

  spaced.report(now, done, total) catch _ {}
  plain.report(now, done, total) catch _ {}
  proof advice_keeps_step(spaced, plain)
}

fn reset_both(
  edit spaced: Controller,
  edit plain: Controller,
  level: Size,
  now: Ticks,
  done: Work,
) {
  claim if (old spaced).is_in_step_with(old plain) { spaced.is_in_step_with(plain) }

  spaced.reset_rate(level, now, done) catch _ {}
  plain.reset_rate(level, now, done) catch _ {}
  proof advice_keeps_step(spaced, plain)
}

fn take_out_of_both(
  edit spaced: Controller,
  edit plain: Controller,
  levels: [Size],
  now: Ticks,
  done: Work,
  due: Ticks?,
  since: Ticks?,
) {
  claim if (old spaced).is_in_step_with(old plain) { spaced.is_in_step_with(plain) }

  proof stints_are_the_same(spaced, plain)
  spaced.take_out(levels, now, done, due, since) catch _ {}
  plain.take_out(levels, now, done, due, since) catch _ {}
  proof advice_keeps_step(spaced, plain)
}

fn bring_back_to_both(
  edit spaced: Controller,
  edit plain: Controller,
  levels: [Size],
  now: Ticks,
  done: Work,
) {
  claim if (old spaced).is_in_step_with(old plain) { spaced.is_in_step_with(plain) }

  proof stints_are_the_same(spaced, plain)
  spaced.bring_back(levels, now, done) catch _ {}
  plain.bring_back(levels, now, done) catch _ {}
  proof advice_keeps_step(spaced, plain)
}

// Controllers that are in step were advised the same level, so they're charged and measured alike.
proof fn stints_are_the_same(spaced: Controller, plain: Controller) {
  claim if spaced.is_in_step_with(plain) {
    every end: Ticks {
      if end >= spaced.now { spaced.stint_until(end) == plain.stint_until(end) }
    }
  }
}

// Controllers that know the same are in the same situation, and so are given the same plan.
proof fn advice_keeps_step(spaced: Controller, plain: Controller) {
  claim if spaced.knows_the_same_as(plain) and spaced.advises_best() and plain.advises_best() {
    planning.is_put_off(spaced.advice, plain.advice)
  }

  if spaced.knows_the_same_as(plain) {
    prove every a: Situation {
      every b: Situation {
        if spaced.is_described_by(a) and plain.is_described_by(b) { a == b }
      }
    }

    prove every job: Situation {
      if planning.advice_for(job, spaced.least_gap) returns advice
          and planning.advice_for(job, 1) returns sooner {
        planning.is_put_off(advice, sooner)
      }
    } by {
      planning.gap_only_puts_off(job, spaced.least_gap)
    }
  }
}
