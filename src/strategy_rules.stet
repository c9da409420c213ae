// What the fastest level has to be. The choice in strategy.stet is proved against these
// definitions.

part of strategy

// It's the fastest of the levels that would safely finish, or if none would, of those in service
// that are expected to. It's none only if there are no such levels.
pub spec fn is_fastest(job: Situation, found: Size?) -> Bool {
  level = found else return every speed in job.speeds { not job.may_be_fastest(speed) }
  best = job.speeds.get(level) else return false
  job.may_be_fastest(best) and every speed in job.speeds {
    if job.may_be_fastest(speed) { is_as_fast(job, best, speed) }
  }
}

spec fn is_as_fast(job: Situation, a: Speed, b: Speed) -> Bool {
  if job.safely_finishes(b) {
    job.safely_finishes(a) and a.pace >= b.pace
  } else {
    job.safely_finishes(a) or a.pace >= b.pace
  }
}

// Nothing is lost by the choice among equally fast levels. If another would safely finish then so
// would this one, and counting on another that's as safe would allow no better mix.
pub spec fn wins_ties(job: Situation, fastest: Size, mix: Mix) -> Bool {
  rescue = job.speeds.get(fastest) else return false
  every level, speed in job.speeds {
    if speed.pace == rescue.pace and job.may_be_fastest(speed) {
      if job.safely_finishes(speed) == job.safely_finishes(rescue) {
        is_unbeaten(job, level, mix)
      } else {
        job.safely_finishes(rescue)
      }
    }
  }
}
