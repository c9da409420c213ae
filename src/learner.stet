// Keeps each level's estimate, and lets any of a tick's calls add to what its first call measured.

import ./estimate { Estimate }
import ./units { PositiveTicks, Rate, Work }

// The work that a level did in the ticks that led up to this one, and its estimate from before
// them.
pub data Measurement { level: Size, before: Estimate, work: Work, ticks: PositiveTicks }

pub type Learner {
  pub readonly estimates: List<Estimate>,
  // What this tick's first call measured, which a later call in the tick may add work to.
  pub readonly measurement: Measurement?,
}

pub fn Learner.new(take estimates: List<Estimate>) -> Learner {
  Learner { estimates, measurement: none }
}

// What was measured in an earlier tick can no longer be added to.
pub fn Learner.begin_tick(edit self) { @measurement = none }

// For a tick's first call.
pub fn Learner.measure(edit self, level: Size, work: Work, ticks: PositiveTicks) {
  @measurement = Measurement { level, before: @estimates[level], work, ticks }
  @estimates[level].observe(work, ticks)
}

// For a later call. The ticks are observed afresh, so that the added work counts even in windows
// that they closed.
pub fn Learner.add_work(edit self, work: Work) {
  if edit @measurement is some(measurement) {
    measurement.work += work
    @estimates[measurement.level] = measurement.before
    @estimates[measurement.level].observe(measurement.work, measurement.ticks)
  }
}

// Goes back to a level's listed rate. Work that's added to this tick can't undo that.
pub fn Learner.reset(edit self, level: Size, listed: Rate) {
  if @measurement?.level == level { @measurement = none }
  @estimates[level] = Estimate.new(listed, @estimates[level].window)
}
