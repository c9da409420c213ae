// Learns one level's real pace from the progress that's made at it.
//
// Progress is measured over windows of working time, and not from one report to the next, since a
// report that comes soon after another may show no progress even when the job is going well.

import ./units { Pace, Percent, PositiveTicks, Rate, Ticks, Work, pace_of }

const windows_remembered = 4

pub type Estimate {
  pub readonly window: PositiveTicks,
  // The pace in each of the latest windows, oldest first. The listed pace counts as the first.
  recent: List<Pace>,
  // What has been seen since the last window closed.
  pending_work: Work = 0,
  pending_ticks: Ticks = 0,
} where 1 <= recent.size <= windows_remembered and pending_ticks < window

pub fn Estimate.new(listed: Pace, window: PositiveTicks) -> Estimate {
  Estimate { window, recent: [listed] }
}

// Records that the level did `work` in `ticks` of working time.
pub fn Estimate.observe(edit self, work: Work, ticks: Ticks) {
  @pending_work += work
  measured = @pending_ticks + ticks
  if measured < @window {
    @pending_ticks = measured
    return
  }

  // A long stretch between reports counts once for each window that it spans.
  pace = pace_of(Rate { work: @pending_work, ticks: measured })
  spanned = min(measured / @window, windows_remembered)
  @recent = @recent.last_items(windows_remembered - spanned) + List.filled(spanned, pace)
  @pending_work = 0
  @pending_ticks = 0
}

// The working time until the estimate is next revised.
pub fn Estimate.revised_in(self) -> PositiveTicks { @window - @pending_ticks }

// The mean of the recent windows.
pub fn Estimate.expected(self) -> Pace { @recent.sum() / @recent.size }

// The slowest of the recent windows, less the margin.
pub fn Estimate.pessimistic(self, margin: Percent) -> Pace {
  claim every pace in @recent { result * 100 <= pace * (100 - margin) }
  claim result <= @expected()

  slowest = @recent.min() else panic("an estimate always has a window")
  slowest * (100 - margin) / 100
}
