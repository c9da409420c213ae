// Learns one level's real rate, in parts a tick, from the progress that's made at it.
//
// Progress is measured over windows of working time, and not from one report to the next, since a
// report that comes soon after another may show no progress even when the job is going well.

import ./units {
  FineRate, Parts, Percent, PositiveTicks, Rate, Ticks, Work, fine_rate, slivers_per_part,
}

const windows_remembered = 4

pub type Estimate {
  pub readonly window: PositiveTicks,
  // The rate in each of the latest windows, oldest first. The listed rate counts as the first.
  recent: List<FineRate>,
  // What has been seen since the last window closed.
  pending_work: Work = 0,
  pending_ticks: Ticks = 0,
} where 1 <= recent.size <= windows_remembered and pending_ticks < window

pub fn Estimate.new(listed: Rate, window: PositiveTicks) -> Estimate {
  claim result.is_fresh(listed, window)

  Estimate { window, recent: [fine_rate(listed)] }
}

// Nothing has been measured yet.
pub spec fn Estimate.is_fresh(self, listed: Rate, window: Int) -> Bool {
  @window == window
    and @recent == [fine_rate(listed)]
    and @pending_work == 0
    and @pending_ticks == 0
}

pub spec fn Estimate.has_seen_at_most(self, work: Int, ticks: Int) -> Bool {
  @pending_work <= work and @pending_ticks <= ticks
}

// Records that the level did `work` in `ticks` of working time.
pub fn Estimate.observe(edit self, work: Work, ticks: Ticks) {
  claim @has_observed(old self, work, ticks)

  @pending_work += work
  measured = @pending_ticks + ticks
  if measured < @window {
    @pending_ticks = measured
    return
  }

  // A long stretch between reports counts once for each window that it spans.
  rate = fine_rate(Rate { work: @pending_work, ticks: measured })
  spanned = min(measured / @window, windows_remembered)
  @recent = @recent.last_items(windows_remembered - spanned) + List.filled(spanned, rate)
  @pending_work = 0
  @pending_ticks = 0
}

// Progress adds up until a window closes. Its rate then joins the history once for each window that
// it spans, and the last four are kept.
pub spec fn Estimate.has_observed(self, before: Estimate, work: Int, ticks: Int) -> Bool {
  all_work = before.pending_work + work
  all_ticks = before.pending_ticks + ticks
  if @window != before.window { return false }
  if all_ticks < @window {
    return @recent == before.recent and @pending_work == all_work and @pending_ticks == all_ticks
  }

  history_size = before.recent.size + all_ticks / @window
  forgotten = max(history_size - 4, 0)
  @pending_work == 0
    and @pending_ticks == 0
    and @recent.size == history_size - forgotten
    and every at, rate in @recent {
      match before.recent.get(forgotten + at) {
        some(kept) => rate == kept
        none => rate.is_rate_of(all_work, all_ticks)
      }
    }
}

// The working time until the estimate is next revised.
pub fn Estimate.revised_in(self) -> PositiveTicks {
  claim @pending_ticks + result == @window

  @window - @pending_ticks
}

// The mean of the recent windows, to within a sliver. So equal means have the same whole parts.
pub fn Estimate.expected(self) -> FineRate {
  spec total = @recent.sum(rate => rate.in_slivers())

  claim result.in_slivers() * @recent.size <= total < (result.in_slivers() + 1) * @recent.size

  // A plan never counts on a rate above all those that were listed or seen.
  claim any rate in @recent { result.parts <= rate.parts }
  claim never panics

  count = @recent.size
  parts = @recent.sum(rate => i128(rate.parts))
  slivers = (parts % count * slivers_per_part + @recent.sum(rate => i128(rate.slivers))) / count
  prove parts <= count * units.max_parts by { cases count }
  prove parts / count + slivers / slivers_per_part <= units.max_parts by { cases count }
  FineRate {
    parts: parts / count + slivers / slivers_per_part,
    slivers: slivers % slivers_per_part,
  }
}

// The slowest of the recent windows, less the margin.
pub fn Estimate.pessimistic(self, margin: Percent) -> Parts {
  claim every rate in @recent { result * 100 <= rate.parts * (100 - margin) }
  claim any rate in @recent { rate.parts * (100 - margin) < (result + 1) * 100 }
  claim result <= @expected().parts

  slowest = @recent.min_by(rate => rate.parts) else panic("an estimate always has a window")
  slowest.parts * (100 - margin) / 100
}
