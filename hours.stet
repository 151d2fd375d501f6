// When a service is open. Times are in the same unit as costs.

import ./distances { Cost }

// A stop may begin just as a period opens, and finish just as it closes.
pub data Period { opens: u32, closes: u32 }

// Whether no period closes before it opens, and each opens later than the one before it closes.
pub fn are_in_order(periods: [Period]) -> Bool {
  claim result == is_a_timetable(periods)

  for at, period in periods {
    if period.closes < period.opens { return false }
    if at > 0 and period.opens <= periods[at - 1].closes { return false }
  }

  true
}

// The first period in which someone who arrives at this time could make a stop of this length.
internal fn next_period(periods: [Period], arrival: Cost, length: u32) -> Period? {
  proved require is_a_timetable(periods)
  claim never panics
  claim result
    == periods.first_where(period => max(arrival, period.opens) + length <= period.closes)

  proof come_in_turn(periods)
  past = periods.partition_point(period => period.closes < arrival)
  periods[past..].first_where(period => max(arrival, period.opens) <= Int(period.closes) - length)
}

// The last period in which a stop of this length could begin by this time.
internal fn last_period(periods: [Period], time: Cost, length: u32) -> Period? {
  proved require is_a_timetable(periods)
  claim never panics
  claim result == periods.last_where(period => period.opens <= min(time, period.closes - length))

  proof come_in_turn(periods)
  opened = periods.partition_point(period => period.opens <= time)
  periods[..opened].last_where(period => period.opens <= Int(period.closes) - length)
}

// The claims are written in these terms, which are never compiled.

pub spec fn is_a_timetable(periods: [Period]) -> Bool {
  (every period in periods { period.opens <= period.closes })
    and every i in 1..periods.size { periods[i - 1].closes < periods[i].opens }
}

pub proof fn come_in_turn(periods: [Period]) {
  require is_a_timetable(periods)
  decreases periods.size
  claim every j in 0..periods.size {
    every i in 0..j { periods[i].closes < periods[j].opens }
  }

  if periods.size > 0 { come_in_turn(periods[..periods.size - 1]) }
}
