// Places times along a chart.
import time

pub type Scale { start: Moment, end: Moment }

// It covers all of these times, with a little room at each end.
pub fn Scale.new(now: Moment, times: [Moment]) -> Scale {
  first = min(times.min() else now, now)
  last = max(times.max() else now, now + 7 * 24h)
  Scale { start: first - 24h, end: last + 48h }
}

pub fn Scale.at(self, moment: Moment) -> F64 { @between(@start, moment) }

// This is a percentage of the chart's width.
pub fn Scale.between(self, from: Moment, to: Moment) -> F64 {
  ((to - from).float_seconds() / (@end - @start).float_seconds() * 10_000.0).round() / 100.0
}

// Mondays, spaced so that there are at most ten.
pub fn Scale.ticks(self) -> List<Moment> {
  week = 7 * 24h
  step = week * ((@end - @start) / (10 * week) + 1)
  first = time.date(@start).monday().start_of_day() + week
  List.filled_by(10, n => first + step * n).filter(tick => tick < @end)
}
