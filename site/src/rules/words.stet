// How times and amounts are written, on the page and in notices.
import time
import zone
import ./cargo { CubicMeters }

pub fn day(date: time.Date) -> Text { zone.format("%a %-d %b", date.start_of_day()) }

pub fn full_day(date: time.Date) -> Text { zone.format("%-d %B %Y", date.start_of_day()) }

pub fn moment(at: Moment) -> Text { zone.format("%a %-d %b, %H:%M", at) }

// This gives the two largest units, as in "2 d 6 h".
pub fn span(length: Duration) -> Text {
  (days, hours, minutes) = (length / 24h, length / 1h % 24, length / 1m % 60)
  if days > 0 {
    return if hours == 0 { "{days} d" } else { "{days} d {hours} h" }
  }

  if hours > 0 {
    return if minutes == 0 { "{hours} h" } else { "{hours} h {minutes} min" }
  }

  "{minutes} min"
}

// How an arrival compares with the date that was promised.
pub fn margin(promised: time.Date, arrival: time.Date) -> Text {
  late = time.days_between(promised, arrival)
  days = late.abs().with_noun("day", "days")
  if late > 0 { "{days} late" } else if late < 0 { "{days} to spare" } else { "on the day" }
}

pub fn packages(count: Int) -> Text { count.with_noun("package", "packages") }

pub fn weight(kilograms: Int) -> Text { "{kilograms.with_commas()} kg" }

pub fn volume(amount: CubicMeters) -> Text { "{amount} m³" }

expect [54h + 5m, 48h, 90m, 1h, 59s].map(span) == ["2 d 6 h", "2 d", "1 h 30 min", "1 h", "0 min"]
