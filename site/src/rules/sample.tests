import json
import ./fixtures { day }
import ./forecasts
import ./notices

test "at any time of day, the sample has one broken connection and one notice to send" {
  now = day(1) + each(0s, 12h, 24h - 1s)
  register = sample(now)
  expect register.containers.count((id, _) => forecasts.progress(register, id, now) == :broken) == 1
  expect notices.drafts(register, now).map(it => it.customer) == ["Nordlys Hem"]
}

test "a saved register reads back, unless it has been edited to break a rule" {
  saved = json.encode(sample(day(1)))
  expect json.try_decode<Register>(saved) == sample(day(1))
  for (good, bad) in [
    (`"weight":17500`, `"weight":27500`),
    (`"volume":41.00`, `"volume":61.00`),
    (`"Cashews","cargo":"food"`, `"Cashews","cargo":"toxic"`),
    (`"container":7`, `"container":8`),
    (`"shipment":12`, `"shipment":13`),
    (`"legs":[1]`, `"legs":[99]`),
  ] {
    expect saved.contains(good)
    expect json.try_decode<Register>(saved.replace(good, bad)) is none
  }
}
