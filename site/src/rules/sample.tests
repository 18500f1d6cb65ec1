import ./fixtures { day }
import ./forecasts
import ./notices

test "at any time of day, the sample has one broken connection and one notice to send" {
  now = day(1) + each(0s, 12h, 24h - 1s)
  register = sample(now)
  expect register.containers.count((id, _) => forecasts.progress(register, id, now) == :broken) == 1
  expect notices.drafts(register, now).map(it => it.customer) == ["Nordlys Hem"]
}
