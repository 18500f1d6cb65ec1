// The page's state: the register that's saved in this browser, and the time.
import storage
import ./rules/sample { sample }

pub var now = Clock.now()

// The sample stands in until the first change, and so is fresh on every visit until then.
var first_visit = sample(Clock.now())
live saved = storage.slot("register", @first_visit, area: :unsent)

pub live register = @saved.value

task keep_time {
  loop {
    await sleep(1m)
    @now = Clock.now()
  }
}
