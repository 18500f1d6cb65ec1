// The page's state: the register that's saved in this browser, and the time.
import calls
import storage
import widgets/toasts
import ./rules/forecasts
import ./rules/notices
import ./rules/register { Change }
import ./rules/sample { sample }

pub var now = Clock.now()

// The sample stands in until the first change, and so is fresh on every visit until then.
var first_visit = sample(Clock.now())
live saved = storage.slot("register", @first_visit, area: :unsent)

pub live register = @saved.value

// Those that need attention come first.
pub live containers = @register.containers.keys()
  .sorted_by(id => (Int(forecasts.progress(@register, id, @now)), Int(id)))

pub live to_rebook = @containers.filter(id => forecasts.should_rebook(@register, id, @now))
pub live drafts = notices.drafts(@register, @now)

task keep_time {
  loop {
    await sleep(1m)
    @now = Clock.now()
  }
}

// All of the changes are made, or none. They're checked against what's saved and the present time,
// since the screen may be behind on either.
fn commit(changes: [Change], news: Str) {
  moment = Clock.now()
  @now = moment
  @saved.change(it => it = it.after(changes, moment))
  toasts.show(news, kind: :success)
}

// This is for a button. A refusal is shown in a toast.
pub fn attempt(change: Change, news: Str) -> ignorable Bool {
  commit([change], news) catch refusal {
    toasts.show(refusal.message(), kind: :error)
    return false
  }

  true
}

// This is for a form, which shows a refusal at its end and keeps what was typed.
pub fn submit(changes: [Change], news: Str) {
  commit(changes, news) catch refusal { fail calls.invalid(refusal.message()) }
}
