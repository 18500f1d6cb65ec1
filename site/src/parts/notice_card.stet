import icons { Icon }
import widgets/toasts
import ../desk
import ../edits
import ../letters
import ../rules/news { Draft, Letter, SentNotice }

pub view NoticeCard(draft: Draft) {
  live letter = if letters.kept_for(draft.customer) is some(kept)
      and not kept.is_among(desk.register.notices) {
    kept
  } else {
    Letter { body: draft.body, news: draft.news }
  }

  // A letter isn't thrown away when the news changes, but nor does it count as that news.
  live is_outdated = not @letter.is_up_to_date(draft.news)

  fn keep(body: Str, marked: Moment? = none) {
    letters.keep(draft.customer, Letter { ..@letter, body, marked })
  }

  fn mark_sent() {
    notice = SentNotice {
      customer: draft.customer,
      sent: Clock.now(),
      body: @letter.body,
      news: @letter.news,
    }

    keep(notice.body, marked: notice.sent)
    edits.attempt([:record_notice(notice)], "The notice to {draft.customer} is marked as sent.")
  }

  <article class="card notice">
    <header>
      <h3>{draft.customer}</h3>
      <span class="muted">{([draft.subject] + draft.emails).join(" · ")}</span>
    </header>
    <textarea
      aria-label="Notice to {draft.customer}"
      value={@letter.body}
      on.input={keep(value)}
    ></textarea>
    if @is_outdated {
      <p class="alert warning">
        "The dates have changed since you edited, copied or opened this." " Becoming firm, or no longer being so, counts as a change." " So does another promised date, origin or destination."
      </p>
    }
    <footer>
      <button
        class="primary"
        disabled={@is_outdated or @letter.body.is_blank()}
        on.click={mark_sent()}
      >
        "Mark as sent"
      </button>
      <a class="button" href={mail_link(draft, @letter.body)} on.click={keep(@letter.body)}>
        <Icon name={icons.mail}/>"Open in email"
      </a>
      <button
        on.click={
          keep(@letter.body)
          copy_text(@letter.body)
        }
      >
        <Icon name={icons.copy_icon}/>"Copy"
      </button>
      if @is_outdated or @letter.body != draft.body {
        <button class="ghost" on.click={letters.drop(draft.customer)}>"Draft it again"</button>
      }
    </footer>
  </article>
}

// A hole in a link takes just one address, so this one is put together by hand.
fn mail_link(draft: Draft, body: Str) -> Href {
  to = draft.emails.map(it => it.percent_encode().replace("%40", "@")).join(",")
  safe_href("mailto:{to}?subject={draft.subject.percent_encode()}&body={body.percent_encode()}")
    else panic("every part of the link is encoded")
}

action copy_text(text: Text) {
  skip if running

  toasts.show(
    if await Clipboard.write(text) { "Copied." } else { "This browser wouldn't copy it." }
  )
}
