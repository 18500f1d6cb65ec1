import icons { Icon }
import widgets/toasts
import ../desk
import ../rules/cargo { SentNotice }
import ../rules/notices { Draft }

// `original` is the draft that the operator began from.
data Rewording { body: Text, original: Draft }

// These are by customer, and outlast a visit to another screen.
var rewordings = Map<Text, Rewording>()

pub view NoticeCard(draft: Draft) {
  live rewording = @rewordings.get(draft.customer)
  live body = @rewording?.body else draft.body

  // An operator's own words aren't thrown away when the dates move, but nor do they count as news.
  live is_outdated = @rewording is some(own) and own.original.news != draft.news

  fn mark_sent() {
    notice = SentNotice {
      customer: draft.customer,
      sent: Clock.now(),
      body: @body,
      news: draft.news,
    }

    if desk.attempt(:record_notice(notice), "The notice to {draft.customer} is marked as sent.") {
      @rewordings.swap_remove(draft.customer)
    }
  }

  <article class="card notice">
    <header>
      <h3>{draft.customer}</h3>
      <span class="muted">{([draft.subject] + draft.emails).join(" · ")}</span>
    </header>
    <textarea
      aria-label="Notice to {draft.customer}"
      value={@body}
      on.input={@rewordings[draft.customer] = Rewording {
        body: value,
        original: @rewording?.original else draft,
      }}
    ></textarea>
    if @is_outdated {
      <p class="alert warning">
        "The dates have changed since you edited this. "
        <button class="link" on.click={@rewordings.swap_remove(draft.customer)}>
          "Draft it again"
        </button>
      </p>
    }
    <footer>
      <button class="primary" disabled={@is_outdated or @body.is_blank()} on.click={mark_sent()}>
        "Mark as sent"
      </button>
      <a class="button" href={mail_link(draft, @body)}>
        <Icon name={icons.mail}/>"Open in email"
      </a>
      <button on.click={copy_text(@body)}><Icon name={icons.copy_icon}/>"Copy"</button>
    </footer>
  </article>
}

// A hole in a link takes just one address, so this one is put together by hand.
fn mail_link(draft: Draft, body: Str) -> Href {
  to = draft.emails.map(it => it.percent_encode().replace("%40", "@")).join(",")
  safe_href("mailto:{to}?subject={draft.subject.percent_encode()}&body={body.percent_encode()}")
    else panic("every part of the link is encoded")
}

action copy_text(text: Text) {
  skip if running

  toasts.show(
    if await Clipboard.write(text) { "Copied." } else { "This browser wouldn't copy it." }
  )
}
