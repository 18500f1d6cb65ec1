import icons { Icon }
import ../desk
import ../forms/departure_form { DepartureButton, DepartureForm }
import ../frame { Frame }
import ../parts/labels { ContainerLink }
import ../parts/notice_card { NoticeCard }
import ../parts/proposals { CancelBooking, Proposals, explain_break }
import ../rules/cargo { ContainerId }
import ../rules/voyages { VoyageId }
import ../rules/words

view Disruptions() at "/disruptions" in Frame {
  <title>"Disruptions"</title>
  <header>
    <hgroup>
      <h1>"Disruptions"</h1>
      <p>"Rebook first, so that each notice can give a firm date."</p>
    </hgroup>
  </header>
  <Departures/>
  <section>
    <h2>"Containers to rebook"</h2>
    for id in desk.to_rebook { <Rebooking id={id}/> }
    if desk.to_rebook.is_empty() { <AllClear text="Every container makes its connections."/> }
  </section>
  <section>
    <h2>"Notices to send"</h2>
    for draft in desk.drafts key draft.customer { <NoticeCard draft={draft}/> }
    if desk.drafts.is_empty() { <AllClear text="No customer is waiting for news."/> }
  </section>
  if not desk.register.notices.is_empty() {
    <section>
      <h2>"Sent"</h2>
      for index, notice in desk.register.notices.reversed() key desk.register.notices.size - index {
        <details>
          <summary>"{notice.customer} · {words.moment(notice.sent)}"</summary>
          <p class="letter">{notice.body}</p>
        </details>
      }
    </section>
  }
}

view Departures() {
  var recording: VoyageId? = none

  <section>
    <h2>"Departures to confirm"</h2>
    if desk.to_confirm.is_empty() {
      <AllClear text="Every container on a ship that has left is marked."/>
    } else {
      <ul class="list departures">
        for id in desk.to_confirm { <Departure id={id} on.record={@recording = id}/> }
      </ul>
    }
    if @recording is some(id) and desk.register.voyages.get(id) is some(voyage) {
      <DepartureForm id={id} saved={voyage} on.close={@recording = none}/>
    }
  </section>
}

view Departure(id: VoyageId, on.record) {
  voyage = desk.register.voyages[id]
  left = if voyage.is_confirmed { "Left" } else { "Presumed to have left" }
  unmarked = desk.register.unmarked_on(id).size.with_noun("container", "containers")

  <li>
    <div>
      <a href="/sailings/{Int(id)}">{voyage.vessel}</a>
      <small>
        "{left} {desk.register.port_name(voyage.from)} {words.moment(voyage.departs)} · {unmarked} to mark"
      </small>
    </div>
    <DepartureButton voyage={voyage} on.click={on.record()}/>
  </li>
}

view Rebooking(id: ContainerId) {
  reason = explain_break(desk.register, id)
    else "It arrives too late for a customer, and other sailings are faster."

  <article class="card">
    <header>
      <h3><ContainerLink id={id}/></h3>
      <span class="muted">{labels.lane(desk.register.containers[id].details.lane())}</span>
    </header>
    <p class="remark danger"><Icon name={icons.unlink}/>{reason}</p>
    <Proposals id={id}/>
    <CancelBooking id={id}/>
  </article>
}

view AllClear(text: Str) {
  <p class="remark success"><Icon name={icons.circle_check}/>{text}</p>
}
