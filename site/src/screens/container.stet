import router
import extra/data_table { column }
import ../desk
import ../edits { Question }
import ../forms/common { RecordButtons }
import ../forms/container_form { ContainerForm }
import ../forms/departure_form { BoardingForm }
import ../frame { Frame, NotFound }
import ../parts/hold { Hold }
import ../parts/labels { ProgressBadge }
import ../parts/package_rows { PackageCell }
import ../parts/proposals { CancelBooking, Proposals, explain_break }
import ../parts/route { Route }
import ../parts/timeline { Timeline }
import ../rules/cargo { ContainerDetails, ContainerId }
import ../rules/forecasts
import ../rules/voyages { VoyageId }
import ../rules/words

view ContainerScreen(number: Int) at "/containers/{number}" in Frame {
  id = ContainerId(number)

  if desk.register.containers.get(id) is some(container) {
    <Heading id={id} details={container.details}/>
    <Sailings id={id}/>
    <Load id={id}/>
  } else {
    <NotFound what="container"/>
  }
}

view Heading(id: ContainerId, details: ContainerDetails) {
  var is_editing = false

  fn remove() {
    question = Question {
      title: "Remove {details.number}?",
      detail: what_goes_with(id),
      accept: "Remove it",
      retry: "Remove it again.",
    }

    if await edits.ask_first(question, [:remove_container(id)], "Removed {details.number}.") {
      router.replace("/containers")
    }
  }

  <title>{details.number}</title>
  <header>
    <hgroup>
      <h1>{details.number}</h1>
      <p>
        <ProgressBadge progress={forecasts.progress(desk.register, id, desk.now)}/>
        " {labels.lane(details.lane())} · {labels.timing(id)}"
      </p>
    </hgroup>
    <RecordButtons on.edit={@is_editing = true} on.remove={await remove()}/>
  </header>
  if @is_editing { <ContainerForm id={id} on.close={@is_editing = false}/> }
}

fn what_goes_with(id: ContainerId) -> Text {
  count = desk.register.packages_in(id).size
  packages = if count == 0 {
    "It has no packages."
  } else {
    "Its {words.packages(count)} will be unloaded."
  }

  is_booked = not desk.register.containers[id].route.booked().is_empty()
  "{packages} {if is_booked { "Its booking will go." } else { "It has no booking." }}"
}

view Sailings(id: ContainerId) {
  journey = desk.register.journey(id)

  <Timeline register={desk.register} containers={[id]}/>
  if not journey.legs.is_empty() { <Route journey={journey}/> }
  <Boarding id={id}/>
  if desk.register.arrival_of(id) is none {
    <section>
      <h2>"Workable sailings"</h2>
      if explain_break(desk.register, id) is some(reason) { <p class="alert danger">{reason}</p> }
      <Proposals id={id}/>
      <CancelBooking id={id}/>
    </section>
  } else if not forecasts.proposals(desk.register, id, desk.now).is_empty() {
    <details>
      <summary>"Other sailings that would work"</summary>
      <Proposals id={id}/>
    </details>
  }
}

view Boarding(id: ContainerId) {
  var offered: VoyageId? = none

  if desk.register.ships_to_board(id, desk.now).first() is some(latest) {
    <p class="row">
      <span class="muted">"Did it leave on a ship that it wasn't booked on?"</span>
      <button on.click={@offered = latest}>"Record it aboard"</button>
    </p>
  }
  if @offered is some(ship) {
    <BoardingForm id={id} first={ship} on.close={@offered = none}/>
  }
}

view Load(id: ContainerId) {
  live rows = desk.register.packages_in(id).map(package => package_rows.row_for(package))
  live columns = package_rows.columns(column("customer", "Shipment"))
  live table = data_table.table(@rows, row => "{row.id}", @columns)

  <section>
    <h2>"Load"</h2>
    <Hold id={id}/>
    <data_table.Table
      table={@table}
      label="Packages"
      empty="It's empty. Open a shipment to load it."
    >
      view cell(row, field) { <PackageCell row={row} field={field}/> }
    </data_table.Table>
    if @table.page_count > 1 { <data_table.Footer table={@table}/> }
  </section>
}
