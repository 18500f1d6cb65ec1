import icons { Icon }
import router
import extra/data_table { column }
import ../desk
import ../edits { Question }
import ../forms/common { RecordButtons }
import ../forms/container_form { ContainerForm }
import ../forms/package_form { NewPackageForm }
import ../forms/shipment_form { ShipmentForm }
import ../frame { Frame, NotFound }
import ../parts/fit_list { FitList }
import ../parts/labels { OutlookBadge }
import ../parts/package_rows { PackageCell }
import ../parts/timeline { Timeline }
import ../rules/cargo { PackageId, Shipment, ShipmentId }
import ../rules/forecasts
import ../rules/words

view ShipmentScreen(number: Int) at "/shipments/{number}" in Frame {
  id = ShipmentId(number)

  if desk.register.shipments.get(id) is some(shipment) {
    <Heading id={id} shipment={shipment}/>
    <Facts id={id} shipment={shipment}/>
    <Packages id={id} shipment={shipment}/>
    <Journeys id={id}/>
  } else {
    <NotFound what="shipment"/>
  }
}

view Heading(id: ShipmentId, shipment: Shipment) {
  var is_editing = false

  fn remove() {
    count = desk.register.packages_of(id).size
    packages = if count == 0 {
      "It has no packages."
    } else {
      "Its {words.packages(count)} will go too."
    }

    question = Question {
      title: "Remove {id.reference()} for {shipment.customer}?",
      detail: "{packages} No booking will go.",
      accept: "Remove it",
      retry: "Remove it again.",
    }

    if await edits.ask_first(question, [:remove_shipment(id)], "Removed {id.reference()}.") {
      router.replace("/shipments")
    }
  }

  <title>"{id.reference()} {shipment.customer}"</title>
  <header>
    <hgroup>
      <h1>{shipment.customer}</h1>
      <p>"{id.reference()} · {labels.lane(shipment.lane())}"</p>
    </hgroup>
    <RecordButtons on.edit={@is_editing = true} on.remove={await remove()}/>
  </header>
  if @is_editing { <ShipmentForm id={id} on.close={@is_editing = false}/> }
}

view Facts(id: ShipmentId, shipment: Shipment) {
  forecast = forecasts.forecast(desk.register, id, desk.now)

  <dl class="facts">
    <div><dt>"Status"</dt><dd><OutlookBadge outlook={forecast.outlook}/></dd></div>
    <div><dt>"Ready"</dt><dd>{words.moment(shipment.ready)}</dd></div>
    <div><dt>"Promised"</dt><dd>{words.day(shipment.promised)}</dd></div>
    <div><dt>"Expected"</dt><dd>{labels.expected(forecast)}</dd></div>
  </dl>
}

view Packages(id: ShipmentId, shipment: Shipment) {
  var is_adding = false
  live rows = desk.register.packages_of(id).map(package => package_rows.row_for(package))
  live columns = package_rows.columns(column("container", "Container"))
  live table = data_table.table(@rows, row => "{row.id}", @columns, selectable: true)
  live ticked =
    @table.selected_rows().filter(row => not row.is_sealed).map(row => PackageId(row.id))
  live chosen = if @ticked.is_empty() { desk.register.unassigned(id) } else { @ticked }

  <section>
    <header>
      <h2>"Packages"</h2>
      <button class.primary={@rows.is_empty()} on.click={@is_adding = true}>
        <Icon name={icons.plus}/>"Add packages"
      </button>
    </header>
    if @is_adding {
      <NewPackageForm shipment={id} on.close={@is_adding = false}/>
    }
    <data_table.Table table={@table} label="Packages" empty="Add this shipment's first package.">
      view cell(row, field) { <PackageCell row={row} field={field}/> }
    </data_table.Table>
    if @table.page_count > 1 { <data_table.Footer table={@table}/> }
  </section>
  if not @chosen.is_empty() {
    <section>
      <header>
        <hgroup>
          <h2>"Where it fits"</h2>
          <p>
            "For the {words.packages(@chosen.size)} {if @ticked.is_empty() { "still unassigned" } else { "ticked" }}, best first."
          </p>
        </hgroup>
        <NewContainer shipment={shipment}/>
      </header>
      <FitList shipment={shipment} chosen={@chosen} on.load={@table.clear_selection()}/>
    </section>
  } else if @rows.any(row => not row.is_sealed) {
    <p class="muted">"Every package is in a container. Tick some to see where else they'd fit."</p>
  }
}

view NewContainer(shipment: Shipment) {
  var is_adding = false

  <button on.click={@is_adding = true}><Icon name={icons.plus}/>"New container"</button>
  if @is_adding {
    <ContainerForm ports={shipment.lane()} on.close={@is_adding = false}/>
  }
}

view Journeys(id: ShipmentId) {
  containers = forecasts.places_of(desk.register, id).filter_map(place => place)

  if containers.is_empty() { return }

  <section>
    <h2>"Its journey"</h2><Timeline register={desk.register} containers={containers}/>
  </section>
}
