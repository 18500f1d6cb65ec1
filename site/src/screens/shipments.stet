import fields
import time
import extra/data_table { DataTable, FilterOption, column }
import ../desk
import ../forms/common { AddButton }
import ../forms/shipment_form { ShipmentForm }
import ../frame { Frame }
import ../parts/labels { OutlookBadge }
import ../rules/cargo { CubicMeters, ShipmentId }
import ../rules/forecasts { Outlook }
import ../rules/words

data Row {
  id: Int,
  reference: Text,
  customer: Text,
  lane: Text,
  weight: Int,
  volume: CubicMeters,
  promised: time.Date,
  arrival: Moment?,
  expected: Text,
  outlook: Outlook,
}

pub Row is fields.Fields

fn row_for(id: ShipmentId) -> Row {
  shipment = desk.register.shipments[id]
  goods = desk.register.packages_of(id).map(package => desk.register.packages[package].goods)
  forecast = forecasts.forecast(desk.register, id, desk.now)
  Row {
    id: Int(id),
    reference: id.reference(),
    customer: shipment.customer,
    lane: labels.lane(shipment.lane()),
    weight: goods.sum(it => it.weight),
    volume: goods.sum(it => it.volume),
    promised: shipment.promised,
    arrival: forecast.arrival,
    expected: labels.expected(forecast),
    outlook: forecast.outlook,
  }
}

view Shipments() at "/shipments" in Frame {
  var is_adding = false
  live rows = desk.register.shipments.map((id, _) => row_for(id))
  live columns = [
    column("customer", "Shipment", also_shows: ["reference"]),
    column("lane", "Route", filter: true),
    column("weight", "Weight"),
    column("volume", "Volume"),
    column("promised", "Promised"),
    column("arrival", "Expected"),
    column(
      "outlook",
      "Status",
      options: Outlook.all.map(it => FilterOption { value: it.name, label: it.label }),
      cell_class: "card-top",
    ),
  ]
  live table = data_table.table(@rows, row => row.reference, @columns, default_sort: "outlook")

  <title>"Shipments"</title>
  <header>
    <hgroup><h1>"Shipments"</h1><p>"Open one to see which containers it fits."</p></hgroup>
    <AddButton label="New shipment" on.click={@is_adding = true}/>
  </header>
  if @is_adding { <ShipmentForm on.close={@is_adding = false}/> }
  <DataTable table={@table} label="Shipments" empty="There are no shipments yet.">
    view cell(row, field) {
      match field {
        "customer" => <a class="row-link" href="/shipments/{row.id}">
          "{row.customer} " <small>{row.reference}</small>
        </a>
        "weight" => "{words.weight(row.weight)}"
        "volume" => "{words.volume(row.volume)}"
        "promised" => "{words.day(row.promised)}"
        "arrival" => "{row.expected}"
        "outlook" => <OutlookBadge outlook={row.outlook}/>
        else => "{@table.cell_text(row, field)}"
      }
    }
  </DataTable>
}
