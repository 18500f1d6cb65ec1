// What follows from a voyage's dates and marks, before or after they're saved.
import fields
import icons { Icon }
import time
import extra/data_table { column }
import ../desk
import ../rules/cargo { ContainerId, ShipmentId }
import ../rules/forecasts { Outlook }
import ../rules/impact { Affected, Impact }
import ../rules/register { Change, Register }
import ../rules/voyages { VoyageId }
import ../rules/words
import ./labels { ContainerLink, OutlookBadge, ShipmentLink }
import ./proposals { explain_break }
import ./timeline { Timeline }

pub type Preview = accepted(Register) | refused(Text)

pub fn Preview.new(changes: [Change]) -> Preview {
  :accepted(desk.register.after(changes, desk.now) catch refusal {
    return :refused(refusal.message())
  })
}

pub view PreviewReport(voyage: VoyageId, preview: Preview) {
  <section>
    match preview {
      :accepted(changed) => <ImpactReport
        impact={Impact(voyage, desk.register, changed, desk.now)}
        register={changed}
      />
      :refused(reason) => <p role="alert" class="alert danger">{reason}</p>
    }
  </section>
}

view ImpactReport(impact: Impact, register: Register) {
  <header>
    <h2>"Who's affected"</h2>
    <p role="status" class="row verdict">
      <span class="badge" class.danger={not impact.broken.is_empty()}>
        {impact.broken.size.with_noun("connection broken", "connections broken")}
      </span>
      <span class="badge" class.danger={impact.lost_promises() > 0}>
        {impact.lost_promises().with_noun("promise lost", "promises lost")}
      </span>
    </p>
  </header>
  if impact.containers.is_empty() {
    <p class="muted">"No container is booked on this sailing."</p>
  } else {
    <Timeline register={register} containers={impact.containers}/>
  }
  for id in impact.broken { <Break id={id} register={register}/> }
  if not impact.shipments.is_empty() { <Customers shipments={impact.shipments}/> }
}

view Break(id: ContainerId, register: Register) {
  reason = explain_break(register, id) else return
  remedy = match forecasts.proposals(register, id, desk.now).first() {
    some(best) => "It could take {labels.vessels(best.legs)}."
    none => "No other sailings get it there."
  }

  <p class="remark">
    <Icon name={icons.unlink} class="danger"/>
    <span><ContainerLink id={id}/>": {reason} {remedy}"</span>
  </p>
}

data Row {
  id: Int,
  customer: Text,
  promised: time.Date,
  expected: Text,
  was: Text,
  margin: Text,
  outlook: Outlook,
}

pub Row is fields.Fields

fn row_for(affected: Affected) -> Row {
  shipment = desk.register.shipments[affected.shipment]
  Row {
    id: Int(affected.shipment),
    customer: shipment.customer,
    promised: shipment.promised,
    expected: labels.expected(affected.after),
    was: if affected.before.date() == affected.after.date() {
      ""
    } else {
      labels.expected(affected.before)
    },
    margin: affected.after.date().map(date => words.margin(shipment.promised, date)) else "",
    outlook: affected.after.outlook,
  }
}

view Customers(shipments: [Affected]) {
  live rows = shipments.map(row_for)
  live columns = [
    column("customer", "Shipment"),
    column("promised", "Promised"),
    column("expected", "Expected", sortable: false),
    column("margin", "Margin", sortable: false),
    column("outlook", "Status", cell_class: "card-top"),
  ]
  live table = data_table.table(@rows, row => "{row.id}", @columns)

  <data_table.Table table={@table} label="Affected shipments">
    view cell(row, field) {
      match field {
        "customer" => <ShipmentLink id={ShipmentId(row.id)}/>
        "promised" => "{words.day(row.promised)}"
        "expected" if not row.was.is_empty() => <span>
          <del class="muted">{row.was}</del>" {row.expected}"
        </span>
        "outlook" => <OutlookBadge outlook={row.outlook}/>
        else => "{@table.cell_text(row, field)}"
      }
    }
  </data_table.Table>
  if @table.page_count > 1 { <data_table.Footer table={@table}/> }
}
