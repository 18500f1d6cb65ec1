import fields
import extra/data_table { DataTable, column }
import ../desk
import ../forms/common { AddButton }
import ../forms/voyage_form { NewVoyageForm }
import ../frame { Frame }
import ../parts/labels { OwnCutoff, StageBadge, Unconfirmed }
import ../rules/voyages { Stage, Voyage, VoyageId }
import ../rules/words

data Row {
  id: Int,
  vessel: Text,
  lane: Text,
  cutoff: Moment,
  has_own_cutoff: Bool,
  departs: Moment,
  arrives: Moment,
  booked: Int,
  stage: Stage,
  is_presumed: Bool,
}

pub Row is fields.Fields

fn row_for(id: VoyageId, voyage: Voyage) -> Row {
  Row {
    id: Int(id),
    vessel: voyage.vessel,
    lane: labels.lane((voyage.from, voyage.to)),
    cutoff: voyage.cutoff(),
    has_own_cutoff: voyage.has_own_cutoff,
    departs: voyage.departs,
    arrives: voyage.arrives,
    booked: desk.register.containers_on(id).size,
    stage: voyage.stage(desk.now),
    is_presumed: voyage.is_presumed(desk.now),
  }
}

view Sailings() at "/sailings" in Frame {
  var is_adding = false
  live rows = desk.register.voyages.map((id, voyage) => row_for(id, voyage))
  live columns = [
    column("vessel", "Vessel"),
    column("lane", "Route", filter: true),
    column("cutoff", "Cutoff"),
    column("departs", "Departs"),
    column("arrives", "Arrives"),
    column("booked", "Booked"),
    column(
      "stage",
      "Status",
      options: Stage.all.map(it => data_table.FilterOption { value: it.name, label: it.label }),
      cell_class: "card-top",
    ),
  ]
  live table = data_table.table(@rows, row => "{row.id}", @columns, default_sort: "departs")

  <title>"Sailings"</title>
  <header>
    <hgroup>
      <h1>"Sailings"</h1>
      <p>"Open one to change its dates or its cutoff, and see who's affected."</p>
    </hgroup>
    <AddButton label="New sailing" on.click={@is_adding = true}/>
  </header>
  if @is_adding { <NewVoyageForm on.close={@is_adding = false}/> }
  <DataTable table={@table} label="Sailings" empty="There are no sailings yet.">
    view cell(row, field) {
      match field {
        "vessel" => <a class="row-link" href="/sailings/{row.id}">{row.vessel}</a>
        "cutoff" => <span class="stacked">
          "{words.moment(row.cutoff)}"
          if row.has_own_cutoff { <OwnCutoff/> }
        </span>
        "departs" => "{words.moment(row.departs)}"
        "arrives" => "{words.moment(row.arrives)}"
        "stage" => <span class="stacked">
          <StageBadge stage={row.stage}/>
          if row.is_presumed { <Unconfirmed/> }
        </span>
        else => "{@table.cell_text(row, field)}"
      }
    }
  </DataTable>
}
