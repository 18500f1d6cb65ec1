import calls
import fields
import icons { Icon }
import extra/data_table { column }
import ../desk
import ../edits
import ../forms/common { FormButtons, FormDialog, IconButton }
import ../rules/voyages { CutoffHours, Name, Port, PortCode }
import ../rules/words

data Row { code: PortCode, name: Text, cutoff_hours: Int }
pub Row is fields.Fields

pub view Ports() {
  var is_adding = false
  var editing: PortCode? = none
  var last_saved: PortCode? = none
  live rows = desk.register.ports.map((code, port) => Row {
    code,
    name: port.name,
    cutoff_hours: port.cutoff_hours,
  })

  live columns = [
    column("name", "Port"),
    column("code", "Code"),
    column("cutoff_hours", "Cutoff"),
    data_table.actions_column("Actions", width: 90),
  ]
  live table = data_table.table(@rows, row => "{row.code}", @columns, default_sort: "name")

  <section class="stack">
    <hgroup>
      <h2>"Ports"</h2><p>"Each stops accepting cargo this long before a ship leaves."</p>
    </hgroup>
    if @last_saved is some(code) { <KeptCutoffs code={code}/> }
    <data_table.Table
      table={@table}
      label="Ports"
      empty="Add the ports that you ship between."
      cards={false}
    >
      view cell(row, field) {
        match field {
          "cutoff_hours" => "{row.cutoff_hours} h"
          "actions" => <div class="actions">
            <IconButton icon={icons.pencil} label="Edit {row.name}" on.click={@editing = row.code}/>
            <IconButton
              icon={icons.trash_2}
              label="Remove {row.name}"
              on.click={edits.attempt([:remove_port(row.code)], "Removed {row.name}.")}
            />
          </div>
          else => "{@table.cell_text(row, field)}"
        }
      }
    </data_table.Table>
    if @table.page_count > 1 { <data_table.Footer table={@table}/> }
    <div><button on.click={@is_adding = true}><Icon name={icons.plus}/>"New port"</button></div>
    if @is_adding { <PortForm saved={none} on.close={@is_adding = false}/> }
    if @rows.first_where(it => it.code == @editing) is some(row) {
      <PortForm saved={row} on.save={@last_saved = row.code} on.close={@editing = none}/>
    }
  </section>
}

view KeptCutoffs(code: PortCode) {
  for index, voyage in desk.register.voyages_keeping_hours(code, desk.now) key index {
    whose = if voyage.has_own_cutoff { "its own" } else { "its" }
    <p role="alert" class="alert warning">
      "{voyage.vessel} keeps {whose} {voyage.cutoff_hours} h, so its cutoff stays {words.moment(voyage.cutoff())}."
    </p>
  }
}

view PortForm(saved: Row?, on.save, on.close) {
  fn save(name: Name, letters: Text, cutoff_hours: CutoffHours) {
    code = PortCode.of(letters.trim().upper_ascii())
      else fail calls.invalid("Enter five letters or digits, such as NLRTM.", field: "letters")
    if saved is none and desk.register.ports.has(code) {
      fail calls.invalid("Another port has that code.", field: "letters")
    }

    edits.submit([:save_port(code, Port { name: name.trim(), cutoff_hours })], "Saved {name}.")
    on.save()
    on.close()
  }

  <FormDialog title={if saved is none { "New port" } else { "Edit port" }} on.close={on.close()}>
    // allow(unchecked-edit): a field follows what's saved until it's typed in.
    <form on.submit={save(form)}>
      <div class="pair">
        <label>"Name" <input name="name" value={saved?.name}/></label>
        <label>
          "UN/LOCODE"
          <input
            name="letters"
            placeholder="NLRTM"
            readonly={saved is not none}
            value={saved?.code}
          />
        </label>
      </div>
      <label>
        "Cutoff, in hours before departure"
        <input name="cutoff_hours" inputmode="numeric" value={saved?.cutoff_hours else 24}/>
      </label>
      <FormButtons on.cancel={on.close()}/>
    </form>
  </FormDialog>
}
