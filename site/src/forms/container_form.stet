import ../desk
import ../edits
import ../rules/cargo { Build, ContainerDetails, ContainerId, Volume, Weight }
import ../rules/voyages { Name, PortCode }
import ./common { FormButtons, FormDialog, Lane, LaneFields }

// With no `id`, this adds a container, whose ports start out as `ports`.
pub view ContainerForm(
  id: ContainerId? = none,
  ports: (PortCode, PortCode)? = none,
  on.save: ContainerId,
  on.close,
) {
  var build: Build? = if id is none { some(Build.forty_foot) } else { none }
  live saved = if id is some(known) { desk.register.containers.get(known)?.details } else { none }

  fn save(number: Name, lane: Lane, max_weight: Weight, max_volume: Volume) {
    lane.check()
    details = ContainerDetails {
      number: number.trim().upper_ascii(),
      origin: lane.from,
      destination: lane.to,
      max_weight,
      max_volume,
    }

    target = id else desk.register.new_container_id()
    edits.submit([:save_container(target, details)], "Saved {details.number}.")
    on.save(target)
    on.close()
  }

  <FormDialog
    title={if id is none { "New container" } else { "Edit container" }}
    on.close={on.close()}
  >
    // allow(unchecked-edit): a field follows what's saved until it's typed in.
    <form on.submit={save(form)}>
      <div class="pair">
        <label>
          "Number" <input name="number" placeholder="ABCU 123456-7" value={@saved?.number}/>
        </label>
        <label>
          "Start from the limits of"
          <select value={edit @build}>
            if id is not none { <option value="">"This container"</option> }
            for choice in Build.all { <option value={choice.name}>{choice.label}</option> }
          </select>
        </label>
      </div>
      <div class="pair" key={@build}>
        <label>
          "Weight limit (kg)"
          <input
            name="max_weight"
            inputmode="numeric"
            value={@build?.max_weight else @saved?.max_weight}
          />
        </label>
        <label>
          "Volume limit (m³)"
          <input
            name="max_volume"
            inputmode="decimal"
            value={@build?.max_volume else @saved?.max_volume}
          />
        </label>
      </div>
      <LaneFields lane={@saved?.lane() else ports}/>
      <FormButtons on.cancel={on.close()}/>
    </form>
  </FormDialog>
}
