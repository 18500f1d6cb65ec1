import icons { Icon }
import ../desk
import ../frame { Frame }
import ../parts/timeline { Timeline }
import ../rules/forecasts
import ../rules/words

view Overview() at "/" in Frame {
  live moving =
    desk.containers.filter(id => forecasts.progress(desk.register, id, desk.now) != :arrived)

  <title>"Freight Consolidation Register"</title>
  <header>
    <hgroup>
      <h1>"Overview"</h1>
      <p>"Pick any ship and change its dates, to see who's affected before you save."</p>
    </hgroup>
  </header>
  <ToDo/>
  if @moving.is_empty() {
    <div class="empty">
      <Icon name={icons.ship}/>
      <h2>"No container is on its way"</h2>
      <p>
        "Add "
        <a href="/setup">"ports"</a>
        " and "
        <a href="/sailings">"sailings"</a>
        ", and then book a "
        <a href="/containers">"container"</a>"."
      </p>
    </div>
  } else {
    <Timeline register={desk.register} containers={@moving}/>
  }
  if desk.is_untouched {
    <p class="muted">
      "These are sample shipments. To enter your own, start empty in "
      <a href="/setup">"Setup"</a>"."
    </p>
  }
}

view ToDo() {
  to_rebook = desk.to_rebook.map(id => desk.register.containers[id].details.number)
  to_place =
    desk.register.shipments.keys().filter(id => not desk.register.unassigned(id).is_empty())
  first_to_place: Href = if to_place.first() is some(id) {
    "/shipments/{Int(id)}"
  } else {
    "/shipments"
  }

  <div class="tiles">
    <Tile
      href="/disruptions"
      icon={icons.unlink}
      label="Containers to rebook"
      figure="{to_rebook.size}"
      detail={to_rebook.join(", ")}
      class.urgent={not to_rebook.is_empty()}
    />
    <Tile
      href="/disruptions"
      icon={icons.mail}
      label="Notices to send"
      figure="{desk.drafts.size}"
      detail={desk.drafts.map(it => it.customer).join(", ")}
      class.urgent={not desk.drafts.is_empty()}
    />
    <Tile
      href="/disruptions"
      icon={icons.anchor}
      label="Departures to confirm"
      figure="{desk.to_confirm.size}"
      detail={desk.to_confirm.map(id => desk.register.voyages[id].vessel).join(", ")}
    />
    <Tile
      href={first_to_place}
      icon={icons.package}
      label="Shipments to load"
      figure="{to_place.size}"
      detail={to_place.map(id => desk.register.shipments[id].customer).join(", ")}
    />
    if forecasts.next_to_close(desk.register, desk.now) is some((id, cutoff)) {
      <Tile
        href="/containers/{Int(id)}"
        icon={icons.timer}
        label="Next cutoff"
        figure={words.span(cutoff - desk.now)}
        detail={desk.register.containers[id].details.number}
      />
    }
  </div>
}

view Tile(icon: icons.Drawing, label: Str, figure: Str, detail: Str, ...a) {
  <a class="card tile" ...>
    <span class="remark"><Icon name={icon}/>{label}</span>
    <strong>{figure}</strong>
    <small>
      if detail.is_empty() { "Nothing to do" } else { "{detail}" }
    </small>
  </a>
}
