import router
import text_search
import ../desk
import ../forms/common { AddButton }
import ../forms/container_form { ContainerForm }
import ../frame { Frame }
import ../parts/hold { Hold }
import ../parts/labels { CargoBadge, ContainerLink, ProgressBadge }
import ../rules/cargo { Cargo, ContainerId }
import ../rules/forecasts
import ../rules/stowage

view Containers(edit search: Text = "") at "/containers" in Frame {
  var is_adding = false
  live shown = desk.containers.filter(id => is_match(id, @search))

  <title>"Containers"</title>
  <header>
    <hgroup><h1>"Containers"</h1><p>"What's in each one, and how much room is left."</p></hgroup>
    <AddButton label="New container" on.click={@is_adding = true}/>
  </header>
  if @is_adding {
    <ContainerForm on.save={router.push("/containers/{Int(value)}")} on.close={@is_adding = false}/>
  }
  <input
    type="search"
    class="search"
    aria-label="Search"
    placeholder="Search by number or port"
    value={edit @search}
  />
  <div class="cards">
    for id in @shown { <ContainerCard id={id}/> }
  </div>
  if @shown.is_empty() {
    <p class="empty">
      if @search.is_empty() { "There are no containers yet." } else { "No container matches that." }
    </p>
  }
}

fn is_match(id: ContainerId, search: Str) -> Bool {
  details = desk.register.containers[id].details
  text_search.contains("{details.number} {labels.lane(details.lane())}", search)
}

view ContainerCard(id: ContainerId) {
  <article class="card">
    <header>
      <div>
        <h2><ContainerLink id={id}/></h2>
        <small class="muted">{labels.lane(desk.register.containers[id].details.lane())}</small>
      </div>
      <ProgressBadge progress={forecasts.progress(desk.register, id, desk.now)}/>
    </header>
    <a class="load" href="/containers/{Int(id)}" tabindex="-1"><Hold id={id}/></a>
    <div class="row">
      for cargo in Cargo.all if stowage.holds(desk.register.packages, id, cargo) {
        <CargoBadge cargo={cargo}/>
      }
    </div>
    <footer><small class="muted">{labels.timing(id)}</small></footer>
  </article>
}
