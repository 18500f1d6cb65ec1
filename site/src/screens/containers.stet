import text_search
import ../desk
import ../frame { Frame }
import ../parts/hold { Hold }
import ../parts/labels { CargoBadge, ContainerLink, ProgressBadge }
import ../rules/cargo { Cargo, ContainerId }
import ../rules/forecasts
import ../rules/stowage

view Containers(edit search: Text = "") at "/containers" in Frame {
  live shown = desk.register.containers
    .filter(
      (_, it) => text_search.contains(
        "{it.details.number} {labels.lane(it.details.lane())}",
        @search,
      )
    )
    .keys()
    .sorted_by(id => Int(forecasts.progress(desk.register, id, desk.now)))

  <title>"Containers"</title>
  <header>
    <hgroup><h1>"Containers"</h1><p>"What's in each one, and how much room is left."</p></hgroup>
  </header>
  <input
    type="search"
    class="search"
    aria-label="Search"
    placeholder="Search by number or port"
    value={edit @search}
  />
  <div class="cards">
    for id in @shown { <ContainerCard id={id}/> }
  </div>
  if @shown.is_empty() {
    <p class="empty">
      if @search.is_empty() { "There are no containers yet." } else { "No container matches that." }
    </p>
  }
}

view ContainerCard(id: ContainerId) {
  <article class="card">
    <header>
      <div>
        <h2><ContainerLink id={id}/></h2>
        <small class="muted">{labels.lane(desk.register.containers[id].details.lane())}</small>
      </div>
      <ProgressBadge progress={forecasts.progress(desk.register, id, desk.now)}/>
    </header>
    <Hold id={id}/>
    <div class="row">
      for cargo in Cargo.all if stowage.holds(desk.register.packages, id, cargo) {
        <CargoBadge cargo={cargo}/>
      }
    </div>
    <footer><a href="/containers/{Int(id)}">{labels.timing(id)}</a></footer>
  </article>
}
