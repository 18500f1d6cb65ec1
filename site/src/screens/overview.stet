import icons { Icon }
import ../desk
import ../frame { Frame }
import ../parts/timeline { Timeline }
import ../rules/forecasts

view Overview() at "/" in Frame {
  live moving =
    desk.containers.filter(id => forecasts.progress(desk.register, id, desk.now) != :arrived)

  <title>"Freight Consolidation Register"</title>
  <header>
    <hgroup>
      <h1>"Overview"</h1>
      <p>"Pick any ship and change its dates, to see who's affected before you save."</p>
    </hgroup>
  </header>
  if @moving.is_empty() {
    <div class="empty">
      <Icon name={icons.ship}/>
      <h2>"No container is on its way"</h2>
      <p>
        "Add "
        <a href="/setup">"ports"</a>
        " and "
        <a href="/sailings">"sailings"</a>
        ", and then book a "
        <a href="/containers">"container"</a>"."
      </p>
    </div>
  } else {
    <Timeline register={desk.register} containers={@moving}/>
  }
}
