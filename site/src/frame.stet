// What's round every screen.
import icons { Icon }
import router
import widgets/toasts
import widgets/tooltips
import ./desk
import ./rules/words

pub view Frame(children: view()) {
  <div class="shell side">
    <header class="dark">
      <a class="brand" href="/"><Icon name={icons.container}/>"Freight Register"</a>
      <nav>
        <NavLink section="" icon={icons.chart_gantt} label="Overview"/>
        <NavLink section="shipments" icon={icons.package} label="Shipments"/>
        <NavLink section="containers" icon={icons.container} label="Containers"/>
        <NavLink section="sailings" icon={icons.ship} label="Sailings"/>
        <NavLink
          section="disruptions"
          icon={icons.triangle_alert}
          label="Disruptions"
          count={desk.to_rebook.size + desk.drafts.size}
        />
      </nav>
      <div class="tools">
        <small class="wide-only muted">{words.moment(desk.now)}<br/>"All times are UTC."</small>
      </div>
    </header>
    <main class="flow">children()</main>
    <toasts.ToastList/>
    <tooltips.Tooltips/>
  </div>
}

view NavLink(section: Str, icon: icons.Drawing, label: Str, count: Int = 0) {
  live is_current = (router.segments().first() else "") == section

  <a href="/{section}" aria-current={if @is_current { "page" }}>
    <Icon name={icon}/>{label}
    if count > 0 { <span class="count">{count}</span> }
  </a>
}

pub view NotFound(what: Str) {
  <title>"Not found"</title>
  <div class="empty">
    <Icon name={icons.compass}/>
    <h1>"There's no such {what}"</h1>
    <a href="/">"Go to the overview"</a>
  </div>
}
