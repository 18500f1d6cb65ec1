// What's round every screen.
import icons { Icon }
import router
import widgets/dialog
import widgets/shortcuts
import widgets/toasts
import widgets/tooltips
import ./commands { Search, perform }
import ./desk
import ./forms/common { IconButton }
import ./history
import ./parts/unread { UnreadWarning }
import ./rules/words

pub view Frame(children: view()) {
  var listener = shortcuts.Listener()

  <div
    class="shell side"
    on.keydown={if @listener.press(event, commands.keyed()) is some(chosen) { perform(chosen) }}
  >
    <header class="dark">
      <a class="brand" href="/"><Icon name={icons.container}/>"Freight Register"</a>
      <nav>
        <NavLink section="" icon={icons.chart_gantt} label="Overview"/>
        <NavLink section="shipments" icon={icons.package} label="Shipments"/>
        <NavLink section="containers" icon={icons.container} label="Containers"/>
        <NavLink section="sailings" icon={icons.ship} label="Sailings"/>
        <NavLink
          section="disruptions"
          icon={icons.triangle_alert}
          label="Disruptions"
          count={desk.to_rebook.size + desk.drafts.size}
        />
        <NavLink section="setup" icon={icons.settings} label="Setup"/>
      </nav>
      <div class="tools">
        <div class="row">
          <IconButton icon={icons.search} label="Find anything" on.click={perform(:search)}/>
          <IconButton
            icon={icons.undo_2}
            label="Undo"
            disabled={not history.can_undo}
            on.click={perform(:undo)}
          />
          <IconButton
            icon={icons.redo_2}
            label="Redo"
            disabled={not history.can_redo}
            on.click={perform(:redo)}
          />
        </div>
        <small class="wide-only muted">{words.moment(desk.now)}<br/>"All times are UTC."</small>
      </div>
    </header>
    <main class="flow">
      <UnreadWarning/>
      children()
    </main>
    <Search/>
    <dialog.ConfirmDialog/>
    <toasts.ToastList/>
    <tooltips.Tooltips/>
  </div>
}

view NavLink(section: Str, icon: icons.Drawing, label: Str, count: Int = 0) {
  live address: Href = if section.is_empty() { "/" } else { "/{section}" }
  live is_current = (router.segments().first() else "") == section

  <a href={@address} aria-current={if @is_current { "page" }}>
    <Icon name={icon}/>{label}
    if count > 0 { <span class="count">{count}</span> }
  </a>
}

pub view NotFound(what: Str) {
  <title>"Not found"</title>
  <div class="empty">
    <Icon name={icons.compass}/>
    <h1>"There's no such {what}"</h1>
    <a href="/">"Go to the overview"</a>
  </div>
}
