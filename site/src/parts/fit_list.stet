// The containers that some of a shipment's packages could go in, and why the others won't do.
import icons { Icon }
import time
import ../desk
import ../edits
import ../rules/cargo { PackageId, Shipment }
import ../rules/fits { Fit }
import ../rules/forecasts
import ../rules/words
import ./hold { Hold }
import ./labels { ContainerLink, ProgressBadge }

pub view FitList(shipment: Shipment, chosen: [PackageId], on.load) {
  live found = fits.fits(desk.register, chosen, desk.now)
  live candidates = @found.filter(fit => fit.is_candidate())
  live left_out = @found.size - @candidates.size

  <div class="cards">
    for fit in @candidates {
      <FitCard fit={fit} shipment={shipment} on.load={on.load()}/>
    }
  </div>
  if @candidates.is_empty() {
    is_loaded = chosen.any(id => desk.register.packages[id].container is not none)
    <p class="empty">
      "No {if is_loaded { "other " } else { "" }}open container goes {labels.lane(shipment.lane())}."
    </p>
  } else if @left_out > 0 {
    <p class="muted">
      "Not shown: {@left_out.with_noun("container that's", "containers that are")} closed or going elsewhere."
    </p>
  }
}

view FitCard(fit: Fit, shipment: Shipment, on.load) {
  live number = desk.register.containers[fit.container].details.number
  live is_in_time = fit.arrival is some(arrival) and not shipment.is_late_at(arrival)
  live amount = if fit.is_suitable() {
    words.packages(fit.fitting.size)
  } else {
    "{fit.fitting.size} of {fit.incoming.size}"
  }

  fn load() {
    toast = "Loaded {words.packages(fit.fitting.size)} into {@number}."
    if edits.attempt([:load(fit.fitting, fit.container)], toast) { on.load() }
  }

  <article class="card fit" class.unsuitable={not fit.is_suitable()}>
    <header>
      <h3><ContainerLink id={fit.container}/></h3>
      if fit.arrival is some(arrival) {
        <span class="badge {if shipment.is_late_at(arrival) { "danger" } else { "success" }}">
          {words.margin(shipment.promised, time.date(arrival))}
        </span>
      } else {
        <ProgressBadge progress={forecasts.progress(desk.register, fit.container, desk.now)}/>
      }
    </header>
    <small class="muted">{labels.timing(fit.container)}</small>
    <Hold id={fit.container} incoming={fit.fitting}/>
    if not fit.is_suitable() and not fit.fitting.is_empty() {
      <strong>"If everything went in:"</strong>
    }
    for index, obstacle in fit.obstacles key index {
      <p class="remark danger"><Icon name={icons.ban}/>{obstacle.message()}</p>
    }
    if not fit.fitting.is_empty() {
      <footer>
        <button
          class.primary={fit.is_suitable() and @is_in_time}
          aria-label="Load {@amount} into {@number}"
          on.click={load()}
        >
          "Load {@amount}"
        </button>
      </footer>
    }
  </article>
}
