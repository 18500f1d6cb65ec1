// A container seen from the side, with each package as wide as its share of the volume.
import ../desk
import ../rules/cargo { ContainerId, CubicMeters, PackageId }
import ../rules/words

// `incoming` has packages that aren't loaded yet, and are drawn as if they were.
pub view Hold(id: ContainerId, incoming: [PackageId] = []) {
  limits = desk.register.containers[id].details
  stowed = desk.register.packages_in(id) + incoming
  weight = stowed.sum(it => Int(desk.register.packages[it].goods.weight))
  volume = CubicMeters.units(stowed.sum(it => desk.register.packages[it].goods.volume.units))

  <div class="hold" class.crowded={stowed.size > 50} aria-hidden="true">
    for package in stowed {
      goods = desk.register.packages[package].goods
      share = percent(goods.volume.units, limits.max_volume.units)

      // There may be thousands of slivers, which are slow to lay out with a name that can't show.
      is_named = share >= 1.0
      <div
        class="block cargo-{goods.cargo.name}"
        class.incoming={desk.register.packages[package].container != id}
        class.named={is_named}
        style.width="{share}%"
        data-tip="{goods.description} for {desk.register.shipment_of(package).customer}, {words.volume(goods.volume)}"
      >
        if is_named { <span>{goods.description}</span> }
      </div>
    }
  </div>
  <div class="gauges">
    <Gauge
      label="Weight"
      share={percent(weight, limits.max_weight)}
      text="{weight.with_commas()} of {words.weight(limits.max_weight)}"
    />
    <Gauge
      label="Volume"
      share={percent(volume.units, limits.max_volume.units)}
      text="{volume} of {words.volume(limits.max_volume)}"
    />
  </div>
}

fn percent(part: Int, whole: Int) -> F64 { F64(part * 1000 / whole) / 10.0 }

view Gauge(label: Str, share: F64, text: Str) {
  <div class="gauge">
    <progress aria-label={label} max="100" value={share}></progress>
    <small>{text}</small>
  </div>
}
