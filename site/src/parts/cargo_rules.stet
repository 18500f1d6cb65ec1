// Which kinds of cargo are marked as incompatible.
import text_search
import widgets/combobox { MultiSelect, Option }
import ../desk
import ../rules/cargo { Cargo, Clash }
import ./labels { CargoBadge }

pub view CargoRules() {
  <section class="stack">
    <hgroup>
      <h2>"Incompatible cargo"</h2><p>"What each kind must never share a container with."</p>
    </hgroup>
    for cargo in Cargo.all { <Rule cargo={cargo}/> }
  </section>
}

fn option_for(cargo: Cargo) -> Option { Option { value: cargo.name, label: cargo.label } }

view Rule(cargo: Cargo) {
  var search = ""
  live others = Cargo.all.filter(other => other != cargo)
  live chosen = @others.filter(other => desk.register.clash_between(cargo, other)).map(option_for)
  live options = @others.filter(other => text_search.contains(other.label, @search)).map(option_for)

  fn choose(wanted: [Option]) {
    for other in copy @others {
      is_wanted = wanted.has(option_for(other))
      if is_wanted == desk.register.clash_between(cargo, other) { continue }
      (clash, pair) = (Clash { one: cargo, other }, "{cargo.label} and {other.label} cargo")
      if is_wanted {
        desk.attempt(:forbid(clash), "{pair} will be kept apart.")
      } else {
        desk.attempt(:allow(clash), "{pair} may now share a container.")
      }
    }
  }

  <div class="rule">
    <CargoBadge cargo={cargo}/>
    <MultiSelect
      aria-label="Keep {cargo.label} apart from"
      chosen={@chosen}
      options={@options}
      on.search={@search = value}
      on.change={choose(value)}
    />
  </div>
}
