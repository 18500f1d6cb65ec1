// Which kinds of cargo are marked as incompatible.
import text_search
import widgets/combobox { MultiSelect, Option }
import ../desk
import ../edits { Question }
import ../rules/cargo { Cargo, Clash }
import ./labels { CargoBadge }

pub view CargoRules() {
  <section class="stack">
    <hgroup>
      <h2>"Incompatible cargo"</h2><p>"What each kind must never share a container with."</p>
    </hgroup>
    for cargo in Cargo.all { <Rule cargo={cargo}/> }
  </section>
}

fn option_for(cargo: Cargo) -> Option { Option { value: cargo.name, label: cargo.label } }

view Rule(cargo: Cargo) {
  var search = ""
  live others = Cargo.all.filter(other => other != cargo)
  live chosen = @others.filter(other => desk.register.clash_between(cargo, other)).map(option_for)
  live options = @others.filter(other => text_search.contains(other.label, @search)).map(option_for)

  fn choose(wanted: [Option]) {
    // The register may change while a question is open, so this is worked out first.
    changed = @others.filter(it => wanted.has(option_for(it)) != @chosen.has(option_for(it)))
    for other in changed {
      (clash, pair) = (Clash { one: cargo, other }, "{cargo.label} and {other.label} cargo")
      if wanted.has(option_for(other)) {
        edits.attempt([:forbid(clash)], "{pair} will be kept apart.")
      } else {
        question = Question {
          title: "Let {pair} share a container?",
          detail: "They'll no longer be kept apart.",
          accept: "Allow it",
          retry: "Lift the pair again.",
        }

        _ = await edits.ask_first(question, [:allow(clash)], "{pair} may now share a container.")
      }
    }
  }

  <div class="rule">
    <CargoBadge cargo={cargo}/>
    <MultiSelect
      aria-label="Keep {cargo.label} apart from"
      chosen={@chosen}
      options={@options}
      on.search={@search = value}
      on.change={await choose(value)}
    />
  </div>
}
