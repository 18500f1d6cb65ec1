// The keyboard shortcuts, and what the search box can jump to.
import widgets/shortcuts { Command }
import ./desk
import ./history
import ./parts/labels
import ./unsaved

pub type Action = search | undo | redo | shipment(Int) | container(Int) | sailing(Int)

var is_searching = false

pub const search = Command { id: Action.search, label: "Find anything", keys: "mod+k" }

pub fn keyed() -> List<Command<Action>> {
  [
    search,
    Command { id: Action.undo, label: "Undo", keys: "mod+z" },
    Command { id: Action.redo, label: "Redo", keys: "mod+shift+z" },
  ]
}

fn places() -> List<Command<Action>> {
  desk.register.shipments.map((id, it) => Command {
    id: Action.shipment(Int(id)),
    label: "{it.customer} {id.reference()}",
  })
    + desk.register.containers.map((id, it) => Command {
      id: Action.container(Int(id)),
      label: it.details.number,
    })
    + desk.register.voyages.map((id, it) => Command {
      id: Action.sailing(Int(id)),
      label: "{it.vessel}, {labels.lane((it.from, it.to))}",
    })
}

pub fn perform(chosen: Action) {
  match chosen {
    :search => @is_searching = true
    :undo => history.undo_change()
    :redo => history.redo_change()
    :shipment(number) => unsaved.jump("/shipments/{number}")
    :container(number) => unsaved.jump("/containers/{number}")
    :sailing(number) => unsaved.jump("/sailings/{number}")
  }
}

pub view Search() {
  if @is_searching {
    <shortcuts.Palette
      commands={places()}
      on.run={perform(value)}
      on.close={@is_searching = false}
    />
  }
}
