// The rows of a table of packages, which a shipment and a container both have.
import fields
import icons { Icon }
import extra/data_table { Column, column }
import ../desk
import ../edits
import ../forms/common { IconButton }
import ../forms/package_form { EditPackageForm }
import ../rules/cargo { Cargo, CubicMeters, PackageId }
import ../rules/words
import ./labels { CargoBadge, ContainerLink, ShipmentLink }

pub data PackageRow {
  id: Int,
  description: Text,
  cargo: Cargo,
  weight: Int,
  volume: CubicMeters,
  customer: Text,
  container: Text,
  is_sealed: Bool,
}

pub PackageRow is fields.Fields

pub fn row_for(id: PackageId) -> PackageRow {
  package = desk.register.packages[id]
  PackageRow {
    id: Int(id),
    description: package.goods.description,
    cargo: package.goods.cargo,
    weight: package.goods.weight,
    volume: package.goods.volume,
    customer: desk.register.shipment_of(id).customer,
    container: if package.container is some(box) {
      desk.register.containers[box].details.number
    } else {
      ""
    },
    is_sealed: desk.register.is_sealed(package, desk.now),
  }
}

pub fn columns(owner: Column) -> List<Column> {
  [
    column("description", "Package"),
    column("cargo", "Cargo"),
    column("weight", "Weight"),
    column("volume", "Volume"),
    owner,
    data_table.actions_column("Actions", width: 170),
  ]
}

pub view PackageCell(row: PackageRow, field: Str) {
  package = desk.register.packages.get(PackageId(row.id)) else return

  match field {
    "description" => "{row.description}"
    "cargo" => <CargoBadge cargo={row.cargo}/>
    "weight" => "{words.weight(row.weight)}"
    "volume" => "{words.volume(row.volume)}"
    "customer" => <ShipmentLink id={package.shipment}/>
    "container" => if package.container is some(id) {
      <ContainerLink id={id}/>
    } else {
      <span class="muted">"Unassigned"</span>
    }
    else => <Actions row={row}/>
  }
}

view Actions(row: PackageRow) {
  var is_editing = false
  live id = PackageId(row.id)

  <div class="actions">
    if row.is_sealed {
      <span class="remark muted"><Icon name={icons.lock}/>"Sealed"</span>
    } else {
      if not row.container.is_empty() {
        <button
          class="ghost small"
          aria-label="Unload {row.description}"
          on.click={edits.attempt([:unload([@id])], "Unloaded {row.description}.")}
        >
          "Unload"
        </button>
      }
      <IconButton icon={icons.pencil} label="Edit {row.description}" on.click={@is_editing = true}/>
      <IconButton
        icon={icons.trash_2}
        label="Remove {row.description}"
        on.click={edits.attempt([:remove_package(@id)], "Removed {row.description}.")}
      />
    }
  </div>
  if @is_editing {
    <EditPackageForm id={@id} on.close={@is_editing = false}/>
  }
}
