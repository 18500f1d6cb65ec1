import ../desk
import ../edits
import ../rules/cargo { Cargo, Goods, PackageId, ShipmentId }
import ../rules/register { Change }
import ../rules/words
import ./common { FormButtons, FormDialog }

type Count = Int where 1 <= it <= 50, "Add from 1 to 50 at a time."

pub view NewPackageForm(shipment: ShipmentId, on.close) {
  fn save(goods: Goods, count: Count) {
    first = Int(desk.register.new_package_id())
    changes = List.filled_by(
      count,
      index => Change.save_package(
        PackageId(first + index),
        shipment,
        numbered(goods, index + 1, count),
      ),
    )
    edits.submit(changes, "Added {words.packages(count)}.")
    on.close()
  }

  <FormDialog title="Add packages" on.close={on.close()}>
    <form on.submit={save(form)}>
      <GoodsFields saved={none}/>
      <label>"How many like this" <input name="count" inputmode="numeric" value="1"/></label>
      <FormButtons on.cancel={on.close()}/>
    </form>
  </FormDialog>
}

fn numbered(goods: Goods, number: Int, count: Count) -> Goods {
  if count == 1 {
    goods
  } else {
    Goods { ..goods, description: "{goods.description} {number}/{count}" }
  }
}

pub view EditPackageForm(id: PackageId, on.close) {
  live package = desk.register.packages[id]

  fn save(goods: Goods) {
    edits.submit([:save_package(id, @package.shipment, goods)], "Saved {goods.description}.")
    on.close()
  }

  <FormDialog title="Edit package" on.close={on.close()}>
    // allow(unchecked-edit): a field follows what's saved until it's typed in.
    <form on.submit={save(form)}>
      <GoodsFields saved={@package.goods}/>
      <FormButtons on.cancel={on.close()}/>
    </form>
  </FormDialog>
}

view GoodsFields(saved: Goods?) {
  <div class="pair">
    <label>"Contents" <input name="description" value={saved?.description}/></label>
    <label>
      "Kind of cargo"
      <select name="cargo" value={(saved?.cargo else :general).name}>
        for cargo in Cargo.all { <option value={cargo.name}>{cargo.label}</option> }
      </select>
    </label>
  </div>
  <div class="pair">
    <label>"Weight (kg)" <input name="weight" inputmode="numeric" value={saved?.weight}/></label>
    <label>"Volume (m³)" <input name="volume" inputmode="decimal" value={saved?.volume}/></label>
  </div>
}
