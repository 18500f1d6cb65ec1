// Reading a downloaded copy, which may have been altered.
part of register

// Each of these has a default, so a file without one would read as if it were empty.
const parts_of_a_copy: List<Text> = [
  "ports", "voyages", "containers", "shipments", "packages", "clashes", "notices", "last_shipment",
]

pub fn read_copy(text: Str) -> Register? {
  register = json.decode_strict<Register>(text) catch _ { return none }
  parts = try json.try_decode<Map<Text, json.RawJson>>(text)
  if parts_of_a_copy.all(name => parts.has(name)) and register.is_well_numbered() {
    register
  } else {
    none
  }
}

// The page counts ids up from 1, so it never gets this far, and one more can't overflow.
const max_id = 1 << 53

fn Register.is_well_numbered(self) -> Bool {
  told = @notices.flat_map(notice => notice.news.map(it => Int(it.shipment)))
  ids = @voyages.map((id, _) => Int(id))
    + @containers.map((id, _) => Int(id))
    + @shipments.map((id, _) => Int(id))
    + @packages.map((id, _) => Int(id))
  numbers = Set.of(@containers.map((_, it) => cargo.bare_number(it.details.number)))

  // A notice about a number that's still to come would count as news to whoever got that number.
  told.all(id => 1 <= id <= @last_shipment)
    and ids.all(id => 1 <= id <= max_id)
    and 0 <= @last_shipment <= max_id
    and numbers.size == @containers.size
}
