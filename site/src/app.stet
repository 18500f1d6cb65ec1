import calls { CallError }
import widgets/dialog
import ./desk
import ./edits
import ./frame { Frame, NotFound }
import ./history
import ./parts/unread
import ./screens/container
import ./screens/containers
import ./screens/disruptions
import ./screens/overview
import ./screens/sailing
import ./screens/sailings
import ./screens/setup
import ./screens/shipment
import ./screens/shipments

// The whole register is never replaced without asking.
claim before edits.replace_register(_) { dialog.confirm returned true }
claim never uses desk.put except [edits.replace_register, history.step, unread.discard_saved_text]

// Nor is a shipment or a container removed.
claim before desk.commit(changes) {
  if changes.any(it => it is :remove_shipment(_) | :remove_container(_)) {
    dialog.confirm returned true
  }
}

// Nor is a ship that's presumed to have left brought back to port.
claim before desk.commit(changes) {
  if changes.any(it => it is :recall(_, _)) { dialog.confirm returned true }
}

// Nor may two kinds of cargo that were incompatible share a container.
claim before desk.commit(changes) {
  if changes.any(it => it is :allow(_)) { dialog.confirm returned true }
}

// Nor is the text of a register that couldn't be read discarded.
claim before unread.discard(_) { dialog.confirm returned true }
claim before unread.discard_saved_text() { dialog.confirm returned true }

view Lost(_error: CallError) at else in Frame { <NotFound what="page"/> }
