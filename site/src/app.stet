import calls { CallError }
import ./frame { Frame, NotFound }
import ./screens/containers
import ./screens/shipment
import ./screens/overview
import ./screens/container
import ./screens/disruptions
import ./screens/sailings
import ./screens/sailing
import ./screens/setup
import ./screens/shipments

view Lost(_error: CallError) at else in Frame { <NotFound what="page"/> }
