// Finds negotiations by reference, route and cargo. Each is known by its position.
import ./messages { Address, Shipment }
import ./names { Name }
import ./negotiations { Negotiation }

data ShipmentKey { origin: Text, destination: Text, cargo: Text }

pub type Threads {
  pub negotiations: List<Negotiation> = [],
  by_reference: Map<Text, List<Size>> = Map(),
  by_shipment: Map<ShipmentKey, List<Size>> = Map(),
  by_both: Map<(Text, ShipmentKey), Size> = Map(),
  waiting: Map<ShipmentKey, Size> = Map(),  // Those that have no reference yet.
}

pub fn Threads.new() -> Threads { Threads {} }

fn key_of(shipment: Shipment) -> ShipmentKey {
  ShipmentKey {
    origin: shipment.origin.key,
    destination: shipment.destination.key,
    cargo: shipment.cargo.key,
  }
}

// The negotiation for this shipment that has no reference yet, which is opened if there's none.
pub fn Threads.waiting_for(edit self, shipment: Shipment) -> Size {
  key = key_of(shipment)
  if @waiting.get(key) is some(at) { return at }

  at = @negotiations.size
  @negotiations.push(Negotiation.new(shipment))
  @by_shipment.get_or_insert(key, []).push(at)
  @waiting[key] = at
  at
}

// The negotiation with this reference and shipment. A new reference goes to the one that's waiting.
pub fn Threads.find_or_open(edit self, reference: Name, shipment: Shipment) -> Size {
  key = (reference.key, key_of(shipment))
  if @by_both.get(key) is some(at) { return at }

  at = @waiting_for(shipment)
  _ = @waiting.swap_remove(key.1)
  @negotiations[at].set_reference(reference)
  @by_reference.get_or_insert(reference.key, []).push(at)
  @by_both[key] = at
  at
}

pub fn Threads.with_shipment(self, shipment: Shipment) -> List<Size> {
  @by_shipment.get(key_of(shipment)) else []
}

// Those that have the address's reference, or its route and cargo, whatever else it says.
pub fn Threads.resembling(self, address: Address) -> List<Size> {
  var found = Set<Size>()
  if address.reference is some(reference) { found.extend(@by_reference.get(reference.key) else []) }
  if address.shipment() is some(shipment) { found.extend(@with_shipment(shipment)) }
  found.keys()
}

// Those that agree with all that the address says of the reference, route and cargo.
pub fn Threads.matching(self, address: Address) -> List<Size> {
  if address.reference is some(reference) and address.shipment() is some(shipment) {
    at = @by_both.get((reference.key, key_of(shipment))) else return []
    return [at]
  }

  @resembling(address).filter(at => @negotiations[at].matches(address))
}
