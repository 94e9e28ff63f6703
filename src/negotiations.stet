// One negotiation: the messages about one reference, route and cargo, and at most one deal.
import ./charges { Charges }
import ./messages { Address, Envelope, Shipment }
import ./names { Name }

// It keeps its own copy of the charges, so that nothing that's done to the offer can reach them.
pub data Deal {
  acceptance: Envelope,
  offer_id: Text,
  charges: Charges,
  ruling_id: Text?,  // The ruling that said which offer the acceptance meant.
}

pub type Negotiation {
  pub readonly reference: Name?,  // This is none while a request waits for its first offer.
  pub readonly shipment: Shipment,
  pub readonly offers: List<Size> = [],  // Positions among the book's offers.
  pub readonly turns: List<Size> = [],   // Positions among the book's turns.
  pub readonly deal: Deal? = none,
}
  // Once a price is agreed, nothing changes it.
  claim every method { old @deal is none or identical(@deal, old @deal) }

pub fn Negotiation.new(take shipment: Shipment) -> Negotiation {
  Negotiation { reference: none, shipment }
}

pub fn Negotiation.set_reference(edit self, take reference: Name) { @reference = reference }
pub fn Negotiation.add_offer(edit self, offer: Size) { @offers.push(offer) }

// Turns are added in order, and one that concerns several of its offers is kept once.
pub fn Negotiation.add_turn(edit self, turn: Size) {
  if @turns.last() != turn { @turns.push(turn) }
}

pub fn Negotiation.agree(edit self, take deal: Deal) {
  require @deal is none

  @deal = deal
}

pub fn Negotiation.matches(self, address: Address) -> Bool {
  claim result == @agrees_with(address)

  (address.reference is none or address.reference?.key == @reference?.key)
    and allows(address.origin, @shipment.origin)
    and allows(address.destination, @shipment.destination)
    and allows(address.cargo, @shipment.cargo)
}

// It differs in at most one of the origin, the destination and the cargo.
pub fn Negotiation.is_near(self, shipment: Shipment) -> Bool {
  same_origin = shipment.origin.key == @shipment.origin.key
  same_destination = shipment.destination.key == @shipment.destination.key
  same_cargo = shipment.cargo.key == @shipment.cargo.key
  (same_origin and same_destination) or (same_cargo and (same_origin or same_destination))
}

fn allows(given: Name?, actual: Name) -> Bool { given is none or given?.key == actual.key }

// Everything that the address says of the reference, route and cargo is true of this one.
pub spec fn Negotiation.agrees_with(self, address: Address) -> Bool {
  (if address.reference is some(given) { @has_reference(given) })
    and (if address.origin is some(given) { given.key == @shipment.origin.key })
    and (if address.destination is some(given) { given.key == @shipment.destination.key })
    and (if address.cargo is some(given) { given.key == @shipment.cargo.key })
}

// The address may be a mistyped one for this negotiation. One that gives only a route and cargo may
// be wrong in any one of the three.
pub spec fn Negotiation.resembles(self, address: Address) -> Bool {
  @shares_a_part(address)
    or @has_lookalike_reference(address)
    or (address.refers_to is none
      and address.reference is none
      and (@agrees_with(Address { ..address, origin: @shipment.origin })
        or @agrees_with(Address { ..address, destination: @shipment.destination })
        or @agrees_with(Address { ..address, cargo: @shipment.cargo })))
}

// It has the address's reference, or its route and cargo, whatever else that says.
pub spec fn Negotiation.shares_a_part(self, address: Address) -> Bool {
  (address.reference is some(given) and @has_reference(given))
    or (address.origin?.key == @shipment.origin.key
      and address.destination?.key == @shipment.destination.key
      and address.cargo?.key == @shipment.cargo.key)
}

// Its reference isn't the address's, but has the same letters and digits in the same order.
pub spec fn Negotiation.has_lookalike_reference(self, address: Address) -> Bool {
  address.reference is some(given)
    and @reference is some(own)
    and own.key != given.key
    and names.letters_and_digits(own.key) == names.letters_and_digits(given.key)
}

pub spec fn Negotiation.has_reference(self, reference: Name) -> Bool {
  @reference is some(own) and own.key == reference.key
}

pub spec fn Negotiation.has_shipment(self, shipment: Shipment) -> Bool {
  @shipment.origin.key == shipment.origin.key
    and @shipment.destination.key == shipment.destination.key
    and @shipment.cargo.key == shipment.cargo.key
}
