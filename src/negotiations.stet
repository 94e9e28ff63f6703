// One negotiation: the messages about one reference, route and cargo, and at most one deal.
import ./charges { Charges }
import ./messages { Address, Envelope, Shipment }
import ./names { Name }

// It keeps its own copy of the charges, so that nothing that's done to the offer can reach them.
pub data Deal { acceptance: Envelope, offer_id: Text, charges: Charges }

pub type Negotiation {
  pub readonly reference: Name?,  // This is none while a request waits for its first offer.
  pub readonly shipment: Shipment,
  pub readonly offers: List<Size> = [],  // Positions among the book's offers.
  pub readonly turns: List<Size> = [],   // Positions among the book's turns.
  pub readonly deal: Deal? = none,
}
  // Once a price is agreed, nothing changes it.
  claim every method { old @deal is none or identical(@deal, old @deal) }

pub fn Negotiation.new(take shipment: Shipment) -> Negotiation {
  Negotiation { reference: none, shipment }
}

pub fn Negotiation.set_reference(edit self, take reference: Name) { @reference = reference }
pub fn Negotiation.add_offer(edit self, offer: Size) { @offers.push(offer) }

// Turns are added in order, and one that concerns several of its offers is kept once.
pub fn Negotiation.add_turn(edit self, turn: Size) {
  if @turns.last() != turn { @turns.push(turn) }
}

pub fn Negotiation.agree(edit self, take deal: Deal) {
  require @deal is none

  @deal = deal
}

// Whether everything that the address says of the reference, route and cargo is true of this one.
pub fn Negotiation.matches(self, address: Address) -> Bool {
  (address.reference is none or address.reference?.key == @reference?.key)
    and allows(address.origin, @shipment.origin)
    and allows(address.destination, @shipment.destination)
    and allows(address.cargo, @shipment.cargo)
}

fn allows(given: Name?, actual: Name) -> Bool { given is none or given?.key == actual.key }
