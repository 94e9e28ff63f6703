// What the customer and the quoting desk send each other, and what a person rules about it.
import ./charges { Amendment, Charges }
import ./money { Total }
import ./names { Name }

pub data Envelope { id: Text, sent: Moment, received: Moment } where sent <= received
pub data Message { envelope: Envelope, body: Body }

pub type Body =
  | request(reference: Name?, shipment: Shipment)
  | offer(reference: Name, shipment: Shipment, charges: Charges, replaces: Text?)
  | amendment(Address, Amendment)
  | withdrawal(Address)
  | acceptance(Address, total: Total?)
  | ruling(Ruling)

pub data Shipment { origin: Name, destination: Name, cargo: Name }

// What a message says about which offer it means.
pub data Address {
  refers_to: Text?,  // The id of an offer, or of one of its amendments.
  reference: Name?,
  origin: Name?,
  destination: Name?,
  cargo: Name?,
}
  where refers_to is not none
    or reference is not none
    or (origin is not none and destination is not none and cargo is not none)

// What a person found out about the earlier message whose id is `on`.
pub data Ruling { by: Text, on: Text, decision: Decision, note: Text? }
pub type Decision = noted | void | meant(offer_ids: Set<Text>)

pub type Side = customer | desk

// In the order that the desk is taken to handle messages that have the same time.
pub table Kind | sender: Side {
  request      | :customer
  offer        | :desk
  amendment    | :desk
  withdrawal   | :desk
  acceptance   | :customer
  ruling       | :desk
}

pub fn Message.kind(self) -> Kind {
  match @body {
    :request(_, _) => :request
    :offer(_, _, _, _) => :offer
    :amendment(_, _) => :amendment
    :withdrawal(_) => :withdrawal
    :acceptance(_, _) => :acceptance
    :ruling(_) => :ruling
  }
}

// When the desk sent or received the message. A negotiation is replayed in this order, so that a
// yes is judged knowing everything that the desk had sent by the time it arrived.
pub fn Message.desk_time(self) -> Moment {
  match @kind().sender {
    :customer => @envelope.received
    :desk => @envelope.sent
  }
}

pub fn Message.refers_to(self) -> Str? {
  match @body {
    :request(_, _) | :offer(_, _, _, _) | :ruling(_) => none
    :amendment(address, _) | :withdrawal(address) | :acceptance(address, _) => address.refers_to
  }
}

// The id of the earlier offer that it replaces.
pub fn Message.replaces(self) -> Str? {
  :offer(_, _, _, replaces) = @body else return none
  replaces
}

// The route and the cargo, if the address gives all of them.
pub fn Address.shipment(self) -> Shipment? {
  Shipment { origin: try @origin, destination: try @destination, cargo: try @cargo }
}

// No charge that it offers or amends expires before the message was sent.
pub spec fn Message.gives_no_past_expiry(self) -> Bool {
  match @body {
    :offer(_, _, offered, _) => every _, charge in offered.by_key {
      if charge.expires is some(expiry) { @envelope.sent <= expiry }
    }
    :amendment(_, amendment) => every _, change in amendment.by_key {
      if change.action is :revise(terms) and terms.expires is some(expiry) {
        @envelope.sent <= expiry
      }
    }
    else => true
  }
}

// The desk's messages are in the order that it sent them, and the acceptances in the order that
// they arrived. A yes comes after all that the desk had sent by then, and before all the rest. A
// ruling comes after the other types with its time.
pub spec fn are_in_order(log: [Message]) -> Bool {
  every at, later in log {
    every earlier_at in 0..at { may_precede(log[earlier_at], later) }
  }
}

spec fn may_precede(earlier: Message, later: Message) -> Bool {
  match (earlier.body, later.body) {
    (:request(_, _), _) | (_, :request(_, _)) => true
    (:acceptance(_, _), :acceptance(_, _)) => earlier.envelope.received <= later.envelope.received
    (:acceptance(_, _), :ruling(_)) => earlier.envelope.received <= later.envelope.sent
    (:ruling(_), :ruling(_)) => earlier.envelope.sent <= later.envelope.sent
    (:ruling(_), :acceptance(_, _)) => earlier.envelope.sent < later.envelope.received
    (:ruling(_), _) => earlier.envelope.sent < later.envelope.sent
    (:acceptance(_, _), _) => earlier.envelope.received < later.envelope.sent
    (_, :acceptance(_, _)) => earlier.envelope.sent <= later.envelope.received
    else => earlier.envelope.sent <= later.envelope.sent
  }
}
