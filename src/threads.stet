// Finds negotiations by reference, route and cargo. Each is known by its position.
import ./messages { Address, Shipment }
import ./names { Name, letters_and_digits }
import ./negotiations { Deal, Negotiation }

data ShipmentKey { origin: Text, destination: Text, cargo: Text }

pub type Threads {
  pub readonly negotiations: List<Negotiation> = [],
  by_reference: Map<Text, List<Size>> = Map(),
  by_shipment: Map<ShipmentKey, List<Size>> = Map(),
  by_both: Map<(Text, ShipmentKey), Size> = Map(),
  by_pair: Map<(Text, Text), List<Size>> = Map(),  // By any two of origin, destination and cargo.
  waiting: Map<ShipmentKey, Size> = Map(),         // Those that have no reference yet.
  // The keys of by_reference, by their letters and digits.
  reference_keys: Map<Text, List<Text>> = Map(),
}
  // Every negotiation is in the indexes.
  claim every at, negotiation in @negotiations {
    is_listed(@by_shipment.get(key_of(negotiation.shipment)), at)
  }

  claim every at, negotiation in @negotiations {
    if negotiation.reference is some(reference) {
      is_listed(@by_reference.get(reference.key), at)
        and @by_both.get((reference.key, key_of(negotiation.shipment))) == at
    }
  }

  claim every at, negotiation in @negotiations {
    key = key_of(negotiation.shipment)
    is_listed(@by_pair.get((key.origin, key.destination)), at)
      and is_listed(@by_pair.get((key.origin, key.cargo)), at)
      and is_listed(@by_pair.get((key.destination, key.cargo)), at)
  }

  claim every key, _ in @by_reference {
    @reference_keys.get(letters_and_digits(key)) is some(keys) and keys.has(key)
  }

  claim every _, listed in @by_pair {
    every at in listed { at < @negotiations.size }
  }

  // The other indexes have nothing else.
  claim every key, listed in @by_shipment {
    every at in listed {
      at < @negotiations.size and key_of(@negotiations[at].shipment) == key
    }
  }

  claim every key, listed in @by_reference {
    every at in listed {
      at < @negotiations.size and @negotiations[at].reference?.key == key
    }
  }

  claim every bare, keys in @reference_keys {
    every key in keys { @by_reference.has(key) and letters_and_digits(key) == bare }
  }

  claim every key, at in @by_both {
    at < @negotiations.size
      and @negotiations[at].reference?.key == key.0
      and key_of(@negotiations[at].shipment) == key.1
  }

  claim every key, at in @waiting {
    at < @negotiations.size
      and @negotiations[at].reference is none
      and key_of(@negotiations[at].shipment) == key
  }

  claim every method { @keeps(old self) }

pub spec fn Threads.keeps(self, before: Threads) -> Bool {
  every at, was in before.negotiations {
    @negotiations.get(at) is some(now)
      and now.shipment == was.shipment
      and (was.reference is none or now.reference == was.reference)
      and (was.deal is none or identical(now.deal, was.deal))
      and every turn in was.turns { now.turns.has(turn) }
  }
}

pub spec fn Threads.has_no_new_deal(self, before: Threads) -> Bool {
  every at, now in @negotiations {
    now.deal is none or before.negotiations.get(at)?.deal is not none
  }
}

pub spec fn is_listed(listed: List<Size>?, at: Int) -> Bool {
  listed is some(positions) and any each in positions { each == at }
}

pub fn Threads.new() -> Threads { Threads {} }

fn key_of(shipment: Shipment) -> ShipmentKey {
  ShipmentKey {
    origin: shipment.origin.key,
    destination: shipment.destination.key,
    cargo: shipment.cargo.key,
  }
}

// The negotiation for this shipment that has no reference yet, which is opened if there's none.
pub fn Threads.waiting_for(edit self, shipment: Shipment) -> Size {
  claim result < @negotiations.size and @negotiations[result].has_shipment(shipment)
  claim @negotiations[result].reference is none

  key = key_of(shipment)
  if @waiting.get(key) is some(at) { return at }

  at = @negotiations.size
  @negotiations.push(Negotiation.new(shipment))
  @by_shipment.get_or_insert(key, []).push(at)
  @by_pair.get_or_insert((key.origin, key.destination), []).push(at)
  @by_pair.get_or_insert((key.origin, key.cargo), []).push(at)
  @by_pair.get_or_insert((key.destination, key.cargo), []).push(at)
  @waiting[key] = at
  at
}

// The negotiation with this reference and shipment. A new reference goes to the one that's waiting.
pub fn Threads.find_or_open(edit self, reference: Name, shipment: Shipment) -> Size {
  claim result < @negotiations.size and @negotiations[result].has_shipment(shipment)
  claim @negotiations[result].has_reference(reference)
  claim @has_no_new_deal(old self)

  key = (reference.key, key_of(shipment))
  if @by_both.get(key) is some(at) { return at }

  at = @waiting_for(shipment)
  _ = @waiting.swap_remove(key.1)
  @negotiations[at].set_reference(reference)
  if not @by_reference.has(reference.key) {
    @reference_keys.get_or_insert(letters_and_digits(reference.key), []).push(reference.key)
  }

  @by_reference.get_or_insert(reference.key, []).push(at)
  @by_both[key] = at
  at
}

pub fn Threads.add_offer(edit self, at: Size, offer: Size) { @negotiations[at].add_offer(offer) }
pub fn Threads.add_turn(edit self, at: Size, turn: Size) { @negotiations[at].add_turn(turn) }
pub fn Threads.agree(edit self, at: Size, take deal: Deal) { @negotiations[at].agree(deal) }

pub fn Threads.with_shipment(self, shipment: Shipment) -> List<Size> {
  @by_shipment.get(key_of(shipment)) else []
}

pub fn Threads.resembling(self, address: Address) -> List<Size> {
  claim every at: Size {
    result.has(at) == (at < @negotiations.size and @negotiations[at].resembles(address))
  }

  if address.refers_to is not none or address.reference is not none {
    sharing = @sharing_a_part(address)
    lookalikes = @lookalikes(address)

    // This step keeps the proof quick.
    prove every at: Size {
      (sharing + lookalikes).has(at) == (sharing.has(at) or lookalikes.has(at))
    }

    return sharing + lookalikes
  }

  shipment = address.shipment() else panic("an address with neither has a route and cargo")
  key = key_of(shipment)
  var found = Set<Size>()
  found.extend(@by_pair.get((key.origin, key.destination)) else [])
  found.extend(@by_pair.get((key.origin, key.cargo)) else [])
  found.extend(@by_pair.get((key.destination, key.cargo)) else [])
  found.keys().filter(at => @negotiations[at].is_near(shipment))
}

// The negotiations whose reference differs from the address's only in spaces and punctuation.
pub fn Threads.lookalikes(self, address: Address) -> List<Size> {
  claim every at: Size {
    result.has(at)
      == (at < @negotiations.size and @negotiations[at].has_lookalike_reference(address))
  }

  reference = address.reference else return []
  keys = @reference_keys.get(letters_and_digits(reference.key)) else return []
  keys.filter(key => key != reference.key).flat_map(key => @by_reference[key])
}

fn Threads.sharing_a_part(self, address: Address) -> List<Size> {
  claim every at: Size {
    result.has(at) == (at < @negotiations.size and @negotiations[at].shares_a_part(address))
  }

  var found = Set<Size>()
  if address.reference is some(reference) { found.extend(@by_reference.get(reference.key) else []) }
  if address.shipment() is some(shipment) { found.extend(@with_shipment(shipment)) }
  found.keys()
}

pub fn Threads.matching(self, address: Address) -> List<Size> {
  proved require address.refers_to is none

  // It finds every negotiation that agrees with the address, and no others.
  claim every at: Size {
    result.has(at) == (at < @negotiations.size and @negotiations[at].agrees_with(address))
  }

  claim result.all_distinct(at => at)

  if address.reference is some(reference) and address.shipment() is some(shipment) {
    at = @by_both.get((reference.key, key_of(shipment))) else return []
    return [at]
  }

  @sharing_a_part(address).filter(at => @negotiations[at].matches(address))
}
