// Finds the offers at an address, and those that a mistyped one resembles.
part of book

fn Book.addressed(self, address: Address) -> List<Size> {
  claim every at: Size { result.has(at) == @is_addressed(at, address) }
  claim if address.refers_to is none { result.all_distinct(at => at) }

  if address.refers_to is none { return @offers_in(@threads.matching(address)) }
  @referred_to(address).filter(at => @threads.negotiations[@homes[at]].matches(address))
}

// The offers that a mistyped address may have meant.
fn Book.similar(self, address: Address) -> List<Size> {
  claim every at in 0..@offers.size {
    if @resembles(at, address) { result.has(at) }
  }

  var found = Set.of(@referred_to(address))
  if address.refers_to is some(id) { found.extend(@similar_by_turn.get(@turn_of(id)) else []) }
  found.extend(@offers_in(@threads.resembling(address)))
  found.keys()
}

fn Book.referred_to(self, address: Address) -> List<Size> {
  id = address.refers_to else return []
  @offers_by_id.get(id) else panic("a log only refers to earlier offers and amendments")
}

fn Book.offers_in(self, negotiations: [Size]) -> List<Size> {
  claim every at: Size {
    result.has(at) == (at < @homes.size and negotiations.has(@homes[at]))
  }

  claim if negotiations.all_distinct(home => home) { result.all_distinct(at => at) }

  negotiations.flat_map(at => @threads.negotiations[at].offers)
}

fn Book.offers_with_ids(self, ids: Set<Text>) -> List<Size> {
  claim result.size == ids.size and result.all_distinct(at => at)
  claim every at in result { at < @offers.size }
  claim every at, offer in @offers { result.has(at) == ids.has(offer.versions[0].envelope.id) }

  ids.keys().map(id => @offer_with_id(id))
}

fn Book.offer_with_id(self, id: Str) -> Size {
  claim result < @offers.size and @offers[result].versions[0].envelope.id == id

  @offers_by_id.get(id)?.first_where(at => @offers[at].id() == id)
    else panic("a log only names earlier offers")
}

// The offer agrees with everything in the address.
spec fn Book.is_addressed(self, at: Int, address: Address) -> Bool {
  @negotiation_of(at) is some(negotiation)
    and negotiation.agrees_with(address)
    and (if address.refers_to is some(id) { is_listed(@offers_by_id.get(id), at) })
}

spec fn Book.has_offer_at(self, address: Address) -> Bool {
  any at in 0..@offers.size { @is_addressed(at, address) }
}

// The address refers to the offer, or may be a mistyped one for its negotiation.
spec fn Book.resembles(self, at: Int, address: Address) -> Bool {
  (address.refers_to is some(id) and is_listed(@offers_by_id.get(id), at))
    or (@negotiation_of(at) is some(negotiation) and negotiation.resembles(address))
}

spec fn Book.files_every_version(self) -> Bool {
  every at, offer in @offers {
    every version in offer.versions { is_listed(@offers_by_id.get(version.envelope.id), at) }
  }
}

// This id leads to each offer that has a new version, and other ids lead where they did before.
spec fn Book.files_only(self, before: Book, id: Text) -> Bool {
  (every other: Text {
    other == id or @offers_by_id.get(other) == before.offers_by_id.get(other)
  })
    and every at, offer in @offers {
      before.offers.get(at)?.versions.size == offer.versions.size
        or is_listed(@offers_by_id.get(id), at)
    }
}
