// Files a request or an offer in its negotiation, and ends the offer that a revision replaces.
part of book

// A request with no reference is about the one negotiation for its shipment that's under way, or
// that seemed so to the customer if none is. Otherwise it begins a new one.
fn Book.request(edit self, envelope: Envelope, reference: Name?, shipment: Shipment) -> Effect {
  claim result is :requested(_)

  if reference is some(given) { return :requested(@threads.find_or_open(given, shipment)) }
  var under_way = @under_way(shipment, offer => not offer.has_surely_ended(envelope.received))
  if under_way.is_empty() {
    under_way = @under_way(shipment, offer => not offer.is_known_to_have_ended(envelope.sent))
  }

  :requested(if under_way is [only] { only } else { @threads.waiting_for(shipment) })
}

// The shipment's negotiations that have no deal, and an offer that passes the test.
fn Book.under_way(self, shipment: Shipment, is_open: fn(Offer) -> Bool) -> List<Size> {
  @threads.with_shipment(shipment).filter(at => {
    negotiation = @threads.negotiations[at]
    negotiation.deal is none and negotiation.offers.any(offer => is_open(@offers[offer]))
  })
}

fn Book.offer(
  edit self,
  envelope: Envelope,
  reference: Name,
  shipment: Shipment,
  charges: Charges,
  replaces: Text?,
) -> Effect {
  proved require not @turns_by_id.has(envelope.id)
  proved require every offer in @offers { not offer.has_message(envelope.id) }
  claim @follows(old self, envelope)
  claim @files_only(old self, envelope.id)
  claim result is :offered(made, _) | :flagged(:replaces_agreed(made, _))
    and made == old @offers.size
  claim @took_offer(old self, envelope, reference, shipment, charges, replaces)
  claim @threads.has_no_new_deal(old @threads)

  replaced = replaces.map(id => @offer_with_id(id))
  if replaced is some(earlier) { @offers[earlier].replace_with(envelope) }

  at = @offers.size
  home = @threads.find_or_open(reference, shipment)
  prove not @threads.negotiations[home].offers.has(at)
  @threads.add_offer(home, at)
  @offers.push(Offer.new(envelope, charges))
  @homes.push(home)
  @offers_by_id[envelope.id] = [at]
  if replaced is some(earlier) and @is_agreed(earlier) {
    return :flagged(:replaces_agreed(at, earlier))
  }

  :offered(at, replaced)
}

// There's one more offer, with just these charges, under this reference, route and cargo. The one
// that it names is replaced, and the others are untouched.
spec fn Book.took_offer(
  self,
  before: Book,
  envelope: Envelope,
  reference: Name,
  shipment: Shipment,
  charges: Charges,
  replaces: Text?,
) -> Bool {
  at = before.offers.size
  @offers.size == at + 1
    and (if replaces is some(id) {
      any was in before.offers { was.versions[0].envelope.id == id }
    })
    and (every other, was in before.offers {
      if replaces == was.versions[0].envelope.id {
        @offers[other].is_replaced(was, envelope)
      } else {
        identical(@offers[other], was)
      }
    })
    and @offers[at].versions.size == 1
    and @offers[at].versions[0].envelope == envelope
    and identical(@offers[at].versions[0].charges, charges)
    and @offers[at].withdrawal is none
    and @offers[at].replacement is none
    and not @offers[at].is_in_doubt()
    and @negotiation_of(at) is some(negotiation)
    and negotiation.has_reference(reference)
    and negotiation.has_shipment(shipment)
}

// The message replaced the offer that it names, if any, and no other.
spec fn Book.replaces_just(self, before: Book, message: Message) -> Bool {
  before.offers.size <= @offers.size
    and (if message.body is :offer(_, _, _, some(_)) {
      any was in before.offers { names_as_replaced(message, was) }
    })
    and every at, now in @offers {
      if before.offers.get(at) is some(was) {
        now.versions[0].envelope == was.versions[0].envelope
          and if names_as_replaced(message, was) {
            now.replacement?.first == (was.replacement?.first else message.envelope)
          } else {
            now.replacement == was.replacement
          }
      } else {
        now.replacement is none
      }
    }
}

// An offer is replaced only by a message that names it, and has been since each such was sent.
spec fn Book.replaces_as_told(self) -> Bool {
  (every offer in @offers {
    if offer.replacement?.first is some(envelope) {
      any turn in @turns {
        turn.message.envelope == envelope and names_as_replaced(turn.message, offer)
      }
    }
  })
    and every turn in @turns {
      if turn.message.body is :offer(_, _, _, some(_)) {
        any offer in @offers {
          names_as_replaced(turn.message, offer)
            and offer.replacement?.first is some(first)
            and first.sent <= turn.message.envelope.sent
        }
      }
    }
}

spec fn names_as_replaced(message: Message, offer: Offer) -> Bool {
  message.body is :offer(_, _, _, some(id)) and id == offer.versions[0].envelope.id
}

// `book` is `before` after the next message of the log.
proof fn keeps_replacing_as_told(before: Book, book: Book, log: [Message]) {
  require are_in_order(log) and before.turns.size < log.size
  require before.has_handled(log[..before.turns.size]) and before.replaces_as_told()
  require book.turns.size == before.turns.size + 1 and before.turns.is_prefix_of(book.turns)
  require identical(book.turns[before.turns.size].message, log[before.turns.size])
  require book.replaces_just(before, log[before.turns.size])
  claim book.replaces_as_told()
}
