// Replays a log, and records what each message did. Each part has one subject, and ends with the
// spec functions for the claims about it.
part book_addresses, book_quotes, book_targets, book_changes, book_deals, book_rulings, book_listing

import ./charges { Amendment, Charges, Misfit }
import ./messages { Address, Decision, Envelope, Message, Ruling, Shipment, are_in_order }
import ./names { Name }
import ./negotiations { Deal, Negotiation }
import ./offers { Offer, without_outdated }
import ./threads { Threads, is_listed }
import ./verdicts { Fit, Refusal, Yes }

pub type Book {
  pub readonly threads: Threads = Threads.new(),
  pub readonly offers: List<Offer> = [],
  pub readonly turns: List<Turn> = [],      // One for each message.
  pub readonly strays: List<Size> = [],     // The turns that belong to no negotiation.
  pub readonly settled: Set<Size> = Set(),  // The turns that a ruling was carried out on.
  homes: List<Size> = [],                   // Each offer's negotiation.
  turns_by_id: Map<Text, Size> = Map(),
  offers_by_id: Map<Text, List<Size>> = Map(),  // What a message that refers to this id may mean.
  similar_by_turn: Map<Size, List<Size>> = Map(),  // What a loose change fitted or resembled.
  decided_by: Map<Size, Size> = Map(),  // For a turn that's void or meant, that ruling's turn.
  lifted: Set<Size> = Set(),  // Those of them that were loose changes, and cast no more doubt.
  follow_ups: Map<Text, Placement> = Map(),  // The first change to refer to this id and be placed.
}
  // Each offer is in one negotiation, which lists it once.
  claim @homes.size == @offers.size
  claim every at, home in @homes {
    home < @threads.negotiations.size and @threads.negotiations[home].offers.has(at)
  }

  claim every home, negotiation in @threads.negotiations {
    every at in negotiation.offers { at < @homes.size and @homes[at] == home }
  }

  claim every negotiation in @threads.negotiations { negotiation.offers.all_distinct(at => at) }

  // No two offers have the same id.
  claim @offers.all_distinct(offer => offer.versions[0].envelope.id)

  // Each turn is filed under its message's id.
  claim every at, turn in @turns { @turns_by_id.get(turn.message.envelope.id) == at }
  claim every id, at in @turns_by_id { at < @turns.size and @turns[at].message.envelope.id == id }

  // An id leads only to the offers that its message made or amended, or still casts doubt on.
  claim every id, listed in @offers_by_id {
    every at in listed {
      at < @offers.size and (@offers[at].has_message(id) or @casts_doubt(id, @offers[at]))
    }
  }

  // An offer is in doubt since the first of its doubts that isn't void or meant, if there's one.
  claim every offer in @offers { offer.has_passed_just(@lifted) }
  claim every turn in @lifted { turn < @turns.size and @decided_by.has(turn) }

  // Until it's void or meant, a loose change is filed with each offer that it marks, and is made
  // to none.
  claim every at, offer in @offers {
    every turn: Size {
      if offer.is_marked_by(turn) and not @lifted.has(turn) {
        is_listed(@similar_by_turn.get(turn), at)
      }
    }
  }

  claim every offer in @offers {
    every version in offer.versions { not @is_still_loose(version.envelope.id) }
  }

  // No follow-up is overlooked once it has gone to an offer, by itself or by a later ruling.
  claim every at, turn in @turns {
    if turn.effect is :ruled(on, :amended(_) | :withdrew(_)) { on < at }
  }

  claim every turn in @turns {
    if @change_placed_by(turn)?.body is some(:amendment(address, _) | :withdrawal(address))
        and address.refers_to is some(id) {
      @follow_ups.has(id)
    }
  }

  // A message is settled just when a ruling on it was carried out.
  claim every turn in @turns {
    if turn.effect is :ruled(on, _) { @settled.has(on) }
  }

  claim every at in @settled {
    any turn in @turns { turn.effect is :ruled(on, _) and on == at }
  }

  // A turn that agreed an offer is its negotiation's deal, and every deal was made by such a turn.
  claim every turn in @turns {
    if turn.effect is :agreed(at, version) { @has_deal(at, version, turn.message.envelope, none) }
  }

  claim every turn in @turns {
    if turn.effect is :ruled(on, :agreed(at, version)) {
      @turns.get(on) is some(yes)
        and @has_deal(at, version, yes.message.envelope, turn.message.envelope.id)
    }
  }

  claim every home, negotiation in @threads.negotiations {
    if negotiation.deal is not none {
      any turn in @turns {
        turn.effect is :agreed(at, _) | :ruled(_, :agreed(at, _)) and @homes.get(at) == home
      }
    }
  }

  // No later message changes a deal, or moves an offer to another reference, route or cargo.
  claim every method {
    (old @homes).is_prefix_of(@homes) and @threads.keeps(old @threads)
  }

  // A message that's in no negotiation is flagged, unless it's a ruling.
  claim every at in @strays { @turns.get(at)?.effect is some(:flagged(_) | :ruled(_, _)) }

pub data Turn { message: Message, effect: Effect }

// The turn of an amendment or a withdrawal, and an offer that it went to.
pub data Placement { turn: Size, offer: Size }

// Turns, negotiations, offers and their versions are known by their positions.
pub type Effect =
  | requested(negotiation: Size)
  | offered(offer: Size, replaced: Size?)
  | amended(offer: Size, version: Size)
  | withdrew(offer: Size)
  | agreed(offer: Size, version: Size)
  | ruled(on: Size, Outcome)
  | flagged(Problem)

pub type Problem =
  | fits_none(similar_offers: List<Size>)
  | fits_several(offers: List<Size>)
  | misfit(offer: Size, Misfit)
  | misfit_on_replaced(offer: Size)  // It's loose like any misfit, but is told as too late.
  | already_replaced(offer: Size)
  | already_withdrawn(offer: Size)
  | already_agreed(offer: Size)
  | replaces_agreed(offer: Size, agreed: Size)  // The new offer is made all the same.
  | refused(Fit, Refusal, latest_version: Size)
  | refused_ruling(on: Size, named_offers: List<Size>, Objection)

pub fn replay(take messages: List<Message>) -> Book {
  proved require are_in_order(messages) and messages.all_distinct(message => message.envelope.id)

  // No message is dropped. Each has its turn, which is in a negotiation or else is a stray.
  claim result.has_handled(old messages) and result.lists_every_turn()

  // Whatever the whole log did to an offer, a deal on it is on what stood when the yes arrived.
  claim result.has_timely_deals()

  // `replaces` ends just the offer that it names, and no yes that arrives later is a deal on it.
  claim result.replaces_as_told() and result.has_no_deal_on_replaced()

  // The id of an offer, or of an amendment that was made to it, leads to that offer.
  claim result.files_every_version()

  var book = Book {}
  for at, message in take messages {
    invariant book.has_handled((old messages)[..at])

    // Each message keeps what's claimed of the whole log.
    invariant book.has_timely_deals() and book.files_every_version()
    invariant book.replaces_as_told()

    spec before = book
    book.handle(message)
    proof keeps_deals_timely(before, book, old messages)
    proof keeps_replacing_as_told(before, book, old messages)
  }

  book.list_turns()
  book
}

fn Book.handle(edit self, take message: Message) {
  proved require not @turns_by_id.has(message.envelope.id)
  proved require @files_every_version() and every id, _ in @offers_by_id { @turns_by_id.has(id) }

  claim @turns.size == old @turns.size + 1 and (old @turns).is_prefix_of(@turns)
  claim identical(@turns[old @turns.size].message, old message)

  claim @files_every_version() and every id, _ in @offers_by_id { @turns_by_id.has(id) }

  // Unless it's a ruling, it marks each change to an offer with its envelope, and lifts no doubt.
  claim if (old message).body is not :ruling(_) {
    @follows(old self, (old message).envelope)
      and @files_only(old self, (old message).envelope.id)
      and identical(@lifted, old @lifted)
      and @turns[old @turns.size].effect is not :ruled(_, _)
  }

  // A deal that it makes is on what stood when the yes arrived.
  claim @is_timely(@turns[old @turns.size])

  // Once there's a deal beside an offer, no ruling changes that offer.
  claim if (old message).body is :ruling(_) { @spares_deals(old self) }

  claim @replaces_just(old self, old message)

  // A turn that's flagged makes no deal. Only an offer is filed in spite of its flag.
  claim if @turns[old @turns.size].effect is :flagged(_) | :ruled(_, :noted) {
    if (old message).body is :offer(_, _, _, some(_)) {
      @threads.has_no_new_deal(old @threads)
    } else {
      identical(@threads, old @threads)
    }
  }

  claim if @turns[old @turns.size].effect is :agreed(_, _) {
    (old message).body is :acceptance(_, _)
  }

  // The desk's messages do what they say, and none is lost on an offer that it may have meant.
  claim match (old message).body {
    :offer(reference, shipment, charges, replaces) =>
      @took_offer(old self, (old message).envelope, reference, shipment, charges, replaces)
    :amendment(address, amendment) =>
      @took_amendment(old self, (old message).envelope, address, amendment)
    :withdrawal(address) => @took_withdrawal(old self, (old message).envelope, address)
    :request(_, _) | :acceptance(_, _) => identical(@offers, old @offers)
    :ruling(ruling) => @took_ruling(old self, ruling, @turns[old @turns.size].effect)
  }

  // A yes is judged on the book as it stood just before.
  claim if (old message).body is :acceptance(address, _) {
    yes_in(old message) is some(yes)
      and (old self).is_fair(@turns[old @turns.size].effect, address, yes)
  }

  envelope = message.envelope
  effect = match message.body {
    :request(reference, shipment) => @request(envelope, reference, shipment)
    :offer(reference, shipment, charges, replaces) =>
      @offer(envelope, reference, shipment, charges, replaces)
    :amendment(address, amendment) => @amend(envelope, address, amendment)
    :withdrawal(address) => @withdraw(envelope, address)
    :acceptance(address, _) => @judge(address, Yes.of(message))
    :ruling(ruling) => @rule(ruling)
  }

  @record(Turn { message, effect })
}

// Adds the turn, along with the deal that it makes, the message that it settles and the follow-up
// that it places. The book's claims tie each of those to its turn, so nothing else records them.
fn Book.record(edit self, take turn: Turn) {
  proved require not @turns_by_id.has(turn.message.envelope.id)
  proved require every id, _ in @offers_by_id {
    @turns_by_id.has(id) or id == turn.message.envelope.id
  }

  proved require if turn.is_loose() {
    every offer in @offers { not offer.has_message(turn.message.envelope.id) }
  }

  claim if (old turn).effect is :flagged(_) | :ruled(_, :noted) {
    identical(@threads, old @threads)
  }

  claim identical(@turns, old @turns + [old turn])
  claim identical(@offers, old @offers) and identical(@homes, old @homes)

  @file_follow_up(turn)
  if turn.effect is :agreed(at, version) | :ruled(_, :agreed(at, version)) {
    @threads.agree(@homes[at], @deal_of(turn, at, version))
  }

  if turn.effect is :ruled(on, _) { @settled.add(on) }
  @turns_by_id[turn.message.envelope.id] = @turns.size
  @turns.push(turn)
}

// The message that takes effect in this turn, which for a ruling is the one that it's on.
fn Book.subject_of(self, turn: Turn) -> read Message {
  if turn.effect is :ruled(on, _) { @turns[on].message } else { turn.message }
}

pub fn Book.has_open_flag(self, turn: Size) -> Bool {
  @turns[turn].effect is :flagged(_) and not @settled.has(turn)
}

fn Book.turn_of(self, id: Str) -> Size {
  @turns_by_id.get(id) else panic("a log only names earlier messages")
}

pub fn Book.id_of(self, turn: Size) -> Str { @turns[turn].message.envelope.id }

// The deal in this offer's negotiation, which may be on another of its offers.
pub fn Book.deal_beside(self, offer: Size) -> read Deal? {
  @threads.negotiations[@homes[offer]].deal
}

fn Book.is_agreed(self, at: Size) -> Bool { @deal_beside(at)?.offer_id == @offers[at].id() }

spec fn Book.has_handled(self, log: [Message]) -> Bool {
  @turns.size == log.size and every at, turn in @turns { identical(turn.message, log[at]) }
}

spec fn Book.follows(self, before: Book, envelope: Envelope) -> Bool {
  every at, earlier in before.offers {
    @offers.get(at) is some(offer) and offer.follows(earlier, envelope)
  }
}

spec fn Book.negotiation_of(self, at: Int) -> Negotiation? {
  @threads.negotiations.get(try @homes.get(at))
}
