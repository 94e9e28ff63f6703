// Replays a log, and records what each message did.
part book_rules, book_rulings

import ./charges { Amendment, Charges, Misfit }
import ./messages { Address, Decision, Envelope, Message, Ruling, Shipment, are_in_order }
import ./names { Name }
import ./negotiations { Deal, Negotiation }
import ./offers { Offer, without_outdated }
import ./threads { Threads, is_listed }
import ./verdicts { Fit, Refusal, Yes }

pub type Book {
  pub readonly threads: Threads = Threads.new(),
  pub readonly offers: List<Offer> = [],
  pub readonly turns: List<Turn> = [],      // One for each message.
  pub readonly strays: List<Size> = [],     // The turns that belong to no negotiation.
  pub readonly settled: Set<Size> = Set(),  // The turns that a ruling was carried out on.
  homes: List<Size> = [],                   // Each offer's negotiation.
  turns_by_id: Map<Text, Size> = Map(),
  offers_by_id: Map<Text, List<Size>> = Map(),  // What a message that refers to this id may mean.
  similar_by_turn: Map<Size, List<Size>> = Map(),  // What a loose change fitted or resembled.
  decided_by: Map<Size, Size> = Map(),  // For a turn that's void or meant, that ruling's turn.
  lifted: Set<Size> = Set(),  // Those of them that were loose changes, and cast no more doubt.
  follow_ups: Map<Text, Placement> = Map(),  // The first change to refer to this id and be placed.
}
  // Each offer is in one negotiation, which lists it once.
  claim @homes.size == @offers.size
  claim every at, home in @homes {
    home < @threads.negotiations.size and @threads.negotiations[home].offers.has(at)
  }

  claim every home, negotiation in @threads.negotiations {
    every at in negotiation.offers { at < @homes.size and @homes[at] == home }
  }

  claim every negotiation in @threads.negotiations { negotiation.offers.all_distinct(at => at) }

  // No two offers have the same id.
  claim @offers.all_distinct(offer => offer.versions[0].envelope.id)

  // Each turn is filed under its message's id.
  claim every at, turn in @turns { @turns_by_id.get(turn.message.envelope.id) == at }
  claim every id, at in @turns_by_id { at < @turns.size and @turns[at].message.envelope.id == id }

  // An id leads only to the offers that its message made or amended, or still casts doubt on.
  claim every id, listed in @offers_by_id {
    every at in listed {
      at < @offers.size and (@offers[at].has_message(id) or @casts_doubt(id, @offers[at]))
    }
  }

  // An offer is in doubt since the first of its doubts that isn't void or meant, if there's one.
  claim every offer in @offers { offer.has_passed_just(@lifted) }
  claim every turn in @lifted { turn < @turns.size and @decided_by.has(turn) }

  // Until it's void or meant, a loose change is filed with each offer that it marks, and is made
  // to none.
  claim every at, offer in @offers {
    every turn: Size {
      if offer.is_marked_by(turn) and not @lifted.has(turn) {
        is_listed(@similar_by_turn.get(turn), at)
      }
    }
  }

  claim every offer in @offers {
    every version in offer.versions { not @is_still_loose(version.envelope.id) }
  }

  // No follow-up is overlooked once it has gone to an offer, by itself or by a later ruling.
  claim every at, turn in @turns {
    if turn.effect is :ruled(on, :amended(_) | :withdrew(_)) { on < at }
  }

  claim every turn in @turns {
    if @change_placed_by(turn)?.body is some(:amendment(address, _) | :withdrawal(address))
        and address.refers_to is some(id) {
      @follow_ups.has(id)
    }
  }

  // A message is settled just when a ruling on it was carried out.
  claim every turn in @turns {
    if turn.effect is :ruled(on, _) { @settled.has(on) }
  }

  claim every at in @settled {
    any turn in @turns { turn.effect is :ruled(on, _) and on == at }
  }

  // A turn that agreed an offer is its negotiation's deal, and every deal was made by such a turn.
  claim every turn in @turns {
    if turn.effect is :agreed(at, version) { @has_deal(at, version, turn.message.envelope, none) }
  }

  claim every turn in @turns {
    if turn.effect is :ruled(on, :agreed(at, version)) {
      @turns.get(on) is some(yes)
        and @has_deal(at, version, yes.message.envelope, turn.message.envelope.id)
    }
  }

  claim every home, negotiation in @threads.negotiations {
    if negotiation.deal is not none {
      any turn in @turns {
        turn.effect is :agreed(at, _) | :ruled(_, :agreed(at, _)) and @homes.get(at) == home
      }
    }
  }

  // No later message changes a deal, or moves an offer to another reference, route or cargo.
  claim every method {
    (old @homes).is_prefix_of(@homes) and @threads.keeps(old @threads)
  }

  // A message that's in no negotiation is flagged, unless it's a ruling.
  claim every at in @strays { @turns.get(at)?.effect is some(:flagged(_) | :ruled(_, _)) }

pub data Turn { message: Message, effect: Effect }

// The turn of an amendment or a withdrawal, and an offer that it went to.
pub data Placement { turn: Size, offer: Size }

// Turns, negotiations, offers and their versions are known by their positions.
pub type Effect =
  | requested(negotiation: Size)
  | offered(offer: Size, replaced: Size?)
  | amended(offer: Size, version: Size)
  | withdrew(offer: Size)
  | agreed(offer: Size, version: Size)
  | ruled(on: Size, Outcome)
  | flagged(Problem)

pub type Problem =
  | fits_none(similar_offers: List<Size>)
  | fits_several(offers: List<Size>)
  | misfit(offer: Size, Misfit)
  | already_replaced(offer: Size)
  | already_withdrawn(offer: Size)
  | already_agreed(offer: Size)
  | replaces_agreed(offer: Size, agreed: Size)  // The new offer is made all the same.
  | refused(Fit, Refusal, latest_version: Size)
  | refused_ruling(on: Size, named_offers: List<Size>, Objection)

pub fn replay(take messages: List<Message>) -> Book {
  proved require are_in_order(messages) and messages.all_distinct(message => message.envelope.id)

  // No message is dropped. Each has its turn, which is in a negotiation or else is a stray.
  claim result.has_handled(old messages) and result.lists_every_turn()

  // Whatever the whole log did to an offer, a deal on it is on what stood when the yes arrived.
  claim result.has_timely_deals()

  // `replaces` ends just the offer that it names, and no yes that arrives later is a deal on it.
  claim result.replaces_as_told() and result.has_no_deal_on_replaced()

  // The id of an offer, or of an amendment that was made to it, leads to that offer.
  claim result.files_every_version()

  var book = Book {}
  for at, message in take messages {
    invariant book.has_handled((old messages)[..at])

    // Each message keeps what's claimed of the whole log.
    invariant book.has_timely_deals() and book.files_every_version()
    invariant book.replaces_as_told()

    spec before = book
    book.handle(message)
    proof keeps_deals_timely(before, book, old messages)
    proof keeps_replacing_as_told(before, book, old messages)
  }

  book.list_turns()
  book
}

fn Book.handle(edit self, take message: Message) {
  proved require not @turns_by_id.has(message.envelope.id)
  proved require @files_every_version() and every id, _ in @offers_by_id { @turns_by_id.has(id) }

  claim @turns.size == old @turns.size + 1 and (old @turns).is_prefix_of(@turns)
  claim identical(@turns[old @turns.size].message, old message)

  claim @files_every_version() and every id, _ in @offers_by_id { @turns_by_id.has(id) }

  // Unless it's a ruling, it marks each change to an offer with its envelope, and lifts no doubt.
  claim if (old message).body is not :ruling(_) {
    @follows(old self, (old message).envelope)
      and @files_only(old self, (old message).envelope.id)
      and identical(@lifted, old @lifted)
      and @turns[old @turns.size].effect is not :ruled(_, _)
  }

  // A deal that it makes is on what stood when the yes arrived.
  claim @is_timely(@turns[old @turns.size])

  // Once there's a deal beside an offer, no ruling changes that offer.
  claim if (old message).body is :ruling(_) { @spares_deals(old self) }

  claim @replaces_just(old self, old message)

  // A turn that's flagged makes no deal. Only an offer is filed in spite of its flag.
  claim if @turns[old @turns.size].effect is :flagged(_) | :ruled(_, :noted) {
    if (old message).body is :offer(_, _, _, some(_)) {
      @threads.has_no_new_deal(old @threads)
    } else {
      identical(@threads, old @threads)
    }
  }

  claim if @turns[old @turns.size].effect is :agreed(_, _) {
    (old message).body is :acceptance(_, _)
  }

  // The desk's messages do what they say, and none is lost on an offer that it may have meant.
  claim match (old message).body {
    :offer(reference, shipment, charges, replaces) =>
      @took_offer(old self, (old message).envelope, reference, shipment, charges, replaces)
    :amendment(address, amendment) =>
      @took_amendment(old self, (old message).envelope, address, amendment)
    :withdrawal(address) => @took_withdrawal(old self, (old message).envelope, address)
    :request(_, _) | :acceptance(_, _) => identical(@offers, old @offers)
    :ruling(ruling) => @took_ruling(old self, ruling, @turns[old @turns.size].effect)
  }

  // A yes is judged on the book as it stood just before.
  claim if (old message).body is :acceptance(address, total) {
    (old self).is_fair(@turns[old @turns.size].effect, address, Yes {
      envelope: (old message).envelope,
      refers_to: address.refers_to,
      total,
    })
  }

  envelope = message.envelope
  effect = match message.body {
    :request(reference, shipment) => @request(envelope, reference, shipment)
    :offer(reference, shipment, charges, replaces) =>
      @offer(envelope, reference, shipment, charges, replaces)
    :amendment(address, amendment) => @amend(envelope, address, amendment)
    :withdrawal(address) => @withdraw(envelope, address)
    :acceptance(address, total) =>
      @judge(address, Yes { envelope, refers_to: address.refers_to, total })
    :ruling(ruling) => @rule(ruling)
  }

  @record(Turn { message, effect })
}

// A request with no reference is about the one negotiation for its shipment that's under way, or
// that seemed so to the customer if none is. Otherwise it begins a new one.
fn Book.request(edit self, envelope: Envelope, reference: Name?, shipment: Shipment) -> Effect {
  claim result is :requested(_)

  if reference is some(given) { return :requested(@threads.find_or_open(given, shipment)) }
  var under_way = @under_way(shipment, offer => offer.is_open(envelope.received))
  if under_way.is_empty() {
    under_way = @under_way(shipment, offer => offer.may_seem_open(envelope.sent))
  }

  :requested(if under_way is [only] { only } else { @threads.waiting_for(shipment) })
}

// The shipment's negotiations that have no deal, and an offer that passes the test.
fn Book.under_way(self, shipment: Shipment, is_open: fn(Offer) -> Bool) -> List<Size> {
  @threads.with_shipment(shipment).filter(at => {
    negotiation = @threads.negotiations[at]
    negotiation.deal is none and negotiation.offers.any(offer => is_open(@offers[offer]))
  })
}

fn Book.offer(
  edit self,
  envelope: Envelope,
  reference: Name,
  shipment: Shipment,
  charges: Charges,
  replaces: Text?,
) -> Effect {
  proved require not @turns_by_id.has(envelope.id)
  proved require every offer in @offers { not offer.has_message(envelope.id) }
  claim @follows(old self, envelope)
  claim @files_only(old self, envelope.id)
  claim result is :offered(made, _) | :flagged(:replaces_agreed(made, _))
    and made == old @offers.size
  claim @took_offer(old self, envelope, reference, shipment, charges, replaces)
  claim @threads.has_no_new_deal(old @threads)

  replaced = replaces.map(id => @offer_with_id(id))
  if replaced is some(earlier) { @offers[earlier].replace_with(envelope) }

  at = @offers.size
  home = @threads.find_or_open(reference, shipment)
  prove not @threads.negotiations[home].offers.has(at)
  @threads.add_offer(home, at)
  @offers.push(Offer.new(envelope, charges))
  @homes.push(home)
  @offers_by_id[envelope.id] = [at]
  if replaced is some(earlier) and @is_agreed(earlier) {
    return :flagged(:replaces_agreed(at, earlier))
  }

  :offered(at, replaced)
}

fn Book.amend(edit self, envelope: Envelope, address: Address, amendment: Amendment) -> Effect {
  proved require not @turns_by_id.has(envelope.id)
  claim @follows(old self, envelope)
  claim @files_only(old self, envelope.id)
  claim result is :amended(_, _) | :flagged(_)
  claim if result.is_unplaced() { @only_doubts(old self) }
  claim @took_amendment(old self, envelope, address, amendment)

  candidates = @meant_by(address, amendment, envelope.sent)
  effect = match candidates {
    [] => @fit_none(envelope, address, amendment.may_renew())
    [only] => @amend_offer(only, envelope, amendment)
    else => @fit_several(candidates)
  }

  @offers_by_id[envelope.id] = candidates
  effect
}

// The offers that an amendment may mean.
fn Book.meant_by(self, address: Address, amendment: Amendment, now: Moment) -> List<Size> {
  claim every at in result { @is_addressed(at, address) }
  claim result.is_empty() == not @has_offer_at(address)
  claim every at, offer in @offers {
    if @is_addressed(at, address)
        and (offer.is_good_at(now) or offer.is_good_after(amendment, now)) {
      result.has(at)
    }
  }

  claim if result is [only] { not @is_stale_renewal(only, address, amendment, now) }
  claim if @ties_with_a_revision(address, now) { result.size > 1 }

  fitting = @changeable(address, now, offer => offer.may_last_after(amendment, now))
  prove if @ties_with_a_revision(address, now) {
    fitting.any(one => fitting.any(other => one != other))
  }

  prove every at in fitting { @is_addressed(at, address) }
  prove every at, offer in @offers {
    if @is_addressed(at, address)
        and (offer.is_good_at(now) or offer.is_good_after(amendment, now)) {
      fitting.has(at)
    }
  }

  if fitting.any(at => @offers[at].is_surely_open(now)) { return fitting }

  // A renewal passes over a withdrawn or replaced offer only for one that's been quoted since.
  renewable = fitting.filter(at => @offers[at].may_be_renewed_by(amendment, now))
  last_quoted = renewable.map(at => @offers[at].versions[0].envelope.sent).max() else return fitting
  prove any at in fitting { @offers[at].versions[0].envelope.sent == last_quoted }
  @with_called_off(fitting, address, after: last_quoted)
}

// Adds the offers at the address that were called off after that time, keeping the address's order.
fn Book.with_called_off(self, fitting: [Size], address: Address, after: Moment) -> List<Size> {
  claim every at in result { @is_addressed(at, address) }
  claim every at, offer in @offers {
    if @is_addressed(at, address) and (fitting.has(at) or offer.was_ended_after(after)) {
      result.has(at)
    }
  }

  kept = Set.of(fitting)
  @addressed(address).filter(at => kept.has(at) or @offers[at].was_called_off_after(after))
}

fn Book.amend_offer(edit self, at: Size, envelope: Envelope, amendment: Amendment) -> Effect {
  proved require not @turns_by_id.has(envelope.id)
  claim at < @offers.size
  claim @offers[at].has_message(envelope.id) or @offers[at].doubts.has(@turns.size)
  claim if result.is_unplaced() { @only_doubts(old self) }
  claim @offers.size == old @offers.size and every other, was in old @offers {
    now = @offers[other]
    if other != at {
      identical(now, was)
    } else {
      now.withdrawal == was.withdrawal
        and now.replacement == was.replacement
        and (now.is_amended(was, envelope, amendment)
          or (now.versions.size == was.versions.size and now.is_doubted_by(@turns.size)))
    }
  }

  @add_version(at, envelope, amendment) catch misfit {
    @cast_doubt([at])
    return :flagged(:misfit(at, misfit))
  }

  if @too_late(at) is some(problem) { return :flagged(problem) }
  :amended(at, @offers[at].versions.size - 1)
}

// This turns the offer's suspicions into doubts, and a ruling may have lifted some of them.
fn Book.add_version(edit self, at: Size, envelope: Envelope, amendment: Amendment) {
  proved require not @is_still_loose(envelope.id)

  @offers[at].amend(envelope, amendment)
  @offers[at].pass_lifted(@lifted)
}

fn Book.withdraw(edit self, envelope: Envelope, address: Address) -> Effect {
  claim @follows(old self, envelope)
  claim result is :withdrew(_) | :flagged(_)
  claim @took_withdrawal(old self, envelope, address)

  candidates =
    @changeable(address, envelope.sent, offer => not offer.has_surely_expired(envelope.sent))
  prove if @ties_with_a_revision(address, envelope.sent) { candidates.size > 1 }
  prove every at in candidates { @is_addressed(at, address) }
  prove candidates.is_empty() == not @has_offer_at(address)
  prove every at, offer in @offers {
    if @is_addressed(at, address) and offer.is_good_at(envelope.sent) { candidates.has(at) }
  }

  match candidates {
    [] => @fit_none(envelope, address, may_renew: false)
    [only] => @withdraw_offer(only, envelope)
    else => @fit_several(candidates)
  }
}

fn Book.withdraw_offer(edit self, at: Size, envelope: Envelope) -> Effect {
  lateness = @too_late(at)
  @offers[at].withdraw(envelope)
  if lateness is some(problem) { :flagged(problem) } else { :withdrew(at) }
}

// A change to an offer that was withdrawn, replaced or agreed can't undo that. It's still made to
// the offer, or a reply to it would fit nothing here, and could be taken as a yes to another.
fn Book.too_late(self, at: Size) -> Problem? {
  if @is_agreed(at) { return :already_agreed(at) }
  if @offers[at].replaced_by() is not none { return :already_replaced(at) }
  if @offers[at].withdrawal is not none { :already_withdrawn(at) } else { none }
}

fn Book.is_agreed(self, at: Size) -> Bool { @deal_beside(at)?.offer_id == @offers[at].id() }

// An amendment or a withdrawal that can't be placed puts the offers that it may have meant in
// doubt, or one could be accepted as if it had never been sent.
fn Book.fit_several(edit self, candidates: [Size]) -> Effect {
  claim every at in candidates { at < @offers.size and @offers[at].is_doubted_by(@turns.size) }

  claim @only_doubts(old self) and result is :flagged(_)

  @cast_doubt(candidates)
  :flagged(:fits_several(copy candidates))
}

fn Book.cast_doubt(edit self, offers: [Size]) {
  claim every at in offers { at < @offers.size and @offers[at].is_doubted_by(@turns.size) }

  claim @only_doubts(old self)

  @similar_by_turn.get_or_insert(@turns.size, []).extend(offers)
  for at in offers { @offers[at].doubt(@turns.size) }
}

// Offers that have ended are only suspected, or one slip would reopen every old offer on its route.
fn Book.fit_none(edit self, envelope: Envelope, address: Address, may_renew: Bool) -> Effect {
  claim @only_doubts(old self) and result is :flagged(_)
  claim @doubts_similar(old self, envelope, address)

  similar = @similar(address)
  in_play = similar.filter(at => @offers[at].is_in_play(envelope.sent, may_renew))
  @similar_by_turn.get_or_insert(@turns.size, []).extend(similar)
  for done, at in similar {
    invariant @only_doubts(old self)
    invariant every each in similar[..done] {
      @offers.get(each) is some(now)
        and now.is_stopped_by(@turns.size, old @offers[each], envelope.sent)
    }

    edit offer = @offers[at]
    if offer.is_in_play(envelope.sent, may_renew) {
      offer.doubt(@turns.size)
    } else {
      offer.suspect(@turns.size)
    }
  }

  :flagged(:fits_none(in_play))
}

fn Book.judge(self, address: Address, yes: Yes) -> Effect {
  proved require yes.refers_to == address.refers_to
  claim @is_fair(result, address, yes)

  addressed = @addressed(address)
  prove every at in 0..@offers.size {
    if @is_clear_cut(at, address, yes) {
      addressed.has(at)
        and verdicts.is_plain_yes_to(@offers[at], yes)
        and verdicts.is_sole_survivor(at, @offers, addressed, yes)
        and @deal_beside(at) is none
    }
  }

  prove every at in addressed {
    if address.refers_to is some(id) { @offers[at].has_message(id) or @offers[at].is_in_doubt() }
  }

  prove every at in 0..@offers.size {
    if @may_be_late_for(at, address, yes) {
      addressed.has(at)
        and verdicts.may_be_late_for(@offers[at], @offers, addressed, yes)
        and @deal_beside(at) is none
    }
  }

  match verdicts.decide(@offers, addressed, yes, at => @deal_beside(at) is not none) {
    :deal(fit) | :refused(fit, _) if @deal_beside(fit.offer) is not none =>
      :flagged(:already_agreed(fit.offer))
    :deal(fit) => :agreed(fit.offer, @offers[fit.offer].versions.size - 1)
    :refused(fit, reason) => :flagged(:refused(fit, reason, @offers[fit.offer].versions.size - 1))
    :fits_several(offers) => :flagged(:fits_several(offers))
    :fits_none => :flagged(:fits_none(@listed_with(address, addressed, yes.envelope.sent)))
  }
}

// The offers that a yes which fits none is listed with. If there are some at its address, that's
// taken to be right, apart from the reference's punctuation.
fn Book.listed_with(self, address: Address, addressed: [Size], sent: Moment) -> List<Size> {
  similar = if addressed.is_empty() {
    @similar(address)
  } else {
    @offers_in(@threads.lookalikes(address))
  }

  @preferring(addressed, offer => offer.may_seem_open(sent))
    + similar.filter(at => @offers[at].may_seem_open(sent))
}

pub fn Book.has_open_flag(self, turn: Size) -> Bool {
  @turns[turn].effect is :flagged(_) and not @settled.has(turn)
}

fn Book.turn_of(self, id: Str) -> Size {
  @turns_by_id.get(id) else panic("a log only names earlier messages")
}

pub fn Book.id_of(self, turn: Size) -> Str { @turns[turn].message.envelope.id }

// The deal in this offer's negotiation, which may be on another of its offers.
pub fn Book.deal_beside(self, offer: Size) -> read Deal? {
  @threads.negotiations[@homes[offer]].deal
}

fn Book.addressed(self, address: Address) -> List<Size> {
  claim every at: Size { result.has(at) == @is_addressed(at, address) }
  claim if address.refers_to is none { result.all_distinct(at => at) }

  if address.refers_to is none { return @offers_in(@threads.matching(address)) }
  @referred_to(address).filter(at => @threads.negotiations[@homes[at]].matches(address))
}

// The offers that a mistyped address may have meant.
fn Book.similar(self, address: Address) -> List<Size> {
  claim every at in 0..@offers.size {
    if @resembles(at, address) { result.has(at) }
  }

  var found = Set.of(@referred_to(address))
  if address.refers_to is some(id) { found.extend(@similar_by_turn.get(@turn_of(id)) else []) }
  found.extend(@offers_in(@threads.resembling(address)))
  found.keys()
}

fn Book.referred_to(self, address: Address) -> List<Size> {
  id = address.refers_to else return []
  @offers_by_id.get(id) else panic("a log only refers to earlier offers and amendments")
}

fn Book.offers_in(self, negotiations: [Size]) -> List<Size> {
  claim every at: Size {
    result.has(at) == (at < @homes.size and negotiations.has(@homes[at]))
  }

  claim if negotiations.all_distinct(home => home) { result.all_distinct(at => at) }

  negotiations.flat_map(at => @threads.negotiations[at].offers)
}

// A loose change passes over ended offers if it can. One that gives an id may well mean an ended
// one. A replacement with the change's own time doesn't count, since it may have come second.
// `lasts` says whether an offer's expiry leaves it open to this change.
fn Book.changeable(self, address: Address, now: Moment, lasts: fn(Offer) -> Bool) -> List<Size> {
  addressed = @addressed(address)
  if address.refers_to is not none { return addressed }

  standing = addressed.filter(at => {
    offer = @offers[at]
    offer.withdrawal is none and not offer.was_replaced_before(now) and lasts(offer)
  })

  has_open = standing.any(at => @offers[at].replacement is none)
  fitting = if has_open { standing } else { addressed }
  without_outdated(@offers, fitting, knows: offer => offer.was_replaced_before(now))
}

// Those that pass the test, or all of them if none does.
fn Book.preferring(self, offers: [Size], is_preferred: fn(Offer) -> Bool) -> List<Size> {
  preferred = offers.filter(at => is_preferred(@offers[at]))
  if preferred.is_empty() { copy offers } else { preferred }
}

pub fn Problem.offers(self) -> List<Size> {
  match self {
    :fits_none(offers) | :fits_several(offers) | :refused_ruling(_, offers, _) => offers
    :already_replaced(offer) | :already_withdrawn(offer) | :already_agreed(offer) => [offer]
    :misfit(offer, _) => [offer]
    :replaces_agreed(offer, agreed) => [offer, agreed]
    :refused(fit, _, _) => [fit.offer]
  }
}

// This is the only place that makes a deal.
fn Book.record(edit self, take turn: Turn) {
  proved require not @turns_by_id.has(turn.message.envelope.id)
  proved require every id, _ in @offers_by_id {
    @turns_by_id.has(id) or id == turn.message.envelope.id
  }

  proved require if turn.is_loose() {
    every offer in @offers { not offer.has_message(turn.message.envelope.id) }
  }

  claim if (old turn).effect is :flagged(_) | :ruled(_, :noted) {
    identical(@threads, old @threads)
  }

  claim identical(@turns, old @turns + [old turn])
  claim identical(@offers, old @offers) and identical(@homes, old @homes)

  if turn.effect is :agreed(at, version) | :ruled(_, :agreed(at, version)) {
    deal = Deal {
      acceptance: if turn.effect is :ruled(on, _) {
        @turns[on].message.envelope
      } else {
        turn.message.envelope
      },
      offer_id: @offers[at].id(),
      charges: @offers[at].versions[version].charges,
      ruling_id: if turn.effect is :ruled(_, _) { turn.message.envelope.id } else { none },
    }

    @threads.agree(@homes[at], deal)
  }

  if turn.effect is :ruled(on, _) { @settled.add(on) }
  if turn.placement(@turns.size) is some(placement) {
    change = if turn.effect is :ruled(on, _) { @turns[on].message } else { turn.message }
    if change.refers_to() is some(id) { _ = @follow_ups.get_or_insert(id, placement) }
  }

  @turns_by_id[turn.message.envelope.id] = @turns.size
  @turns.push(turn)
}

// Adds each turn to the negotiations that it concerns, once the whole log has been handled.
fn Book.list_turns(edit self) {
  claim @lists_every_turn()

  var homes_of_rulings = Map<Size, List<Size>>()
  for at in 0..@turns.size {
    invariant every done in 0..at { @lists(done) }

    var homes = @homes_of(at)

    // A ruling also goes wherever its message does, which may be another ruling.
    if @turns[at].effect is :ruled(on, _) | :flagged(:refused_ruling(on, _, _)) {
      homes = Set.of(homes + (homes_of_rulings.get(on) else @homes_of(on))).keys()
      homes_of_rulings[at] = homes
    }

    @list_turn(at, homes)
  }
}

fn Book.list_turn(edit self, at: Size, homes: [Size]) {
  proved require at < @turns.size
  proved require if homes.is_empty() { @turns[at].effect is :flagged(_) | :ruled(_, _) }
  claim @lists(at) and every other: Size {
    if (old self).lists(other) { @lists(other) }
  }

  for done, home in homes {
    invariant done == 0
      or (homes[0] < @threads.negotiations.size and @threads.negotiations[homes[0]].turns.has(at))

    @threads.add_turn(home, at)
  }

  if homes.is_empty() { @strays.push(at) }
}

// A message that's meant joins the negotiations of the offers that its ruling names.
fn Book.homes_of(self, turn: Size) -> List<Size> {
  own = @homes_concerned_by(@turns[turn].effect)
  ruling = @decided_by.get(turn) else return own
  own + @homes_concerned_by(@turns[ruling].effect)
}

fn Book.homes_concerned_by(self, effect: Effect) -> List<Size> {
  match effect {
    :requested(negotiation) => [negotiation]
    :offered(offer, some(replaced)) => [@homes[offer], @homes[replaced]]
    :offered(offer, none) | :amended(offer, _) | :withdrew(offer) | :agreed(offer, _) => [
      @homes[offer],
    ]
    :ruled(_, outcome) => outcome.offers().map(offer => @homes[offer])
    :flagged(problem) => problem.offers().map(offer => @homes[offer])
  }
}
