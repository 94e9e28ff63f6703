// The terms that the book's claims are written in. None of this is ever run.
part of book

// The offer agrees with everything in the address.
spec fn Book.is_addressed(self, at: Int, address: Address) -> Bool {
  @negotiation_of(at) is some(negotiation)
    and negotiation.agrees_with(address)
    and (if address.refers_to is some(id) { is_listed(@offers_by_id.get(id), at) })
}

// What an acceptance has to come to, given every offer in the book.
spec fn Book.is_fair(self, effect: Effect, address: Address, yes: Yes) -> Bool {
  (match effect {
    :agreed(at, version) => @bears_out(at, version, address, yes)
    :flagged(_) => true
    else => false
  })
    and (if @fits_two(address, yes) { effect is :flagged(:fits_several(_)) })
    and (every at in 0..@offers.size {
      if @may_be_late_for(at, address, yes) { effect is :flagged(_) }
    })
    and (every at in 0..@offers.size {
      if @is_clear_cut(at, address, yes) { effect is :agreed(agreed, _) and agreed == at }
    })
}

// The yes is addressed to this offer, and agrees to it in this version, which is its latest.
spec fn Book.bears_out(self, at: Int, version: Int, address: Address, yes: Yes) -> Bool {
  @is_addressed(at, address)
    and @offers.get(at) is some(offer)
    and version == offer.versions.size - 1
    and (if address.refers_to is some(id) { offer.has_message(id) })
    and verdicts.is_agreed(offer, yes)
}

spec fn Book.fits_two(self, address: Address, yes: Yes) -> Bool {
  any first, one in @offers {
    any second, other in @offers {
      first != second
        and @is_addressed(first, address)
        and @is_addressed(second, address)
        and verdicts.could_mean(one, yes)
        and verdicts.could_mean(other, yes)
    }
  }
}

// The yes just missed this offer, which has no deal beside it, and there's no fresh quote.
spec fn Book.may_be_late_for(self, at: Int, address: Address, yes: Yes) -> Bool {
  @is_addressed(at, address)
    and @offers.get(at) is some(offer)
    and verdicts.has_just_missed(offer, yes)
    and @negotiation_of(at)?.deal is none
    and every other_at, other in @offers {
      if @is_addressed(other_at, address) { not verdicts.gives_way_to(offer, other, yes) }
    }
}

// It's a plain yes to this offer, which has no deal beside it. The customer knew that any other at
// the address had been replaced.
spec fn Book.is_clear_cut(self, at: Int, address: Address, yes: Yes) -> Bool {
  @offers.get(at) is some(offer)
    and verdicts.is_plain_yes_to(offer, yes)
    and @is_addressed(at, address)
    and (every other_at, other in @offers {
      if other_at != at and @is_addressed(other_at, address) {
        verdicts.knew_it_was_replaced(other, yes)
      }
    })
    and @negotiation_of(at)?.deal is none
}

// The deal in the offer's negotiation is this acceptance of it, at the charges of this version.
spec fn Book.has_deal(self, at: Int, version: Int, acceptance: Envelope, ruling_id: Text?) -> Bool {
  @offers.get(at) is some(offer)
    and offer.versions.get(version) is some(agreed)
    and @negotiation_of(at)?.deal is some(deal)
    and deal.acceptance == acceptance
    and deal.ruling_id == ruling_id
    and deal.offer_id == offer.versions[0].envelope.id
    and identical(deal.charges, agreed.charges)
}

spec fn Book.has_handled(self, log: [Message]) -> Bool {
  @turns.size == log.size and every at, turn in @turns { identical(turn.message, log[at]) }
}

pub spec fn Book.lists_every_turn(self) -> Bool {
  every at in 0..@turns.size { @lists(at) }
}

spec fn Book.lists(self, turn: Int) -> Bool {
  is_listed(@strays, turn)
    or any negotiation in @threads.negotiations { is_listed(negotiation.turns, turn) }
}

spec fn Book.has_timely_deals(self) -> Bool {
  every turn in @turns { @is_timely(turn) }
}

// `book` is `before` after the next message of the log.
proof fn keeps_deals_timely(before: Book, book: Book, log: [Message]) {
  require are_in_order(log) and before.turns.size < log.size
  require before.has_handled(log[..before.turns.size]) and before.has_timely_deals()
  require book.turns.size == before.turns.size + 1 and before.turns.is_prefix_of(book.turns)
  require if log[before.turns.size].body is :ruling(_) {
    book.spares_deals(before)
  } else {
    book.follows(before, log[before.turns.size].envelope)
  }

  require if log[before.turns.size].body is :request(_, _) | :acceptance(_, _) {
    identical(book.offers, before.offers)
  }

  require book.is_timely(book.turns[before.turns.size])
  claim book.has_timely_deals()

  prove every turn in before.turns {
    if turn.effect is :agreed(offer, version) { book.was_timely(turn.message, offer, version) }
  }
}

// No deal is on an offer that some message of the log had replaced by the time the yes arrived.
spec fn Book.has_no_deal_on_replaced(self) -> Bool {
  every revision in @turns {
    every turn in @turns {
      match turn.effect {
        :agreed(at, _) => @was_in_time(turn.message, at, revision.message)
        :ruled(on, :agreed(at, _)) =>
          @turns.get(on) is some(yes) and @was_in_time(yes.message, at, revision.message)
        else => true
      }
    }
  }
}

spec fn Book.was_in_time(self, yes: Message, at: Int, revision: Message) -> Bool {
  @offers.get(at) is some(offer)
    and if names_as_replaced(revision, offer) { yes.envelope.received < revision.envelope.sent }
}

spec fn names_as_replaced(message: Message, offer: Offer) -> Bool {
  message.body is :offer(_, _, _, some(id)) and id == offer.versions[0].envelope.id
}

// An offer is replaced only by a message that names it, and has been since each such was sent.
spec fn Book.replaces_as_told(self) -> Bool {
  (every offer in @offers {
    if offer.replacement is some(envelope) {
      any turn in @turns {
        turn.message.envelope == envelope and names_as_replaced(turn.message, offer)
      }
    }
  })
    and every turn in @turns {
      if turn.message.body is :offer(_, _, _, some(_)) {
        any offer in @offers {
          names_as_replaced(turn.message, offer)
            and offer.replacement is some(first)
            and first.sent <= turn.message.envelope.sent
        }
      }
    }
}

// The message replaced the offer that it names, if any, and no other.
spec fn Book.replaces_just(self, before: Book, message: Message) -> Bool {
  before.offers.size <= @offers.size
    and (if message.body is :offer(_, _, _, some(_)) {
      any was in before.offers { names_as_replaced(message, was) }
    })
    and every at, now in @offers {
      if before.offers.get(at) is some(was) {
        now.versions[0].envelope == was.versions[0].envelope
          and if names_as_replaced(message, was) {
            now.replacement == (was.replacement else message.envelope)
          } else {
            now.replacement == was.replacement
          }
      } else {
        now.replacement is none
      }
    }
}

// `book` is `before` after the next message of the log.
proof fn keeps_replacing_as_told(before: Book, book: Book, log: [Message]) {
  require are_in_order(log) and before.turns.size < log.size
  require before.has_handled(log[..before.turns.size]) and before.replaces_as_told()
  require book.turns.size == before.turns.size + 1 and before.turns.is_prefix_of(book.turns)
  require identical(book.turns[before.turns.size].message, log[before.turns.size])
  require book.replaces_just(before, log[before.turns.size])
  claim book.replaces_as_told()
}

spec fn Book.spares_deals(self, before: Book) -> Bool {
  every at, was in before.offers {
    if before.negotiation_of(at)?.deal is not none {
      @offers.get(at) is some(now)
        and identical(now.versions, was.versions)
        and now.withdrawal == was.withdrawal
        and now.replacement == was.replacement
    }
  }
}

spec fn Book.is_timely(self, turn: Turn) -> Bool {
  match turn.effect {
    :agreed(at, version) => @was_timely(turn.message, at, version)
    :ruled(on, :agreed(at, version)) =>
      @turns.get(on) is some(yes) and @was_timely(yes.message, at, version)
    else => true
  }
}

spec fn Book.was_timely(self, yes: Message, at: Int, version: Int) -> Bool {
  yes.body is :acceptance(_, _)
    and @offers.get(at) is some(offer)
    and offer.was_on_the_table(version, yes.envelope)
}

spec fn Book.follows(self, before: Book, envelope: Envelope) -> Bool {
  every at, earlier in before.offers {
    @offers.get(at) is some(offer) and offer.follows(earlier, envelope)
  }
}

// There's one more offer, with just these charges, under this reference, route and cargo. The one
// that it names is replaced, and the others are untouched.
spec fn Book.took_offer(
  self,
  before: Book,
  envelope: Envelope,
  reference: Name,
  shipment: Shipment,
  charges: Charges,
  replaces: Text?,
) -> Bool {
  at = before.offers.size
  @offers.size == at + 1
    and (if replaces is some(id) {
      any was in before.offers { was.versions[0].envelope.id == id }
    })
    and (every other, was in before.offers {
      if replaces == was.versions[0].envelope.id {
        @offers[other].is_replaced(was, envelope)
      } else {
        identical(@offers[other], was)
      }
    })
    and @offers[at].versions.size == 1
    and @offers[at].versions[0].envelope == envelope
    and identical(@offers[at].versions[0].charges, charges)
    and @offers[at].withdrawal is none
    and @offers[at].replacement is none
    and not @offers[at].is_in_doubt()
    and @negotiation_of(at) is some(negotiation)
    and negotiation.has_reference(reference)
    and negotiation.has_shipment(shipment)
}

// Only an offer at the address is amended. Each one there that's good, or that the amendment would
// make good, is amended, or else in doubt. No stale price is revived.
spec fn Book.took_amendment(
  self,
  before: Book,
  envelope: Envelope,
  address: Address,
  amendment: Amendment,
) -> Bool {
  @offers.size == before.offers.size
    and (every at, was in before.offers {
      now = @offers[at]
      now.withdrawal == was.withdrawal
        and now.replacement == was.replacement
        and if now.versions.size != was.versions.size {
          before.is_addressed(at, address)
            and now.is_amended(was, envelope, amendment)
            and not before.is_stale_renewal(at, address, amendment, envelope.sent)
            and not before.ties_with_a_revision(address, envelope.sent)
        } else {
          now.is_doubted_by(before.turns.size)
            or not before.is_addressed(at, address)
            or not (was.is_good_at(envelope.sent) or was.is_good_after(amendment, envelope.sent))
        }
    })
    and (before.has_offer_at(address) or @doubts_similar(before, envelope, address))
}

// The amendment would revive this offer, but also fits one that was only withdrawn or replaced
// after this one was first sent, as any newer one must have been.
spec fn Book.is_stale_renewal(
  self,
  at: Int,
  address: Address,
  amendment: Amendment,
  now: Moment,
) -> Bool {
  @offers.get(at) is some(offer)
    and not offer.is_good_at(now)
    and offer.is_good_after(amendment, now)
    and any other_at, other in @offers {
      @is_addressed(other_at, address) and other.was_ended_after(offer.versions[0].envelope.sent)
    }
}

// Only an offer at the address is withdrawn. Each good one there is withdrawn, or else in doubt.
spec fn Book.took_withdrawal(self, before: Book, envelope: Envelope, address: Address) -> Bool {
  @offers.size == before.offers.size
    and (every at, was in before.offers {
      now = @offers[at]
      now.versions.size == was.versions.size
        and now.replacement == was.replacement
        and if now.withdrawal != was.withdrawal {
          before.is_addressed(at, address)
            and not before.ties_with_a_revision(address, envelope.sent)
        } else {
          now.is_doubted_by(before.turns.size)
            or not (before.is_addressed(at, address) and was.is_good_at(envelope.sent))
        }
    })
    and (before.has_offer_at(address) or @doubts_similar(before, envelope, address))
}

// The address fits an offer that was good until it was replaced at this very time, and another that
// hadn't been replaced before then, such as its replacement. The change may have come first.
spec fn Book.ties_with_a_revision(self, address: Address, now: Moment) -> Bool {
  any first, one in @offers {
    any second, other in @offers {
      first != second
        and @is_addressed(first, address)
        and @is_addressed(second, address)
        and one.was_good_until_replaced(now)
        and (if other.replacement is some(replacement) { now <= replacement.sent })
    }
  }
}

spec fn Book.has_offer_at(self, address: Address) -> Bool {
  any at in 0..@offers.size { @is_addressed(at, address) }
}

// Each offer that the address resembles is in doubt, or has ended and will be if it's amended.
spec fn Book.doubts_similar(self, before: Book, envelope: Envelope, address: Address) -> Bool {
  every at, was in before.offers {
    if before.resembles(at, address) {
      @offers.get(at) is some(now) and now.is_stopped_by(before.turns.size, was, envelope.sent)
    }
  }
}

// The address refers to the offer, or may be a mistyped one for its negotiation.
spec fn Book.resembles(self, at: Int, address: Address) -> Bool {
  (address.refers_to is some(id) and is_listed(@offers_by_id.get(id), at))
    or (@negotiation_of(at) is some(negotiation) and negotiation.resembles(address))
}

spec fn Book.only_doubts(self, before: Book) -> Bool {
  @offers.size == before.offers.size and every at, was in before.offers {
    now = @offers[at]
    identical(now.versions, was.versions)
      and now.withdrawal == was.withdrawal
      and now.replacement == was.replacement
      and now.keeps_doubts(was)
      and now.lifted_count == was.lifted_count
  }
}

spec fn Book.negotiation_of(self, at: Int) -> Negotiation? {
  @threads.negotiations.get(try @homes.get(at))
}

spec fn Book.files_every_version(self) -> Bool {
  every at, offer in @offers {
    every version in offer.versions { is_listed(@offers_by_id.get(version.envelope.id), at) }
  }
}

// This id leads to each offer that has a new version, and other ids lead where they did before.
spec fn Book.files_only(self, before: Book, id: Text) -> Bool {
  (every other: Text {
    other == id or @offers_by_id.get(other) == before.offers_by_id.get(other)
  })
    and every at, offer in @offers {
      before.offers.get(at)?.versions.size == offer.versions.size
        or is_listed(@offers_by_id.get(id), at)
    }
}

// The message with this id, which may be the one that's being handled, has put the offer in doubt
// and is neither void nor meant.
spec fn Book.casts_doubt(self, id: Text, offer: Offer) -> Bool {
  turn = @turns_by_id.get(id) else @turns.size
  offer.doubts.has(turn) and not @lifted.has(turn)
}

spec fn Book.is_still_loose(self, id: Text) -> Bool {
  @turns_by_id.get(id) is some(at)
    and @turns.get(at) is some(turn)
    and turn.is_loose()
    and not @decided_by.has(at)
}

// A ruling that's refused or only notes leaves every offer and doubt alone. Any other lifts the
// doubt of its own message and no other's, and does to the offers that it names what that message
// says. It moves no amendment away from a follow-up that has gone to an offer for good.
spec fn Book.took_ruling(self, before: Book, ruling: Ruling, effect: Effect) -> Bool {
  match effect {
    :flagged(_) => @has_offers_of(before)
      and ruling.decision is not :noted
      and not (ruling.decision is :void and before.is_still_loose(ruling.on))
    :ruled(on, outcome) => before.turns.get(on) is some(turn)
      and turn.message.envelope.id == ruling.on
      and match ruling.decision {
        :noted => outcome is :noted and @has_offers_of(before)
        :void => outcome is :voided
          and turn.is_loose()
          and @lifts_just(before, on)
          and @changes_just(before, turn.message, Set())
          and @offers_by_id.get(ruling.on)?.size == 0
        :meant(ids) => not before.decided_by.has(on) and match outcome {
          :noted | :voided => false
          :amended(_) | :withdrew(_) => turn.is_loose()
            and @lifts_just(before, on)
            and @changes_just(before, turn.message, ids)
            and (if turn.message.body is :amendment(_, _) {
              not before.has_placed_follow_up(ruling.on)
            })
          :agreed(at, version) => identical(@offers, before.offers)
            and identical(@lifted, before.lifted)
            and turn.effect is :flagged(_)
            and before.may_be_ruled_a_deal(turn.message, ids, at, version)
        }
      }
    else => false
  }
}

// An amendment or a withdrawal refers to this id, and no ruling can move it, since it wasn't loose
// or has been meant.
spec fn Book.has_placed_follow_up(self, id: Text) -> Bool {
  any turn in @turns {
    @change_placed_by(turn)?.body is some(:amendment(address, _) | :withdrawal(address))
      and address.refers_to == id
  }
}

spec fn Book.change_placed_by(self, turn: Turn) -> Message? {
  match turn.effect {
    :ruled(on, :amended(_) | :withdrew(_)) => @turns.get(on)?.message
    :flagged(:fits_several(_) | :fits_none(_) | :misfit(_, _)) => none
    :amended(_, _) | :withdrew(_) | :flagged(_) => turn.message
    :requested(_) | :offered(_, _) | :agreed(_, _) | :ruled(_, _) => none
  }
}

spec fn Book.has_offers_of(self, before: Book) -> Bool {
  identical(@offers, before.offers)
    and identical(@offers_by_id, before.offers_by_id)
    and identical(@similar_by_turn, before.similar_by_turn)
    and identical(@decided_by, before.decided_by)
    and identical(@lifted, before.lifted)
}

// This turn wasn't void or meant before. Now its doubt is lifted, and no other turn's.
spec fn Book.lifts_just(self, before: Book, on: Size) -> Bool {
  not before.decided_by.has(on)
    and every turn: Size { @lifted.has(turn) == (turn == on or before.lifted.has(turn)) }
}

// The change is made to the offers with these ids, which weren't withdrawn or replaced and had no
// deal beside them, and to no others.
spec fn Book.changes_just(self, before: Book, change: Message, ids: Set<Text>) -> Bool {
  @offers.size == before.offers.size and every at, was in before.offers {
    is_named = ids.has(was.versions[0].envelope.id)
    @offers[at].took_only(was, change, is_named)
      and if is_named {
        was.withdrawal is none
          and was.replacement is none
          and before.negotiation_of(at)?.deal is none
      }
  }
}

// It's a yes to the one named offer, in this version, which is its latest.
spec fn Book.may_be_ruled_a_deal(
  self,
  message: Message,
  ids: Set<Text>,
  at: Int,
  version: Int,
) -> Bool {
  @offers.get(at) is some(offer)
    and ids.size == 1
    and ids.has(offer.versions[0].envelope.id)
    and version == offer.versions.size - 1
    and @is_yes_to(message, offer)
}

spec fn Book.is_yes_to(self, message: Message, offer: Offer) -> Bool {
  message.body is :acceptance(address, total)
    and @accepts(offer, Yes { envelope: message.envelope, refers_to: address.refers_to, total })
}

// If the yes gives only a `refers_to`, that message left some offer at this one's latest prices.
spec fn Book.accepts(self, offer: Offer, yes: Yes) -> Bool {
  verdicts.is_agreed(offer, yes)
    and if yes.total is none and yes.refers_to is some(id) {
      any other in @offers {
        any version in other.versions {
          version.envelope.id == id and every key: Text {
            version.charges.by_key.get(key)?.price == offer.latest().charges.by_key.get(key)?.price
          }
        }
      }
    }
}
