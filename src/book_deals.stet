// Judges a yes against the offers in the book.
part of book

fn Book.judge(self, address: Address, yes: Yes) -> Effect {
  proved require yes.refers_to == address.refers_to
  claim @is_fair(result, address, yes)

  addressed = @addressed(address)
  prove every at in 0..@offers.size {
    if @is_clear_cut(at, address, yes) {
      addressed.has(at)
        and verdicts.is_plain_yes_to(@offers[at], yes)
        and verdicts.is_sole_survivor(at, @offers, addressed, yes)
        and @deal_beside(at) is none
    }
  }

  prove every at in addressed {
    if address.refers_to is some(id) { @offers[at].has_message(id) or @offers[at].is_in_doubt() }
  }

  prove every at in 0..@offers.size {
    if @may_be_late_for(at, address, yes) {
      addressed.has(at)
        and verdicts.may_be_late_for(@offers[at], @offers, addressed, yes)
        and @deal_beside(at) is none
    }
  }

  match verdicts.decide(@offers, addressed, yes, at => @deal_beside(at) is not none) {
    :deal(fit) | :refused(fit, _) if @deal_beside(fit.offer) is not none =>
      :flagged(:already_agreed(fit.offer))
    :deal(fit) => :agreed(fit.offer, @offers[fit.offer].versions.size - 1)
    :refused(fit, reason) => :flagged(:refused(fit, reason, @offers[fit.offer].versions.size - 1))
    :fits_several(offers) => :flagged(:fits_several(offers))
    :fits_none => :flagged(:fits_none(@listed_with(address, addressed, yes.envelope.sent)))
  }
}

// The offers that a yes which fits none is listed with. If there are some at its address, that's
// taken to be right, apart from the reference's punctuation.
fn Book.listed_with(self, address: Address, addressed: [Size], sent: Moment) -> List<Size> {
  similar = if addressed.is_empty() {
    @similar(address)
  } else {
    @offers_in(@threads.lookalikes(address))
  }

  @preferring(addressed, offer => not offer.is_known_to_have_ended(sent))
    + similar.filter(at => not @offers[at].is_known_to_have_ended(sent))
}

// Those that pass the test, or all of them if none does.
fn Book.preferring(self, offers: [Size], is_preferred: fn(Offer) -> Bool) -> List<Size> {
  preferred = offers.filter(at => is_preferred(@offers[at]))
  if preferred.is_empty() { copy offers } else { preferred }
}

// The deal that this turn makes on this version of the offer.
fn Book.deal_of(self, turn: Turn, at: Size, version: Size) -> Deal {
  Deal {
    acceptance: @subject_of(turn).envelope,
    offer_id: @offers[at].id(),
    charges: @offers[at].versions[version].charges,
    ruling_id: if turn.effect is :ruled(_, _) { turn.message.envelope.id } else { none },
  }
}

// The claims read a message for themselves, so that they'd catch a slip in Yes.of.
spec fn yes_in(message: Message) -> Yes? {
  :acceptance(address, total) = message.body else return none
  Yes { envelope: message.envelope, refers_to: address.refers_to, total }
}

// What an acceptance has to come to, given every offer in the book.
spec fn Book.is_fair(self, effect: Effect, address: Address, yes: Yes) -> Bool {
  (match effect {
    :agreed(at, version) => @bears_out(at, version, address, yes)
    :flagged(_) => true
    else => false
  })
    and (if @fits_two(address, yes) { effect is :flagged(:fits_several(_)) })
    and (every at in 0..@offers.size {
      if @may_be_late_for(at, address, yes) { effect is :flagged(_) }
    })
    and (every at in 0..@offers.size {
      if @is_clear_cut(at, address, yes) { effect is :agreed(agreed, _) and agreed == at }
    })
}

// The yes is addressed to this offer, and agrees to it in this version, which is its latest.
spec fn Book.bears_out(self, at: Int, version: Int, address: Address, yes: Yes) -> Bool {
  @is_addressed(at, address)
    and @offers.get(at) is some(offer)
    and version == offer.versions.size - 1
    and (if address.refers_to is some(id) { offer.has_message(id) })
    and verdicts.is_agreed(offer, yes)
}

spec fn Book.fits_two(self, address: Address, yes: Yes) -> Bool {
  any first, one in @offers {
    any second, other in @offers {
      first != second
        and @is_addressed(first, address)
        and @is_addressed(second, address)
        and verdicts.could_mean(one, yes)
        and verdicts.could_mean(other, yes)
    }
  }
}

// The yes just missed this offer, which has no deal beside it, and there's no fresh quote.
spec fn Book.may_be_late_for(self, at: Int, address: Address, yes: Yes) -> Bool {
  @is_addressed(at, address)
    and @offers.get(at) is some(offer)
    and verdicts.has_just_missed(offer, yes)
    and @negotiation_of(at)?.deal is none
    and every other_at, other in @offers {
      if @is_addressed(other_at, address) { not verdicts.gives_way_to(offer, other, yes) }
    }
}

// It's a plain yes to this offer, which has no deal beside it. The customer knew that any other at
// the address had been replaced.
spec fn Book.is_clear_cut(self, at: Int, address: Address, yes: Yes) -> Bool {
  @offers.get(at) is some(offer)
    and verdicts.is_plain_yes_to(offer, yes)
    and @is_addressed(at, address)
    and (every other_at, other in @offers {
      if other_at != at and @is_addressed(other_at, address) {
        verdicts.knew_it_was_replaced(other, yes)
      }
    })
    and @negotiation_of(at)?.deal is none
}

// The deal in the offer's negotiation is this acceptance of it, at the charges of this version.
spec fn Book.has_deal(self, at: Int, version: Int, acceptance: Envelope, ruling_id: Text?) -> Bool {
  @offers.get(at) is some(offer)
    and offer.versions.get(version) is some(agreed)
    and @negotiation_of(at)?.deal is some(deal)
    and deal.acceptance == acceptance
    and deal.ruling_id == ruling_id
    and deal.offer_id == offer.versions[0].envelope.id
    and identical(deal.charges, agreed.charges)
}

spec fn Book.has_timely_deals(self) -> Bool {
  every turn in @turns { @is_timely(turn) }
}

spec fn Book.is_timely(self, turn: Turn) -> Bool {
  match turn.effect {
    :agreed(at, version) => @was_timely(turn.message, at, version)
    :ruled(on, :agreed(at, version)) =>
      @turns.get(on) is some(yes) and @was_timely(yes.message, at, version)
    else => true
  }
}

spec fn Book.was_timely(self, yes: Message, at: Int, version: Int) -> Bool {
  yes.body is :acceptance(_, _)
    and @offers.get(at) is some(offer)
    and offer.was_on_the_table(version, yes.envelope)
}

// `book` is `before` after the next message of the log.
proof fn keeps_deals_timely(before: Book, book: Book, log: [Message]) {
  require are_in_order(log) and before.turns.size < log.size
  require before.has_handled(log[..before.turns.size]) and before.has_timely_deals()
  require book.turns.size == before.turns.size + 1 and before.turns.is_prefix_of(book.turns)
  require if log[before.turns.size].body is :ruling(_) {
    book.spares_deals(before)
  } else {
    book.follows(before, log[before.turns.size].envelope)
  }

  require if log[before.turns.size].body is :request(_, _) | :acceptance(_, _) {
    identical(book.offers, before.offers)
  }

  require book.is_timely(book.turns[before.turns.size])
  claim book.has_timely_deals()

  prove every turn in before.turns {
    if turn.effect is :agreed(offer, version) { book.was_timely(turn.message, offer, version) }
  }
}

spec fn Book.spares_deals(self, before: Book) -> Bool {
  every at, was in before.offers {
    if before.negotiation_of(at)?.deal is not none {
      @offers.get(at) is some(now)
        and identical(now.versions, was.versions)
        and now.withdrawal == was.withdrawal
        and now.replacement == was.replacement
    }
  }
}

// No deal is on an offer that some message of the log had replaced by the time the yes arrived.
spec fn Book.has_no_deal_on_replaced(self) -> Bool {
  every revision in @turns {
    every turn in @turns {
      match turn.effect {
        :agreed(at, _) => @was_in_time(turn.message, at, revision.message)
        :ruled(on, :agreed(at, _)) =>
          @turns.get(on) is some(yes) and @was_in_time(yes.message, at, revision.message)
        else => true
      }
    }
  }
}

spec fn Book.was_in_time(self, yes: Message, at: Int, revision: Message) -> Bool {
  @offers.get(at) is some(offer)
    and if names_as_replaced(revision, offer) { yes.envelope.received < revision.envelope.sent }
}
