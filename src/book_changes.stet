// Makes an amendment or a withdrawal to its offer, or else casts doubt on those that it may mean.
part of book

fn Book.amend(edit self, envelope: Envelope, address: Address, amendment: Amendment) -> Effect {
  proved require not @turns_by_id.has(envelope.id)
  claim @follows(old self, envelope)
  claim @files_only(old self, envelope.id)
  claim result is :amended(_, _) | :flagged(_)
  claim if result.is_unplaced() { @only_doubts(old self) }
  claim @took_amendment(old self, envelope, address, amendment)

  candidates = @targets_of(address, amendment, envelope.sent)
  effect = match candidates {
    [] => @fit_none(envelope, address, amendment.may_renew())
    [only] => @amend_offer(only, envelope, amendment)
    else => @fit_several(candidates)
  }

  @offers_by_id[envelope.id] = candidates
  effect
}

fn Book.amend_offer(edit self, at: Size, envelope: Envelope, amendment: Amendment) -> Effect {
  proved require not @turns_by_id.has(envelope.id)
  claim at < @offers.size
  claim @offers[at].has_message(envelope.id) or @offers[at].doubts.has(@turns.size)
  claim if result.is_unplaced() { @only_doubts(old self) }
  claim @offers.size == old @offers.size and every other, was in old @offers {
    now = @offers[other]
    if other != at {
      identical(now, was)
    } else {
      now.withdrawal == was.withdrawal
        and now.replacement == was.replacement
        and (now.is_amended(was, envelope, amendment)
          or (now.versions.size == was.versions.size and now.is_doubted_by(@turns.size)))
    }
  }

  @add_version(at, envelope, amendment) catch misfit {
    @cast_doubt([at])

    // That the offer is gone tells a person more than which charge didn't fit. The amendment may be
    // the revision's, so it stays loose, and a ruling can take it there.
    if @offers[at].replaced_by() is not none { return :flagged(:misfit_on_replaced(at)) }
    return :flagged(:misfit(at, misfit))
  }

  if @too_late(at) is some(problem) { return :flagged(problem) }
  :amended(at, @offers[at].versions.size - 1)
}

// This turns the offer's suspicions into doubts, and a ruling may have lifted some of them.
fn Book.add_version(edit self, at: Size, envelope: Envelope, amendment: Amendment) {
  proved require not @is_still_loose(envelope.id)

  @offers[at].amend(envelope, amendment)
  @offers[at].pass_lifted(@lifted)
}

fn Book.withdraw(edit self, envelope: Envelope, address: Address) -> Effect {
  claim @follows(old self, envelope)
  claim result is :withdrew(_) | :flagged(_)
  claim @took_withdrawal(old self, envelope, address)

  candidates = @targets_of(address, none, envelope.sent)
  match candidates {
    [] => @fit_none(envelope, address, may_renew: false)
    [only] => @withdraw_offer(only, envelope)
    else => @fit_several(candidates)
  }
}

fn Book.withdraw_offer(edit self, at: Size, envelope: Envelope) -> Effect {
  lateness = @too_late(at)
  @offers[at].withdraw(envelope)
  if lateness is some(problem) { :flagged(problem) } else { :withdrew(at) }
}

// A change to an offer that was withdrawn, replaced or agreed can't undo that. It's still made to
// the offer, or a reply to it would fit nothing here, and could be taken as a yes to another.
fn Book.too_late(self, at: Size) -> Problem? {
  if @is_agreed(at) { return :already_agreed(at) }
  if @offers[at].replaced_by() is not none { return :already_replaced(at) }
  if @offers[at].withdrawal is not none { :already_withdrawn(at) } else { none }
}

// An amendment or a withdrawal that can't be placed puts the offers that it may have meant in
// doubt, or one could be accepted as if it had never been sent.
fn Book.fit_several(edit self, candidates: [Size]) -> Effect {
  claim every at in candidates { at < @offers.size and @offers[at].is_doubted_by(@turns.size) }

  claim @only_doubts(old self) and result is :flagged(_)

  @cast_doubt(candidates)
  :flagged(:fits_several(copy candidates))
}

fn Book.cast_doubt(edit self, offers: [Size]) {
  claim every at in offers { at < @offers.size and @offers[at].is_doubted_by(@turns.size) }

  claim @only_doubts(old self)

  @similar_by_turn.get_or_insert(@turns.size, []).extend(offers)
  for at in offers { @offers[at].doubt(@turns.size) }
}

// Offers that have ended are only suspected, or one slip would reopen every old offer on its route.
fn Book.fit_none(edit self, envelope: Envelope, address: Address, may_renew: Bool) -> Effect {
  claim @only_doubts(old self) and result is :flagged(_)
  claim @doubts_similar(old self, envelope, address)

  similar = @similar(address)
  doubted = similar.filter(at => is_doubted_at_once(@offers[at], envelope.sent, may_renew))
  @similar_by_turn.get_or_insert(@turns.size, []).extend(similar)
  for done, at in similar {
    invariant @only_doubts(old self)
    invariant every each in similar[..done] {
      @offers.get(each) is some(now)
        and now.is_stopped_by(@turns.size, old @offers[each], envelope.sent)
    }

    edit offer = @offers[at]
    if is_doubted_at_once(offer, envelope.sent, may_renew) {
      offer.doubt(@turns.size)
    } else {
      offer.suspect(@turns.size)
    }
  }

  :flagged(:fits_none(doubted))
}

// Whether the customer could take the offer to stand, after a change that's sent now.
fn is_doubted_at_once(offer: Offer, now: Moment, may_renew: Bool) -> Bool {
  claim if offer.is_good_at(now) { result }

  not offer.is_known_to_be_called_off(now, counting: :first_withdrawal)
    and (may_renew or not offer.has_surely_expired(now))
}

// Only an offer at the address is amended. Each one there that's good, or that the amendment would
// make good, is amended, or else in doubt. No stale price is revived.
spec fn Book.took_amendment(
  self,
  before: Book,
  envelope: Envelope,
  address: Address,
  amendment: Amendment,
) -> Bool {
  @offers.size == before.offers.size
    and (every at, was in before.offers {
      now = @offers[at]
      now.withdrawal == was.withdrawal
        and now.replacement == was.replacement
        and if now.versions.size != was.versions.size {
          before.is_addressed(at, address)
            and now.is_amended(was, envelope, amendment)
            and not before.is_stale_renewal(at, address, amendment, envelope.sent)
            and not before.ties_with_a_revision(address, envelope.sent)
        } else {
          now.is_doubted_by(before.turns.size)
            or not before.is_addressed(at, address)
            or not (was.is_good_at(envelope.sent) or was.is_good_after(amendment, envelope.sent))
        }
    })
    and (before.has_offer_at(address) or @doubts_similar(before, envelope, address))
}

// Only an offer at the address is withdrawn. Each good one there is withdrawn, or else in doubt.
spec fn Book.took_withdrawal(self, before: Book, envelope: Envelope, address: Address) -> Bool {
  @offers.size == before.offers.size
    and (every at, was in before.offers {
      now = @offers[at]
      now.versions.size == was.versions.size
        and now.replacement == was.replacement
        and if now.withdrawal != was.withdrawal {
          before.is_addressed(at, address)
            and not before.ties_with_a_revision(address, envelope.sent)
        } else {
          now.is_doubted_by(before.turns.size)
            or not (before.is_addressed(at, address) and was.is_good_at(envelope.sent))
        }
    })
    and (before.has_offer_at(address) or @doubts_similar(before, envelope, address))
}

// Each offer that the address resembles is in doubt, or has ended and will be if it's amended.
spec fn Book.doubts_similar(self, before: Book, envelope: Envelope, address: Address) -> Bool {
  every at, was in before.offers {
    if before.resembles(at, address) {
      @offers.get(at) is some(now) and now.is_stopped_by(before.turns.size, was, envelope.sent)
    }
  }
}

spec fn Book.only_doubts(self, before: Book) -> Bool {
  @offers.size == before.offers.size and every at, was in before.offers {
    now = @offers[at]
    identical(now.versions, was.versions)
      and now.withdrawal == was.withdrawal
      and now.replacement == was.replacement
      and now.keeps_doubts(was)
      and now.lifted_count == was.lifted_count
  }
}

// The message with this id, which may be the one that's being handled, has put the offer in doubt
// and is neither void nor meant.
spec fn Book.casts_doubt(self, id: Text, offer: Offer) -> Bool {
  turn = @turns_by_id.get(id) else @turns.size
  offer.doubts.has(turn) and not @lifted.has(turn)
}
