// Chooses which of the offers at its address an amendment or a withdrawal may mean.
part of book

// The offers that a change may mean. It's a withdrawal if there's no amendment. Of the four rules
// here, the first that applies decides.
fn Book.targets_of(self, address: Address, amendment: Amendment?, now: Moment) -> List<Size> {
  claim every at in result { @is_addressed(at, address) }
  claim result.is_empty() == not @has_offer_at(address)

  // It passes over no offer that's good, or that the amendment would make good.
  claim every at, offer in @offers {
    if @is_addressed(at, address) and is_good_for(offer, amendment, now) { result.has(at) }
  }

  // It doesn't guess at a stale price, or at one side of a tie.
  claim if result is [only] and amendment is some(given) {
    not @is_stale_renewal(only, address, given, now)
  }

  claim if @ties_with_a_revision(address, now) { result.size > 1 }

  // A change that gives an id may well mean an ended offer, so it passes over none.
  addressed = @addressed(address)
  if address.refers_to is not none { return addressed }

  // If no offer is left for it to change, it passes over only those that a later quote outdated.
  // One that's replaced at the change's own time stands, but isn't enough to rule the others out.
  standing = addressed.filter(at => stands_for(@offers[at], amendment, now))
  if standing.all(at => @offers[at].is_called_off()) {
    return without_outdated(@offers, addressed, knows: offer => offer.was_replaced_before(now))
  }

  // A renewal passes over a called-off offer only for one that's been quoted since.
  if amendment is some(given) and @renewal_quoted_at(standing, given, now) is some(quoted) {
    return addressed.filter(
      at => stands_for(@offers[at], amendment, now) or @offers[at].was_called_off_after(quoted)
    )
  }

  // Any other change passes over every offer that doesn't stand.
  standing
}

// A replacement with the change's own time doesn't count, since it may have come second. Nor does
// an expiry that a doubt may hide an extension of, or that the amendment may be renewing.
fn stands_for(offer: Offer, amendment: Amendment?, now: Moment) -> Bool {
  claim if is_good_for(offer, amendment, now) or offer.was_good_until_replaced(now) { result }

  offer.withdrawal is none
    and not offer.was_replaced_before(now)
    and (not offer.has_surely_expired(now)
      or (amendment is some(given) and offer.latest().charges.may_be_renewed_by(given, now)))
}

// When the newest offer that the amendment may renew was first sent, unless it fits an open one.
// An expired offer isn't open for being in doubt, or a second extension would go to its old price.
fn Book.renewal_quoted_at(self, standing: [Size], amendment: Amendment, now: Moment) -> Moment? {
  if standing.any(at => not @offers[at].has_ended(now)) { return none }
  renewable = standing.filter(at => is_renewable(@offers[at], amendment, now))
  renewable.map(at => @offers[at].versions[0].envelope.sent).max()
}

fn is_renewable(offer: Offer, amendment: Amendment, now: Moment) -> Bool {
  claim if not offer.is_good_at(now) and offer.is_good_after(amendment, now) { result }

  not offer.is_called_off() and offer.latest().charges.may_be_renewed_by(amendment, now)
}

spec fn is_good_for(offer: Offer, amendment: Amendment?, now: Moment) -> Bool {
  offer.is_good_at(now) or (amendment is some(given) and offer.is_good_after(given, now))
}

// The amendment would revive this offer, but also fits one that was only withdrawn or replaced
// after this one was first sent, as any newer one must have been.
spec fn Book.is_stale_renewal(
  self,
  at: Int,
  address: Address,
  amendment: Amendment,
  now: Moment,
) -> Bool {
  @offers.get(at) is some(offer)
    and not offer.is_good_at(now)
    and offer.is_good_after(amendment, now)
    and any other_at, other in @offers {
      @is_addressed(other_at, address)
        and other.was_withdrawn_or_replaced_after(offer.versions[0].envelope.sent)
    }
}

// The address fits an offer that was good until it was replaced at this very time, and another that
// hadn't been replaced before then, such as its replacement. The change may have come first.
spec fn Book.ties_with_a_revision(self, address: Address, now: Moment) -> Bool {
  any first, one in @offers {
    any second, other in @offers {
      first != second
        and @is_addressed(first, address)
        and @is_addressed(second, address)
        and one.was_good_until_replaced(now)
        and (if other.replacement is some(replacement) { now <= replacement.first.sent })
    }
  }
}
