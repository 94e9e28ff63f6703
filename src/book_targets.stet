// Chooses which of the offers at its address an amendment or a withdrawal may mean.
part of book

// The offers that an amendment may mean.
fn Book.meant_by(self, address: Address, amendment: Amendment, now: Moment) -> List<Size> {
  claim every at in result { @is_addressed(at, address) }
  claim result.is_empty() == not @has_offer_at(address)
  claim every at, offer in @offers {
    if @is_addressed(at, address)
        and (offer.is_good_at(now) or offer.is_good_after(amendment, now)) {
      result.has(at)
    }
  }

  claim if result is [only] { not @is_stale_renewal(only, address, amendment, now) }
  claim if @ties_with_a_revision(address, now) { result.size > 1 }

  fitting = @changeable(address, now, offer => offer.may_last_after(amendment, now))
  prove if @ties_with_a_revision(address, now) {
    fitting.any(one => fitting.any(other => one != other))
  }

  prove every at in fitting { @is_addressed(at, address) }
  prove every at, offer in @offers {
    if @is_addressed(at, address)
        and (offer.is_good_at(now) or offer.is_good_after(amendment, now)) {
      fitting.has(at)
    }
  }

  if fitting.any(at => not @offers[at].has_ended(now)) { return fitting }

  // A renewal passes over a withdrawn or replaced offer only for one that's been quoted since.
  renewable = fitting.filter(at => @offers[at].may_be_renewed_by(amendment, now))
  last_quoted = renewable.map(at => @offers[at].versions[0].envelope.sent).max() else return fitting
  prove any at in fitting { @offers[at].versions[0].envelope.sent == last_quoted }
  @with_called_off(fitting, address, after: last_quoted)
}

// Adds the offers at the address that were called off after that time, keeping the address's order.
fn Book.with_called_off(self, fitting: [Size], address: Address, after: Moment) -> List<Size> {
  claim every at in result { @is_addressed(at, address) }
  claim every at, offer in @offers {
    if @is_addressed(at, address)
        and (fitting.has(at) or offer.was_withdrawn_or_replaced_after(after)) {
      result.has(at)
    }
  }

  kept = Set.of(fitting)
  @addressed(address).filter(at => kept.has(at) or @offers[at].was_called_off_after(after))
}

// A loose change passes over ended offers if it can. One that gives an id may well mean an ended
// one. A replacement with the change's own time doesn't count, since it may have come second.
// `lasts` says whether an offer's expiry leaves it open to this change.
fn Book.changeable(self, address: Address, now: Moment, lasts: fn(Offer) -> Bool) -> List<Size> {
  addressed = @addressed(address)
  if address.refers_to is not none { return addressed }

  standing = addressed.filter(at => {
    offer = @offers[at]
    offer.withdrawal is none and not offer.was_replaced_before(now) and lasts(offer)
  })

  has_open = standing.any(at => @offers[at].replacement is none)
  fitting = if has_open { standing } else { addressed }
  without_outdated(@offers, fitting, knows: offer => offer.was_replaced_before(now))
}

// The amendment would revive this offer, but also fits one that was only withdrawn or replaced
// after this one was first sent, as any newer one must have been.
spec fn Book.is_stale_renewal(
  self,
  at: Int,
  address: Address,
  amendment: Amendment,
  now: Moment,
) -> Bool {
  @offers.get(at) is some(offer)
    and not offer.is_good_at(now)
    and offer.is_good_after(amendment, now)
    and any other_at, other in @offers {
      @is_addressed(other_at, address)
        and other.was_withdrawn_or_replaced_after(offer.versions[0].envelope.sent)
    }
}

// The address fits an offer that was good until it was replaced at this very time, and another that
// hadn't been replaced before then, such as its replacement. The change may have come first.
spec fn Book.ties_with_a_revision(self, address: Address, now: Moment) -> Bool {
  any first, one in @offers {
    any second, other in @offers {
      first != second
        and @is_addressed(first, address)
        and @is_addressed(second, address)
        and one.was_good_until_replaced(now)
        and (if other.replacement is some(replacement) { now <= replacement.first.sent })
    }
  }
}
