// Decides which offer an acceptance means, and whether that makes a deal.
import ./charges
import ./messages { Envelope, Message }
import ./money { Total }
import ./offers { Offer, Version, without_outdated }

// For this long after an offer expires, a yes may be a late one to it.
const late_yes_window = 72h

pub data Yes { envelope: Envelope, refers_to: Text? = none, total: Total? = none }

// The positions of an offer, and of the version of it that the customer said yes to.
pub data Fit { offer: Size, version: Size }

pub type Verdict = deal(Fit) | refused(Fit, Refusal) | fits_none | fits_several(List<Size>)

pub type Refusal =
  | replaced
  | replaced_in_doubt  // It was in doubt too, so nobody knows its charges.
  | withdrawn
  | in_doubt(since: Size)  // The turn of the first message that cast doubt on it at the time.
  | expired
  | crossed  // An amendment hadn't reached the customer.
  | changed  // The customer had the amendment, and still accepted the prices from before it.

pub fn Yes.of(acceptance: Message) -> Yes {
  :acceptance(address, total) = acceptance.body else panic("only an acceptance is a yes")
  Yes { envelope: acceptance.envelope, refers_to: address.refers_to, total }
}

// `addressed` has the positions of the offers that match the acceptance's reference, route and
// cargo. The offers are as they stood when it arrived. A deal is at the offer's latest charges.
// `is_settled` says whether an offer's negotiation has a deal.
pub fn decide(
  offers: [Offer],
  addressed: [Size],
  yes: Yes,
  is_settled: fn(Size) -> Bool,
) -> Verdict {
  require every at in addressed { at < offers.size }

  // The deal's version is the one that the yes picks out.
  claim if result is :deal(fit) {
    is_what_they_accepted(offers[fit.offer], fit.version, yes)
      and is_at_their_total(offers[fit.offer].versions[fit.version], yes)
  }

  // An expired, withdrawn or replaced offer never becomes a deal, and nobody is held to a price
  // that they hadn't seen, or that differs from the one they gave.
  claim if result is :deal(fit) {
    addressed.has(fit.offer) and is_agreed(offers[fit.offer], yes)
  }

  // An acceptance that fits two offers goes to a person.
  claim every first in addressed {
    every second in addressed {
      if first != second and could_mean(offers[first], yes) and could_mean(offers[second], yes) {
        result is :fits_several(_)
      }
    }
  }

  // A yes that may be a late one to an expired offer is never a deal.
  claim every at in addressed {
    if may_be_late_for(offers[at], offers, addressed, yes) and not is_settled(at) {
      result is not :deal(_)
    }
  }

  // A plain yes is a deal on the only offer, or the only one that isn't known to be replaced.
  claim every at in addressed {
    if is_plain_yes_to(offers[at], yes) and is_sole_survivor(at, offers, addressed, yes) {
      result is :deal(fit) and fit.offer == at
    }
  }

  candidates = candidates_for(offers, addressed, yes, is_settled)
  prove every at in addressed {
    if is_plain_yes_to(offers[at], yes) and is_sole_survivor(at, offers, addressed, yes) {
      candidates.size == 1 and candidates[0] == at
    }
  } by {
    prove could_mean(offers[at], yes)
    has_just_one(candidates, at)
  }

  if candidates.is_empty() { return :fits_none }
  [only] = candidates else return :fits_several(candidates)

  version = accepted_version(offers[only], yes) else return :fits_none
  fit = Fit { offer: only, version }
  if refusal(offers[only], version, yes) is some(reason) {
    :refused(fit, reason)
  } else {
    spec accepted = offers[only].versions[version].charges
    spec latest = offers[only].latest().charges
    prove every currency: Text { accepted.cents_in(currency) == latest.cents_in(currency) } by {
      charges.same_prices_same_total(accepted, latest, currency)
    }

    :deal(fit)
  }
}

// The offers that a yes may mean. It passes over those that have ended, if it fits any others.
fn candidates_for(
  offers: [Offer],
  addressed: [Size],
  yes: Yes,
  is_settled: fn(Size) -> Bool,
) -> List<Size> {
  require every at in addressed { at < offers.size }
  claim result.size <= addressed.size and every at in result { addressed.has(at) }
  claim if addressed.all_distinct(at => at) { result.all_distinct(at => at) }

  // If it could mean an open offer, an ended one counts just when the yes may be late for it.
  claim if any at in addressed { could_mean(offers[at], yes) } {
    every at in addressed {
      result.has(at)
        == (could_mean(offers[at], yes)
          or (may_be_late_for(offers[at], offers, addressed, yes) and not is_settled(at)))
    }
  }

  fitting = addressed.filter(at => may_fit(offers[at], yes))
  prove if addressed.all_distinct(at => at) { fitting.all_distinct(at => at) }
  open = fitting.filter(at => not offers[at].is_known_to_have_ended(yes.envelope.sent))
  last_quoted = open.map(at => offers[at].versions[0].envelope.sent).max()
    else return without_outdated(
      offers,
      fitting,
      offer => offer.is_known_to_be_replaced(yes.envelope.sent),
    )

  prove every at in addressed { open.has(at) == could_mean(offers[at], yes) } by {
    could_mean_if_not_ended(offers[at], yes)
  }

  prove every at in open { offers[at].versions[0].envelope.sent <= last_quoted }
  prove any at in open { offers[at].versions[0].envelope.sent == last_quoted }
  prove every at in addressed {
    may_be_late_for(offers[at], offers, addressed, yes)
      == (has_just_missed(offers[at], yes)
        and not offers[at].latest().charges.have_expired(last_quoted))
  }

  fitting.filter(
    at => not offers[at].is_known_to_have_ended(yes.envelope.sent)
      or (not is_settled(at) and still_counts(offers[at], yes, last_quoted))
  )
}

// An offer is ruled out only if it's known what the customer had of it.
fn may_fit(offer: Offer, yes: Yes) -> Bool {
  accepted_version(offer, yes) is not none
    or maybe_read(offer.versions, yes) is not none
    or offer.is_in_doubt()
}

// Messages with the same time can't be put in order, so the customer isn't taken to have read it.
fn had_arrived(envelope: Envelope, yes: Yes) -> Bool { envelope.received < yes.envelope.sent }

// How many versions the customer could have worked out. One that builds on a delayed amendment
// doesn't count.
fn versions_in_hand(versions: [Version], yes: Yes) -> Size {
  versions.find_where(version => not had_arrived(version.envelope, yes)) else versions.size
}

// The latest version that isn't in hand, but that the customer may have read: it overtook an
// earlier one, or arrived just as they said yes. It makes no deal, but they may have meant its
// offer.
fn maybe_read(versions: [Version], yes: Yes) -> Size? {
  claim (result is not none) == may_have_any_total(versions, yes)

  at = try versions.find_last_where(version => version.envelope.received <= yes.envelope.sent)
  if at >= versions_in_hand(versions, yes) { at } else { none }
}

// If the yes doesn't pick out this version, the id of a later one that it may be a yes to.
pub fn rival_of(versions: [Version], version: Version, yes: Yes) -> Text? {
  if yes.total is not none or yes.refers_to == version.envelope.id { return none }

  // The log may say that the message which it names was still on its way.
  yes.refers_to else versions[try maybe_read(versions, yes)].envelope.id
}

// Of the versions in hand that have the total, if it gives one, this is the one that the acceptance
// refers to, or else the latest. An offer that's in doubt could have any total.
fn accepted_version(offer: Offer, yes: Yes) -> Size? {
  claim (result is not none) == fits(offer, yes)
  claim if result is some(at) and not offer.is_in_doubt() {
    is_at_their_total(offer.versions[at], yes)
  }

  claim if is_plain_yes_to(offer, yes) { result == offer.versions.size - 1 }

  in_hand = offer.versions[..versions_in_hand(offer.versions, yes)]
  in_hand.find_where(version => yes.refers_to == version.envelope.id and has_total(version, yes))
    else in_hand.find_last_where(version => has_total(version, yes))
    else in_hand.find_last_where(_ => offer.is_in_doubt())
}

fn has_total(version: Version, yes: Yes) -> Bool {
  claim result == is_at_their_total(version, yes)

  total = yes.total else return true
  version.charges.total().is_same(total)
}

proof fn could_mean_if_not_ended(offer: Offer, yes: Yes) {
  claim if could_mean(offer, yes) { not offer.is_known_to_have_ended(yes.envelope.sent) }
  claim if may_fit(offer, yes) and not offer.is_known_to_have_ended(yes.envelope.sent) {
    could_mean(offer, yes)
  }
}

// An offer that has only just expired isn't passed over, unless there's been a fresh quote since.
// `last_quoted` is when the newest of the open offers that the yes fits was first sent.
fn still_counts(offer: Offer, yes: Yes, last_quoted: Moment) -> Bool {
  claim if may_fit(offer, yes) and not could_mean(offer, yes) {
    result == (has_just_missed(offer, yes) and not offer.latest().charges.have_expired(last_quoted))
  }

  if offer.is_known_to_be_called_off(yes.envelope.sent, counting: :any_withdrawal) { return false }
  offer.latest().charges.first_expiry() is some(expiry)
    and yes.envelope.sent - expiry < late_yes_window
    and last_quoted < expiry
}

fn refusal(offer: Offer, version: Size, yes: Yes) -> Refusal? {
  claim if result is none { stands(offer, yes) and customer_had(offer.versions, yes) }
  claim if is_plain_yes_to(offer, yes) and version == offer.versions.size - 1 { result is none }

  latest = offer.latest().charges
  if offer.replaced_by() is not none {
    return if offer.is_in_doubt() { :replaced_in_doubt } else { :replaced }
  }

  if offer.doubted_by() is some(turn) { return :in_doubt(turn) }
  if offer.withdrawal is not none { return :withdrawn }
  if latest.have_expired(yes.envelope.received) { return :expired }
  if versions_in_hand(offer.versions, yes) < offer.versions.size { return :crossed }
  if version + 1 < offer.versions.size
      and not offer.versions[version].charges.have_same_prices(latest) {
    return :changed
  }

  none
}

// Both sides have agreed to the offer's latest prices, which come to any total that the yes gives.
pub spec fn is_agreed(offer: Offer, yes: Yes) -> Bool {
  stands(offer, yes)
    and customer_had(offer.versions, yes)
    and is_at_their_total(offer.versions[offer.versions.size - 1], yes)
    and any at in 0..offer.versions.size { is_what_they_accepted(offer, at, yes) }
}

// The offer isn't withdrawn, replaced or in doubt, and every charge outlasts the yes's journey.
spec fn stands(offer: Offer, yes: Yes) -> Bool {
  offer.is_good_at(yes.envelope.received) and not offer.is_in_doubt()
}

spec fn customer_had(versions: [Version], yes: Yes) -> Bool {
  every version in versions { version.envelope.received < yes.envelope.sent }
}

// The version is the one that the acceptance picks out, and its prices are still the latest.
spec fn is_what_they_accepted(offer: Offer, at: Int, yes: Yes) -> Bool {
  if at < 0 or at >= offer.versions.size { return false }
  accepted = offer.versions[at]
  latest = offer.versions[offer.versions.size - 1]
  (every key: Text {
    accepted.charges.by_key.get(key)?.price == latest.charges.by_key.get(key)?.price
  })
    and (if yes.total is none and offer.versions.any(each => yes.refers_to == each.envelope.id) {
      yes.refers_to == accepted.envelope.id
    })
}

// If the acceptance gives a total, the version's charges add up to it in every currency.
spec fn is_at_their_total(version: Version, yes: Yes) -> Bool {
  if yes.total is some(total) {
    every currency: Text { version.charges.cents_in(currency) == total.cents(currency) }
  }
}

// The customer had a version that comes to their total, or any version of an offer in doubt.
spec fn fits(offer: Offer, yes: Yes) -> Bool {
  any at, version in offer.versions {
    customer_had(offer.versions[..at + 1], yes)
      and (offer.is_in_doubt() or is_at_their_total(version, yes))
  }
}

// The customer may have read a version without surely having it and all before it, so nobody knows
// what total they made of the offer.
spec fn may_have_any_total(versions: [Version], yes: Yes) -> Bool {
  any at, version in versions {
    version.envelope.received <= yes.envelope.sent and not customer_had(versions[..at + 1], yes)
  }
}

// The offer may fit, and the customer couldn't be sure that it had ended. They may have read the
// message that put it in doubt, even if nothing else had arrived.
pub spec fn could_mean(offer: Offer, yes: Yes) -> Bool {
  (fits(offer, yes) or may_have_any_total(offer.versions, yes) or offer.is_in_doubt())
    and (if offer.withdrawal is some(withdrawal) { yes.envelope.sent <= withdrawal.first.received })
    and (if offer.replacement?.earliest_received is some(received) {
      yes.envelope.sent <= received
    })
    and (offer.is_in_doubt()
      or not customer_had(offer.versions, yes)
      or offer.versions[offer.versions.size - 1].charges.are_good_at(yes.envelope.sent))
}

// The yes fits the offer, but was sent less than 72 hours after its first charge expired. No
// withdrawal or replacement of it had reached the customer.
pub spec fn has_just_missed(offer: Offer, yes: Yes) -> Bool {
  fits(offer, yes)
    and (if offer.withdrawal?.earliest_received is some(received) { yes.envelope.sent <= received })
    and (if offer.replacement?.earliest_received is some(received) {
      yes.envelope.sent <= received
    })
    and offer.latest().charges.first_expiry() is some(expiry)
    and expiry <= yes.envelope.sent
    and yes.envelope.sent - expiry < 72h
}

// The customer knew that each of the others had been replaced.
pub spec fn is_sole_survivor(at: Int, offers: [Offer], addressed: [Size], yes: Yes) -> Bool {
  addressed.all_distinct(each => each) and every other_at in addressed {
    other_at == at or (offers.get(other_at) is some(other) and knew_it_was_replaced(other, yes))
  }
}

proof fn has_just_one(positions: [Size], at: Size) {
  require positions.all_distinct(each => each) and positions.has(at)
  require every each in positions { each == at }
  claim positions.size == 1 and positions[0] == at
}

pub spec fn knew_it_was_replaced(offer: Offer, yes: Yes) -> Bool {
  offer.replacement?.earliest_received is some(received) and received < yes.envelope.sent
}

// The other offer is a fresh quote that the yes could mean: it was first sent once this one
// expired.
pub spec fn gives_way_to(offer: Offer, other: Offer, yes: Yes) -> Bool {
  could_mean(other, yes)
    and offer.latest().charges.first_expiry() is some(expiry)
    and expiry <= other.versions[0].envelope.sent
}

pub spec fn may_be_late_for(offer: Offer, offers: [Offer], addressed: [Size], yes: Yes) -> Bool {
  has_just_missed(offer, yes) and every at in addressed {
    if offers.get(at) is some(other) { not gives_way_to(offer, other, yes) }
  }
}

// The offer stands, the customer had all of it, and any total that they give is its latest.
pub spec fn is_plain_yes_to(offer: Offer, yes: Yes) -> Bool {
  yes.refers_to is none
    and stands(offer, yes)
    and customer_had(offer.versions, yes)
    and is_at_their_total(offer.versions[offer.versions.size - 1], yes)
}
