// Decides which offer an acceptance means, and whether that makes a deal.
import ./messages { Envelope }
import ./money { Total }
import ./offers { Offer, Version }

pub data Yes { envelope: Envelope, refers_to: Text? = none, total: Total? = none }

// The positions of an offer, and of the version of it that the customer said yes to.
pub data Fit { offer: Size, version: Size }

pub type Verdict = deal(Fit) | refused(Fit, Refusal) | fits_none | fits_several(List<Size>)

pub type Refusal =
  | withdrawn
  | in_doubt
  | expired
  | crossed  // An amendment hadn't reached the customer.
  | changed  // The customer had the amendment, and still accepted the prices from before it.

// `addressed` has the positions of the offers that match the acceptance's reference, route and
// cargo. The offers are as they stood when it arrived. A deal is at the offer's latest charges.
pub fn decide(offers: [Offer], addressed: [Size], yes: Yes) -> Verdict {
  require every at in addressed { at < offers.size }

  // An expired or withdrawn offer never becomes a deal.
  claim if result is :deal(fit) { addressed.has(fit.offer) and stands(offers[fit.offer], yes) }

  // Nobody is held to a price that they hadn't seen, or that differs from the one they gave.
  claim if result is :deal(fit) {
    customer_had(offers[fit.offer].versions, yes)
      and is_what_they_accepted(offers[fit.offer], fit.version, yes)
  }

  claim if result is :deal(fit) and yes.total is some(total) {
    offers[fit.offer].versions[fit.version].charges.total().is_same(total)
  }

  // An acceptance that fits two offers goes to a person. `accepted_version` says when it fits one.
  claim every first in addressed {
    every second in addressed {
      if first != second
          and accepted_version(offers[first], yes) is not none
          and accepted_version(offers[second], yes) is not none
          and seems_open(offers[first], yes)
          and seems_open(offers[second], yes) {
        result is :fits_several(_)
      }
    }
  }

  // A plain yes to the only offer is a deal, if that stands and the customer has all of it.
  claim if addressed.size == 1 and yes.refers_to is none and yes.total is none {
    if stands(offers[addressed[0]], yes) and customer_had(offers[addressed[0]].versions, yes) {
      result is :deal(_)
    }
  }

  fitting = addressed.filter(at => accepted_version(offers[at], yes) is not none)
  open = fitting.filter(at => not is_known_to_have_ended(offers[at], yes))
  candidates = if open.is_empty() { fitting } else { open }
  if candidates.is_empty() { return :fits_none }
  [only] = candidates else return :fits_several(candidates)

  version = accepted_version(offers[only], yes) else panic("it was chosen because it fits")
  fit = Fit { offer: only, version }
  if refusal(offers[only], version, yes) is some(reason) {
    :refused(fit, reason)
  } else {
    :deal(fit)
  }
}

// Messages with the same time can't be put in order, so the customer isn't taken to have read it.
fn had_arrived(envelope: Envelope, yes: Yes) -> Bool { envelope.received < yes.envelope.sent }

// How many versions the customer could have worked out. One that builds on a delayed amendment
// doesn't count.
fn versions_in_hand(offer: Offer, yes: Yes) -> Size {
  offer.versions.find_where(version => not had_arrived(version.envelope, yes))
    else offer.versions.size
}

// Of the versions in hand that have the total, if it gives one, this is the one that the acceptance
// refers to, or else the latest. An offer that's in doubt could have any total.
fn accepted_version(offer: Offer, yes: Yes) -> Size? {
  // An acceptance fits if any version that the customer had comes to its total, or it gives none.
  claim every at, version in offer.versions {
    if customer_had(offer.versions[..at + 1], yes)
        and (if yes.total is some(total) { version.charges.total().is_same(total) }) {
      result is not none
    }
  }

  in_hand = offer.versions[..versions_in_hand(offer, yes)]
  in_hand.find_where(version => yes.refers_to == version.envelope.id and has_total(version, yes))
    else in_hand.find_last_where(version => has_total(version, yes))
    else in_hand.find_last_where(_ => offer.doubted_by is not none)
}

fn has_total(version: Version, yes: Yes) -> Bool {
  total = yes.total else return true
  version.charges.total().is_same(total)
}

fn is_known_to_have_ended(offer: Offer, yes: Yes) -> Bool {
  if offer.withdrawal is some(withdrawal) and had_arrived(withdrawal, yes) { return true }
  versions_in_hand(offer, yes) == offer.versions.size
    and offer.has_surely_expired(yes.envelope.sent)
}

fn refusal(offer: Offer, version: Size, yes: Yes) -> Refusal? {
  latest = offer.latest().charges
  if offer.doubted_by is not none { return :in_doubt }
  if offer.withdrawal is not none { return :withdrawn }
  if latest.have_expired(yes.envelope.received) { return :expired }
  if versions_in_hand(offer, yes) < offer.versions.size { return :crossed }
  if version + 1 < offer.versions.size
      and not offer.versions[version].charges.have_same_prices(latest) {
    return :changed
  }

  none
}

// The offer isn't withdrawn or in doubt, and every charge outlasts the acceptance's journey.
spec fn stands(offer: Offer, yes: Yes) -> Bool {
  offer.withdrawal is none
    and offer.doubted_by is none
    and every _, charge in offer.versions[offer.versions.size - 1].charges.by_key {
      if charge.expires is some(expiry) { yes.envelope.received < expiry }
    }
}

spec fn customer_had(versions: [Version], yes: Yes) -> Bool {
  every version in versions { version.envelope.received < yes.envelope.sent }
}

// The version is the one that the acceptance picks out, and its prices are still the latest.
spec fn is_what_they_accepted(offer: Offer, at: Int, yes: Yes) -> Bool {
  if at < 0 or at >= offer.versions.size { return false }
  accepted = offer.versions[at]
  latest = offer.versions[offer.versions.size - 1]
  (every key: Text {
    accepted.charges.by_key.get(key)?.price == latest.charges.by_key.get(key)?.price
  })
    and (if yes.total is none and offer.versions.any(each => yes.refers_to == each.envelope.id) {
      yes.refers_to == accepted.envelope.id
    })
}

// The customer had no reason to think that the offer had ended.
spec fn seems_open(offer: Offer, yes: Yes) -> Bool {
  (if offer.withdrawal is some(withdrawal) { yes.envelope.sent <= withdrawal.received })
    and every _, charge in offer.versions[offer.versions.size - 1].charges.by_key {
      if charge.expires is some(expiry) { yes.envelope.sent < expiry }
    }
}
