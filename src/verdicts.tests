import ./charges { Amendment, Change, Charge, Charges, Terms }
import ./money { Amount, Price }
import ./samples { minute }

// Each message takes five minutes to arrive.
fn sent_at(at: Int) -> Envelope {
  Envelope { id: "m{at}", sent: minute(at), received: minute(at + 5) }
}

fn dollars(amount: Amount) -> Total { money.total([Price { amount, currency: "USD" }]) }

// Sent at minute 0, and good until minute 100.
fn quote(amount: Amount) -> Offer {
  freight = Charge {
    name: "Freight",
    price: Price { amount, currency: "USD" },
    expires: minute(100),
  }

  Offer.new(sent_at(0), Charges { by_key: Map.of_pairs([("freight", freight)]) })
}

fn amended(take offer: Offer, at: Int, terms: Terms) -> Offer {
  change = Change { name: "Freight", action: :revise(terms) }
  offer.amend(sent_at(at), Amendment { by_key: Map.of_pairs([("freight", change)]) })
  offer
}

fn withdrawn(take offer: Offer, at: Int) -> Offer {
  offer.withdraw(sent_at(at))
  offer
}

fn yes_at(at: Int) -> Yes { Yes { envelope: sent_at(at) } }

fn verdict(offers: [Offer], yes: Yes) -> Verdict {
  decide(offers, List.filled_by(offers.size, at => at), yes, is_settled: _ => false)
}

const original = Fit { offer: 0, version: 0 }
const revision = Fit { offer: 0, version: 1 }

test "a yes has to be sent after the offer arrives, and arrive before it expires" {
  expect verdict([quote(900)], yes_at(5)) == :fits_none
  expect verdict([quote(900)], yes_at(each(6, 94))) == :deal(original)
  expect verdict([quote(900)], yes_at(each(95, 100, 9000))) == :refused(original, :expired)
}

test "an expired offer is renewed by a new expiry, and not by a new amount" {
  expect verdict([amended(quote(900), 200, Terms { expires: minute(300) })], yes_at(210))
    == :deal(revision)
  expect verdict([amended(quote(900), 200, Terms { amount: 800 })], yes_at(210))
    == :refused(revision, :expired)
}

test "a withdrawal stops a deal, whether or not it had reached the customer" {
  expect verdict([withdrawn(quote(900), each(10, 48, 55))], yes_at(50))
    == :refused(original, :withdrawn)
}

test "a yes that crosses an amendment is to the version before it" {
  expect verdict([amended(quote(900), each(45, 50, 55), Terms { amount: 950 })], yes_at(50))
    == :refused(original, :crossed)
}

test "a yes to an earlier version is a deal only if the prices are still the same" {
  to_original = Yes { ..yes_at(50), refers_to: "m0" }
  dearer = amended(quote(900), 20, Terms { amount: 950 })
  expect verdict([dearer], to_original) == :refused(original, :changed)
  expect verdict([dearer], Yes { ..yes_at(50), total: dollars(900) })
    == :refused(original, :changed)
  expect verdict([dearer], Yes { ..to_original, total: dollars(950) }) == :deal(revision)
  expect verdict([amended(quote(900), 20, Terms { expires: minute(300) })], to_original)
    == :deal(original)
}

test "a yes that fits two offers is flagged, unless its total tells them apart" {
  both = [quote(900), quote(700)]
  expect verdict(both, yes_at(50)) == :fits_several([0, 1])
  expect verdict(both, Yes { ..yes_at(50), total: dollars(700) })
    == :deal(Fit { offer: 1, version: 0 })
  expect verdict(both, Yes { ..yes_at(50), total: dollars(700.01) }) == :fits_none

  was_the_same = [amended(quote(700), 20, Terms { amount: 900 }), quote(700)]
  expect verdict(was_the_same, Yes { ..yes_at(50), total: dollars(700) }) == :fits_several([0, 1])
}

test "an offer is ruled out only once the customer could know that it had ended" {
  expect verdict([quote(900), withdrawn(quote(700), 44)], yes_at(50)) == :deal(original)
  expect verdict([quote(900), withdrawn(quote(700), 45)], yes_at(50)) == :fits_several([0, 1])

  both = [amended(quote(900), 20, Terms { expires: minute(300) }), quote(700)]
  expect verdict(both, yes_at(each(99, 100))) == :fits_several([0, 1])
}

// Sent at this minute, and good for weeks.
fn lasting(at: Int) -> Offer {
  var charges = copy quote(1700).latest().charges
  charges.by_key["freight"].expires = minute(50_000)
  Offer.new(sent_at(at), charges)
}

const three_days = 72 * 60

test "an expired offer counts for 72 hours from the expiry of its first charge" {
  fuel = Change {
    name: "Fuel",
    action: :revise(Terms { amount: 5, currency: "USD", expires: minute(900) }),
  }

  var expired = quote(900)
  expired.amend(sent_at(20), Amendment { by_key: Map.of_pairs([("fuel", fuel)]) })
  both = [lasting(0), expired]
  expect verdict(both, yes_at(each(100, 99 + three_days))) == :fits_several([0, 1])
  expect verdict(both, yes_at(100 + three_days)) == :deal(original)
}

test "a yes passes over an expired offer for a fresh quote, but only one that it could mean" {
  expect verdict([lasting(99), quote(900)], yes_at(200)) == :fits_several([0, 1])
  expect verdict([lasting(100), quote(900)], yes_at(200)) == :deal(original)
  expect verdict([lasting(0), quote(900), lasting(100)], yes_at(200)) == :fits_several([0, 2])
  expect verdict([lasting(0), quote(900), lasting(50)], yes_at(200)) == :fits_several([0, 1, 2])

  out_of_reach = each(lasting(198), withdrawn(lasting(100), 150))
  expect verdict([lasting(0), quote(900), out_of_reach], yes_at(200)) == :fits_several([0, 1])

  // An amendment doesn't make an old quote a fresh one.
  expect verdict([amended(lasting(0), 150, Terms { amount: 1650 }), quote(900)], yes_at(200))
    == :fits_several([0, 1])
}

test "an expired offer counts until any withdrawal of it has reached the customer" {
  expect verdict([lasting(0), withdrawn(quote(900), 195)], yes_at(200)) == :fits_several([0, 1])
  expect verdict([lasting(0), withdrawn(quote(900), 194)], yes_at(200)) == :deal(original)

  var repeated = quote(900)
  repeated.withdraw(Envelope { id: "slow", sent: minute(150), received: minute(900) })
  expect verdict([lasting(0), withdrawn(repeated, 194)], yes_at(200)) == :deal(original)
}

test "a late yes that gives the expired offer's total is refused as late" {
  expect verdict([quote(900), lasting(0)], Yes { ..yes_at(200), total: dollars(900) })
    == :refused(original, :expired)
}

test "an offer that's in doubt makes no deal" {
  var offer = quote(900)
  offer.doubt(1)
  expect verdict([offer], yes_at(50)) == :refused(original, :in_doubt(1))
}

test "a total doesn't rule out an offer that's in doubt" {
  var doubted = quote(900)
  doubted.doubt(1)
  expect verdict([doubted, quote(700)], Yes { ..yes_at(50), total: dollars(700) })
    == :fits_several([0, 1])
}
