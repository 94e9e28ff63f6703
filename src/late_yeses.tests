// What becomes of a yes that may be a late one to an expired offer, when it fits another too.
import ./replays { clean, flagged, last_effect, report_of, summary }
import ./samples {
  accept, at, cheap, dear, freight, instant_accept, instant_amend, offer, offer_a, offer_b, q1, q2,
  refers_to, shipment, tiles, total,
}

test "a yes that's a minute late for one offer isn't a deal on the other" {
  expect report_of([cheap(), dear(), instant_accept("y1", at(8, 17, 1), [q1])]) == flagged("""
    Q-1: Shanghai to Rotterdam, 2 x 40HC tiles
      No deal.
        Offer o1: USD 900.00, good until 2027-01-08 17:00 UTC.
        Offer o2: USD 1,700.00, good until 2027-01-15 17:00 UTC.
      FLAG: acceptance y1 fits 2 offers: o1, o2.

    1 negotiation: 0 agreed, 1 flagged for a person.
    """)
}

test "an expired offer counts for less than 72 hours" {
  lines = [
    cheap(),
    dear(),
    instant_accept("y1", at(11, 16, 59), [q1]),
    instant_accept("y2", at(11, 17), [q1]),
  ]
  expect report_of(lines) == flagged("""
    Q-1: Shanghai to Rotterdam, 2 x 40HC tiles
      AGREED at USD 1,700.00, when y2 accepted offer o2.
        Freight  USD  1,700.00  expires 2027-01-15 17:00 UTC
      FLAG: acceptance y1 fits 2 offers: o1, o2.

    1 negotiation: 1 agreed, 1 flagged for a person.
    """)
}

test "a new price passes over an offer that has just expired, and a total rules that one out" {
  lines = [
    cheap(),
    dear(),
    instant_amend("a1", at(9), [q1, `"charges":[{"name":"Freight","amount":"1650.00"}]`]),
    instant_accept("y1", at(10), [q1, total(1650)]),
  ]
  expect report_of(lines) == clean("""
    Q-1: Shanghai to Rotterdam, 2 x 40HC tiles
      AGREED at USD 1,650.00, when y1 accepted offer o2.
        Freight  USD  1,650.00  expires 2027-01-15 17:00 UTC

    1 negotiation: 1 agreed, 0 flagged for a person.
    """)
}

test "a yes passes over an expired offer for a fresh quote that was sent as it expired" {
  expect report_of([cheap(), dear(sent: at(8, 17)), instant_accept("y1", at(8, 17, 1), [q1])])
    == clean("""
      Q-1: Shanghai to Rotterdam, 2 x 40HC tiles
        AGREED at USD 1,700.00, when y1 accepted offer o2.
          Freight  USD  1,700.00  expires 2027-01-15 17:00 UTC

      1 negotiation: 1 agreed, 0 flagged for a person.
      """)
}

test "an expired offer doesn't count if its negotiation has a deal" {
  lines = [
    cheap(),
    instant_accept("y1", at(5), [tiles]),
    dear(q2, sent: at(7), dollars: 950),
    instant_accept("y2", at(11), [tiles]),
  ]
  expect report_of(lines) == clean("""
    Q-1: Shanghai to Rotterdam, 2 x 40HC tiles
      AGREED at USD 900.00, when y1 accepted offer o1.
        Freight  USD  900.00  expires 2027-01-08 17:00 UTC

    Q-2: Shanghai to Rotterdam, 2 x 40HC tiles
      AGREED at USD 950.00, when y2 accepted offer o2.
        Freight  USD  950.00  expires 2027-01-15 17:00 UTC

    2 negotiations: 2 agreed, 0 flagged for a person.
    """)
}

test "a late yes fits an expired offer in another negotiation, unless its address rules that out" {
  quotes = [offer_a(), offer("c", 20, [q2, shipment, freight(800)])]
  expect summary(quotes + [accept("yes", 110, [shipment])]) == ["a yes", "c yes"]
  expect last_effect(quotes + [accept("yes", 110, [q2])]) == :agreed(1, 0)
  expect last_effect([offer_a(), offer_b(), accept("yes", 110, [refers_to("b")])]) == :agreed(1, 0)
}
