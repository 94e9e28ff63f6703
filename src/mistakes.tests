// What the report makes of people's mistakes, where the wrong guess would be a deal.
import ./report { Report }
import ./replays { report_of }
import ./samples {
  at, cheap, dear, expires, instant_accept, instant_amend, instant_offer, instant_withdraw, q1, q2,
  tiles, total,
}

fn flagged(text: Str) -> Report { Report { text: "{text}\n", has_flags: true } }
fn clean(text: Str) -> Report { Report { text: "{text}\n", has_flags: false } }

test "a yes that's a minute late for one offer isn't a deal on the other" {
  expect report_of([cheap(), dear(), instant_accept("y1", at(8, 17, 1), [q1])]) == flagged("""
    Q-1: Shanghai to Rotterdam, 2 x 40HC tiles
      No deal.
        Offer o1: USD 900.00, good until 2027-01-08 17:00 UTC.
        Offer o2: USD 1,700.00, good until 2027-01-15 17:00 UTC.
      FLAG: acceptance y1 fits 2 offers: o1, o2.

    1 negotiation: 0 agreed, 1 flagged for a person.
    """)
}

test "an expired offer counts for less than 72 hours" {
  lines = [
    cheap(),
    dear(),
    instant_accept("y1", at(11, 16, 59), [q1]),
    instant_accept("y2", at(11, 17), [q1]),
  ]
  expect report_of(lines) == flagged("""
    Q-1: Shanghai to Rotterdam, 2 x 40HC tiles
      AGREED at USD 1,700.00, when y2 accepted offer o2.
        Freight  USD  1,700.00  expires 2027-01-15 17:00 UTC
      FLAG: acceptance y1 fits 2 offers: o1, o2.

    1 negotiation: 1 agreed, 1 flagged for a person.
    """)
}

test "an amendment still passes over it, and a total rules it out" {
  lines = [
    cheap(),
    dear(),
    instant_amend("a1", at(9), [q1, `"charges":[{"name":"Freight","amount":"1650.00"}]`]),
    instant_accept("y1", at(10), [q1, total(1650)]),
  ]
  expect report_of(lines) == clean("""
    Q-1: Shanghai to Rotterdam, 2 x 40HC tiles
      AGREED at USD 1,650.00, when y1 accepted offer o2.
        Freight  USD  1,650.00  expires 2027-01-15 17:00 UTC

    1 negotiation: 1 agreed, 0 flagged for a person.
    """)
}

test "a quote that's sent as an offer expires replaces it" {
  expect report_of([cheap(), dear(sent: at(8, 17)), instant_accept("y1", at(8, 17, 1), [q1])])
    == clean("""
      Q-1: Shanghai to Rotterdam, 2 x 40HC tiles
        AGREED at USD 1,700.00, when y1 accepted offer o2.
          Freight  USD  1,700.00  expires 2027-01-15 17:00 UTC

      1 negotiation: 1 agreed, 0 flagged for a person.
      """)
}

test "an expired offer doesn't count if its negotiation has a deal" {
  lines = [
    cheap(),
    instant_accept("y1", at(5), [tiles]),
    dear(q2, sent: at(7), dollars: 950),
    instant_accept("y2", at(11), [tiles]),
  ]
  expect report_of(lines) == clean("""
    Q-1: Shanghai to Rotterdam, 2 x 40HC tiles
      AGREED at USD 900.00, when y1 accepted offer o1.
        Freight  USD  900.00  expires 2027-01-08 17:00 UTC

    Q-2: Shanghai to Rotterdam, 2 x 40HC tiles
      AGREED at USD 950.00, when y2 accepted offer o2.
        Freight  USD  950.00  expires 2027-01-15 17:00 UTC

    2 negotiations: 2 agreed, 0 flagged for a person.
    """)
}

fn charges(items: [(Str, Int)]) -> Text {
  listed = items.map(
    ((name, dollars)) => "\{\"name\":\"{name}\",\"amount\":{dollars},\"currency\":\"USD\"}"
  )
  "\"charges\":[{listed.join(",")}]"
}

test "a misspelled charge isn't billed beside the real one" {
  typo = instant_amend("a1", at(5), [q1, charges([("Frieght", 850)])])
  expect report_of([cheap(), typo, instant_accept("y1", at(6), [q1])]) == flagged("""
    Q-1: Shanghai to Rotterdam, 2 x 40HC tiles
      No deal.
        Offer o1: USD 900.00, in doubt since a1.
      FLAG: amendment a1 casts doubt on offer o1: "Frieght" may be a misspelling of "Freight".
      FLAG: acceptance y1 makes no deal: a1 may have changed or withdrawn offer o1.

    1 negotiation: 0 agreed, 1 flagged for a person.
    """)
}

test "a misspelling can be put right, and short or numbered names can be alike" {
  quoted = charges([("Ocean frieght", 900), ("OTHC", 120), ("Stop 1", 60)])
  added = charges([("Ocean freight", 850), ("DTHC", 140), ("Stop 2", 65)])
  lines = [
    instant_offer("o1", at(4), [q1, tiles, expires(at(8, 17)), quoted]),
    instant_amend("a1", at(5), [q1, added, `"remove":["Ocean frieght"]`]),
    instant_accept("y1", at(6), [q1]),
  ]
  expect report_of(lines) == clean("""
    Q-1: Shanghai to Rotterdam, 2 x 40HC tiles
      AGREED at USD 1,235.00, when y1 accepted offer o1.
        OTHC           USD  120.00  expires 2027-01-08 17:00 UTC
        Stop 1         USD   60.00  expires 2027-01-08 17:00 UTC
        Ocean freight  USD  850.00  expires 2027-01-08 17:00 UTC
        DTHC           USD  140.00  expires 2027-01-08 17:00 UTC
        Stop 2         USD   65.00  expires 2027-01-08 17:00 UTC

    1 negotiation: 1 agreed, 0 flagged for a person.
    """)
}

test "a reference with the wrong punctuation resembles its offer, and doesn't fit it" {
  q11 = `"reference":"Q-11"`
  lines = [
    cheap(),
    dear(reference: q11),
    instant_withdraw("w1", at(5), [`"reference":"Q1"`]),
    instant_accept("y1", at(6), [q1]),
    instant_accept("y2", at(6, 10), [`"reference":"q 11"`]),
    instant_accept("y3", at(6, 11), [q11]),
  ]
  expect report_of(lines) == flagged("""
    Q-1: Shanghai to Rotterdam, 2 x 40HC tiles
      No deal.
        Offer o1: USD 900.00, in doubt since w1.
      FLAG: withdrawal w1 fits no offer, but casts doubt on o1.
      FLAG: acceptance y1 makes no deal: w1 may have changed or withdrawn offer o1.

    Q-11: Shanghai to Rotterdam, 2 x 40HC tiles
      AGREED at USD 1,700.00, when y3 accepted offer o2.
        Freight  USD  1,700.00  expires 2027-01-15 17:00 UTC
      FLAG: acceptance y2 fits no offer that the customer had, but resembles o2.

    2 negotiations: 1 agreed, 2 flagged for a person.
    """)
}
