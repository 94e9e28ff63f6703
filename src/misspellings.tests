// What the report makes of an amendment that may be misspelling a charge's name.
import ./replays { clean, flagged, report_of }
import ./samples { at, cheap, expires, instant_accept, instant_amend, instant_offer, q1, tiles }

fn charges(items: [(Str, Int)]) -> Text {
  listed = items.map(
    ((name, dollars)) => "\{\"name\":\"{name}\",\"amount\":{dollars},\"currency\":\"USD\"}"
  )
  "\"charges\":[{listed.join(",")}]"
}

test "a misspelled charge isn't billed beside the real one" {
  typo = instant_amend("a1", at(5), [q1, charges([("Frieght", 850)])])
  expect report_of([cheap(), typo, instant_accept("y1", at(6), [q1])]) == flagged("""
    Q-1: Shanghai to Rotterdam, 2 x 40HC tiles
      No deal.
        Offer o1: USD 900.00, in doubt since a1.
      FLAG: amendment a1 casts doubt on offer o1: "Frieght" may be a misspelling of "Freight".
      FLAG: acceptance y1 makes no deal: a1 may have changed or withdrawn offer o1.

    1 negotiation: 0 agreed, 1 flagged for a person.
    """)
}

test "a misspelling can be put right, and short or numbered names can be alike" {
  quoted = charges([("Ocean frieght", 900), ("OTHC", 120), ("Stop 1", 60)])
  added = charges([("Ocean freight", 850), ("DTHC", 140), ("Stop 2", 65)])
  lines = [
    instant_offer("o1", at(4), [q1, tiles, expires(at(8, 17)), quoted]),
    instant_amend("a1", at(5), [q1, added, `"remove":["Ocean frieght"]`]),
    instant_accept("y1", at(6), [q1]),
  ]
  expect report_of(lines) == clean("""
    Q-1: Shanghai to Rotterdam, 2 x 40HC tiles
      AGREED at USD 1,235.00, when y1 accepted offer o1.
        OTHC           USD  120.00  expires 2027-01-08 17:00 UTC
        Stop 1         USD   60.00  expires 2027-01-08 17:00 UTC
        Ocean freight  USD  850.00  expires 2027-01-08 17:00 UTC
        DTHC           USD  140.00  expires 2027-01-08 17:00 UTC
        Stop 2         USD   65.00  expires 2027-01-08 17:00 UTC

    1 negotiation: 1 agreed, 0 flagged for a person.
    """)
}
