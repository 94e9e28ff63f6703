// Which offer an amendment goes to, when it may be renewing one that has expired.
import ./report { Report }
import ./replays { flagged, flags_of, gist, last_effect, report_of, summary }
import ./samples {
  accept, alternative, amend, at, expires, extend, extension, freight, instant_accept,
  instant_amend, instant_offer, instant_withdraw, lasting, meant, offer_a, offer_b, q1, q1b,
  refers_to, replaces, revised, ruling, tiles, void, withdraw,
}

fn december() -> Text {
  instant_offer("o0", at(-30), [q1, tiles, expires(at(-23, 17)), freight(900)])
}

fn january() -> Text {
  instant_offer("o1", at(4), [q1, tiles, expires(at(8, 17)), freight(1400)])
}

test "a change passes over an expired offer, unless it could be renewing it" {
  expect last_effect([offer_a(), offer_b(), amend("x", 100, [q1, freight(1)])]) == :amended(1, 1)
  expect last_effect([offer_a(), offer_b(), withdraw("x", 100, [q1])]) == :withdrew(1)
  expect last_effect([offer_a(), offer_b(), amend("x", 100, [q1, extension(900)])])
    == :flagged(:fits_several([0, 1]))
}

test "a removal that may be renewing an expired offer fits that one as well as an open one" {
  fuel = `"charges":[{"name":"Fuel","amount":50,"currency":"USD"}]`
  lines = [
    offer_a(),
    offer_b(),
    amend("fuel a", 30, [refers_to("a"), fuel]),
    amend("fuel b", 30, [refers_to("b"), fuel]),
    amend("longer", 40, [refers_to("a"), extension(500)]),
  ]
  remove = `"remove":["Fuel"]`
  loose = amend("x", 100, [q1, remove])
  expect summary(lines + [loose, accept("yes", 110, [q1])]) == ["a b fuel a fuel b longer x yes"]
  expect last_effect(lines + [loose]) == :flagged(:fits_several([0, 1]))
  expect last_effect(lines + [amend("x", 100, [refers_to("a"), remove])]) == :amended(0, 3)
}

test "a removal passes over an offer whose charges have all lapsed" {
  all_in = `"charges":[{"name":"All-in","amount":750,"currency":"USD"}],"remove":["Freight"]`
  expect last_effect([offer_a(), offer_b(), amend("x", 100, [q1, all_in])]) == :amended(1, 1)
}

test "an amendment doesn't bring back a withdrawn offer" {
  lines = [offer_a(), withdraw("off", 20, [q1]), amend("x", 30, [q1, extension(900)])]
  expect last_effect(lines) == :flagged(:already_withdrawn(0))
  expect summary(lines + [accept("yes", 40, [q1])]) == ["a off x yes"]
}

test "an extension of an open offer passes over a withdrawn one" {
  off = withdraw("off", 30, [refers_to("a")])
  expect last_effect([offer_a(), offer_b(), off, amend("x", 40, [q1, extension(900)])])
    == :amended(1, 1)
}

test "an extension doesn't revive last month's price once this month's is replaced" {
  revision =
    instant_offer("o2", at(5), [q1b, tiles, expires(at(15, 17)), freight(1450), replaces("o1")])
  lines = [december(), january(), revision, extend("a1", at(6)), instant_accept("y1", at(7), [q1])]
  text = """
    Q-1: Shanghai to Rotterdam, 2 x 40HC tiles
      No deal.
        Offer o0: USD 900.00, in doubt since a1.
        Offer o1: USD 1,400.00, replaced by o2.
      FLAG: amendment a1 fits 2 offers, and casts doubt on each: o0, o1.
      FLAG: acceptance y1 makes no deal: a1 may have changed or withdrawn offer o0.

    Q-1B: Shanghai to Rotterdam, 2 x 40HC tiles
      No deal.
        Offer o2: USD 1,450.00, good until 2027-01-15 17:00 UTC.

    2 negotiations: 0 agreed, 1 flagged for a person.

    """
  expect report_of(lines) == Report { text, has_flags: true }
}

test "an extension doesn't revive last month's price once this month's is withdrawn" {
  lines = [december(), january(), instant_withdraw("w1", at(5), [q1]), extend("a1", at(6))]
  text = """
    Q-1: Shanghai to Rotterdam, 2 x 40HC tiles
      No deal.
        Offer o0: USD 900.00, in doubt since a1.
        Offer o1: USD 1,400.00, withdrawn by w1.
      FLAG: amendment a1 fits 2 offers, and casts doubt on each: o0, o1.
      FLAG: acceptance y1 makes no deal: a1 may have changed or withdrawn offer o0.

    1 negotiation: 0 agreed, 1 flagged for a person.

    """
  expect report_of(lines + [instant_accept("y1", at(7), [q1])]) == Report { text, has_flags: true }
}

test "an extension renews a quote that was first sent after the other's withdrawal" {
  lines = [
    lasting("o1", freight(1000)),
    instant_withdraw("w1", at(5), [q1]),
    instant_offer("o2", at(5, 10), [q1, tiles, expires(at(8, 17)), freight(1050)]),
    extend("a1", at(9)),
    instant_accept("y1", at(10), [q1]),
  ]
  text = """
    Q-1: Shanghai to Rotterdam, 2 x 40HC tiles
      AGREED at USD 1,050.00, when y1 accepted offer o2.
        Freight  USD  1,050.00  expires 2027-01-15 17:00 UTC

    1 negotiation: 1 agreed, 0 flagged for a person.

    """
  expect report_of(lines) == Report { text, has_flags: false }
}

test "a renewal passes over an offer from the moment that it was first withdrawn or replaced" {
  withdrawal = instant_withdraw("w1", at(5), [refers_to("o1")])
  ending = each(
    withdrawal,
    revised(q1b),
    withdrawal + revised(q1b, sent: at(6)),
    revised(q1b) + instant_withdraw("w1", at(6), [refers_to("o1")]),
  )
  (sent, flags) = each((at(5), 0), (at(5) - 1, 1))
  fresh = instant_offer("o3", sent, [q1, tiles, expires(at(8, 17)), freight(1100)])
  expect flags_of([january(), ending, fresh, extend("a1", at(9))])
      .count(flag => flag == "amendment a1 fits 2 offers, and casts doubt on each: o1, o3.")
    == flags
}

test "a renewal fits just the offers that were called off since the newest that it may renew" {
  lines = [
    instant_offer("off", at(-40), [q1, tiles, freight(800)]),
    instant_withdraw("w0", at(-35), [q1]),
    december(),
    january(),
    revised(),
    instant_withdraw("w1", at(6), [q1]),
    extend("a1", at(7)),
  ]
  expect flags_of(lines) == ["amendment a1 fits 3 offers, and casts doubt on each: o0, o1, o2."]
}

test "a renewal that fits an open offer too passes over a withdrawn one" {
  lines = [december(), january(), alternative(), instant_withdraw("w1", at(5), [refers_to("o1")])]
  expect flags_of(lines + [extend("a1", at(6))])
    == ["amendment a1 fits 2 offers, and casts doubt on each: o0, alt."]
}

test "removing a lapsed charge doesn't revive the older price" {
  fuel = `"charges":[{"name":"Fuel","amount":5,"currency":"USD",` + "{expires(at(-23))}}]"
  lines = [
    instant_offer("o0", at(-30), [q1, tiles, freight(900)]),
    instant_amend("fuel", at(-29), [q1, fuel]),
    january(),
    instant_withdraw("w1", at(5), [q1]),
    instant_amend("a1", at(6), [q1, `"remove":["Fuel"]`]),
  ]
  expect flags_of(lines) == ["amendment a1 fits 2 offers, and casts doubt on each: o0, o1."]
}

test "a second extension doesn't revive the older price, even once the first is void" {
  lines = [
    december(),
    january(),
    instant_withdraw("w1", at(5), [q1]),
    extend("a1", at(6)),
    extend("a2", at(6, 10), each(Text(q1), refers_to("a1"))),
    ruling("r1", at(6, 11), "a1", void),
    instant_accept("y1", at(7), [q1]),
  ]
  expect flags_of(lines) == [
    "amendment a2 fits 2 offers, and casts doubt on each: o0, o1.",
    "acceptance y1 makes no deal: a2 may have changed or withdrawn offer o0.",
  ]
}

test "an expired offer that's in doubt doesn't count as open for a renewal" {
  lines = [
    december(),
    january(),
    instant_withdraw("w1", at(5), [q1]),
    extend("a1", at(6)),
    extend("a2", at(6, 10)),
    ruling("r1", at(6, 11), "a1", void),
    instant_accept("y1", at(7), [q1]),
  ]
  expect report_of(lines) == flagged("""
    Q-1: Shanghai to Rotterdam, 2 x 40HC tiles
      No deal.
        Offer o0: USD 900.00, in doubt since a2.
        Offer o1: USD 1,400.00, withdrawn by w1.
      SETTLED: amendment a1 fits 2 offers, and casts doubt on each: o0, o1.
      FLAG: amendment a2 fits 2 offers, and casts doubt on each: o0, o1.
      RULING: r1 by Pricing desk: a1 is void.
      FLAG: acceptance y1 makes no deal: a2 may have changed or withdrawn offer o0.

    1 negotiation: 0 agreed, 1 flagged for a person.
    """)
}

test "the older price can be renewed on purpose, by its id or by a ruling" {
  renewal = each(
    extend("a1", at(6), refers_to("o0")),
    extend("a1", at(6)) + ruling("r1", at(6), "a1", meant(["o0"])),
  )
  lines = [
    december(),
    january(),
    instant_withdraw("w1", at(5), [q1]),
    renewal,
    instant_accept("y1", at(7), [q1]),
  ]
  expect gist(lines)[1] == "AGREED at USD 900.00, when y1 accepted offer o0."
  expect not report_of(lines).has_flags
}
