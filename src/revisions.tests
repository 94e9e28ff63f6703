// What the report makes of an offer that replaces another.
import ./report { Report }
import ./replays { clean, flags_of, gist, report_of }
import ./samples {
  alternative, at, expires, extend, extension, freight, instant_accept, instant_amend,
  instant_offer, instant_withdraw, lasting, line, meant, misspelled, noted, original, q1, q1b,
  refers_to, replaces, revised, ruling, tiles, total, void,
}

const q1_heading = "Q-1: Shanghai to Rotterdam, 2 x 40HC tiles"
const q1b_heading = "Q-1B: Shanghai to Rotterdam, 2 x 40HC tiles"
const old_total = `"total":{"USD":"960.40"}`

test "--turns lists a revised quote once in each offer's negotiation, with just its own charges" {
  told = """
      2027-01-05 09:00 UTC  offer o2, which replaces o1: USD 1,050.00
        Freight  USD  1,050.00  expires 2027-01-15 17:00 UTC
      No deal.
    """
  expect report_of([original(), revised()], shows_turns: true).text.count(told) == 1
  expect report_of([original(), revised(q1b)], shows_turns: true).text.count(told) == 2
}

test "a plain yes is a deal on the revised quote" {
  lines = [original(), revised(), instant_accept("y1", at(6), [q1])]
  text = """
    Q-1: Shanghai to Rotterdam, 2 x 40HC tiles
      2027-01-04 09:00 UTC  offer o1: USD 960.40
        Freight  USD  900.00  expires 2027-01-08 17:00 UTC
        Fuel     USD   60.40  expires 2027-01-08 17:00 UTC
      2027-01-05 09:00 UTC  offer o2, which replaces o1: USD 1,050.00
        Freight  USD  1,050.00  expires 2027-01-15 17:00 UTC
      2027-01-06 09:00 UTC  acceptance y1 of offer o2: USD 1,050.00
        Freight  USD  1,050.00  expires 2027-01-15 17:00 UTC
      AGREED at USD 1,050.00, when y1 accepted offer o2.
        Freight  USD  1,050.00  expires 2027-01-15 17:00 UTC

    1 negotiation: 1 agreed, 0 flagged for a person.

    """
  expect report_of(lines, shows_turns: true) == Report { text, has_flags: false }
}

test "a yes at the old total is flagged, and no ruling makes it a deal" {
  lines = [
    original(),
    revised(),
    instant_accept("y1", at(6), [q1, old_total]),
    ruling("r1", at(7), "y1", meant(["o1"])),
  ]
  text = """
    Q-1: Shanghai to Rotterdam, 2 x 40HC tiles
      No deal.
        Offer o1: USD 960.40, replaced by o2.
        Offer o2: USD 1,050.00, good until 2027-01-15 17:00 UTC.
      FLAG: acceptance y1 makes no deal: offer o1 was replaced by o2.
        The customer said yes to USD 960.40, as of o1:
          Freight  USD  900.00  expires 2027-01-08 17:00 UTC
          Fuel     USD   60.40  expires 2027-01-08 17:00 UTC
      FLAG: ruling r1 on y1 is refused: offer o1 was replaced by o2.

    1 negotiation: 0 agreed, 1 flagged for a person.

    """
  expect report_of(lines) == Report { text, has_flags: true }
}

test "the revised quote may have a reference of its own" {
  lines = [
    original(),
    revised(q1b),
    instant_accept("y1", at(6), [q1]),
    instant_accept("y2", at(7), [q1b]),
  ]
  text = """
    Q-1: Shanghai to Rotterdam, 2 x 40HC tiles
      2027-01-04 09:00 UTC  offer o1: USD 960.40
        Freight  USD  900.00  expires 2027-01-08 17:00 UTC
        Fuel     USD   60.40  expires 2027-01-08 17:00 UTC
      2027-01-05 09:00 UTC  offer o2, which replaces o1: USD 1,050.00
        Freight  USD  1,050.00  expires 2027-01-15 17:00 UTC
      2027-01-06 09:00 UTC  acceptance y1, which is flagged
      No deal.
        Offer o1: USD 960.40, replaced by o2.
      FLAG: acceptance y1 makes no deal: offer o1 was replaced by o2.
        The customer said yes to USD 960.40, as of o1:
          Freight  USD  900.00  expires 2027-01-08 17:00 UTC
          Fuel     USD   60.40  expires 2027-01-08 17:00 UTC

    Q-1B: Shanghai to Rotterdam, 2 x 40HC tiles
      2027-01-05 09:00 UTC  offer o2, which replaces o1: USD 1,050.00
        Freight  USD  1,050.00  expires 2027-01-15 17:00 UTC
      2027-01-07 09:00 UTC  acceptance y2 of offer o2: USD 1,050.00
        Freight  USD  1,050.00  expires 2027-01-15 17:00 UTC
      AGREED at USD 1,050.00, when y2 accepted offer o2.
        Freight  USD  1,050.00  expires 2027-01-15 17:00 UTC

    2 negotiations: 1 agreed, 1 flagged for a person.

    """
  expect report_of(lines, shows_turns: true) == Report { text, has_flags: true }
}

test "a revised quote leaves other offers standing as alternatives" {
  lines = [
    original(),
    alternative("o2"),
    revised().replace(`"o2"`, `"o3"`),
    instant_accept("y1", at(6), [q1]),
  ]
  text = """
    Q-1: Shanghai to Rotterdam, 2 x 40HC tiles
      No deal.
        Offer o1: USD 960.40, replaced by o3.
        Offer o2: USD 1,700.00, good until 2027-01-15 17:00 UTC.
        Offer o3: USD 1,050.00, good until 2027-01-15 17:00 UTC.
      FLAG: acceptance y1 fits 2 offers: o2, o3.

    1 negotiation: 0 agreed, 1 flagged for a person.

    """
  expect report_of(lines) == Report { text, has_flags: true }
}

test "the old offer's doubt doesn't pass to the revised quote" {
  lines = [
    original(),
    instant_amend("a1", at(4, 12), [q1, misspelled]),
    revised(),
    instant_accept("y1", at(9), [q1]),
  ]
  text = """
    Q-1: Shanghai to Rotterdam, 2 x 40HC tiles
      AGREED at USD 1,050.00, when y1 accepted offer o2.
        Freight  USD  1,050.00  expires 2027-01-15 17:00 UTC
      FLAG: amendment a1 casts doubt on offer o1: "Frieght" is a new charge, so it needs an amount and a currency.

    1 negotiation: 1 agreed, 1 flagged for a person.

    """
  expect report_of(lines) == Report { text, has_flags: true }
}

test "an expired offer is listed as replaced, and a withdrawn one stays as it was" {
  lines = [
    original(),
    instant_withdraw("w1", at(4, 12), [q1]),
    revised(),
    instant_offer("o3", at(16), [q1, tiles, expires(at(22, 17)), freight(1100), replaces("o2")]),
  ]
  text = """
    Q-1: Shanghai to Rotterdam, 2 x 40HC tiles
      No deal.
        Offer o1: USD 960.40, withdrawn by w1.
        Offer o2: USD 1,050.00, replaced by o3.
        Offer o3: USD 1,100.00, good until 2027-01-22 17:00 UTC.

    1 negotiation: 0 agreed, 0 flagged for a person.

    """
  expect report_of(lines) == Report { text, has_flags: false }
}

test "an offer that's replaced twice is listed with the first, and both revisions stand" {
  again = instant_offer("o3", at(6), [q1, tiles, freight(1100), replaces("o1")])
  expect gist([original(), revised(), again]) == [
    q1_heading,
    "No deal.",
    "Offer o1: USD 960.40, replaced by o2.",
    "Offer o2: USD 1,050.00, good until 2027-01-15 17:00 UTC.",
    "Offer o3: USD 1,100.00, with no expiry.",
    "1 negotiation: 0 agreed, 0 flagged for a person.",
  ]
}

test "a yes that names the old offer says that it was replaced, even once it has expired" {
  expect flags_of([
    original(),
    revised(),
    instant_accept("y1", at(each(6, 9, 20)), [refers_to("o1")]),
  ]) == ["acceptance y1 makes no deal: offer o1 was replaced by o2."]
}

test "a yes to an offer that was withdrawn and then replaced says that it was withdrawn" {
  lines = [original(), instant_withdraw("w1", at(4, 12), [q1]), revised()]
  expect flags_of(lines + [instant_accept("y1", at(6), [refers_to("o1")])])
    == ["acceptance y1 makes no deal: offer o1 was withdrawn by w1."]
}

test "a yes to a replaced offer that was in doubt isn't given a price" {
  lines = [original(), instant_amend("a1", at(4, 12), [q1, misspelled]), revised()]
  rows = gist(lines + [instant_accept("y1", at(6), [q1, total(910)])])
  expect rows[2] == "Offer o1: USD 960.40, replaced by o2."
  expect rows.last_items(2) == [
    "FLAG: acceptance y1 makes no deal: offer o1 was replaced by o2.",
    "1 negotiation: 0 agreed, 1 flagged for a person.",
  ]
}

test "a yes at a total that both versions have is a deal on the revised one" {
  same = instant_offer("o2", at(5), [q1, tiles, freight(1700), replaces("alt")])
  expect gist([alternative(), same, instant_accept("y1", at(6), [q1, total(1700)])]) == [
    q1_heading,
    "AGREED at USD 1,700.00, when y1 accepted offer o2.",
    "1 negotiation: 1 agreed, 0 flagged for a person.",
  ]
}

test "a yes that crosses the revised quote is a deal on neither" {
  crossing = line("acceptance", "y1", at(5, 8), at(5, 9, each(0, 1)), [q1])
  expect flags_of([original(), revised(each(q1, q1b), delay: 30), crossing]) == [
    "acceptance y1 makes no deal: offer o1 was replaced by o2.",
    "acceptance y1 and offer o2 crossed in transit.",
  ]
}

test "a yes isn't taken for one to an alternative until the revised quote has arrived" {
  lines = [original(), alternative(), revised(q1b, delay: 30)]
  expect flags_of(lines + [instant_accept("y1", at(5, 9, each(0, 30)), [q1])])[0]
    == "acceptance y1 fits 2 offers: o1, alt."
  expect gist(lines + [instant_accept("y1", at(5, 9, 31), [q1])])[1]
    == "AGREED at USD 1,700.00, when y1 accepted offer alt."
}

test "a revised quote that overtakes an earlier ending isn't held up by the old offer" {
  slow = each(
    line("withdrawal", "w1", at(4, 12), at(7), [q1]),
    line("offer", "slow", at(4, 12), at(7), [q1, tiles, freight(1), replaces("o1")]),
  )
  expect gist([original(), slow, revised(), instant_accept("y1", at(6), [q1])])[1]
    == "AGREED at USD 1,050.00, when y1 accepted offer o2."
}

test "a yes isn't a late one to an expired offer once its replacement has arrived" {
  late = instant_accept("y1", at(9), [q1])
  expect gist([original(), revised(), late]) == [
    q1_heading,
    "AGREED at USD 1,050.00, when y1 accepted offer o2.",
    "1 negotiation: 1 agreed, 0 flagged for a person.",
  ]
  expect flags_of([original(), alternative(), revised(sent: at(9, 8), delay: 90), late])[0]
    == "acceptance y1 fits 2 offers: o1, alt."
}

test "a ruling can't name a replaced offer, even for a message from before it was replaced" {
  early = each(
    instant_accept("x", at(4, 12), [q1]),
    instant_amend("x", at(4, 12), [q1, freight(1)]),
    instant_withdraw("x", at(4, 12), [q1]),
  )
  lines = [original(), alternative(), early, revised()]
  expect flags_of(lines + [ruling("r1", at(each(5, 6)), "x", meant(["o1"]))]).last()
    == "ruling r1 on x is refused: offer o1 was replaced by o2."
  expect not report_of(lines + [ruling("r1", at(6), "x", meant(["alt"]))]).has_flags
}

test "an amendment that fits a quote and its revision goes to that, and one for the old is flagged" {
  lines = [
    original(),
    revised(),
    instant_amend("a1", at(6), [q1, freight(1000)]),
    instant_amend("a2", at(6, 10), [refers_to("o1"), freight(880)]),
    instant_accept("y1", at(7), [tiles]),
  ]
  text = """
    Q-1: Shanghai to Rotterdam, 2 x 40HC tiles
      AGREED at USD 1,000.00, when y1 accepted offer o2.
        Freight  USD  1,000.00  expires 2027-01-15 17:00 UTC
      FLAG: amendment a2 is for offer o1, which was already replaced.

    1 negotiation: 1 agreed, 1 flagged for a person.

    """
  expect report_of(lines) == Report { text, has_flags: true }
}

test "a change passes over the old offer once the revised quote is sent, though it's on its way" {
  lines = [original(), revised(delay: 30)]
  expect gist(lines + [instant_withdraw("w1", at(5, 9, 1), [q1])])[2..] == [
    "Offer o1: USD 960.40, replaced by o2.",
    "Offer o2: USD 1,050.00, withdrawn by w1.",
    "1 negotiation: 0 agreed, 0 flagged for a person.",
  ]
  expect gist(lines + [instant_amend("a1", at(5, 9, 1), [q1, extension(at(20))])])[2..] == [
    "Offer o1: USD 960.40, replaced by o2.",
    "Offer o2: USD 1,050.00, good until 2027-01-20 09:00 UTC.",
    "1 negotiation: 0 agreed, 0 flagged for a person.",
  ]
}

test "a change with the revised quote's time that picks it out is made, even on an earlier line" {
  (reference, address) = each((q1, refers_to("o2")), (q1b, Text(q1b)))
  change = instant_amend("a1", at(5), [address, freight(1000)])
  lines = [original(), change, revised(reference), instant_accept("y1", at(6), [reference])]
  expect gist(lines).last_items(2)[0] == "AGREED at USD 1,000.00, when y1 accepted offer o2."
  expect not report_of(lines).has_flags
}

test "no change to the old offer brings it back, or reaches the revised quote" {
  address = each(Text(q1), refers_to("o1"))
  sent = at(each(5, 6))
  (kind, change) = each(
    ("withdrawal", instant_withdraw("x", sent, [address])),
    ("amendment", instant_amend("x", sent, [address, extension(at(20))])),
    ("amendment", instant_amend("x", sent, [address, misspelled])),
  )
  lines = [original(), revised(q1b), change]
  expect gist(lines + [instant_accept("y1", at(7), [tiles])]) == [
    q1_heading,
    "No deal.",
    "Offer o1: USD 960.40, replaced by o2.",
    "FLAG: {kind} x is for offer o1, which was already replaced.",
    q1b_heading,
    "AGREED at USD 1,050.00, when y1 accepted offer o2.",
    "2 negotiations: 1 agreed, 1 flagged for a person.",
  ]
  expect flags_of(lines + [instant_accept("y1", at(7), [q1])]).last()
    == "acceptance y1 makes no deal: offer o1 was replaced by o2."
}

test "a change to an offer that was withdrawn and then replaced says that it was withdrawn" {
  lines = [
    original(),
    instant_withdraw("w1", at(4, 12), [q1]),
    revised(q1b),
    instant_withdraw("w2", at(6), [q1]),
  ]
  expect flags_of(lines) == ["withdrawal w2 is for offer o1, which was already withdrawn."]
}

test "an amendment that can't be applied to the old offer can be ruled to mean the revised one" {
  lines = [
    instant_offer("o1", at(4), [
      q1,
      tiles,
      `"charges":[{"name":"All-in","amount":9,"currency":"USD"}]`,
    ]),
    revised(q1b),
    instant_amend("a1", at(6), [q1, `"charges":[{"name":"Freight","amount":1000}]`]),
    ruling("r1", at(7), "a1", meant(["o2"])),
    instant_accept("y1", at(8), [q1b]),
  ]
  expect gist(lines).has("AGREED at USD 1,000.00, when y1 accepted offer o2.")
  expect not report_of(lines).has_flags
}

test "an amendment that can't be applied is flagged as already replaced, even at the revision's time" {
  lines = [
    lasting("o1", `"charges":[{"name":"All-in","amount":"1100.00","currency":"USD"}]`),
    revised(q1b),
    instant_amend("a1", at(5), [q1, `"charges":[{"name":"Freight","amount":"1000.00"}]`]),
    ruling("r1", at(6), "a1", meant(["o2"])),
    instant_accept("y1", at(7), [q1b]),
  ]
  expect report_of(lines) == clean("""
    Q-1: Shanghai to Rotterdam, 2 x 40HC tiles
      No deal.
        Offer o1: USD 1,100.00, replaced by o2.
      SETTLED: amendment a1 is for offer o1, which was already replaced.
      RULING: r1 by Pricing desk: a1 meant o2.

    Q-1B: Shanghai to Rotterdam, 2 x 40HC tiles
      AGREED at USD 1,000.00, when y1 accepted offer o2.
        Freight  USD  1,000.00  expires 2027-01-15 17:00 UTC
      SETTLED: amendment a1 is for offer o1, which was already replaced.
      RULING: r1 by Pricing desk: a1 meant o2.

    2 negotiations: 1 agreed, 0 flagged for a person.
    """)
}

test "a mistyped change casts doubt on the old offer only until the revised quote has arrived" {
  lines = [original(), revised(delay: 30)]
  expect flags_of(lines + [instant_withdraw("w1", at(5, 9, 30), [`"reference":"Q1"`])])
    == ["withdrawal w1 fits no offer, but casts doubt on o1, o2."]
  expect flags_of(lines + [instant_withdraw("w1", at(5, 9, 31), [`"reference":"Q1"`])])
    == ["withdrawal w1 fits no offer, but casts doubt on o2."]
}

test "a request with no reference joins the revised quote's negotiation" {
  lines = [original(), revised(q1b), line("request", "ask", at(6), at(6), [tiles])]
  sections = report_of(lines, shows_turns: true).text.split_text("\n\n").list()
  expect sections.map(section => section.contains("request ask")) == [false, true, false]
}

test "a plain yes means the revised quote even once that has ended" {
  lines = [original(), revised()]
  expect flags_of(lines + [instant_accept("y1", at(16), [q1])])
    == ["acceptance y1 makes no deal: offer o2 expired 2027-01-15 17:00 UTC, before it arrived."]
  expect flags_of(lines + [instant_withdraw("w1", at(6), [q1]), instant_accept("y1", at(7), [q1])])
    == ["acceptance y1 makes no deal: offer o2 was withdrawn by w1."]

  again = instant_offer("o3", at(6), [q1b, tiles, freight(1100), replaces("o2")])
  expect flags_of(lines + [again, instant_accept("y1", at(7), [q1])])
    == ["acceptance y1 makes no deal: offer o2 was replaced by o3."]
}

test "a change means the revised quote even once that has ended, and casts no doubt" {
  lines = [original(), revised()]
  expect flags_of(lines + [instant_withdraw("w1", at(16), [q1])]) == []
  expect flags_of(
    lines + [instant_withdraw("w1", at(6), [q1]), instant_withdraw("w2", at(7), [q1])]
  ) == ["withdrawal w2 is for offer o2, which was already withdrawn."]

  renewed = [
    instant_amend("a1", at(16), [q1, freight(1000)]),
    instant_amend("a2", at(17), [q1, extension(at(25))]),
  ]
  expect gist(lines[..] + renewed + [instant_accept("y1", at(18), [q1])]) == [
    q1_heading,
    "AGREED at USD 1,000.00, when y1 accepted offer o2.",
    "1 negotiation: 1 agreed, 0 flagged for a person.",
  ]
}

test "an old offer isn't passed over for an alternative from before it was replaced, if that's ended" {
  lines = [original(), alternative(), revised(q1b)]
  expect flags_of(lines + [instant_accept("y1", at(16), [q1])])
    == ["acceptance y1 fits 2 offers: o1, alt."]
}

test "an offer that's replaced the moment it's sent can still be picked out" {
  lines = [original(), revised(q1b, sent: at(4))]
  expect flags_of(lines + [instant_withdraw("w1", at(5), [q1]), instant_accept("y1", at(6), [q1])])
    == [
      "withdrawal w1 is for offer o1, which was already replaced.",
      "acceptance y1 makes no deal: offer o1 was replaced by o2.",
    ]
}

test "a revised quote that comes after the deal is flagged, and doesn't change it" {
  lines = [original(), instant_accept("y1", at(4, 12), [q1]), revised()]
  expect gist(lines + [instant_accept("y2", at(6), [q1])]) == [
    q1_heading,
    "AGREED at USD 960.40, when y1 accepted offer o1.",
    "FLAG: offer o2 came after the deal that y1 made, and doesn't change it.",
    "FLAG: acceptance y2 came after the deal that y1 made, and doesn't change it.",
    "1 negotiation: 1 agreed, 1 flagged for a person.",
  ]
  expect report_of(lines, shows_turns: true).text.contains("which replaces o1: USD 1,050.00\n")
  expect not report_of(lines + [ruling("r1", at(6), "o2", noted)]).has_flags
}

test "an agreed offer's revision under another reference can be a second deal, and both are flagged" {
  expect gist([
    original(),
    instant_accept("y1", at(4, 12), [q1]),
    revised(q1b),
    instant_accept("y2", at(6), [q1b]),
  ])
    == [
      q1_heading,
      "AGREED at USD 960.40, when y1 accepted offer o1.",
      "FLAG: offer o2 came after the deal that y1 made, and doesn't change it.",
      q1b_heading,
      "AGREED at USD 1,050.00, when y2 accepted offer o2.",
      "FLAG: offer o2 came after the deal that y1 made, and doesn't change it.",
      "2 negotiations: 2 agreed, 2 flagged for a person.",
    ]
}

test "an offer that wasn't the agreed one can be replaced with no flag" {
  lines = [
    original(),
    alternative(),
    instant_accept("y1", at(4, 12), [refers_to("alt")]),
    revised(),
  ]
  expect gist(lines) == [
    q1_heading,
    "AGREED at USD 1,700.00, when y1 accepted offer alt.",
    "1 negotiation: 1 agreed, 0 flagged for a person.",
  ]
}

test "a change at a revision's time fits the old offer too, whatever the order of the lines" {
  first = lasting("o1", freight(1000))
  change = instant_amend("a1", at(5), [q1, `"charges":[{"name":"Freight","amount":"900.00"}]`])
  lines = [first, each(change + revised(), revised() + change), instant_accept("y1", at(6), [q1])]
  text = """
    Q-1: Shanghai to Rotterdam, 2 x 40HC tiles
      No deal.
        Offer o1: USD 1,000.00, replaced by o2.
        Offer o2: USD 1,050.00, in doubt since a1.
      FLAG: amendment a1 fits 2 offers, and casts doubt on each: o1, o2.
      FLAG: acceptance y1 makes no deal: a1 may have changed or withdrawn offer o2.

    1 negotiation: 0 agreed, 1 flagged for a person.

    """
  expect report_of(lines) == Report { text, has_flags: true }
}

// Each of these is x, and has the revised quote's time.
fn tied_change() -> Text {
  each(
    instant_withdraw("x", at(5), [q1]),
    instant_amend("x", at(5), [q1, freight(1)]),
    extend("x", at(5)),
  )
}

// The offers that x fits, if it's flagged as fitting two.
fn pair_fitted(lines: [Text]) -> Text? {
  doubts = flags_of(lines)
    .filter_map(flag => flag.cut_text(" x fits 2 offers, and casts doubt on each: ").1)
  Text(try doubts.first())
}

test "a change at a revision's time doesn't pass over the old offer for an alternative" {
  expect pair_fitted([original(), alternative(), revised(q1b), tied_change()]) == "o1, alt."
}

test "a change at a revision's time fits both offers, even if the revision ends as it's sent" {
  lapsing = instant_offer("o2", at(5), [q1, tiles, expires(at(5)), freight(1050), replaces("o1")])
  again = instant_offer("o3", at(5), [q1b, tiles, freight(1100), replaces("o2")])
  expect pair_fitted([original(), each(lapsing, revised() + again), tied_change()]) == "o1, o2."

  off = instant_withdraw("w1", at(5), [refers_to("o2")])
  expect pair_fitted([original(), revised(), off, instant_withdraw("x", at(5), [q1])]) == "o1, o2."
}

test "a change at a revision's time passes over an offer that had been withdrawn or replaced before" {
  ended = each(
    instant_withdraw("w1", at(4, 12), [q1]),
    instant_offer("o3", at(4, 12), [q1b, tiles, freight(1100), replaces("o1")]),
  )
  expect flags_of([original(), ended, revised(), tied_change()]) == []
}

test "a change at a revision's time passes over an expired offer, unless it may be renewing that" {
  lines = [original(), revised(sent: at(9))]
  expect flags_of(
    lines + [each(instant_withdraw("x", at(9), [q1]), instant_amend("x", at(9), [q1, freight(1)]))]
  ) == []
  expect pair_fitted(lines + [extend("x", at(9))]) == "o1, o2."
}

test "a ruling says whether a change with the revised quote's time meant it" {
  (decision, price) = each((meant(["o2"]), "900.00"), (Text(void), "1,050.00"))
  lines = [
    original(),
    instant_amend("x", at(5), [q1, freight(900)]),
    revised(),
    ruling("r1", at(5), "x", decision),
    instant_accept("y1", at(6), [q1]),
  ]
  expect gist(lines)[1] == "AGREED at USD {price}, when y1 accepted offer o2."
  expect not report_of(lines).has_flags
}

test "a follow-up to a change at a revision's time isn't guessed to mean the revision" {
  address = refers_to("a1")
  follow_up =
    each(instant_withdraw("x", at(6), [address]), instant_amend("x", at(6), [address, freight(1)]))
  expect pair_fitted([
    original(),
    instant_amend("a1", at(5), [q1, freight(900)]),
    revised(),
    follow_up,
  ]) == "o1, o2."
}
