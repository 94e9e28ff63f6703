// What the report makes of a person's rulings.
import ./report { Report }
import ./replays { flagged, gist, report_of }
import ./samples {
  at, cheap, dear, extension, freight, instant_accept, instant_amend, instant_offer,
  instant_withdraw, lasting, line, meant, misspelled, noted, q1, q2, refers_to, ruling, tiles,
  total, void,
}

const lost = `"reference":"Q-01"`  // This resembles no offer's reference.

fn slow_rise() -> Text {
  line("amendment", "a1", at(5), at(5, 9, 40), [q1, freight(950)])
}

test "noting a yes settles its flag and its crossing" {
  lines = [
    cheap(),
    slow_rise(),
    instant_accept("y1", at(5, 9, 15), [q1]),
    ruling("r1", at(5, 12), "y1", noted),
    instant_accept("y2", at(6), [q1]),
  ]
  text = """
    Q-1: Shanghai to Rotterdam, 2 x 40HC tiles
      AGREED at USD 950.00, when y2 accepted offer o1.
        Freight  USD  950.00  expires 2027-01-08 17:00 UTC
      SETTLED: acceptance y1 makes no deal: it crossed an amendment, and offer o1 stood at USD 950.00.
        The customer said yes to USD 900.00, as of o1:
          Freight  USD  900.00  expires 2027-01-08 17:00 UTC
      RULING: r1 by Pricing desk: y1 is noted.
      SETTLED: amendment a1 and acceptance y1 crossed in transit.
        a1 was sent 2027-01-05 09:00 UTC and received 2027-01-05 09:40 UTC.
        y1 was sent 2027-01-05 09:15 UTC and received 2027-01-05 09:15 UTC.

    1 negotiation: 1 agreed, 0 flagged for a person.

    """
  expect report_of(lines) == Report { text, has_flags: false }
}

test "a crossing is settled by a ruling on the customer's message, and not on the desk's" {
  crossed = [cheap(), slow_rise(), line("request", "ask", at(5), at(5), [q1, tiles])]
  expect report_of(crossed + [ruling("r1", at(6), "a1", noted)]).has_flags
  expect not report_of(crossed + [ruling("r1", at(6), "ask", noted)]).has_flags
}

test "a ruling crosses nothing, and is told at its time" {
  lines = [cheap(), ruling("r1", at(6), "o1", noted), line("acceptance", "y1", at(5), at(7), [q1])]
  written = report_of(lines, shows_turns: true)
  expect not written.has_flags
  expect written.text.contains("\n  2027-01-06 09:00 UTC  ruling r1 on o1\n  2027-01-07 09:00 UTC")
}

test "noting a change leaves its doubt, and other messages' flags" {
  lines = [
    cheap(),
    instant_withdraw("w1", at(5), [q2, tiles]),
    ruling("r1", at(6), "w1", noted + `,"note":"Asked Bo.\nFLAG"`),
    instant_accept("y1", at(7), [q1]),
  ]
  expect gist(lines)[1..] == [
    "No deal.",
    "Offer o1: USD 900.00, in doubt since w1.",
    "SETTLED: withdrawal w1 fits no offer, but casts doubt on o1.",
    "RULING: r1 by Pricing desk: w1 is noted.",
    "Asked Bo.\u{fffd}FLAG",
    "FLAG: acceptance y1 makes no deal: w1 may have changed or withdrawn offer o1.",
    "1 negotiation: 0 agreed, 1 flagged for a person.",
  ]
}

test "a ruling is listed in each negotiation of its message, and so is one on that ruling" {
  lines = [
    cheap(),
    dear(q2),
    instant_accept("y1", at(5), [tiles]),
    ruling("r1", at(6), "y1", noted),
    ruling("r2", at(6), "r1", noted),
  ]
  expect gist(lines).count(row => row == "RULING: r1 by Pricing desk: y1 is noted.") == 2
  expect gist(lines).count(row => row == "RULING: r2 by Pricing desk: r1 is noted.") == 2
}

test "a settled message that's in no negotiation is still printed, but isn't counted" {
  lines = [instant_accept("y1", at(5), [lost]), ruling("r1", at(6), "y1", noted)]
  expect not report_of(lines).has_flags
  expect gist(lines) == [
    "In no negotiation",
    "SETTLED: acceptance y1 fits no offer.",
    "RULING: r1 by Pricing desk: y1 is noted.",
    "0 negotiations: 0 agreed, 0 flagged for a person.",
  ]
  expect gist(lines + [instant_accept("y2", at(7), [lost])]).last()
    == "0 negotiations: 0 agreed, 0 flagged for a person. 1 message is in none of them."
}

const cheap_deal = "AGREED at USD 900.00, when y1 accepted offer o1."

// Each of these is x, and puts o1 in doubt.
fn loose_changes() -> List<Text> {
  [
    instant_amend("x", at(5), [q1, freight(1)]),
    instant_withdraw("x", at(5), [q1]),
    instant_amend("x", at(5), [q2, tiles, freight(1)]),
    instant_withdraw("x", at(5), [q2, tiles]),
    instant_amend("x", at(5), [refers_to("o1"), misspelled]),
  ]
}

test "a void change casts no more doubt, so a later yes is a deal" {
  lines: List<Text> = [
    cheap(),
    dear(),
    loose_changes()[each(0..5)],
    instant_accept("y1", at(7), [refers_to("o1")]),
  ]
  expect gist(lines)[1] == "No deal."
  ruled = lines + [ruling("r1", at(6), "x", void)]
  expect gist(ruled)[1] == cheap_deal and gist(ruled)[3] == "RULING: r1 by Pricing desk: x is void."
  expect not report_of(ruled).has_flags
}

test "making a change void doesn't reopen a yes that it stopped, even one with the ruling's time" {
  lines = [
    cheap(),
    instant_withdraw("w1", at(5), [q2, tiles]),
    ruling("r1", at(6), "w1", void),
    instant_accept("y1", at(6), [q1]),
  ]
  expect gist(lines)[1..5] == [
    "No deal.",
    "Offer o1: USD 900.00, good until 2027-01-08 17:00 UTC.",
    "SETTLED: withdrawal w1 fits no offer, but casts doubt on o1.",
    "FLAG: acceptance y1 makes no deal: w1 may have changed or withdrawn offer o1.",
  ]
}

test "an offer stays in doubt since the first of the other messages that cast it" {
  (voided, first_left) = each(("w1", "w2"), ("w2", "w1"), ("w3", "w1"))
  doubts = List.filled_by(3, count => instant_withdraw("w{count + 1}", at(5), [q2, tiles]))
  expect gist([cheap()] + doubts + [ruling("r1", at(6), voided, void)])[2]
    == "Offer o1: USD 900.00, in doubt since {first_left}."
}

test "a change that was made void before an earlier one doesn't take over its doubt" {
  doubts = List.filled_by(3, count => instant_withdraw("w{count + 1}", at(5), [q2, tiles]))
  rulings = [ruling("r1", at(6), "w2", void), ruling("r2", at(6), "w1", void)]
  expect gist([cheap()] + doubts + rulings)[2] == "Offer o1: USD 900.00, in doubt since w3."
}

test "a void change casts no doubt on an expired offer that's renewed, but another still does" {
  lines = [
    cheap(),
    instant_withdraw("w1", at(9), [q2, tiles]),
    ruling("r1", at(each(10, 12)), "w1", void),
    instant_amend("a1", at(11), [q1, extension(at(20))]),
    instant_accept("y1", at(13), [q1]),
  ]
  expect gist(lines)[1] == cheap_deal
  expect gist(lines + [instant_withdraw("w2", at(9), [q2, tiles])])[2]
    == "Offer o1: USD 900.00, in doubt since w2."
}

test "a message that refers to a void amendment fits no offer, but resembles its offers" {
  (change, offers) = each((0, "o1, o2"), (2, "o1, o2"), (4, "o1"))
  lines = [cheap(), dear(), loose_changes()[change], ruling("r1", at(6), "x", void)]
  expect gist(lines + [instant_accept("y1", at(7), [refers_to("x")])])
    .has("FLAG: acceptance y1 fits no offer that the customer had, but resembles {offers}.")
  expect gist(lines + [instant_withdraw("w1", at(7), [refers_to("x")])])
    .has("FLAG: withdrawal w1 fits no offer, but casts doubt on {offers}.")
}

test "only a loose change can be void" {
  target = each("o1", "a1", "y1", "w1", "w2", "r0")
  lines = [
    cheap(),
    instant_amend("a1", at(5), [q1, freight(950)]),
    instant_withdraw("w1", at(5), [q1]),
    instant_withdraw("w2", at(5), [q1]),
    instant_accept("y1", at(5), [q1, total(1)]),
    ruling("r0", at(6), "o1", noted),
    ruling("r1", at(6), target, void),
  ]
  expect gist(lines).has("FLAG: ruling r1 on {target} is refused: {target} isn't a loose change.")
  expect not gist(lines).any(row => row.starts_with("SETTLED"))
}

test "a change is made void once, whether or not it was noted, and a refusal can be noted" {
  lines = [
    instant_withdraw("w1", at(5), [lost]),
    ruling("r1", at(6), "w1", noted),
    ruling("r2", at(6), "w1", void),
    ruling("r3", at(6), "w1", noted),
    ruling("r4", at(6), "w1", void),
  ]
  expect gist(lines)[3..] == [
    "RULING: r2 by Pricing desk: w1 is void.",
    "RULING: r3 by Pricing desk: w1 is noted.",
    "FLAG: ruling r4 on w1 is refused: r2 had already ruled on w1.",
    "0 negotiations: 0 agreed, 0 flagged for a person. 1 message is in none of them.",
  ]
  expect not report_of(lines + [ruling("r5", at(7), "r4", noted)]).has_flags
}

test "an amendment that's meant for two offers is made to each, and --turns shows it" {
  lines = [
    cheap(),
    dear(),
    instant_amend("a1", at(5), [
      q1,
      `"charges":[{"name":"Fuel","amount":"60.40","currency":"USD"}]`,
    ]),
    ruling("r1", at(5, 12), "a1", meant(["o1", "o2"])),
    instant_accept("y1", at(6), [q1, `"total":{"USD":"960.40"}`]),
  ]
  text = """
    Q-1: Shanghai to Rotterdam, 2 x 40HC tiles
      2027-01-04 09:00 UTC  offer o1: USD 900.00
        Freight  USD  900.00  expires 2027-01-08 17:00 UTC
      2027-01-04 09:05 UTC  offer o2: USD 1,700.00
        Freight  USD  1,700.00  expires 2027-01-15 17:00 UTC
      2027-01-05 09:00 UTC  amendment a1, which is flagged
      2027-01-05 12:00 UTC  ruling r1 on a1
        amendment a1 to offer o1 (sets Fuel): USD 960.40
          Freight  USD  900.00  expires 2027-01-08 17:00 UTC
          Fuel     USD   60.40  expires 2027-01-08 17:00 UTC
        amendment a1 to offer o2 (sets Fuel): USD 1,760.40
          Freight  USD  1,700.00  expires 2027-01-15 17:00 UTC
          Fuel     USD     60.40  expires 2027-01-15 17:00 UTC
      2027-01-06 09:00 UTC  acceptance y1 of offer o1: USD 960.40
        Freight  USD  900.00  expires 2027-01-08 17:00 UTC
        Fuel     USD   60.40  expires 2027-01-08 17:00 UTC
      AGREED at USD 960.40, when y1 accepted offer o1.
        Freight  USD  900.00  expires 2027-01-08 17:00 UTC
        Fuel     USD   60.40  expires 2027-01-08 17:00 UTC
      SETTLED: amendment a1 fits 2 offers, and casts doubt on each: o1, o2.
      RULING: r1 by Pricing desk: a1 meant o1, o2.

    1 negotiation: 1 agreed, 0 flagged for a person.

    """
  expect report_of(lines, shows_turns: true) == Report { text, has_flags: false }
}

test "a stray withdrawal joins the negotiation that it meant, unless that has a deal" {
  lines = [
    cheap(),
    dear(q2, tiles.replace("Rotterdam", "Hamburg")),
    instant_withdraw("w1", at(5), [lost]),
    instant_withdraw("w2", at(5), [`"reference":"Q-02"`]),
    instant_accept("y1", at(6), [q1]),
    ruling("r1", at(7), "w1", meant(["o1"])),
    ruling("r2", at(7), "w2", meant(["o2"])),
  ]
  text = """
    Q-1: Shanghai to Rotterdam, 2 x 40HC tiles
      AGREED at USD 900.00, when y1 accepted offer o1.
        Freight  USD  900.00  expires 2027-01-08 17:00 UTC
      FLAG: ruling r1 on w1 is refused: y1 had already made a deal.

    Q-2: Shanghai to Hamburg, 2 x 40HC tiles
      No deal.
        Offer o2: USD 1,700.00, withdrawn by w2.
      SETTLED: withdrawal w2 fits no offer.
      RULING: r2 by Pricing desk: w2 meant o2.

    In no negotiation
      FLAG: withdrawal w1 fits no offer.

    2 negotiations: 1 agreed, 1 flagged for a person. 1 message is in none of them.

    """
  expect report_of(lines) == Report { text, has_flags: true }
}

test "a change isn't made to any offer if one of them has been amended since" {
  lines = [
    cheap(),
    dear(),
    instant_amend("a1", at(5), [q1, freight(880)]),
    instant_withdraw("w1", at(5, 10), [q1]),
    instant_amend("a2", at(5, 11), [refers_to("o2"), freight(1650)]),
    ruling("r1", at(6), "a1", meant(["o1", "o2"])),
    ruling("r2", at(6, 10), "a1", meant(["o1"])),
  ]
  text = """
    Q-1: Shanghai to Rotterdam, 2 x 40HC tiles
      No deal.
        Offer o1: USD 880.00, in doubt since w1.
        Offer o2: USD 1,650.00, in doubt since w1.
      SETTLED: amendment a1 fits 2 offers, and casts doubt on each: o1, o2.
      FLAG: withdrawal w1 fits 2 offers, and casts doubt on each: o1, o2.
      FLAG: ruling r1 on a1 is refused: amendment a2 came after it.
      RULING: r2 by Pricing desk: a1 meant o1.

    1 negotiation: 0 agreed, 1 flagged for a person.

    """
  expect report_of(lines) == Report { text, has_flags: true }
}

// Why the first ruling to be refused was refused.
fn objection(lines: [Text]) -> Text? {
  Text(try gist(lines).filter_map(row => row.cut_text(" is refused: ").1).first())
}

test "each refusal of a meant change says why" {
  change = [cheap(), instant_amend("x", at(5), [lost, freight(1)])]
  meant_o1 = ruling("r", at(7), "x", meant(["o1"]))
  expect objection(change + [meant_o1]) is none
  expect objection(change + [instant_withdraw("w1", at(each(4, 6)), [q1]), meant_o1])
    == "offer o1 was withdrawn by w1."
  expect objection(change + [dear(), instant_accept("y1", at(6), [refers_to("o2")]), meant_o1])
    == "y1 had already made a deal."
  expect objection(change + [dear(sent: at(6)), ruling("r", at(7), "x", meant(["o2"]))])
    == "offer o2 came after it."
  expect objection(change + [ruling("r0", at(6), "x", each(Text(void), meant(["o1"]))), meant_o1])
    == "r0 had already ruled on x."
  expect objection([
    cheap(),
    instant_amend("x", at(5), [q1, freight(1).replace("ei", "ie")]),
    meant_o1,
  ]) == `it can't be applied to offer o1: "Frieght" may be a misspelling of "Freight".`
}

test "amendments are made in their own order, which is the log's if they have the same time" {
  lines = [
    cheap(),
    instant_amend("a1", at(5), [lost, freight(1)]),
    instant_amend("a2", at(5), [lost, freight(2)]),
  ]
  older = ruling("r1", at(6), "a1", meant(["o1"]))
  newer = ruling("r2", at(6), "a2", meant(["o1"]))
  expect gist(lines + [older, newer])[2] == "Offer o1: USD 2.00, good until 2027-01-08 17:00 UTC."
  expect objection(lines + [newer, older]) == "amendment a2 came after it."
}

test "a meant amendment's id leads to just the offers that it was made to" {
  lines = [cheap(), dear(), loose_changes()[each(0, 2)], ruling("r1", at(6), "x", meant(["o2"]))]
  expect gist(lines + [instant_accept("y1", at(7), [refers_to("x")])])[1]
    == "AGREED at USD 1.00, when y1 accepted offer o2."
  expect gist(lines + [instant_withdraw("w1", at(7), [refers_to("x"), lost])])
    .has("FLAG: withdrawal w1 fits no offer, but casts doubt on o2.")
}

test "a meant change keeps its own times, and is checked for crossings where it lands" {
  lines = [
    cheap(),
    line("amendment", "a1", at(5), at(7), [lost, freight(950)]),
    ruling("r1", at(5, 10), "a1", noted),
    ruling("r2", at(5, 11), "a1", meant(["o1"])),
    instant_accept("y1", at(6), [q1]),
  ]
  expect gist(lines)[3..] == [
    "SETTLED: amendment a1 fits no offer.",
    "RULING: r1 by Pricing desk: a1 is noted.",
    "RULING: r2 by Pricing desk: a1 meant o1.",
    "FLAG: acceptance y1 makes no deal: it crossed an amendment, and offer o1 stood at USD 950.00.",
    "The customer said yes to USD 900.00, as of o1:",
    "FLAG: amendment a1 and acceptance y1 crossed in transit.",
    "1 negotiation: 0 agreed, 1 flagged for a person.",
  ]
}

test "a meant change stays in its other negotiations, where --turns shows no change" {
  lines = [
    cheap(),
    dear(q2),
    instant_withdraw("w1", at(5), [tiles]),
    ruling("r1", at(6), "w1", meant(["o2"])),
  ]
  written = report_of(lines, shows_turns: true).text
  expect written.count("  SETTLED: withdrawal w1 fits 2 offers") == 2
  expect written.count("  ruling r1 on w1\n") == 2 and written.count("withdrawal w1 of offer") == 1
  expect written.contains(
    "  ruling r1 on w1\n    withdrawal w1 of offer o2\n  No deal.\n    Offer o2"
  )
}

test "a meant renewal brings back the doubt of a change that came while the offer seemed over" {
  lines = [
    cheap(),
    instant_amend("a1", at(9), [lost, extension(at(20))]),
    instant_withdraw("w1", at(10), [q2, tiles]),
    ruling("r1", at(11), "a1", meant(["o1"])),
  ]
  expect gist(lines)[2] == "Offer o1: USD 900.00, in doubt since w1."
}

test "making an older amendment doesn't reword a yes's flag" {
  lines = [
    cheap(),
    instant_amend("a1", at(9), [lost, freight(950)]),
    instant_accept("y1", at(9), [q1]),
  ]
  expect gist(lines + [ruling("r1", at(10), "a1", meant(["o1"]))])
    .has("The customer said yes to USD 900.00, as of o1:")
}

test "a yes that fitted two offers is a deal on the one that it meant, though that has expired" {
  lines = [
    cheap(),
    dear(),
    instant_accept("y1", at(6), [q1]),
    ruling("r1", at(11), "y1", meant(["o1"]) + `,"note":"Confirmed by phone."`),
  ]
  text = """
    Q-1: Shanghai to Rotterdam, 2 x 40HC tiles
      AGREED at USD 900.00, when y1 accepted offer o1, as r1 ruled.
        Freight  USD  900.00  expires 2027-01-08 17:00 UTC
      SETTLED: acceptance y1 fits 2 offers: o1, o2.
      RULING: r1 by Pricing desk: y1 meant o1.
        Confirmed by phone.

    1 negotiation: 1 agreed, 0 flagged for a person.

    """
  expect report_of(lines) == Report { text, has_flags: false }
}

test "a yes can't be ruled a deal until the offer's doubt is lifted" {
  lines = [
    cheap(),
    instant_amend("a1", at(5), [q1, misspelled]),
    instant_amend("a2", at(5, 9, 5), [q1, `"charges":[{"name":"Freight","amount":"850.00"}]`]),
    instant_accept("y1", at(6), [q1]),
    ruling("r1", at(7), "y1", meant(["o1"])),
    ruling("r2", at(7, 10), "a1", void),
    ruling("r3", at(7, 10), "y1", meant(["o1"])),
    ruling("r4", at(7, 10), "r1", noted),
  ]
  text = """
    Q-1: Shanghai to Rotterdam, 2 x 40HC tiles
      AGREED at USD 850.00, when y1 accepted offer o1, as r3 ruled.
        Freight  USD  850.00  expires 2027-01-08 17:00 UTC
      SETTLED: amendment a1 casts doubt on offer o1: "Frieght" is a new charge, so it needs an amount and a currency.
      SETTLED: acceptance y1 makes no deal: a1 may have changed or withdrawn offer o1.
      SETTLED: ruling r1 on y1 is refused: a1 may have changed or withdrawn offer o1.
      RULING: r2 by Pricing desk: a1 is void.
      RULING: r3 by Pricing desk: y1 meant o1.
      RULING: r4 by Pricing desk: r1 is noted.

    1 negotiation: 1 agreed, 0 flagged for a person.

    """
  expect report_of(lines) == Report { text, has_flags: false }
}

test "a late yes can be ruled a deal on the open offer, but not on the expired one" {
  lines = [
    cheap(),
    dear(),
    instant_accept("y1", at(8, 17, 1), [q1]),
    ruling("r1", at(9), "y1", meant(["o1"])),
    ruling("r2", at(9, 10), "y1", meant(["o2"])),
  ]
  text = """
    Q-1: Shanghai to Rotterdam, 2 x 40HC tiles
      AGREED at USD 1,700.00, when y1 accepted offer o2, as r2 ruled.
        Freight  USD  1,700.00  expires 2027-01-15 17:00 UTC
      SETTLED: acceptance y1 fits 2 offers: o1, o2.
      FLAG: ruling r1 on y1 is refused: offer o1 expired 2027-01-08 17:00 UTC, before it arrived.
      RULING: r2 by Pricing desk: y1 meant o2.

    1 negotiation: 1 agreed, 1 flagged for a person.

    """
  expect report_of(lines) == Report { text, has_flags: true }
}

// Why a ruling that y1 meant o1 is refused, after these messages and the two offers.
fn objection_to_yes(lines: [Text]) -> Text? {
  objection([cheap(), dear(), ruling("r", at(12), "y1", meant(["o1"]))] + lines)
}

test "each refusal of a meant yes says why" {
  vague = instant_accept("y1", at(6), [q1])
  expect objection_to_yes([vague]) is none
  expect objection_to_yes([instant_accept("y1", at(6), [refers_to("o2")])])
    == "y1 isn't a loose change or a flagged yes."
  expect objection_to_yes([vague, ruling("r0", at(7), "y1", meant(["o2"]))])
    == "r0 had already ruled on y1."
  expect objection_to_yes([vague, ruling("r0", at(7), "y1", meant(["o1", "o2"]))])
    == "a yes can only mean one offer."
  expect objection_to_yes([vague, instant_accept("y2", at(7), [refers_to("o2")])])
    == "y2 had already made a deal."
  expect objection_to_yes([vague, instant_withdraw("w1", at(7), [refers_to("o1")])])
    == "offer o1 was withdrawn by w1."
  expect objection_to_yes([vague, instant_amend("a1", at(7), [refers_to("o1"), extension(at(20))])])
    == "amendment a1 came after it."
  expect objection_to_yes([vague, instant_withdraw("w1", at(7), [q1])])
    == "w1 may have changed or withdrawn offer o1."
  expect objection_to_yes([vague, instant_amend("a1", at(6), [refers_to("o1"), freight(950)])])
    == "it crossed an amendment, and offer o1 stood at USD 950.00."
  expect objection_to_yes([line("acceptance", "y1", at(6), at(8, 17), [q1])])
    == "offer o1 expired 2027-01-08 17:00 UTC, before it arrived."
}

test "a meant yes's total or refers_to still says which prices it accepts" {
  rise = instant_amend("a1", at(5), [refers_to("o1"), freight(950)])
  expect objection_to_yes([
    rise,
    instant_accept("y1", at(6), [lost, each(total(950), refers_to("a1"))]),
  ]) is none
  expect objection_to_yes([
    rise,
    instant_accept("y1", at(6), [lost, each(total(900), refers_to("o1"))]),
  ]) == "as of a1, offer o1 had changed to USD 950.00."
  expect objection_to_yes([instant_accept("y1", at(6), [lost, total(1700)])])
    == "it doesn't fit what the customer had of offer o1."
}

test "a yes to another offer's prices, or to a void amendment's, isn't ruled a deal" {
  wrong = instant_accept("y1", at(6), [lost, refers_to("o2")])
  expect objection_to_yes([wrong]) == "it refers to o2, which doesn't give the prices of offer o1."
  expect objection_to_yes([
    instant_amend("a1", at(5), [refers_to("o1"), misspelled]),
    instant_accept("y1", at(6), [refers_to("a1")]),
    ruling("r0", at(7), "a1", void),
  ]) == "it refers to a1, which doesn't give the prices of offer o1."

  // It is if the prices are the same, or its total says otherwise.
  expect objection_to_yes([instant_amend("a1", at(5), [refers_to("o1"), freight(1700)]), wrong])
    is none
  expect objection_to_yes([instant_accept("y1", at(6), [refers_to("o2"), total(900)])]) is none
}

test "a yes to a loose amendment is a deal once both are ruled on, and not at the old price" {
  lines = [
    cheap(),
    instant_amend("a1", at(5), [lost, freight(850)]),
    instant_accept("y1", at(6), [refers_to("a1")]),
    ruling("r1", at(7), "y1", meant(["o1"])),
    ruling("r2", at(8), "a1", meant(["o1"])),
    ruling("r3", at(9), "y1", meant(["o1"])),
  ]
  expect gist(lines)[1] == "AGREED at USD 850.00, when y1 accepted offer o1, as r3 ruled."
  expect not gist(lines).has("In no negotiation")
}

test "a stray yes takes its place at its own time, and its deal is told under the ruling" {
  lines = [
    cheap(),
    instant_accept("y1", at(5), [lost]),
    dear(sent: at(5)),
    instant_accept("y2", at(6), [q1]),
    ruling("r1", at(11), "y1", meant(["o1"])),
    instant_withdraw("w1", at(12), [refers_to("o1")]),
  ]
  expect gist(lines)[2..7] == [
    "SETTLED: acceptance y1 fits no offer.",
    "FLAG: acceptance y2 fits 2 offers: o1, o2.",
    "RULING: r1 by Pricing desk: y1 meant o1.",
    "FLAG: withdrawal w1 came after the deal that y1 made, and doesn't change it.",
    "SETTLED: offer o2 and acceptance y1 crossed in transit.",
  ]
  told = """
      2027-01-11 09:00 UTC  ruling r1 on y1
        acceptance y1 of offer o1: USD 900.00
          Freight  USD  900.00  expires 2027-01-08 17:00 UTC
    """
  expect report_of(lines, shows_turns: true).text.contains(told)
}

test "a meant yes whose total two versions have accepts the later one's charges" {
  all_in = `"charges":[{"name":"All-in","amount":900,"currency":"USD"}],"remove":["Freight"]`
  lines = [
    cheap(),
    instant_amend("a1", at(5), [q1, all_in]),
    instant_accept("y1", at(6), [lost, total(900)]),
    ruling("r1", at(7), "y1", meant(["o1"])),
  ]
  expect report_of(lines).text.contains("as r1 ruled.\n    All-in  USD  900.00")
}

// Q-2's fuel price is sent as a1, under Q-1, which has no such charge.
fn misaddressed_fuel() -> List<Text> {
  charges = `"charges":[{"name":"Freight","amount":"2000.00","currency":"USD"},`
    + `{"name":"Fuel","amount":"100.00","currency":"USD"}]`
  [
    lasting("o1", freight(1000)),
    lasting("o2", charges, q2),
    instant_amend("a1", at(4, 10), [q1, `"charges":[{"name":"Fuel","amount":"150.00"}]`]),
  ]
}

fn fuel_meant_o2() -> Text { ruling("r1", at(4, 12), "a1", meant(["o2"])) }

test "an amendment isn't moved away from a withdrawal that refers to it" {
  lines = misaddressed_fuel() + [
    instant_withdraw("w1", at(4, 11), [refers_to("a1")]),
    fuel_meant_o2(),
    instant_accept("y1", at(4, 13), [q2]),
  ]
  text = """
    Q-1: Shanghai to Rotterdam, 2 x 40HC tiles
      No deal.
        Offer o1: USD 1,000.00, withdrawn by w1.
      FLAG: amendment a1 casts doubt on offer o1: "Fuel" is a new charge, so it needs an amount and a currency.
      FLAG: ruling r1 on a1 is refused: w1 refers to it, and went to offer o1.

    Q-2: Shanghai to Rotterdam, 2 x 40HC tiles
      AGREED at USD 2,100.00, when y1 accepted offer o2.
        Freight  USD  2,000.00  expires 2027-01-15 17:00 UTC
        Fuel     USD    100.00  expires 2027-01-15 17:00 UTC
      FLAG: ruling r1 on a1 is refused: w1 refers to it, and went to offer o1.

    2 negotiations: 1 agreed, 2 flagged for a person.

    """
  expect report_of(lines) == Report { text, has_flags: true }
}

test "an amendment isn't moved away from a new price that refers to it" {
  price = instant_amend("a2", at(4, 11), [
    refers_to("a1"),
    `"charges":[{"name":"Freight","amount":1800}]`,
  ])
  lines = misaddressed_fuel() + [price, fuel_meant_o2(), instant_accept("y1", at(4, 13), [q1])]
  text = """
    Q-1: Shanghai to Rotterdam, 2 x 40HC tiles
      No deal.
        Offer o1: USD 1,800.00, in doubt since a1.
      FLAG: amendment a1 casts doubt on offer o1: "Fuel" is a new charge, so it needs an amount and a currency.
      FLAG: ruling r1 on a1 is refused: a2 refers to it, and went to offer o1.
      FLAG: acceptance y1 makes no deal: a1 may have changed or withdrawn offer o1.

    Q-2: Shanghai to Rotterdam, 2 x 40HC tiles
      No deal.
        Offer o2: USD 2,100.00, good until 2027-01-15 17:00 UTC.
      FLAG: ruling r1 on a1 is refused: a2 refers to it, and went to offer o1.

    2 negotiations: 0 agreed, 2 flagged for a person.

    """
  expect report_of(lines) == Report { text, has_flags: true }
}

test "the refusal names the first follow-up to reach an offer, even if it came too late for it" {
  lines = misaddressed_fuel() + [
    instant_withdraw("w0", at(4, 10), [q1]),
    instant_withdraw("stray", at(4, 10), [refers_to("a1"), lost]),
    instant_withdraw("w1", at(4, 11), [refers_to("a1")]),
    instant_amend("a2", at(4, 11, 30), [refers_to("a1"), freight(1800)]),
    fuel_meant_o2(),
  ]
  expect objection(lines) == "w1 refers to it, and went to offer o1."
}

test "a follow-up is the last reason given for a refusal, and doesn't stop a void" {
  lines = misaddressed_fuel() + [instant_withdraw("w1", at(4, 11), [refers_to("a1")])]
  bare = instant_offer("o3", at(4), [`"reference":"Q-3"`, tiles, freight(1)])
  expect objection(lines + [ruling("r1", at(5), "a1", meant(["o1"]))])
    == "offer o1 was withdrawn by w1."
  expect objection(lines + [bare, ruling("r1", at(5), "a1", meant(["o2", "o3"]))])
    == `it can't be applied to offer o3: "Fuel" is a new charge, so it needs an amount and a currency.`
  expect objection(lines + [ruling("r1", at(5), "a1", void)]) is none
}

test "a meant amendment isn't stopped by a yes that refers to it, or a change that refers elsewhere" {
  other = each(
    instant_accept("x", at(4, 11), [refers_to("a1")]),
    instant_withdraw("x", at(4, 11), [refers_to("o1")]),
  )
  expect objection(misaddressed_fuel() + [other, fuel_meant_o2()]) is none
}

test "a loose follow-up doesn't stop a meant amendment, until a ruling takes it to an offer" {
  lines = misaddressed_fuel()
    + [instant_withdraw("w1", at(4, 11), [refers_to("a1"), q2]), fuel_meant_o2()]
  in_its_turn = lines + [ruling("r2", at(5), "w1", meant(["o2"]))]
  expect gist(in_its_turn).has("Offer o2: USD 2,150.00, withdrawn by w1.")
  expect not report_of(in_its_turn).has_flags

  expect objection(lines + [ruling("r0", at(4, 11), "w1", each(noted, void))]) is none
  expect objection(lines + [ruling("r0", at(4, 11), "w1", meant(["o1"]))])
    == "w1 refers to it, and went to offer o1."
}

test "an amendment isn't moved away from a follow-up that has itself been meant" {
  lines = misaddressed_fuel() + [
    instant_withdraw("w1", at(4, 11), [refers_to("a1"), q2]),
    ruling("r1", at(5), "w1", meant(["o1"])),
    ruling("r2", at(5, 10), "a1", meant(["o2"])),
  ]
  expect report_of(lines) == flagged("""
    Q-1: Shanghai to Rotterdam, 2 x 40HC tiles
      No deal.
        Offer o1: USD 1,000.00, withdrawn by w1.
      FLAG: amendment a1 casts doubt on offer o1: "Fuel" is a new charge, so it needs an amount and a currency.
      SETTLED: withdrawal w1 fits no offer, but casts doubt on o1, o2.
      RULING: r1 by Pricing desk: w1 meant o1.
      FLAG: ruling r2 on a1 is refused: w1 refers to it, and went to offer o1.

    Q-2: Shanghai to Rotterdam, 2 x 40HC tiles
      No deal.
        Offer o2: USD 2,100.00, good until 2027-01-15 17:00 UTC.
      SETTLED: withdrawal w1 fits no offer, but casts doubt on o1, o2.
      RULING: r1 by Pricing desk: w1 meant o1.
      FLAG: ruling r2 on a1 is refused: w1 refers to it, and went to offer o1.

    2 negotiations: 0 agreed, 2 flagged for a person.
    """)
}
