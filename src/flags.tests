import ./replays { book_of, flagged, report_of }
import ./samples {
  accept, amend, at, expires, extension, freight, instant_accept, instant_amend, lasting, line,
  offer, q1, q2, refers_to, request, shipment, tiles, total, withdraw,
}

fn quote(id: Str) -> Text { offer(id, 10, [q1, shipment, freight(900), expires(100)]) }

// The flags of a negotiation that begins with the offer "a".
fn flags_after(lines: [Text]) -> List<Text> {
  replayed = book_of([quote("a")] + lines)
  of_negotiation(replayed, replayed.threads.negotiations[0]).lines
}

fn first_flag(lines: [Text]) -> Text { flags_after(lines)[0].trim_prefix("FLAG: ") }

test "a clean deal has no flags" { expect flags_after([accept("y", 20, [q1])]).is_empty() }

test "a yes that crossed an amendment shows both prices and both journeys" {
  expect flags_after([amend("up", 20, [q1, freight(950)]), accept("y", 22, [q1])]) == [
    "FLAG: acceptance y makes no deal: it crossed an amendment, and offer a stood at USD 950.00.",
    "  The customer said yes to USD 900.00, as of a:",
    "    Freight  USD  900.00  expires 2027-01-01 01:40 UTC",
    "FLAG: amendment up and acceptance y crossed in transit.",
    "  up was sent 2027-01-01 00:20 UTC and received 2027-01-01 00:25 UTC.",
    "  y was sent 2027-01-01 00:22 UTC and received 2027-01-01 00:27 UTC.",
  ]
}

test "each refusal of a yes says why" {
  expect first_flag([withdraw("w", 20, [q1]), accept("y", 30, [q1])])
    == "acceptance y makes no deal: offer a was withdrawn by w."
  expect first_flag([accept("y", 99, [q1])])
    == "acceptance y makes no deal: offer a expired 2027-01-01 01:40 UTC, before it arrived."
  expect first_flag([amend("up", 20, [q1, freight(950)]), accept("y", 30, [refers_to("a")])])
    == "acceptance y makes no deal: as of up, offer a had changed to USD 950.00."
  expect flags_after([withdraw("w", 20, [q2, shipment]), accept("y", 30, [q1])])[..2] == [
    "FLAG: withdrawal w fits no offer, but casts doubt on a.",
    "FLAG: acceptance y makes no deal: w may have changed or withdrawn offer a.",
  ]
}

test "a yes that crossed a withdrawal has both flags, and a request with no offer has none" {
  lines = [
    lasting("o1", freight(1000)),
    line("withdrawal", "w1", at(5), at(5, 9, 30), [q1]),
    line("acceptance", "y1", at(5, 9, 10), at(5, 9, 15), [q1]),
    line("request", "q1", at(6), at(6), [tiles.replace("2 x 40HC tiles", "18 t coffee")]),
  ]
  expect report_of(lines) == flagged("""
    Q-1: Shanghai to Rotterdam, 2 x 40HC tiles
      No deal.
        Offer o1: USD 1,000.00, withdrawn by w1.
      FLAG: acceptance y1 makes no deal: offer o1 was withdrawn by w1.
        The customer said yes to USD 1,000.00, as of o1:
          Freight  USD  1,000.00  expires 2027-01-15 17:00 UTC
      FLAG: withdrawal w1 and acceptance y1 crossed in transit.
        w1 was sent 2027-01-05 09:00 UTC and received 2027-01-05 09:30 UTC.
        y1 was sent 2027-01-05 09:10 UTC and received 2027-01-05 09:15 UTC.

    No reference: Shanghai to Rotterdam, 18 t coffee
      No offer yet.

    2 negotiations: 0 agreed, 1 flagged for a person.
    """)
}

test "a refusal describes the offer as it was then, and not as it was amended later" {
  lines = [
    amend("up", 20, [q1, freight(950)]),
    accept("y", 30, [q1, total(900)]),
    amend("down", 40, [q1, freight(925)]),
  ]
  expect first_flag(lines).ends_with("as of up, offer a had changed to USD 950.00.")
}

test "a yes to the old price and a change after the deal are both flagged beside that deal" {
  lines = [
    lasting("o1", freight(1000)),
    instant_amend("a1", at(5), [q1, freight(1100)]),
    instant_accept("y1", at(6), [refers_to("o1")]),
    instant_accept("y2", at(7), [q1]),
    instant_amend("a2", at(8), [q1, freight(1200)]),
  ]
  expect report_of(lines) == flagged("""
    Q-1: Shanghai to Rotterdam, 2 x 40HC tiles
      AGREED at USD 1,100.00, when y2 accepted offer o1.
        Freight  USD  1,100.00  expires 2027-01-15 17:00 UTC
      FLAG: acceptance y1 makes no deal: as of a1, offer o1 had changed to USD 1,100.00.
        The customer said yes to USD 1,000.00, as of o1:
          Freight  USD  1,000.00  expires 2027-01-15 17:00 UTC
      FLAG: amendment a2 came after the deal that y2 made, and doesn't change it.

    1 negotiation: 1 agreed, 1 flagged for a person.
    """)
}

test "a message that can't be placed names the offers that it may mean" {
  expect first_flag([quote("b"), accept("y", 30, [q1])]) == "acceptance y fits 2 offers: a, b."
  expect first_flag([accept("y", 30, [q1, total(1)])])
    == "acceptance y fits no offer that the customer had, but resembles a."
  expect first_flag(List.filled_by(6, at => quote("b{at}")) + [withdraw("w", 30, [q1])])
    == "withdrawal w fits 7 offers, and casts doubt on each: a, b0, b1, b2, b3 and 2 more."
}

test "a change that can't be applied says why" {
  expect first_flag([amend("x", 20, [q1, `"remove":["Fuel"]`])])
    == `amendment x casts doubt on offer a: there's no charge "Fuel" to remove.`
  expect first_flag([amend("x", 20, [q1, `"remove":["Freight"]`])])
    == "amendment x casts doubt on offer a: it would remove every charge."
  expect first_flag([amend("x", 20, [q1, `"charges":[{"name":"Fuel","amount":1}]`])])
    .ends_with(`"Fuel" is a new charge, so it needs an amount and a currency.`)
  expect first_flag([amend("x", 20, [q1, freight(1).replace("Freight", " FREI  GHT")])])
    == `amendment x casts doubt on offer a: "FREI GHT" may be a misspelling of "Freight".`
  expect first_flag([withdraw("w", 20, [q1]), withdraw("x", 30, [q1])])
    == "withdrawal x is for offer a, which was already withdrawn."
  expect first_flag([accept("y", 20, [q1]), withdraw("x", 30, [q1])])
    == "withdrawal x came after the deal that y made, and doesn't change it."
}

test "a charge that lapsed while the yes was on its way is shown as the customer saw it" {
  expect flags_after([accept("y", 99, [q1])])[2]
    == "    Freight  USD  900.00  expires 2027-01-01 01:40 UTC"
  expect flags_after([accept("y", 100, [q1])])[2]
    == "    Freight  USD  900.00  EXPIRED 2027-01-01 01:40 UTC"
}

test "a flag doesn't say which price was accepted, if the customer may have read a later one" {
  overtaken = line("amendment", "slow", 20, 90, [q1, freight(850)])
  news = each(overtaken + amend("x", 30, [q1, freight(800)]), amend("x", 35, [q1, freight(800)]))
  expect flags_after([news, accept("y", 40, [each(Text(q1), refers_to("x"))])])[1]
    == "  The customer had USD 900.00 as of a, and may also have read x:"

  // Nor if the log says that the amendment which they name was still on its way.
  expect flags_after([amend("x", 38, [q1, freight(800)]), accept("y", 40, [refers_to("x")])])[1]
    == "  The customer had USD 900.00 as of a, and may also have read x:"
}

test "a yes crosses the amendment that was overtaken, and its flag names the one that overtook" {
  lines = [
    lasting("o1", freight(1000)),
    line("amendment", "a1", at(5), at(5, 15), [q1, freight(950)]),
    instant_amend("a2", at(5, 10), [q1, freight(900)]),
    instant_accept("y1", at(5, 11), [q1]),
  ]
  expect report_of(lines) == flagged("""
    Q-1: Shanghai to Rotterdam, 2 x 40HC tiles
      No deal.
        Offer o1: USD 900.00, good until 2027-01-15 17:00 UTC.
      FLAG: acceptance y1 makes no deal: it crossed an amendment, and offer o1 stood at USD 900.00.
        The customer had USD 1,000.00 as of o1, and may also have read a2:
          Freight  USD  1,000.00  expires 2027-01-15 17:00 UTC
      FLAG: amendment a1 and acceptance y1 crossed in transit.
        a1 was sent 2027-01-05 09:00 UTC and received 2027-01-05 15:00 UTC.
        y1 was sent 2027-01-05 11:00 UTC and received 2027-01-05 11:00 UTC.

    1 negotiation: 0 agreed, 1 flagged for a person.
    """)
}

test "a flag says which price was accepted, if the yes gives that price or names its message" {
  address = each("{q1},{total(900)}", refers_to("a"))
  expect flags_after([amend("x", 35, [q1, freight(800)]), accept("y", 40, [address])])[1]
    == "  The customer said yes to USD 900.00, as of a:"
}

test "a request with no reference that crossed a withdrawal is flagged" {
  expect flags_after([withdraw("w", 20, [q1]), request("ask", 22, [shipment])]).first()
    == "FLAG: withdrawal w and request ask crossed in transit."
}

// The quote expires at minute 100, and each message takes five minutes.
test "a request about the only quote on its route is flagged just when it crossed a change" {
  asked = each(90..100)
  changed = each(82..108)
  change = each(
    withdraw("x", changed, [q1]),
    amend("x", changed, [q1, freight(950)]),
    amend("x", changed, [q1, extension(each(changed, 500))]),
  )
  flagged = flags_after([change, request("ask", asked, [shipment])])
  expect flagged.any(row => row.ends_with("crossed in transit.")) == ((asked - changed).abs() <= 5)
}
