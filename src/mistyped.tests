// What becomes of a message whose address is mistyped, and of the offers that it resembles.
import ./replays { book_of, flagged, last_effect, report_of, summary }
import ./samples {
  accept, amend, at, cheap, dear, expires, extension, freight, instant_accept, instant_withdraw,
  line, offer, offer_a, offer_b, q1, q2, refers_to, shipment, total, withdraw,
}

fn reference(typed: Str) -> Text { "\"reference\":\"{typed}\"" }
fn mistyped() -> Text { "{q1},\"cargo\":\"tyles\"" }

test "a mistyped change puts the offer that it resembles in doubt" {
  change = each(
    withdraw("x", 30, [q1, `"cargo":"tyles"`]),
    withdraw("x", 30, [q2, shipment]),
    withdraw("x", 30, [q2, refers_to("a")]),
    amend("x", 30, [q1, `"charges":[{"name":"Frieght","amount":1}]`]),
  )
  expect last_effect([offer_a(), change, accept("yes", 40, [q1])])
    is :flagged(:refused(_, :in_doubt(_), _))
}

test "a change that gives only a route and cargo, with one slip, puts the offer in doubt" {
  address = shipment.replace(each("Shanghai", "Rotterdam", "tiles"), "typo")
  change = each(withdraw("x", 30, [address]), amend("x", 30, [address, freight(1)]))
  expect last_effect([offer_a(), change, accept("yes", 40, [q1])])
    is :flagged(:refused(_, :in_doubt(_), _))
}

test "a mistyped change leaves alone an offer that's two slips away" {
  tea = shipment.replace("tiles", "tea")
  address = each(tea.replace("Rotterdam", "Genoa"), "{q2},{tea}")
  expect last_effect([offer_a(), withdraw("x", 30, [address]), accept("yes", 40, [q1])])
    == :agreed(0, 0)
}

test "a change with the wrong punctuation in its reference puts the offer in doubt" {
  address =
    reference(each("Q1", "q 1", "Q - 1", "#Q/1.", "Q\u{2013}1")) + each("", `,"cargo":"tea"`)
  change = each(withdraw("x", 30, [address]), amend("x", 30, [address, freight(1)]))
  expect last_effect([offer_a(), change]) == :flagged(:fits_none([0]))
  expect last_effect([offer_a(), change, accept("yes", 40, [q1])])
    is :flagged(:refused(_, :in_doubt(_), _))
}

test "a reference with other letters or digits, or in another order, casts no doubt" {
  address = reference(each("Q11", "1Q", "Q01", "Q", "Q1é", "Q1٣", "-"))
  expect last_effect([offer_a(), withdraw("x", 30, [address]), accept("yes", 40, [q1])])
    == :agreed(0, 0)
}

test "a change with the wrong punctuation counts against an expired offer once that's renewed" {
  lines = [
    offer_a(),
    withdraw("x", 110, [reference("Q1")]),
    amend("longer", 120, [q1, extension(900)]),
  ]
  expect last_effect(lines + [accept("yes", 130, [q1])]) is :flagged(:refused(_, :in_doubt(_), _))
}

test "references that differ in punctuation are separate, until a message fits neither" {
  quotes = [offer_a(), offer("c", 20, [reference("Q1"), shipment, freight(800)])]
  expect summary(quotes + [withdraw("x", 30, [reference("Q1")]), accept("yes", 40, [q1])])
    == ["a yes = USD 900.00", "c x"]
  expect last_effect(quotes + [withdraw("x", 30, [reference("Q 1")])])
    == :flagged(:fits_none([0, 1]))
  expect last_effect(quotes + [accept("yes", 30, [reference("Q1"), total(900)])])
    == :flagged(:fits_none([1, 0]))
}

test "a reference with the wrong punctuation resembles its offer, and doesn't fit it" {
  q11 = `"reference":"Q-11"`
  lines = [
    cheap(),
    dear(reference: q11),
    instant_withdraw("w1", at(5), [`"reference":"Q1"`]),
    instant_accept("y1", at(6), [q1]),
    instant_accept("y2", at(6, 10), [`"reference":"q 11"`]),
    instant_accept("y3", at(6, 11), [q11]),
  ]
  expect report_of(lines) == flagged("""
    Q-1: Shanghai to Rotterdam, 2 x 40HC tiles
      No deal.
        Offer o1: USD 900.00, in doubt since w1.
      FLAG: withdrawal w1 fits no offer, but casts doubt on o1.
      FLAG: acceptance y1 makes no deal: w1 may have changed or withdrawn offer o1.

    Q-11: Shanghai to Rotterdam, 2 x 40HC tiles
      AGREED at USD 1,700.00, when y3 accepted offer o2.
        Freight  USD  1,700.00  expires 2027-01-15 17:00 UTC
      FLAG: acceptance y2 fits no offer that the customer had, but resembles o2.

    2 negotiations: 1 agreed, 2 flagged for a person.
    """)
}

test "a mistyped change to an expired offer still counts once the offer is renewed" {
  change = each(withdraw("x", 110, [mistyped()]), amend("x", 110, [mistyped(), freight(1)]))
  lines = [offer_a(), change, amend("longer", 120, [q1, extension(900)]), accept("yes", 130, [q1])]
  expect last_effect(lines) is :flagged(:refused(_, :in_doubt(_), _))
}

test "an offer keeps every doubt, and a renewal adds those that it was only suspected of" {
  lines = [
    offer_a(),
    withdraw("after", 110, [mistyped()]),
    amend("renewal", 111, [mistyped(), extension(900)]),
    withdraw("again", 112, [mistyped()]),
  ]
  expect book_of(lines).offers[0].doubts == [2, 3]
  expect book_of(lines + [amend("longer", 120, [q1, extension(900)])]).offers[0].doubts == [2, 3, 1]
}

test "a yes after a mistyped renewal isn't taken as a yes to another offer" {
  renewal = each(
    amend("x", 110, [mistyped(), extension(900)]),
    amend("x", 110, [mistyped(), `"remove":["Fuel"]`]),
    amend("w", 105, [mistyped(), freight(1)]) + amend("x", 110, [refers_to("w"), extension(900)]),
  )
  lines = [
    offer_a(),
    amend("longer", 20, [q1, extension(900)]),
    amend("fuel", 30, [
      q1,
      `"charges":[{"name":"Fuel","amount":5,"currency":"USD",` + "{expires(100)}}]",
    ]),
    renewal,
    offer("c", 120, [q2, shipment, freight(800)]),
    accept("yes", 130, [shipment]),
  ]
  expect last_effect(lines) == :flagged(:fits_several([0, 1]))
}

test "a mistyped amendment counts while the offer's withdrawal is on its way" {
  lines = [
    offer_a(),
    line("withdrawal", "off", 20, 50, [q1]),
    amend("late", 30, [mistyped(), freight(800)]),
    offer("c", 30, [q2, shipment, freight(800)]),
    accept("yes", 40, [shipment, total(800)]),
  ]
  expect last_effect(lines) == :flagged(:fits_several([0, 1]))
}

test "a mistyped amendment counts if it's sent at the moment that the withdrawal arrives" {
  lines = [offer_a(), withdraw("off", 20, [q1])]
  expect last_effect(lines + [amend("x", 25, [mistyped(), freight(1)])])
    == :flagged(:fits_none([0]))
  expect last_effect(lines + [amend("x", 26, [mistyped(), freight(1)])]) == :flagged(:fits_none([]))
}

test "a mistyped amendment that overtook its offer stops a deal on another" {
  lines = [
    offer("c", 0, [q2, shipment, freight(700)]),
    line("offer", "a", 10, 90, [q1, shipment, freight(900)]),
    amend("x", 20, [mistyped(), freight(800)]),
    accept("yes", 30, [shipment]),
  ]
  expect last_effect(lines) == :flagged(:fits_several([0, 1]))
}

test "a mistyped change doesn't reopen an offer that it couldn't have renewed" {
  ended = each(
    withdraw("x", 110, [mistyped()]),
    amend("x", 110, [mistyped(), freight(1)]),
    withdraw("off", 20, [q1]) + amend("x", 110, [mistyped(), extension(900)]),
  )
  lines = [
    offer_a(),
    ended,
    offer("c", 120, [q2, shipment, freight(800)]),
    accept("yes", 130, [shipment]),
  ]
  expect last_effect(lines) == :agreed(1, 0)
  expect book_of(lines).strays.size == 1
}

test "a message that resembles no offer is kept as a stray" {
  book = book_of([offer_a(), accept("yes", 40, [q2])])
  expect book.strays == [1] and book.turns[1].effect == :flagged(:fits_none([]))
}

test "a yes that fits no offer is said to resemble only the open ones" {
  yes = each(accept("yes", 100, [mistyped()]), accept("yes", 100, [q1, total(1)]))
  expect last_effect([offer_a(), offer_b(), yes]) == :flagged(:fits_none([1]))
}

test "a yes that fits no offer is told with one whose withdrawal hadn't reached the customer" {
  yes = each(
    accept("yes", 15, [shipment]),
    accept("yes", 16, [shipment, total(1)]),
    accept("yes", 16, [`"reference":"Q-9"`, shipment]),
  )
  lines = [offer_a(), withdraw("off", 18, [q1]), offer("c", 19, [q2, shipment, freight(800)]), yes]
  expect summary(lines)[0] == "a off yes"
}
