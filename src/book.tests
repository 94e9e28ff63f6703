import ./replays { book_of }
import ./samples {
  accept, amend, expires, extension, freight, line, offer, q1, q2, refers_to, request, shipment,
  total, withdraw,
}

fn last_effect(lines: [Text]) -> Effect {
  book_of(lines).turns.last()?.effect else panic("it's empty")
}

// Each negotiation's message ids, and then its agreed price.
fn summary(lines: [Text]) -> List<Text> {
  book = book_of(lines)
  book.threads.negotiations.map(negotiation => {
    ids = negotiation.turns.map(at => book.turns[at].message.envelope.id).join(" ")
    if negotiation.deal is some(deal) { "{ids} = {deal.charges.total().text()}" } else { ids }
  })
}

fn first() -> Text { offer("a", 10, [q1, shipment, freight(900), expires(100)]) }
fn second() -> Text { offer("b", 20, [q1, shipment, freight(700), expires(500)]) }

test "a request, an offer, an amendment and a yes make one negotiation" {
  address = each(q1, shipment, `"refers_to":"up"`)
  lines = [
    request("ask", 0, [shipment]),
    first(),
    request("haggle", 20, [shipment]),
    amend("up", 30, [q1, freight(950)]),
    accept("yes", 40, [address]),
  ]
  expect summary(lines) == ["ask a haggle up yes = USD 950.00"]
  expect summary(lines.reversed()) == summary(lines)
}

test "the same shipment a week later is a new negotiation" {
  lines = [
    first(),
    accept("yes", 20, [shipment]),
    request("again", 10_000, [shipment]),
    offer("c", 10_010, [q2, shipment, freight(800)]),
    accept("yes2", 10_020, [shipment]),
  ]
  expect summary(lines) == ["a yes = USD 900.00", "again c yes2 = USD 800.00"]
}

test "a yes that fits offers in two negotiations is in both, and settles neither" {
  lines = [first(), offer("c", 20, [q2, shipment, freight(800)]), accept("yes", 40, [shipment])]
  expect summary(lines) == ["a yes", "c yes"]
  expect last_effect(lines) == :flagged(:fits_several([0, 1]))
  expect summary(lines + [accept("sure", 50, [q2])]) == ["a yes", "c yes sure = USD 800.00"]
}

test "of two amendments with the same time, the later line wins" {
  changes = [amend("x", 20, [q1, freight(950)]), amend("y", 20, [q1, freight(800)])]
  yes = accept("yes", 30, [q1])
  expect summary([first()] + changes + [yes]) == ["a x y yes = USD 800.00"]
  expect summary([first()] + changes.reversed() + [yes]) == ["a y x yes = USD 950.00"]
}

test "nothing changes a deal" {
  later = each(amend("x", 50, [q1, freight(1)]), withdraw("x", 50, [q1]), accept("x", 50, [q1]))
  lines = [first(), accept("yes", 20, [q1]), later]
  expect summary(lines) == ["a yes x = USD 900.00"]
  expect last_effect(lines) == :flagged(:already_agreed(0))
}

test "the other offer can be withdrawn after a deal, but not accepted" {
  lines = [first(), second(), accept("yes", 40, [refers_to("a")])]
  expect last_effect(lines + [withdraw("x", 50, [refers_to("b")])]) == :withdrew(1)
  expect last_effect(lines + [accept("x", 50, [refers_to("b")])]) == :flagged(:already_agreed(1))
}

test "an amendment doesn't bring back a withdrawn offer" {
  lines = [first(), withdraw("off", 20, [q1]), amend("x", 30, [q1, extension(900)])]
  expect last_effect(lines) == :flagged(:already_withdrawn(0))
  expect summary(lines + [accept("yes", 40, [q1])]) == ["a off x yes"]
}

test "a change that fits two offers puts both in doubt" {
  change = each(amend("x", 30, [q1, freight(1)]), withdraw("x", 30, [q1]))
  lines = [first(), second(), change, accept("yes", 40, [refers_to(each("a", "b"))])]
  expect last_effect(lines) is :flagged(:refused(_, :in_doubt(_), _))
}

test "a mistyped change puts the offer that it resembles in doubt" {
  change = each(
    withdraw("x", 30, [q1, `"cargo":"tyles"`]),
    withdraw("x", 30, [q2, shipment]),
    withdraw("x", 30, [q2, refers_to("a")]),
    amend("x", 30, [q1, `"charges":[{"name":"Frieght","amount":1}]`]),
  )
  expect last_effect([first(), change, accept("yes", 40, [q1])])
    is :flagged(:refused(_, :in_doubt(_), _))
}

test "so does one that gives only a route and cargo, with a slip in one of them" {
  address = shipment.replace(each("Shanghai", "Rotterdam", "tiles"), "typo")
  change = each(withdraw("x", 30, [address]), amend("x", 30, [address, freight(1)]))
  expect last_effect([first(), change, accept("yes", 40, [q1])])
    is :flagged(:refused(_, :in_doubt(_), _))
}

test "a mistyped change leaves alone an offer that's two slips away" {
  tea = shipment.replace("tiles", "tea")
  address = each(tea.replace("Rotterdam", "Genoa"), "{q2},{tea}")
  expect last_effect([first(), withdraw("x", 30, [address]), accept("yes", 40, [q1])])
    == :agreed(0, 0)
}

fn reference(typed: Str) -> Text { "\"reference\":\"{typed}\"" }

test "a change with the wrong punctuation in its reference puts the offer in doubt" {
  address =
    reference(each("Q1", "q 1", "Q - 1", "#Q/1.", "Q\u{2013}1")) + each("", `,"cargo":"tea"`)
  change = each(withdraw("x", 30, [address]), amend("x", 30, [address, freight(1)]))
  expect last_effect([first(), change]) == :flagged(:fits_none([0]))
  expect last_effect([first(), change, accept("yes", 40, [q1])])
    is :flagged(:refused(_, :in_doubt(_), _))
}

test "it leaves alone an offer with other letters or digits, or in another order" {
  address = reference(each("Q11", "1Q", "Q01", "Q", "Q1é", "Q1٣", "-"))
  expect last_effect([first(), withdraw("x", 30, [address]), accept("yes", 40, [q1])])
    == :agreed(0, 0)
}

test "it counts against an expired offer once that's renewed" {
  lines = [
    first(),
    withdraw("x", 110, [reference("Q1")]),
    amend("longer", 120, [q1, extension(900)]),
  ]
  expect last_effect(lines + [accept("yes", 130, [q1])]) is :flagged(:refused(_, :in_doubt(_), _))
}

test "references that differ in punctuation are separate, until a message fits neither" {
  quotes = [first(), offer("c", 20, [reference("Q1"), shipment, freight(800)])]
  expect summary(quotes + [withdraw("x", 30, [reference("Q1")]), accept("yes", 40, [q1])])
    == ["a yes = USD 900.00", "c x"]
  expect last_effect(quotes + [withdraw("x", 30, [reference("Q 1")])])
    == :flagged(:fits_none([0, 1]))
  expect last_effect(quotes + [accept("yes", 30, [reference("Q1"), total(900)])])
    == :flagged(:fits_none([1, 0]))
}

fn mistyped() -> Text { "{q1},\"cargo\":\"tyles\"" }

test "a mistyped change to an expired offer still counts once the offer is renewed" {
  change = each(withdraw("x", 110, [mistyped()]), amend("x", 110, [mistyped(), freight(1)]))
  lines = [first(), change, amend("longer", 120, [q1, extension(900)]), accept("yes", 130, [q1])]
  expect last_effect(lines) is :flagged(:refused(_, :in_doubt(_), _))
}

test "an offer keeps every doubt, and a renewal adds those that it was only suspected of" {
  lines = [
    first(),
    withdraw("after", 110, [mistyped()]),
    amend("renewal", 111, [mistyped(), extension(900)]),
    withdraw("again", 112, [mistyped()]),
  ]
  expect book_of(lines).offers[0].doubts == [2, 3]
  expect book_of(lines + [amend("longer", 120, [q1, extension(900)])]).offers[0].doubts == [2, 3, 1]
}

test "a yes after a mistyped renewal isn't taken as a yes to another offer" {
  renewal = each(
    amend("x", 110, [mistyped(), extension(900)]),
    amend("x", 110, [mistyped(), `"remove":["Fuel"]`]),
    amend("w", 105, [mistyped(), freight(1)]) + amend("x", 110, [refers_to("w"), extension(900)]),
  )
  lines = [
    first(),
    amend("longer", 20, [q1, extension(900)]),
    amend("fuel", 30, [
      q1,
      `"charges":[{"name":"Fuel","amount":5,"currency":"USD",` + "{expires(100)}}]",
    ]),
    renewal,
    offer("c", 120, [q2, shipment, freight(800)]),
    accept("yes", 130, [shipment]),
  ]
  expect last_effect(lines) == :flagged(:fits_several([0, 1]))
}

test "a mistyped amendment counts while the offer's withdrawal is on its way" {
  lines = [
    first(),
    line("withdrawal", "off", 20, 50, [q1]),
    amend("late", 30, [mistyped(), freight(800)]),
    offer("c", 30, [q2, shipment, freight(800)]),
    accept("yes", 40, [shipment, total(800)]),
  ]
  expect last_effect(lines) == :flagged(:fits_several([0, 1]))
}

test "a mistyped change doesn't reopen an offer that it couldn't have renewed" {
  ended = each(
    withdraw("x", 110, [mistyped()]),
    amend("x", 110, [mistyped(), freight(1)]),
    withdraw("off", 20, [q1]) + amend("x", 110, [mistyped(), extension(900)]),
  )
  lines = [
    first(),
    ended,
    offer("c", 120, [q2, shipment, freight(800)]),
    accept("yes", 130, [shipment]),
  ]
  expect last_effect(lines) == :agreed(1, 0)
  expect book_of(lines).strays.size == 1
}

test "a change passes over an expired offer, unless it could be renewing it" {
  expect last_effect([first(), second(), amend("x", 100, [q1, freight(1)])]) == :amended(1, 1)
  expect last_effect([first(), second(), withdraw("x", 100, [q1])]) == :withdrew(1)
  expect last_effect([first(), second(), amend("x", 100, [q1, extension(900)])])
    == :flagged(:fits_several([0, 1]))
}

test "a late yes fits an expired offer in another negotiation, unless its address rules that out" {
  quotes = [first(), offer("c", 20, [q2, shipment, freight(800)])]
  expect summary(quotes + [accept("yes", 110, [shipment])]) == ["a yes", "c yes"]
  expect last_effect(quotes + [accept("yes", 110, [q2])]) == :agreed(1, 0)
  expect last_effect([first(), second(), accept("yes", 110, [refers_to("b")])]) == :agreed(1, 0)
}

test "a removal that may be renewing an expired offer fits that one as well as an open one" {
  fuel = `"charges":[{"name":"Fuel","amount":50,"currency":"USD"}]`
  lines = [
    first(),
    second(),
    amend("fuel a", 30, [refers_to("a"), fuel]),
    amend("fuel b", 30, [refers_to("b"), fuel]),
    amend("longer", 40, [refers_to("a"), extension(500)]),
  ]
  remove = `"remove":["Fuel"]`
  loose = amend("x", 100, [q1, remove])
  expect summary(lines + [loose, accept("yes", 110, [q1])]) == ["a b fuel a fuel b longer x yes"]
  expect last_effect(lines + [loose]) == :flagged(:fits_several([0, 1]))
  expect last_effect(lines + [amend("x", 100, [refers_to("a"), remove])]) == :amended(0, 3)
}

test "a removal passes over an offer whose charges have all lapsed" {
  all_in = `"charges":[{"name":"All-in","amount":750,"currency":"USD"}],"remove":["Freight"]`
  expect last_effect([first(), second(), amend("x", 100, [q1, all_in])]) == :amended(1, 1)
}

test "a message that resembles no offer is kept as a stray" {
  book = book_of([first(), accept("yes", 40, [q2])])
  expect book.strays == [1] and book.turns[1].effect == :flagged(:fits_none([]))
}

test "a yes to a late amendment isn't taken as a yes to another offer at that price" {
  ending = each(accept("yes", 20, [q1]), line("withdrawal", "off", 20, 50, [q1]))
  lines = [
    first(),
    ending,
    amend("late", 30, [q1, freight(800)]),
    offer("c", 30, [q2, shipment, freight(800)]),
    accept("again", 40, [shipment, total(800)]),
  ]
  expect last_effect(lines) == :flagged(:fits_several([0, 1]))
}

test "a request that gives a reference joins only the negotiation with that reference" {
  lines = [first(), request("same", 20, [q1, shipment]), request("other", 20, [q2, shipment])]
  expect summary(lines) == ["a same", "other"]
}

test "a request with no reference waits, unless just one negotiation is under way" {
  ask = request("ask", 50, [shipment])
  expect summary([first(), accept("yes", 20, [q1]), ask]) == ["a yes = USD 900.00", "ask"]
  expect summary([first(), withdraw("off", 20, [q1]), ask]) == ["a off", "ask"]
  expect summary([first(), offer("c", 20, [q2, shipment, freight(800)]), ask]) == ["a", "c", "ask"]

  // One that ends while the request is on its way counts only if no other is open.
  expect summary([first(), request("ask", each(94, 95, 99), [shipment])]) == ["a ask"]
  expect summary([first(), request("ask", 100, [shipment])]) == ["a", "ask"]
  expect summary([
    first(),
    offer("c", 20, [q2, shipment, freight(800)]),
    request("ask", 95, [shipment]),
  ]) == ["a", "c ask"]
}

test "a renewal passes over a withdrawn offer" {
  off = withdraw("off", 30, [refers_to("a")])
  expect last_effect([first(), second(), off, amend("x", 40, [q1, extension(900)])])
    == :amended(1, 1)
}

test "a yes to an amendment that fitted two offers fits both, and is told once" {
  lines = [first(), second(), amend("x", 30, [q1, freight(1)]), accept("yes", 40, [refers_to("x")])]
  expect last_effect(lines) == :flagged(:fits_several([0, 1]))
  expect summary(lines) == ["a b x yes"]
}

test "a yes that fits no offer is said to resemble only the open ones" {
  yes = each(accept("yes", 100, [mistyped()]), accept("yes", 100, [q1, total(1)]))
  expect last_effect([first(), second(), yes]) == :flagged(:fits_none([1]))
}

test "a second yes is flagged as coming after the deal, even if the offer has since expired" {
  expect last_effect([first(), accept("yes", 20, [q1]), accept("again", 200, [q1])])
    == :flagged(:already_agreed(0))
}

test "an address may give part of the route and cargo, and that part has to match" {
  (field, right) = each(("origin", "Shanghai"), ("destination", "Rotterdam"), ("cargo", "tiles"))
  named = each(Text(q1), refers_to("a"))
  expect last_effect([first(), accept("yes", 20, [named, "\"{field}\":\"{right}\""])])
    == :agreed(0, 0)
  expect last_effect([first(), accept("yes", 20, [named, "\"{field}\":\"Genoa\""])])
    == :flagged(:fits_none([0]))
}

test "a mistyped amendment counts if it's sent at the moment that the withdrawal arrives" {
  lines = [first(), withdraw("off", 20, [q1])]
  expect last_effect(lines + [amend("x", 25, [mistyped(), freight(1)])])
    == :flagged(:fits_none([0]))
  expect last_effect(lines + [amend("x", 26, [mistyped(), freight(1)])]) == :flagged(:fits_none([]))
}

test "a yes to an amendment that overtook another isn't taken as a yes to another offer" {
  lines = [
    first(),
    offer("c", 10, [q2, shipment, freight(800)]),
    line("amendment", "slow", 20, 90, [q1, freight(850)]),
    amend("quick", 30, [q1, freight(800)]),
    accept("yes", 40, [shipment, total(800)]),
  ]
  expect last_effect(lines) == :flagged(:fits_several([0, 1]))
}

test "a yes that's sent just as a price arrives isn't taken as a yes to another offer" {
  other = offer("c", 0, [q2, shipment, freight(800)])
  news =
    each(first() + amend("x", 30, [q1, freight(800)]), offer("a", 30, [q1, shipment, freight(800)]))
  expect last_effect([other, news, accept("yes", 35, [shipment, total(800)])])
    == :flagged(:fits_several([0, 1]))

  // A minute earlier, the customer can't have read it.
  expect last_effect([other, news, accept("yes", 34, [shipment, total(800)])]) == :agreed(0, 0)
}

test "a yes that fits no offer is told with one whose withdrawal hadn't reached the customer" {
  yes = each(
    accept("yes", 15, [shipment]),
    accept("yes", 16, [shipment, total(1)]),
    accept("yes", 16, [`"reference":"Q-9"`, shipment]),
  )
  lines = [first(), withdraw("off", 18, [q1]), offer("c", 19, [q2, shipment, freight(800)]), yes]
  expect summary(lines)[0] == "a off yes"
}

test "a mistyped amendment that overtook its offer stops a deal on another" {
  lines = [
    offer("c", 0, [q2, shipment, freight(700)]),
    line("offer", "a", 10, 90, [q1, shipment, freight(900)]),
    amend("x", 20, [mistyped(), freight(800)]),
    accept("yes", 30, [shipment]),
  ]
  expect last_effect(lines) == :flagged(:fits_several([0, 1]))
}

test "a withdrawal of an amendment that fitted two offers isn't guessed to end the open one" {
  target = each("x", "again")
  lines = [
    first(),
    second(),
    amend("x", 30, [q1, freight(1)]),
    withdraw("off", 40, [refers_to("b")]),
    amend("again", 45, [refers_to("x"), freight(2)]),
    withdraw("repeat", 50, [refers_to(target)]),
    offer("c", 60, [q2, shipment, freight(800)]),
    accept("yes", 70, [shipment]),
  ]
  expect last_effect(lines) == :flagged(:fits_several([0, 2]))
}
