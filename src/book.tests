import ./replays { flagged, last_effect, report_of, summary }
import ./samples {
  accept, amend, at, freight, instant_accept, instant_withdraw, lasting, line, offer, offer_a,
  offer_b, q1, q2, refers_to, request, shipment, total, withdraw,
}

test "a request, an offer, an amendment and a yes make one negotiation" {
  address = each(q1, shipment, `"refers_to":"up"`)
  lines = [
    request("ask", 0, [shipment]),
    offer_a(),
    request("haggle", 20, [shipment]),
    amend("up", 30, [q1, freight(950)]),
    accept("yes", 40, [address]),
  ]
  expect summary(lines) == ["ask a haggle up yes = USD 950.00"]
  expect summary(lines.reversed()) == summary(lines)
}

test "the same shipment a week later is a new negotiation" {
  lines = [
    offer_a(),
    accept("yes", 20, [shipment]),
    request("again", 10_000, [shipment]),
    offer("c", 10_010, [q2, shipment, freight(800)]),
    accept("yes2", 10_020, [shipment]),
  ]
  expect summary(lines) == ["a yes = USD 900.00", "again c yes2 = USD 800.00"]
}

test "a yes that fits offers in two negotiations is in both, and settles neither" {
  lines = [offer_a(), offer("c", 20, [q2, shipment, freight(800)]), accept("yes", 40, [shipment])]
  expect summary(lines) == ["a yes", "c yes"]
  expect last_effect(lines) == :flagged(:fits_several([0, 1]))
  expect summary(lines + [accept("sure", 50, [q2])]) == ["a yes", "c yes sure = USD 800.00"]
}

test "of two amendments with the same time, the later line wins" {
  changes = [amend("x", 20, [q1, freight(950)]), amend("y", 20, [q1, freight(800)])]
  yes = accept("yes", 30, [q1])
  expect summary([offer_a()] + changes + [yes]) == ["a x y yes = USD 800.00"]
  expect summary([offer_a()] + changes.reversed() + [yes]) == ["a y x yes = USD 950.00"]
}

test "nothing changes a deal" {
  later = each(amend("x", 50, [q1, freight(1)]), withdraw("x", 50, [q1]), accept("x", 50, [q1]))
  lines = [offer_a(), accept("yes", 20, [q1]), later]
  expect summary(lines) == ["a yes x = USD 900.00"]
  expect last_effect(lines) == :flagged(:already_agreed(0))
}

test "the other offer can be withdrawn after a deal, but not accepted" {
  lines = [offer_a(), offer_b(), accept("yes", 40, [refers_to("a")])]
  expect last_effect(lines + [withdraw("x", 50, [refers_to("b")])]) == :withdrew(1)
  expect last_effect(lines + [accept("x", 50, [refers_to("b")])]) == :flagged(:already_agreed(1))
}

test "a change that fits two offers puts both in doubt" {
  change = each(amend("x", 30, [q1, freight(1)]), withdraw("x", 30, [q1]))
  lines = [offer_a(), offer_b(), change, accept("yes", 40, [refers_to(each("a", "b"))])]
  expect last_effect(lines) is :flagged(:refused(_, :in_doubt(_), _))
}

test "a yes to a late amendment isn't taken as a yes to another offer at that price" {
  ending = each(accept("yes", 20, [q1]), line("withdrawal", "off", 20, 50, [q1]))
  lines = [
    offer_a(),
    ending,
    amend("late", 30, [q1, freight(800)]),
    offer("c", 30, [q2, shipment, freight(800)]),
    accept("again", 40, [shipment, total(800)]),
  ]
  expect last_effect(lines) == :flagged(:fits_several([0, 1]))
}

test "a request that gives a reference joins only the negotiation with that reference" {
  lines = [offer_a(), request("same", 20, [q1, shipment]), request("other", 20, [q2, shipment])]
  expect summary(lines) == ["a same", "other"]
}

test "a request with no reference waits, unless just one negotiation is under way" {
  ask = request("ask", 50, [shipment])
  expect summary([offer_a(), accept("yes", 20, [q1]), ask]) == ["a yes = USD 900.00", "ask"]
  expect summary([offer_a(), withdraw("off", 20, [q1]), ask]) == ["a off", "ask"]
  expect summary([offer_a(), offer("c", 20, [q2, shipment, freight(800)]), ask])
    == ["a", "c", "ask"]

  // One that ends while the request is on its way counts only if no other is open.
  expect summary([offer_a(), request("ask", each(94, 95, 99), [shipment])]) == ["a ask"]
  expect summary([offer_a(), request("ask", 100, [shipment])]) == ["a", "ask"]
  expect summary([
    offer_a(),
    offer("c", 20, [q2, shipment, freight(800)]),
    request("ask", 95, [shipment]),
  ]) == ["a", "c ask"]
}

test "a yes to an amendment that fitted two offers fits both, and is told once" {
  lines = [
    offer_a(),
    offer_b(),
    amend("x", 30, [q1, freight(1)]),
    accept("yes", 40, [refers_to("x")]),
  ]
  expect last_effect(lines) == :flagged(:fits_several([0, 1]))
  expect summary(lines) == ["a b x yes"]
}

test "a second yes is flagged as coming after the deal, even if the offer has since expired" {
  expect last_effect([offer_a(), accept("yes", 20, [q1]), accept("again", 200, [q1])])
    == :flagged(:already_agreed(0))
}

test "an address may give part of the route and cargo, and that part has to match" {
  (field, right) = each(("origin", "Shanghai"), ("destination", "Rotterdam"), ("cargo", "tiles"))
  named = each(Text(q1), refers_to("a"))
  expect last_effect([offer_a(), accept("yes", 20, [named, "\"{field}\":\"{right}\""])])
    == :agreed(0, 0)
  expect last_effect([offer_a(), accept("yes", 20, [named, "\"{field}\":\"Genoa\""])])
    == :flagged(:fits_none([0]))
}

test "a yes to an amendment that overtook another isn't taken as a yes to another offer" {
  lines = [
    offer_a(),
    offer("c", 10, [q2, shipment, freight(800)]),
    line("amendment", "slow", 20, 90, [q1, freight(850)]),
    amend("quick", 30, [q1, freight(800)]),
    accept("yes", 40, [shipment, total(800)]),
  ]
  expect last_effect(lines) == :flagged(:fits_several([0, 1]))
}

test "a second withdrawal that overtakes the first doesn't rule its offer out for a yes" {
  lines = [
    lasting("o1", freight(1000)),
    lasting("o2", freight(2000)),
    line("withdrawal", "w1", at(5), at(5, 20), [refers_to("o1")]),
    instant_withdraw("w2", at(5, 10), [refers_to("o1")]),
    instant_accept("y1", at(5, 13), [q1]),
  ]
  expect report_of(lines) == flagged("""
    Q-1: Shanghai to Rotterdam, 2 x 40HC tiles
      No deal.
        Offer o1: USD 1,000.00, withdrawn by w1.
        Offer o2: USD 2,000.00, good until 2027-01-15 17:00 UTC.
      FLAG: withdrawal w2 is for offer o1, which was already withdrawn.
      FLAG: acceptance y1 fits 2 offers: o1, o2.
      FLAG: withdrawal w1 and acceptance y1 crossed in transit.
        w1 was sent 2027-01-05 09:00 UTC and received 2027-01-05 20:00 UTC.
        y1 was sent 2027-01-05 13:00 UTC and received 2027-01-05 13:00 UTC.

    1 negotiation: 0 agreed, 1 flagged for a person.
    """)
}

test "a yes that's sent just as a price arrives isn't taken as a yes to another offer" {
  other = offer("c", 0, [q2, shipment, freight(800)])
  news = each(offer_a() + amend("x", 30, [q1, freight(800)]), offer("a", 30, [
    q1,
    shipment,
    freight(800),
  ]))
  expect last_effect([other, news, accept("yes", 35, [shipment, total(800)])])
    == :flagged(:fits_several([0, 1]))

  // A minute earlier, the customer can't have read it.
  expect last_effect([other, news, accept("yes", 34, [shipment, total(800)])]) == :agreed(0, 0)
}

test "a withdrawal of an amendment that fitted two offers isn't guessed to end the open one" {
  target = each("x", "again")
  lines = [
    offer_a(),
    offer_b(),
    amend("x", 30, [q1, freight(1)]),
    withdraw("off", 40, [refers_to("b")]),
    amend("again", 45, [refers_to("x"), freight(2)]),
    withdraw("repeat", 50, [refers_to(target)]),
    offer("c", 60, [q2, shipment, freight(800)]),
    accept("yes", 70, [shipment]),
  ]
  expect last_effect(lines) == :flagged(:fits_several([0, 2]))
}
