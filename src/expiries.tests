// How long an offer lasts once amendments have added and removed charges, as the report tells it.
import ./report { Report }
import ./replays { report_of }
import ./samples { accept, amend, at, expires, offer, q1, tiles }

// Charges expire at 17:00.
fn until(day: Int) -> Text { expires(at(day, 17)) }

fn charge(name: Str, amount: Str, last_day: Int? = none) -> Text {
  expiry = if last_day is some(day) { ",{until(day)}" } else { "" }
  "\{\"name\":\"{name}\",\"amount\":\"{amount}\",\"currency\":\"USD\"{expiry}}"
}

fn extended(name: Str, last_day: Int) -> Text { "\{\"name\":\"{name}\",{until(last_day)}}" }
fn charges(items: [Text]) -> Text { "\"charges\":[{items.join(",")}]" }

fn freight() -> Text { charge("Ocean freight", "4200.00") }
fn fuel(last_day: Int? = none) -> Text { charge("Fuel", "610.40", last_day) }
fn all_in(last_day: Int? = none) -> Text { charges([charge("All-in", "4500.00", last_day)]) }

const remove_both = `"remove":["Ocean freight","Fuel"]`

fn quote(items: [Text]) -> Text { offer("o1", at(4), [q1, tiles, until(15), charges(items)]) }

fn yes_on(day: Int) -> Text { accept("y1", at(day), [q1]) }

fn agreed(price: Str, rows: [Str]) -> Report {
  text = """
    Q-1: Shanghai to Rotterdam, 2 x 40HC tiles
      AGREED at USD {price}, when y1 accepted offer o1.
        {rows.join("\n    ")}

    1 negotiation: 1 agreed, 0 flagged for a person.

    """
  Report { text, has_flags: false }
}

fn lapsed_all_in(as_of: Str) -> Report {
  text = """
    Q-1: Shanghai to Rotterdam, 2 x 40HC tiles
      No deal.
        Offer o1: USD 4,500.00, good until 2027-01-15 17:00 UTC.
      FLAG: acceptance y1 makes no deal: offer o1 expired 2027-01-15 17:00 UTC, before it arrived.
        The customer said yes to USD 4,500.00, as of {as_of}:
          All-in  USD  4,500.00  EXPIRED 2027-01-15 17:00 UTC

    1 negotiation: 0 agreed, 1 flagged for a person.

    """
  Report { text, has_flags: true }
}

test "a quote that's made all-in still expires, whether the swap is before its expiry or after" {
  swap = amend("a1", at(each(5, 20)), [q1, all_in(), remove_both])
  expect report_of([quote([freight(), fuel()]), swap, yes_on(30)]) == lapsed_all_in(as_of: "a1")
}

test "a quote that's made all-in by two amendments still expires" {
  lines = [
    quote([freight(), fuel()]),
    amend("a1", at(20), [q1, all_in()]),
    amend("a2", at(21), [q1, remove_both]),
    yes_on(22),
  ]
  expect report_of(lines) == lapsed_all_in(as_of: "a2")
}

test "an added charge takes the latest expiry, even from a charge that's removed" {
  swap = amend("a1", at(5), [q1, all_in(), remove_both])
  expect report_of([quote([freight(), fuel(8)]), swap, yes_on(14)])
    == agreed("4,500.00", ["All-in  USD  4,500.00  expires 2027-01-15 17:00 UTC"])
}

test "an added charge takes a later expiry that its amendment gives to another" {
  changes = charges([charge("Documents", "45.00"), extended("Ocean freight", 29)])
  expect report_of([quote([freight()]), amend("a1", at(20), [q1, changes]), yes_on(21)])
    == agreed("4,245.00", [
      "Ocean freight  USD  4,200.00  expires 2027-01-29 17:00 UTC",
      "Documents      USD     45.00  expires 2027-01-29 17:00 UTC",
    ])
}

test "an added charge has no expiry if an earlier one had none" {
  lines = [
    offer("o1", at(4), [q1, tiles, charges([freight(), fuel(8)])]),
    amend("a1", at(5), [q1, charges([charge("Documents", "45.00")])]),
    yes_on(6),
  ]
  expect report_of(lines) == agreed("4,855.40", [
    "Ocean freight  USD  4,200.00  no expiry",
    "Fuel           USD    610.40  expires 2027-01-08 17:00 UTC",
    "Documents      USD     45.00  no expiry",
  ])
}

test "an added charge that gives an expiry keeps it" {
  swap = amend("a1", at(5), [q1, all_in(12), remove_both])
  expect report_of([quote([freight(), fuel()]), swap, yes_on(11)])
    == agreed("4,500.00", ["All-in  USD  4,500.00  expires 2027-01-12 17:00 UTC"])
}

test "removing a lapsed charge renews an offer whose others are still good" {
  removal = amend("a1", at(10), [q1, `"remove":["Fuel"]`])
  expect report_of([quote([freight(), fuel(8)]), removal, yes_on(11)])
    == agreed("4,200.00", ["Ocean freight  USD  4,200.00  expires 2027-01-15 17:00 UTC"])
}

test "the expiry that a charge took doesn't move when the others are extended" {
  lines = [
    quote([freight(), fuel(8)]),
    amend("a1", at(5), [q1, charges([charge("Peak season", "250.00")])]),
    amend("a2", at(7), [q1, charges([extended("Fuel", 22), extended("Ocean freight", 22)])]),
    yes_on(18),
  ]
  text = """
    Q-1: Shanghai to Rotterdam, 2 x 40HC tiles
      2027-01-04 09:00 UTC  offer o1: USD 4,810.40
        Ocean freight  USD  4,200.00  expires 2027-01-15 17:00 UTC
        Fuel           USD    610.40  expires 2027-01-08 17:00 UTC
      2027-01-05 09:00 UTC  amendment a1 to offer o1 (sets Peak season): USD 5,060.40
        Ocean freight  USD  4,200.00  expires 2027-01-15 17:00 UTC
        Fuel           USD    610.40  expires 2027-01-08 17:00 UTC
        Peak season    USD    250.00  expires 2027-01-15 17:00 UTC
      2027-01-07 09:00 UTC  amendment a2 to offer o1 (sets Fuel, sets Ocean freight): USD 5,060.40
        Ocean freight  USD  4,200.00  expires 2027-01-22 17:00 UTC
        Fuel           USD    610.40  expires 2027-01-22 17:00 UTC
        Peak season    USD    250.00  expires 2027-01-15 17:00 UTC
      2027-01-18 09:05 UTC  acceptance y1, which is flagged
      No deal.
        Offer o1: USD 5,060.40, good until 2027-01-15 17:00 UTC.
      FLAG: acceptance y1 makes no deal: offer o1 expired 2027-01-15 17:00 UTC, before it arrived.
        The customer said yes to USD 5,060.40, as of a2:
          Ocean freight  USD  4,200.00  expires 2027-01-22 17:00 UTC
          Fuel           USD    610.40  expires 2027-01-22 17:00 UTC
          Peak season    USD    250.00  EXPIRED 2027-01-15 17:00 UTC

    1 negotiation: 0 agreed, 1 flagged for a person.

    """
  expect report_of(lines, shows_turns: true) == Report { text, has_flags: true }
}
