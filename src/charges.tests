fn hour(count: Int) -> Moment { Moment.from_seconds(count * 3600) }

fn quoted() -> Charges {
  freight = Charge {
    name: "Freight",
    price: Price { amount: 2000, currency: "USD" },
    expires: hour(48),
  }

  fuel = Charge { name: "Fuel", price: Price { amount: 300, currency: "USD" }, expires: hour(24) }
  Charges { by_key: Map.of_pairs([("freight", freight), ("fuel", fuel)]) }
}

fn amendment(actions: [(Text, Action)]) -> Amendment {
  Amendment { by_key: Map.of(actions, ((name, action)) => (name, Change { name, action })) }
}

test "a new amount keeps the charge's name, currency and expiry, and the other charges" {
  after = quoted().amended(amendment([("fuel", :revise(Terms { amount: 350.25 }))]))
  expect after.by_key["fuel"]
    == Charge { name: "Fuel", price: Price { amount: 350.25, currency: "USD" }, expires: hour(24) }
  expect after.by_key["freight"] == quoted().by_key["freight"]
  expect after.total().text() == "USD 2,350.25"
  expect not after.have_same_prices(quoted())
}

test "a charge can be added and another removed" {
  handling = Terms { amount: 210, currency: "EUR" }
  after = quoted().amended(amendment([("fuel", :remove), ("handling", :revise(handling))]))
  expect after.total().text() == "EUR 210.00 + USD 2,000.00"
  expect after.by_key["handling"].expires == hour(48)
}

test "an added charge takes the latest of the earlier expiries and those given beside it" {
  handling = Action.revise(Terms { amount: 210, currency: "EUR" })
  given = each(1, 48, 72)
  dated = Action.revise(Terms { amount: 5, currency: "USD", expires: hour(given) })
  other = each("freight", "fuel", "seal")
  after = quoted().amended(amendment([("handling", handling), (other, dated)]))
  expect after.by_key["handling"].expires == hour(max(given, 48))
  expect after.by_key[other].expires == hour(given)
}

test "an added charge has no expiry if an earlier one had none, whatever becomes of that one" {
  var before = quoted()
  before.by_key["fuel"].expires = none
  handling = Action.revise(Terms { amount: 210, currency: "EUR" })
  action = each(Action.remove, Action.revise(Terms { expires: hour(72) }))
  after = before.amended(amendment([("fuel", action), ("handling", handling)]))
  expect after.by_key["handling"].expires is none
}

test "charges expire with the first of them, until it's extended" {
  expect not quoted().have_expired(hour(24) - 1us)
  expect quoted().have_expired(hour(24))

  after = quoted().amended(amendment([("fuel", :revise(Terms { expires: hour(72) }))]))
  expect not after.have_expired(hour(47)) and after.have_expired(hour(48))
  expect after.have_same_prices(quoted())
}

test "prices differ if either side has a charge that the other lacks" {
  fewer = quoted().amended(amendment([("fuel", :remove)]))
  expect not fewer.have_same_prices(quoted()) and not quoted().have_same_prices(fewer)
}

fn priced(names: [Text]) -> Charges {
  price = Price { amount: 5, currency: "USD" }
  Charges { by_key: Map.of(names, name => (name, Charge { name, price, expires: none })) }
}

const complete = Action.revise(Terms { amount: 850, currency: "USD" })

test "a new charge is refused if it's one slip from another" {
  (meant, typed) = each(
    ("freight", "frieght"),
    ("freight", "rfeight"),
    ("freight", "freigth"),
    ("freight", "freights"),
    ("freight", "reight"),
    ("freight", "fraight"),
    ("all in", "all-in"),
    ("tolls", "tools"),
    ("péage", "peage"),
    ("доставка", "доставак"),
    ("stop ١", "stop ٢"),
  )
  expect priced([meant]).amended(amendment([(typed, complete)])) fails :misspelled(typed, meant)
}

test "a new charge is added if it's two slips from another, or either name is short or has a digit" {
  (one, other) = each(
    ("freight", "friegth"),
    ("freight", "feright s"),
    ("freight", "fieright"),
    ("freight", "frgieht"),
    ("fuel", "fuels"),
    ("сбор", "сбой"),
    ("stop 1", "stop i"),
    ("stop 0", "stop 9"),
  )
  (had, added) = each((one, other), (other, one))
  expect priced([had]).amended(amendment([(added, complete)])).by_key.size == 2
}

test "a charge that's one slip from another is added if the amendment names that one too" {
  action = each(Action.remove, complete, Action.revise(Terms { expires: hour(72) }))
  expect quoted()
    .amended(amendment([("frieght", complete), ("freight", action)])).by_key
    .has("frieght")
  expect quoted().amended(amendment([("tolls", complete), ("tools", complete)])).by_key.size == 4
  expect priced(["tolls", "tools"]).amended(amendment([("tools", complete)])).by_key.size == 2
}

test "a misspelling names the first of the close charges that's left alone" {
  before = priced(["totls", "tools", "tolls"])
  expect before.amended(amendment([("toils", complete)])) fails :misspelled("toils", "totls")
  expect before.amended(amendment([("toils", complete), ("totls", :remove)])) fails :misspelled(
    "toils",
    "tools",
  )
}

test "any other reason to refuse an amendment comes before a misspelling" {
  bare = Action.revise(Terms { amount: 5 })
  expect quoted().amended(amendment([("frieght", bare)])) fails :incomplete("frieght")
  expect quoted().amended(amendment([("frieght", complete), ("seal", bare)])) fails :incomplete(
    "seal"
  )
  expect quoted().amended(amendment([("frieght", complete), ("seal", :remove)])) fails :absent(
    "seal"
  )
}

test "an amendment that doesn't fit the charges is refused" {
  terms = each(Terms { amount: 5 }, Terms { currency: "USD" }, Terms { expires: hour(1) })
  expect quoted().amended(amendment([("fule", :revise(terms))])) fails :incomplete("fule")
  expect quoted().amended(amendment([("fule", :remove)])) fails :absent("fule")
  expect quoted().amended(amendment([("fuel", :remove), ("freight", :remove)])) fails :nothing_left
}
