// Prices, and their totals in each currency. Nothing here rounds or converts.

pub type Amount = Decimal(2)  // A discount is a negative amount.
pub type Currency = Text where is_currency_code(it), "must be three capital letters, such as USD"

pub data Price { amount: Amount, currency: Currency }

// An i128 holds the sum of any list of Amounts, so a total can't overflow.
pub type Total { by_currency: Map<Text, i128> }

fn is_currency_code(code: Str) -> Bool {
  code.size == 3 and code.bytes.all(letter => letter is 'A'..='Z')
}

pub fn total(prices: [Price]) -> Total {
  // Each currency's total is the exact sum of the prices in that currency, and of no others.
  claim every currency: Text { result.cents(currency) == cents_in(prices, currency) }

  var by_currency = Map<Text, i128>()
  for at, price in prices {
    invariant every currency: Text {
      (by_currency.get(currency) else 0) == cents_in(prices[..at], currency)
    }

    by_currency.get_or_insert(price.currency, 0) += price.amount.units
  }

  Total { by_currency }
}

pub spec fn cents_in(prices: [Price], currency: Text) -> Int {
  prices.sum(price => if price.currency == currency { price.amount.units } else { 0 })
}

pub fn Total.cents(self, currency: Str) -> i128 { @by_currency.get(currency) else 0 }

// A currency whose prices add up to nothing counts the same as one that's left out.
pub fn Total.is_same(self, other: Total) -> Bool {
  claim result == every currency: Text { @cents(currency) == other.cents(currency) }

  @by_currency.all((currency, cents) => other.cents(currency) == cents)
    and other.by_currency.all((currency, cents) => @cents(currency) == cents)
}

// As in "EUR 210.00 + USD 2,450.00".
pub fn Total.text(self) -> Text {
  currencies = @by_currency.keys().sorted()
  currencies.map(currency => "{currency} {format_cents(@cents(currency))}").join(" + ")
}

pub fn format_cents(cents: i128) -> Text {
  sign = if cents < 0 { "-" } else { "" }
  whole = (cents / 100).abs()
  fraction = Int(cents % 100).abs()
  "{sign}{whole.text().with_commas()}.{fraction.zero_pad(2)}"
}
