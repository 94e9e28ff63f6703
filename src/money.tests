fn usd(amount: Amount) -> Price { Price { amount, currency: "USD" } }
fn eur(amount: Amount) -> Price { Price { amount, currency: "EUR" } }

test format_cents {
  0         => "0.00"
  5         => "0.05"
  -5        => "-0.05"
  -123456   => "-1,234.56"
  100000000 => "1,000,000.00"
}

test "each currency has its own total" {
  expect total([usd(0.10), eur(210), usd(0.20), usd(-0.01)]).text() == "EUR 210.00 + USD 0.29"
}

test "the largest amounts add up exactly" {
  largest = usd(Amount.units(Int.max_value()))
  expect total([largest, largest, usd(0.01)]).text() == "USD 184,467,440,737,095,516.15"
}

test "totals are the same only if they agree in every currency" {
  expect total([usd(1), usd(2), eur(5)]).is_same(total([eur(5), usd(3)]))
  expect total([usd(3), eur(5), eur(-5)]).is_same(total([usd(3)]))
  expect not total([usd(3), eur(5)]).is_same(total([usd(3)]))
  expect not total([usd(3)]).is_same(total([usd(3), eur(5)]))
  expect not total([usd(3)]).is_same(total([eur(3)]))
  expect not total([usd(3)]).is_same(total([usd(3.01)]))
}

test "a printed amount reads back the same" (amount: Amount) {
  expect Amount.read(format_cents(amount.units).replace(",", "")) == amount
}
