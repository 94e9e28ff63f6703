// How times, messages and charges are written in the report.
import time
import unicode
import ./charges { Charge, Charges }
import ./messages { Message }
import ./money

// As in "2027-01-04 09:00 UTC". Seconds and their fractions are left out only if they're zero.
pub fn moment(at: Moment) -> Text {
  digits = time.format(at).trim_suffix("Z").trim_suffix(".000").trim_suffix(":00").replace("T", " ")
  "{digits} UTC"
}

pub fn title(message: Message) -> Text {
  name = "{message.kind().name} {message.envelope.id}"
  if message.body is :ruling(ruling) { "{name} on {ruling.on}" } else { name }
}

pub fn indented(lines: [Text]) -> List<Text> { lines.map(line => "  {line}") }

// A line for each charge, which says whether it had expired by `now`.
pub fn charge_table(charges: Charges, now: Moment) -> List<Text> {
  rows = charges.by_key.map((_, charge) => cells(charge, now))
  unicode.format_table(rows, [:left, :left, :right, :left]).lines().map(line => "  {line}")
}

fn cells(charge: Charge, now: Moment) -> List<Text> {
  verb = if charge.has_expired(now) { "EXPIRED" } else { "expires" }
  expiry = if charge.expires is some(at) { "{verb} {moment(at)}" } else { "no expiry" }
  [charge.name, charge.price.currency, money.format_cents(charge.price.amount.units), expiry]
}

test moment {
  Moment.from_seconds(0)  => "1970-01-01 00:00 UTC"
  Moment.from_seconds(10) => "1970-01-01 00:00:10 UTC"
  Moment.from_ms(500)     => "1970-01-01 00:00:00.500 UTC"
}
