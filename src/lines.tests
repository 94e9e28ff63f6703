import time
import ./samples

const head = `"id":"m1","sent":"2027-01-04T09:00:00Z"`
const lane = `"reference":"Q-1","origin":"Shanghai","destination":"Rotterdam","cargo":"tiles"`

fn line(kind: Str, fields: Str) -> Text { "\{\"type\":\"{kind}\",{head},{fields}}" }
fn offer(charges: Str) -> Text { line("offer", "{lane},\"charges\":[{charges}]") }
fn amendment(fields: Str) -> Text { line("amendment", "{lane},{fields}") }

fn ruling(fields: Str) -> Text { line("ruling", `"by":"Ann","on":"m0",` + fields) }

fn reason(text: Str) -> Text {
  _ = parse(text) catch e { return e.reason }
  "it was read"
}

test "an offer's expiry goes to the charges that have none of their own" {
  freight = `{"name":"Freight","amount":"2000.10","currency":"USD"}`
  fuel = `{"name":"Fuel","amount":0.2,"currency":"USD","expires":"2027-01-05T08:00:00+08:00"}`
  fields = "{lane},\"expires\":\"2027-01-09T00:00:00Z\",\"charges\":[{freight},{fuel}]"
  :offer(_, _, charges, _) = parse(line("offer", fields)).body else panic("it's an offer")
  expect charges.total().text() == "USD 2,000.30"
  expect charges.by_key["freight"].expires == time.parse("2027-01-09T00:00:00Z")
  expect charges.by_key["fuel"].expires == time.parse("2027-01-05T00:00:00Z")
}

test "a message with no time of receipt arrived when it was sent" {
  envelope = parse(line(each("request", "withdrawal", "acceptance"), lane)).envelope
  expect envelope.received == envelope.sent
}

test "an amendment revises and removes charges" {
  text = amendment(`"charges":[{"name":"FUEL","amount":-5}],"remove":["Seal"]`)
  :amendment(_, changes) = parse(text).body else panic("it's an amendment")
  expect changes.by_key["fuel"].action == :revise(Terms { amount: -5 })
  expect changes.by_key["seal"].action == :remove
}

test reason {
  "nonsense"                                 => `must be JSON, but has a syntax error at byte 0`
  line("greeting", lane)                     => `"type": must be request, offer, amendment, withdrawal, acceptance or ruling`
  line("request", "{lane},\"expries\":1")    => `"expries": the name at column 139 isn't allowed here`
  line("request", `"reference":"Q-1"`)       => `"origin": is needed`
  line("withdrawal", `"reference":" "`)      => `"reference": can't be blank`
  line("withdrawal", `"reference":"Q-1","reference":"Q-2"`) => `"reference": appears twice`
  line("withdrawal", `"origin":"Shanghai"`)  =>
    "it needs refers_to, a reference, or an origin, destination and cargo"
  line("withdrawal", "{lane},\"received\":\"2027-01-04T08:59:59Z\"") =>
    "it was received before it was sent"
  line("withdrawal", "{lane},\"received\":\"2027-01-04T10:00:00\"") =>
    `"received": must be a date and time, such as 2026-01-02T03:04:05Z`
  offer("")                                  => "an offer needs at least one charge"
  offer(`{"name":"Fuel","amount":1.005,"currency":"USD"}`) =>
    `"charges[0].amount": must be an amount in whole cents, such as 1250.50`
  offer(`{"name":"Fuel","amount":"4.200","currency":"EUR"}`) =>
    `"charges[0].amount": must be an amount in whole cents, such as 1250.50`
  offer(`{"name":"Fuel","amount":1e30,"currency":"USD"}`) =>
    `"charges[0].amount": must be an amount in whole cents, such as 1250.50`
  offer(`{"name":"Fuel","amount":1,"currency":"$"}`) =>
    `"charges[0].currency": must be three capital letters, such as USD`
  amendment(`"charges":null,"remove":null`)  => "an amendment has to name at least one charge"
  amendment(`"remove":[]`)                   => "an amendment has to name at least one charge"
  amendment(`"charges":[{"name":"Fuel","amount":1}],"remove":["fuel "]`) =>
    `the charge "fuel" is named twice`
  amendment(`"charges":[{"name":"Fuel"}]`)   => `the charge "Fuel" needs a new amount or a new expiry`
  amendment(`"charges":[{"name":"Fuel","currency":"EUR"}]`) =>
    `the charge "Fuel" has a currency but no amount`
  line("acceptance", "{lane},\"total\":\{}") => "a total needs at least one currency"
  line("acceptance", "{lane},\"total\":\{\"usd\":1}") =>
    `"usd" in the total isn't a currency code, such as USD`
}

test "a ruling needs who ruled, a message and a decision, and may have only a note besides" {
  expect reason(ruling(`"decision":"noted","note":"By phone."`)) == "it was read"
  expect reason(line("ruling", `"on":"m0","decision":"noted"`)) == `"by": is needed`
  expect reason(line("ruling", `"by":"Ann","decision":"noted"`)) == `"on": is needed`
  expect reason(ruling(`"note":"By phone."`)) == `"decision": is needed`
  expect reason(ruling(`"decision":"maybe"`)) == `"decision": must be noted, void or meant`
  expect reason(ruling(`"decision":"noted","note":" "`)) == `"note": can't be blank`
  extra = each(`"received":"2027-01-04T09:00:00Z"`, `"reference":"Q-1"`, `"refers_to":"m0"`)
  expect reason(ruling(`"decision":"noted",` + extra)).ends_with("isn't allowed here")
}

test "only a ruling of meant has offers, and it needs some that are distinct" {
  expect reason(ruling(`"decision":"meant","offers":["a","A"]`)) == "it was read"
  expect reason(ruling(`"decision":"meant"` + each("", `,"offers":[]`, `,"offers":null`)))
    == `a ruling of "meant" needs at least one offer`
  expect reason(ruling(`"decision":"meant","offers":["a","b","a"]`))
    == `the offer "a" is named twice`
  expect reason(ruling(each(samples.noted, samples.void) + each(`,"offers":[]`, `,"offers":["a"]`)))
    == `only a ruling of "meant" has offers`
}

type Grouped = Int where 100 <= it <= 200_000

// Most prices are round, and it's those that look like a number of whole cents.
test "an amount with a separator for its thousands is refused, wherever it is" (tens: Grouped) {
  written = (tens * 10).with_commas().replace(",", each(",", ".", " "))
  amount = each("\"{written}\"", written)
  text = each(
    offer("\{\"name\":\"Fuel\",\"amount\":{amount},\"currency\":\"EUR\"}"),
    amendment("\"charges\":[\{\"name\":\"Fuel\",\"amount\":{amount}}]"),
    line("acceptance", "{lane},\"total\":\{\"EUR\":{amount}}"),
  )
  expect reason(text) != "it was read"
}

test "an amount may have up to two places, or an exponent" {
  amount = each("12340000", "12340000.0", `"12340000.00"`, "1.234E7")
  text = offer("\{\"name\":\"Fuel\",\"amount\":{amount},\"currency\":\"IDR\"}")
  :offer(_, _, charges, _) = parse(text).body else panic("it's an offer")
  expect charges.total().text() == "IDR 12,340,000.00"
}

test "only an offer has `replaces`, and that's one id" {
  charges = `"charges":[{"name":"Fuel","amount":1,"currency":"USD"}]`
  expect parse(line("offer", "{lane},{charges}")).replaces() is none
  expect parse(line("offer", "{lane},{charges},\"replaces\":\"m0\"")).replaces() == "m0"

  value = each("null", `""`, `" "`, "1", "true", "[]", `["m0"]`)
  expect reason(line("offer", "{lane},{charges},\"replaces\":{value}")).starts_with(`"replaces": `)
  expect reason(amendment("{charges},\"replaces\":\"m0\"")).starts_with(`"replaces": `)
}

// Each message takes an hour to arrive, which makes no difference.
test "an expiry is refused just when it's earlier than its message, wherever it is" (drawn: i32) {
  seconds = each(Int(drawn), -1, 0)
  expires = "\"expires\":\"{samples.minute(0) + Duration.from_seconds(seconds)}\""
  price = `"amount":1,"currency":"USD"`
  good = "\{\"name\":\"Seal\",{price},{samples.expires(500)}}"
  (kind, fields) = each(
    ("offer", "{expires},\"charges\":[\{\"name\":\"Fuel\",{price}}]"),
    ("offer", "{expires},\"charges\":[{good}]"),
    ("offer", "{samples.expires(500)},\"charges\":[{good},\{\"name\":\"Fuel\",{price},{expires}}]"),
    ("amendment", "\"charges\":[{good},\{\"name\":\"Fuel\",{expires}}]"),
    ("amendment", "\"charges\":[\{\"name\":\"Fuel\",{price},{expires}}]"),
  )
  said = reason(samples.line(kind, "m1", 0, 60, [lane, fields]))
  expect if seconds < 0 {
    said.ends_with(" expires before it was sent")
  } else {
    said == "it was read"
  }
}

// The fields, with this one's value replaced by null, or with it left out.
fn without(name: Str, is_null: Bool, fields: [Text]) -> Text {
  kept = fields.filter(field => not field.starts_with("\"{name}\":"))
  nulls: List<Text> = if is_null and kept.size < fields.size { ["\"{name}\":null"] } else { [] }
  "\{{(kept + nulls).join(",")}}"
}

// Reads a line that has every field of its type, apart from `replaces` and the named one.
fn read_without(name: Str, is_null: Bool, kind: Str) -> Message? {
  expiry = samples.expires(9999)
  charge = without(name, is_null, [`"name":"Fuel"`, `"amount":1`, `"currency":"USD"`, expiry])
  common = "{head},\"received\":\"2027-01-04T10:00:00Z\",{lane}"
  address = "{common},{samples.refers_to("m0")}"
  (simple, has_charges) = match kind {
    "request" => (common, false)
    "offer" => ("{common},{expiry}", true)
    "amendment" => (address + `,"remove":["Seal"]`, true)
    "withdrawal" => (address, false)
    "acceptance" => ("{address},{samples.total(1)}", false)
    else => (head + `,"by":"Ann","on":"m0","decision":"meant","offers":["a"],"note":"Hi"`, false)
  }

  var fields = "\"type\":\"{kind}\",{simple}".split(',').map(field => Text(field))
  if has_charges { fields.push("\"charges\":[{charge}]") }
  parse(without(name, is_null, fields)) catch _ { return none }
}

test "a null is the same as leaving the field out, in every type of line" {
  kind = each("request", "offer", "amendment", "withdrawal", "acceptance", "ruling")
  expect read_without("nothing", is_null: false, kind) is not none

  names = "type id sent received refers_to reference origin destination cargo expires charges "
    + "name amount currency remove total by on decision offers note"
  for name in names.words() {
    expect read_without(name, is_null: true, kind) == read_without(name, is_null: false, kind)
  }
}
