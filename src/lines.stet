// Reads one line of the log, which is a message in JSON. README.md describes the format.
import format { Flat }
import json { Json }
import unicode
import ./charges { Amendment, Change, Charge, Charges, Terms }
import ./messages { Address, Decision, Envelope, Message, Ruling, Shipment }
import ./money { Amount, Currency, Price }
import ./names { Name }

pub data BadLine { reason: Text }

type Line =
  | request(RequestLine)
  | offer(OfferLine)
  | amendment(AmendmentLine)
  | withdrawal(WithdrawalLine)
  | acceptance(AcceptanceLine)
  | ruling(RulingLine)

Line is Json { tag = :member("type") }

data RequestLine { head: Flat<Head>, reference: Words?, shipment: Flat<ShipmentFields> }

data OfferLine {
  head: Flat<Head>,
  reference: Words,
  shipment: Flat<ShipmentFields>,
  expires: Moment?,  // For the charges that give no expiry of their own.
  charges: List<ChargeFields>,
  replaces: Words??,  // This tells a null from a field that's left out.
}

data AmendmentLine {
  head: Flat<Head>,
  address: Flat<AddressFields>,
  charges: List<ChangeFields>?,
  remove: List<Words>?,
}

data WithdrawalLine { head: Flat<Head>, address: Flat<AddressFields> }
data AcceptanceLine { head: Flat<Head>, address: Flat<AddressFields>, total: Map<Text, Figure>? }

data RulingLine {
  id: Words,
  sent: Moment,
  by: Words,
  on: Words,
  decision: DecisionName,
  offers: List<Words>?,
  note: Words?,
}

type DecisionName = noted | void | meant

data Head { id: Words, sent: Moment, received: Moment? }
data ShipmentFields { origin: Words, destination: Words, cargo: Words }
data ChargeFields { name: Words, amount: Figure, currency: Currency, expires: Moment? }
data ChangeFields { name: Words, amount: Figure?, currency: Currency?, expires: Moment? }

data AddressFields {
  refers_to: Words?,
  reference: Words?,
  origin: Words?,
  destination: Words?,
  cargo: Words?,
}

type Words = Text where not unicode.trim(it).is_empty(), "can't be blank"

// An amount, with or without quotes.
data Figure { amount: Amount }

Figure is Shown {
  fn text(self) -> Text { @amount.text() }
}

Figure is FromText {
  is_number = true
  misfit = "must be an amount in whole cents, such as 1250.50"
  fn read(text: Str) -> Figure? {
    if has_extra_places(text) { return none }
    Figure { amount: try Amount.read(text) }
  }
}

// Even a zero counts, since 4.200 may mean 4,200. Only a program writes an exponent, as in 1.234E7.
fn has_extra_places(text: Str) -> Bool {
  text.cut('.') is (_, some(places))
    and places.size > 2
    and places.bytes.all(each => each.is_digit())
}

// An unknown field is refused, since a misspelled "expires" would leave an offer open for ever.
pub fn parse(text: [u8]) -> Message {
  claim if succeeds { result.gives_no_past_expiry() }

  line = json.decode_strict<Line>(text) catch e { fail BadLine { reason: describe(e) } }
  match line {
    :request(request) => Message {
      envelope: request.head.value.envelope(),
      body: :request(optional_name(request.reference), request.shipment.value.shipment()),
    }
    :offer(offer) => Message {
      envelope: offer.head.value.envelope(),
      body: :offer(
        Name.of(offer.reference),
        offer.shipment.value.shipment(),
        offer.all_charges(),
        offer.replaced_id(),
      ),
    }
    :amendment(amendment) => Message {
      envelope: amendment.head.value.envelope(),
      body: :amendment(amendment.address.value.address(), amendment.changes()),
    }
    :withdrawal(withdrawal) => Message {
      envelope: withdrawal.head.value.envelope(),
      body: :withdrawal(withdrawal.address.value.address()),
    }
    :acceptance(acceptance) => Message {
      envelope: acceptance.head.value.envelope(),
      body: :acceptance(acceptance.address.value.address(), acceptance.quoted_total()),
    }
    :ruling(ruling) => Message {
      envelope: Envelope { id: ruling.id, sent: ruling.sent, received: ruling.sent },
      body: :ruling(Ruling {
        by: ruling.by,
        on: ruling.on,
        decision: ruling.decided(),
        note: ruling.note,
      }),
    }
  }
}

// The library says "line 1" of an unknown field, which would contradict the log's own line number.
fn describe(error: json.Error) -> Text { error.public_message().replace(": line 1: ", ": ") }

fn optional_name(typed: Words?) -> Name? { Name.of(try typed) }

fn Head.envelope(self) -> Envelope {
  received = @received else @sent
  if received < @sent {
    fail BadLine { reason: "it was received before it was sent" }
  }

  Envelope { id: @id, sent: @sent, received }
}

// Such an expiry is a slip, such as last year's date, and would send a yes to another offer.
fn Head.is_after(self, expires: Moment?) -> Bool { expires is some(expiry) and expiry < @sent }

fn Head.check_expiry(self, charge_name: Str, expires: Moment?) {
  if @is_after(expires) {
    fail BadLine { reason: "the charge \"{charge_name}\" expires before it was sent" }
  }
}

fn ShipmentFields.shipment(self) -> Shipment {
  Shipment { origin: Name.of(@origin), destination: Name.of(@destination), cargo: Name.of(@cargo) }
}

fn AddressFields.address(self) -> Address {
  has_shipment = @origin is not none and @destination is not none and @cargo is not none
  if @refers_to is none and @reference is none and not has_shipment {
    fail BadLine { reason: "it needs refers_to, a reference, or an origin, destination and cargo" }
  }

  Address {
    refers_to: @refers_to,
    reference: optional_name(@reference),
    origin: optional_name(@origin),
    destination: optional_name(@destination),
    cargo: optional_name(@cargo),
  }
}

fn OfferLine.all_charges(self) -> Charges {
  if @charges.is_empty() {
    fail BadLine { reason: "an offer needs at least one charge" }
  }

  if @head.value.is_after(@expires) { fail BadLine { reason: "it expires before it was sent" } }

  var by_key = Map<Text, Charge>()
  for fields in @charges {
    name = Name.of(fields.name)
    @head.value.check_expiry(name.text, fields.expires)
    price = Price { amount: fields.amount.amount, currency: fields.currency }
    charge = Charge { name: name.text, price, expires: fields.expires else @expires }
    put_once(edit by_key, name, charge)
  }

  Charges { by_key }
}

fn OfferLine.replaced_id(self) -> Text? {
  given = try @replaces
  id = given else fail BadLine { reason: "\"replaces\": can't be null" }
  id
}

fn AmendmentLine.changes(self) -> Amendment {
  var by_key = Map<Text, Change>()
  for fields in @charges else [] {
    name = Name.of(fields.name)
    @head.value.check_expiry(name.text, fields.expires)
    put_once(edit by_key, name, Change { name: name.text, action: :revise(fields.terms()) })
  }

  for typed in @remove else [] {
    name = Name.of(typed)
    put_once(edit by_key, name, Change { name: name.text, action: :remove })
  }

  if by_key.is_empty() {
    fail BadLine { reason: "an amendment has to name at least one charge" }
  }

  Amendment { by_key }
}

fn ChangeFields.terms(self) -> Terms {
  if @amount is none and @currency is not none {
    fail BadLine { reason: "the charge \"{@name}\" has a currency but no amount" }
  }

  if @amount is none and @expires is none {
    fail BadLine { reason: "the charge \"{@name}\" needs a new amount or a new expiry" }
  }

  Terms { amount: @amount?.amount, currency: @currency, expires: @expires }
}

fn put_once<T>(edit by_key: Map<Text, T>, name: Name, take value: T) {
  if by_key.has(name.key) {
    fail BadLine { reason: "the charge \"{name.text}\" is named twice" }
  }

  by_key[name.key] = value
}

fn AcceptanceLine.quoted_total(self) -> money.Total? {
  figures = try @total
  if figures.is_empty() {
    fail BadLine { reason: "a total needs at least one currency" }
  }

  money.total(figures.map((code, figure) => {
    currency = Currency.of(code)
      else fail BadLine { reason: "\"{code}\" in the total isn't a currency code, such as USD" }
    Price { amount: figure.amount, currency }
  }))
}

fn RulingLine.decided(self) -> Decision {
  if @decision is not :meant and @offers is not none {
    fail BadLine { reason: "only a ruling of \"meant\" has offers" }
  }

  match @decision {
    :noted => :noted
    :void => :void
    :meant => :meant(@offer_ids())
  }
}

fn RulingLine.offer_ids(self) -> Set<Text> {
  var ids = Set<Text>()
  for id in @offers else [] {
    if not ids.add(id) { fail BadLine { reason: "the offer \"{id}\" is named twice" } }
  }

  if ids.is_empty() {
    fail BadLine { reason: "a ruling of \"meant\" needs at least one offer" }
  }

  ids
}
