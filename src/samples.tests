// Short ways for tests to write the lines of a log. Times are minutes after the start of 2027.

pub const shipment = `"origin":"Shanghai","destination":"Rotterdam","cargo":"tiles"`
pub const tiles = `"origin":"Shanghai","destination":"Rotterdam","cargo":"2 x 40HC tiles"`
pub const q1 = `"reference":"Q-1"`
pub const q1b = `"reference":"Q-1B"`
pub const q2 = `"reference":"Q-2"`

pub fn minute(count: Int) -> Moment { Moment.from_seconds(1_798_761_600 + count * 60) }

// A time on a day in January.
pub fn at(day: Int, hour: Int = 9, minutes: Int = 0) -> Int {
  ((day - 1) * 24 + hour) * 60 + minutes
}

pub fn line(kind: Str, id: Str, sent: Int, received: Int, fields: [Str]) -> Text {
  times = "\"sent\":\"{minute(sent)}\",\"received\":\"{minute(received)}\""
  "\{\"type\":\"{kind}\",\"id\":\"{id}\",{times},{fields.join(",")}}\n"
}

pub fn refers_to(id: Str) -> Text { "\"refers_to\":\"{id}\"" }
pub fn replaces(id: Str) -> Text { "\"replaces\":\"{id}\"" }
pub fn total(dollars: Int) -> Text { "\"total\":\{\"USD\":{dollars}}" }
pub fn expires(time: Int) -> Text { "\"expires\":\"{minute(time)}\"" }

pub fn freight(dollars: Int) -> Text {
  "\"charges\":[\{\"name\":\"Freight\",\"amount\":{dollars},\"currency\":\"USD\"}]"
}

pub fn extension(until: Int) -> Text { "\"charges\":[\{\"name\":\"Freight\",{expires(until)}}]" }

pub const misspelled = `"charges":[{"name":"Frieght","amount":"850.00"}]`

// Each of these takes five minutes to arrive.
pub fn request(id: Str, sent: Int, fields: [Str]) -> Text {
  line("request", id, sent, sent + 5, fields)
}

pub fn offer(id: Str, sent: Int, fields: [Str]) -> Text {
  line("offer", id, sent, sent + 5, fields)
}

pub fn amend(id: Str, sent: Int, fields: [Str]) -> Text {
  line("amendment", id, sent, sent + 5, fields)
}

pub fn withdraw(id: Str, sent: Int, fields: [Str]) -> Text {
  line("withdrawal", id, sent, sent + 5, fields)
}

pub fn accept(id: Str, sent: Int, fields: [Str]) -> Text {
  line("acceptance", id, sent, sent + 5, fields)
}

// Each of these arrives as soon as it's sent.
pub fn instant_offer(id: Str, sent: Int, fields: [Str]) -> Text {
  line("offer", id, sent, sent, fields)
}

pub fn instant_amend(id: Str, sent: Int, fields: [Str]) -> Text {
  line("amendment", id, sent, sent, fields)
}

pub fn instant_withdraw(id: Str, sent: Int, fields: [Str]) -> Text {
  line("withdrawal", id, sent, sent, fields)
}

pub fn instant_accept(id: Str, sent: Int, fields: [Str]) -> Text {
  line("acceptance", id, sent, sent, fields)
}

// `decision` is the rest of the line, such as `noted`.
pub fn ruling(id: Str, sent: Int, on: Str, decision: Str) -> Text {
  head = "\"type\":\"ruling\",\"id\":\"{id}\",\"sent\":\"{minute(sent)}\""
  "\{{head},\"by\":\"Pricing desk\",\"on\":\"{on}\",{decision}}\n"
}

pub const noted = `"decision":"noted"`
pub const void = `"decision":"void"`

pub fn meant(offers: [Str]) -> Text {
  "\"decision\":\"meant\",\"offers\":[{offers.map(id => "\"{id}\"").join(",")}]"
}

// Two alternatives from January 4. The cheap one expires on the 8th, and the dear one on the 15th.
pub fn cheap() -> Text {
  instant_offer("o1", at(4), [q1, tiles, expires(at(8, 17)), freight(900)])
}

pub fn dear(
  reference: Str = q1,
  route: Str = tiles,
  sent: Int = at(4, 9, 5),
  dollars: Int = 1700,
) -> Text {
  instant_offer("o2", sent, [reference, route, expires(at(15, 17)), freight(dollars)])
}

// A quote from January 4 that expires on the 15th.
pub fn lasting(id: Str, charges: Str, reference: Str = q1) -> Text {
  instant_offer(id, at(4), [reference, tiles, expires(at(15, 17)), charges])
}

// Two alternatives from the first minutes of the year.
pub fn offer_a() -> Text { offer("a", 10, [q1, shipment, freight(900), expires(100)]) }
pub fn offer_b() -> Text { offer("b", 20, [q1, shipment, freight(700), expires(500)]) }

// A quote from January 4, the revision that replaces it, and an alternative that it leaves alone.
pub fn original() -> Text {
  charges = `"charges":[{"name":"Freight","amount":"900.00","currency":"USD"},`
    + `{"name":"Fuel","amount":"60.40","currency":"USD"}]`
  instant_offer("o1", at(4), [q1, tiles, expires(at(8, 17)), charges])
}

pub fn revised(reference: Str = q1, sent: Int = at(5), delay: Int = 0) -> Text {
  fields = [Text(reference), tiles, expires(at(15, 17)), freight(1050), replaces("o1")]
  line("offer", "o2", sent, sent + delay, [fields.join(",")])
}

pub fn alternative(id: Str = "alt") -> Text {
  instant_offer(id, at(4, 9, 5), [q1, tiles, expires(at(15, 17)), freight(1700)])
}

// Extends Freight to January 15.
pub fn extend(id: Str, sent: Int, address: Str = q1) -> Text {
  instant_amend(id, sent, [address, extension(at(15, 17))])
}
