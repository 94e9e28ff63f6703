import ./samples {
  accept, amend, freight, meant, noted, offer, q1, refers_to, replaces, request, ruling, shipment,
  withdraw,
}

fn ids(text: Str) -> Text { parse(text).map(message => message.envelope.id).join(" ") }

fn mistakes(text: Str) -> List<Text> {
  _ = parse(text) catch e {
    return e.mistakes.map(each => "{each.line_number}: {each.reason}")
  }

  []
}

test "a customer's message takes its turn when it arrives, and the desk's when it's sent" {
  text = accept("yes", 10, [q1]) + withdraw("off", 12, [q1]) + request("ask", 0, [shipment])
  expect ids(text) == "ask off yes"
}

test "a yes comes after whatever the desk sent at the moment that it arrived" {
  text = accept("yes", 10, [q1])
    + withdraw("off", 15, [q1])
    + amend("b", 15, [q1, freight(2)])
    + amend("a", 15, [q1, freight(3)])
    + offer("quote", 15, [q1, shipment, freight(1)])
  expect ids(text) == "quote b a off yes"
}

test "blank lines, CR LF and a byte-order mark before a message are skipped" {
  expect ids("") == ""
  expect ids("\u{feff}" + accept("yes", 0, [q1]).replace("\n", "\r\n") + " \r\n") == "yes"
}

test "every bad line is reported, by its number" {
  expect mistakes("\{}\n\n" + accept("yes", 0, [q1]) + "[").map(each => each.first_bytes(2))
    == ["1:", "4:"]
}

test "ids are unique" {
  expect mistakes(accept("a", 0, [q1]) + accept("a", 9, [q1]))
    == [`2: the id "a" is also on line 1`]
}

test "a message can only refer to an earlier offer or amendment" {
  target = each("ask", "off", "later", "missing")
  text = request("ask", 0, [shipment])
    + withdraw("off", 10, [refers_to(target)])
    + offer("later", 20, [q1, shipment, freight(1)])
  expect mistakes(text)
    == ["2: it refers to \"{target}\", which isn't an earlier offer or amendment"]
}

test "a ruling comes after the other types with its time, and may be on one of them" {
  text = ruling("z", 15, "yes", noted) + ruling("a", 15, "z", noted) + accept("yes", 10, [q1])
  expect ids(text) == "yes z a"
}

test "a ruling is on an earlier message, and a customer's has to have arrived" {
  target = each("yes", "r", "next", "missing")
  text = accept("yes", 10, [q1]) + ruling("r", 14, target, noted) + ruling("next", 14, "r", noted)
  expect mistakes(text) == ["2: it's on \"{target}\", which isn't an earlier message"]
}

test "a ruling can only name earlier offers" {
  target = each("up", "later", "missing")
  text = offer("a", 0, [q1, shipment, freight(1)])
    + amend("up", 10, [q1, freight(2)])
    + ruling("r", 20, "up", meant(["a", target]))
    + offer("later", 21, [q1, shipment, freight(1)])
  expect mistakes(text) == ["3: it names \"{target}\", which isn't an earlier offer"]
}

test "an offer can only replace an earlier offer" {
  target = each("ask", "up", "b", "later", "missing", "A")
  text = offer("a", 0, [q1, shipment, freight(1)])
    + amend("up", 10, [q1, freight(2)])
    + offer("b", 20, [q1, shipment, freight(3), replaces(target)])
    + offer("later", each(20, 21), [q1, shipment, freight(1)])
    + request("ask", 0, [shipment])
  expect mistakes(text) == ["3: it replaces \"{target}\", which isn't an earlier offer"]
}

test "the offer that's replaced may be on a later line, or have the same time" {
  revised = offer("b", 20, [q1, shipment, freight(3), replaces("a")])
  expect ids(revised + offer("a", 19, [q1, shipment, freight(1)])) == "a b"
  expect ids(offer("a", 20, [q1, shipment, freight(1)]) + revised) == "a b"
}
