// These tests run the real main on a simulated machine.
import tasks
import server/scenarios { CommandResult, run_command, start_command }
import ./samples {
  accept, amend, at, expires, extension, freight, instant_amend, lasting, noted, offer, q1, q2,
  refers_to, replaces, request, ruling, shipment, tiles, total, withdraw,
}

fn agreed_log() -> Text {
  request("ask", 0, [shipment])
    + offer("a", 10, [q1, shipment, freight(1900), expires(100)])
    + amend("fuel", 20, [q1, `"charges":[{"name":"Fuel","amount":"80.05","currency":"EUR"}]`])
    + accept("yes", 30, [q1])
}

const agreed_report = """
  Q-1: Shanghai to Rotterdam, tiles
    AGREED at EUR 80.05 + USD 1,900.00, when yes accepted offer a.
      Freight  USD  1,900.00  expires 2027-01-01 01:40 UTC
      Fuel     EUR     80.05  expires 2027-01-01 01:40 UTC

  1 negotiation: 1 agreed, 0 flagged for a person.

  """

fn with_tool(scene: fn()) {
  log = agreed_log()
  scenarios.run(main, autostart: false, files: [("log", log)], scene)
}

test "a log is read from a file or from standard input" with scenarios {
  with_tool(() => {
    expect run_command("log") == CommandResult { stdout: agreed_report }
    expect run_command("", input: agreed_log()) == CommandResult { stdout: agreed_report }
    expect run_command("-", input: agreed_log()) == CommandResult { stdout: agreed_report }
    expect run_command("").stdout == "0 negotiations: 0 agreed, 0 flagged for a person.\n"
  })
}

test "a negotiation with no deal lists its offers, and a stray message is flagged" with scenarios {
  log = offer("a", 0, [q1, shipment, freight(900)])
    + withdraw("off", 10, [q1])
    + offer("b", 20, [q1, shipment, freight(800), expires(100)])
    + offer("c", 30, [q1, shipment, freight(700)])
    + accept("lost", 40, [q2])
    + request("ask", 50, [shipment.replace("tiles", "tea")])
  expected = """
    Q-1: Shanghai to Rotterdam, tiles
      No deal.
        Offer a: USD 900.00, withdrawn by off.
        Offer b: USD 800.00, good until 2027-01-01 01:40 UTC.
        Offer c: USD 700.00, with no expiry.

    No reference: Shanghai to Rotterdam, tea
      No offer yet.

    In no negotiation
      FLAG: acceptance lost fits no offer.

    2 negotiations: 0 agreed, 0 flagged for a person. 1 message is in none of them.

    """
  with_tool(() => {
    expect run_command("", input: log) == CommandResult { exit_code: 1, stdout: expected }
  })
}

test "--turns shows the full set of charges after each message" with scenarios {
  fuel = "\"charges\":[\{\"name\":\"Fuel\",\"amount\":80,\"currency\":\"EUR\",{expires(25)}}]"
  log = request("ask", 0, [shipment])
    + offer("a", 10, [q1, shipment, freight(1900), expires(100)])
    + amend("b", 20, [q1, fuel])
    + amend("c", 30, [q1, freight(1850)])
    + amend("d", 40, [q1, `"remove":["fuel"]`])
    + accept("yes", 50, [q1])
    + withdraw("off", 60, [q1])
  expected = """
    Q-1: Shanghai to Rotterdam, tiles
      2027-01-01 00:05 UTC  request ask
      2027-01-01 00:10 UTC  offer a: USD 1,900.00
        Freight  USD  1,900.00  expires 2027-01-01 01:40 UTC
      2027-01-01 00:20 UTC  amendment b to offer a (sets Fuel): EUR 80.00 + USD 1,900.00
        Freight  USD  1,900.00  expires 2027-01-01 01:40 UTC
        Fuel     EUR     80.00  expires 2027-01-01 00:25 UTC
      2027-01-01 00:30 UTC  amendment c to offer a (sets Freight): EUR 80.00 + USD 1,850.00
        Freight  USD  1,850.00  expires 2027-01-01 01:40 UTC
        Fuel     EUR     80.00  EXPIRED 2027-01-01 00:25 UTC
      2027-01-01 00:40 UTC  amendment d to offer a (removes fuel): USD 1,850.00
        Freight  USD  1,850.00  expires 2027-01-01 01:40 UTC
      2027-01-01 00:55 UTC  acceptance yes of offer a: USD 1,850.00
        Freight  USD  1,850.00  expires 2027-01-01 01:40 UTC
      2027-01-01 01:00 UTC  withdrawal off, which is flagged
      AGREED at USD 1,850.00, when yes accepted offer a.
        Freight  USD  1,850.00  expires 2027-01-01 01:40 UTC
      FLAG: withdrawal off came after the deal that yes made, and doesn't change it.

    1 negotiation: 1 agreed, 1 flagged for a person.

    """
  with_tool(() => {
    expect run_command("--turns", input: log) == CommandResult { exit_code: 1, stdout: expected }
  })
}

test "times in any zone are told in UTC, and a yes's total may have a discount in it"
    with scenarios {
  charges = `"charges":[{"name":"Freight","amount":"3950.10","currency":"USD"},`
    + `{"name":"Handling","amount":"430.00","currency":"EUR"}]`
  discount = `"charges":[{"name":"Discount","amount":"-150.25","currency":"USD"}]`
  log = `{"id":"q1","type":"request","sent":"2027-01-04T16:00:00+08:00",`
    + "{tiles}}\n"
    + lasting("o1", charges)
    + instant_amend("a1", at(5), [q1, discount])
    + `{"id":"y1","type":"acceptance","sent":"2027-01-06T17:00:00+08:00",`
    + `"total":{"USD":"3799.85","EUR":"430"},`
    + "{tiles}}\n"
  expected = """
    Q-1: Shanghai to Rotterdam, 2 x 40HC tiles
      2027-01-04 08:00 UTC  request q1
      2027-01-04 09:00 UTC  offer o1: EUR 430.00 + USD 3,950.10
        Freight   USD  3,950.10  expires 2027-01-15 17:00 UTC
        Handling  EUR    430.00  expires 2027-01-15 17:00 UTC
      2027-01-05 09:00 UTC  amendment a1 to offer o1 (sets Discount): EUR 430.00 + USD 3,799.85
        Freight   USD  3,950.10  expires 2027-01-15 17:00 UTC
        Handling  EUR    430.00  expires 2027-01-15 17:00 UTC
        Discount  USD   -150.25  expires 2027-01-15 17:00 UTC
      2027-01-06 09:00 UTC  acceptance y1 of offer o1: EUR 430.00 + USD 3,799.85
        Freight   USD  3,950.10  expires 2027-01-15 17:00 UTC
        Handling  EUR    430.00  expires 2027-01-15 17:00 UTC
        Discount  USD   -150.25  expires 2027-01-15 17:00 UTC
      AGREED at EUR 430.00 + USD 3,799.85, when y1 accepted offer o1.
        Freight   USD  3,950.10  expires 2027-01-15 17:00 UTC
        Handling  EUR    430.00  expires 2027-01-15 17:00 UTC
        Discount  USD   -150.25  expires 2027-01-15 17:00 UTC

    1 negotiation: 1 agreed, 0 flagged for a person.

    """
  with_tool(() => {
    expect run_command("--turns", input: log) == CommandResult { stdout: expected }
  })
}

test "an offer that was withdrawn or is in doubt says so" with scenarios {
  log = offer("a", 0, [q1, shipment, freight(900)])
    + withdraw("off", 10, [q1])
    + offer("b", 20, [q1, shipment, freight(800)])
    + amend("typo", 30, [q1, `"remove":["Fule"]`])
  with_tool(() => {
    printed = run_command("--turns", input: log).stdout
    expect printed.contains("  2027-01-01 00:10 UTC  withdrawal off of offer a\n")
    expect printed.contains("    Offer b: USD 800.00, in doubt since typo.\n")
  })
}

const readme: [u8] = embed "../README.md"
const first_log: [u8] = embed "../demo/first.jsonl"

test "README.md shows the first demo's whole log and its whole report" with scenarios {
  with_tool(() => {
    result = run_command("", input: first_log)
    expect result.exit_code == 1
    expect readme.contains(concat(["```json\n", first_log, "```\n"]))
    expect readme.contains("```text\n{result.stdout}```\n")
  })
}

const demo_log: [u8] = embed "../demo/week.jsonl"

test "the demo has a deal, a crossing, a withdrawal and a yes that fits two offers" with scenarios {
  with_tool(() => {
    result = run_command("", input: demo_log)
    expect result.exit_code == 1
    expect result.stdout.contains("AGREED at EUR 430.00 + USD 4,560.40, when m4 accepted offer m2.")
    expect result.stdout.contains("FLAG: amendment m6 and acceptance m7 crossed in transit.")
    expect result.stdout.contains("FLAG: acceptance m13 makes no deal: offer m11 was withdrawn")
    expect result.stdout.contains("FLAG: acceptance m10 fits 2 offers: m8, m9.")
    expect result.stdout.ends_with("4 negotiations: 1 agreed, 3 flagged for a person.\n")
  })
}

const demo_ruling: [u8] = embed "../demo/ruling.jsonl"

test "the demo's ruling settles the yes that fits two offers" with scenarios {
  with_tool(() => {
    printed = run_command("", input: concat([demo_log, demo_ruling])).stdout
    expect printed.contains("AGREED at USD 2,390.00, when m10 accepted offer m9, as r1 ruled.")
    expect printed.contains("SETTLED: acceptance m10 fits 2 offers: m8, m9.")
    expect printed.ends_with("4 negotiations: 2 agreed, 2 flagged for a person.\n")
  })
}

test "the command exits with 0 once every flag is settled" with scenarios {
  log = agreed_log() + accept("again", 40, [q1])
  with_tool(() => {
    expect run_command("", input: log).exit_code == 1
    expect run_command("", input: log + ruling("r", 50, "again", noted)).exit_code == 0
  })
}

test "a crossing is flagged even if there's a deal" with scenarios {
  with_tool(() => {
    result = run_command("", input: agreed_log() + offer("b", 32, [q1, shipment, freight(5)]))
    expect result.exit_code == 1
    expect result.stdout.contains("FLAG: acceptance yes and offer b crossed in transit.")
    expect result.stdout.ends_with("1 negotiation: 1 agreed, 1 flagged for a person.\n")
  })
}

test "a log that can't be read gives no report" with scenarios {
  with_tool(() => {
    expect run_command("x")
      == CommandResult { exit_code: 2, stderr: "which-quote: \"x\": no such file or folder\n" }
    expect run_command("", input: agreed_log() + withdraw("off", 25, [`"reference":""`]))
      == CommandResult {
        exit_code: 2,
        stderr: "which-quote: line 5: \"reference\": can't be blank\n",
      }
  })
}

test "a ruling on a yes that hadn't arrived is a bad line" with scenarios {
  with_tool(() => {
    expect run_command("", input: agreed_log() + ruling("r", 32, "yes", noted)) == CommandResult {
      exit_code: 2,
      stderr: "which-quote: line 5: it's on \"yes\", which isn't an earlier message\n",
    }
  })
}

test "an offer that replaces an amendment is a bad line" with scenarios {
  log = agreed_log() + offer("b", 40, [q1, shipment, freight(5), replaces("fuel")])
  with_tool(() => {
    expect run_command("", input: log) == CommandResult {
      exit_code: 2,
      stderr: "which-quote: line 5: it replaces \"fuel\", which isn't an earlier offer\n",
    }
  })
}

test "last year's date in an expiry is a bad line, and no deal on the alternative" with scenarios {
  mistyped = `"expires":"2026-01-15T17:00:00Z"`
  cheap = offer("o1", 0, [q1, shipment, freight(900), expires(100)])
  dear = offer("o2", 0, [q1, shipment, freight(1700), expires(100)])
  extension = amend("a1", 10, [refers_to("o1"), extension(200)])
  (lines, complaint) = each(
    (cheap.replace(expires(100), mistyped), "it expires before it was sent"),
    (
      extension.replace(expires(200), mistyped) + cheap,
      `the charge "Freight" expires before it was sent`,
    ),
  )
  with_tool(() => {
    expect run_command("", input: lines + dear + accept("y1", 60, [q1]))
      == CommandResult { exit_code: 2, stderr: "which-quote: line 1: {complaint}\n" }
  })
}

test "an amendment's null `remove` or `charges` is read as left out" with scenarios {
  charges = `"charges":[{"name":"Freight","amount":"1000.00","currency":"USD"},`
    + `{"name":"Fuel","amount":"100.00","currency":"USD"}]`
  log = offer("o1", 0, [q1, shipment, charges, expires(100)])
    + amend("a1", 10, [q1, `"charges":[{"name":"Freight","amount":"900.00"}],"remove":null`])
    + amend("a2", 20, [q1, `"charges":null,"remove":["Fuel"]`])
    + accept("y1", 30, [q1])
  expected = """
    Q-1: Shanghai to Rotterdam, tiles
      AGREED at USD 900.00, when y1 accepted offer o1.
        Freight  USD  900.00  expires 2027-01-01 01:40 UTC

    1 negotiation: 1 agreed, 0 flagged for a person.

    """
  with_tool(() => {
    expect run_command("", input: log) == CommandResult { stdout: expected }
  })
}

test "text from the log can't forge a line or steer the terminal" with scenarios {
  with_tool(() => {
    result = run_command("", input: accept(`x\nAGREED\u001b[2J`, 0, [q1]))
    expect result.stdout.contains("acceptance x\u{fffd}AGREED\u{fffd}[2J fits no offer.")
  })
}

test "a reader that goes away ends the tool with 141" with scenarios {
  with_tool(() => {
    process = start_command("log")
    process.close_output()
    expect process.wait_for_exit(1m) == 141
  })
}

// Changes one byte of a valid log, or cuts it off there.
test "a damaged log is refused or reported, with no panic or hang" (position: u16, new_byte: u8?) {
  var input = (agreed_log() + accept("again", 40, [q1, total(5)])).into_bytes()
  index = Int(position) % input.size
  if new_byte is some(byte) { input[index] = byte } else { input.truncate(index) }
  size = tasks.isolated(limits: tasks.Limits { cpu: :total(1s), memory: 1 << 28 }, () => {
    messages = logs.parse(input) catch e { return e.mistakes.size }
    report.write(book.replay(messages), shows_turns: true).text.size
  })

  expect size > 0
}
