// The report that the command prints: each negotiation's outcome and flags.
import printf
import ./book { Book }
import ./flags
import ./history
import ./negotiations { Deal, Negotiation }
import ./offers { Offer }
import ./wording { charge_table, indented, moment }

// `has_flags` goes by the open ones.
pub data Report { text: Text = "", has_flags: Bool = false }

pub fn write(book: Book, shows_turns: Bool) -> Report {
  proved require book.lists_every_turn()

  // The command exits with 1 just when a message's flag, or that of two that crossed, is open.
  claim result.has_flags
    == (flags.has_open_flag(book, book.strays)
      or any negotiation in book.threads.negotiations { flags.needs_a_person(book, negotiation) })
  claim every at, turn in book.turns {
    if turn.effect is :flagged(_) and not book.settled.has(at) { result.has_flags }
  }

  // Each negotiation's part is in the report.
  claim every negotiation in book.threads.negotiations {
    result.text.contains(of_negotiation(book, negotiation, shows_turns).text)
  }

  // So are the flags that are in no negotiation, whether they're open or settled.
  claim if not book.strays.is_empty() {
    result.text.contains(section("In no negotiation", flags.of_turns(book, book.strays)))
  }

  var report = Report {}, flagged_count = 0
  negotiations = book.threads.negotiations
  for done, negotiation in negotiations {
    invariant (flagged_count > 0)
      == any each in negotiations[..done] { flags.needs_a_person(book, each) }

    invariant every each in negotiations[..done] {
      report.text.contains(of_negotiation(book, each, shows_turns).text)
    }

    part = of_negotiation(book, negotiation, shows_turns)
    if part.has_flags { flagged_count += 1 }
    report.text.add(part.text)
  }

  if not book.strays.is_empty() {
    report.text.add(section("In no negotiation", flags.of_turns(book, book.strays)))
  }

  spec sections = report.text
  agreed_count = negotiations.count(negotiation => negotiation.deal is not none)
  report.text.add(negotiations.size.with_noun("negotiation", "negotiations"))
  report.text.add(": {agreed_count} agreed, {flagged_count} flagged for a person.")
  stray_count = book.strays.count(turn => book.has_open_flag(turn))
  if stray_count > 0 {
    report.text.add(" {stray_count.with_noun("message is", "messages are")} in none of them.")
  }

  report.text.add("\n")

  // This step keeps the proof quick.
  prove report.text.starts_with(sections)
  report.has_flags = flagged_count > 0 or stray_count > 0
  report
}

fn of_negotiation(book: Book, negotiation: Negotiation, shows_turns: Bool) -> Report {
  claim result.has_flags == flags.needs_a_person(book, negotiation)
  claim result.text.starts_with(printed(heading(negotiation)))
  claim every line in outcome(book, negotiation) { result.text.contains(printed_below(line)) }
  claim every line in flags.of_negotiation(book, negotiation).lines {
    result.text.contains(printed_below(line))
  }

  flagged = flags.of_negotiation(book, negotiation)
  turns = if shows_turns { history.of_negotiation(book, negotiation) } else { [] }
  Report {
    text: section(heading(negotiation), turns + outcome(book, negotiation) + flagged.lines),
    has_flags: flagged.has_open,
  }
}

fn section(heading_line: Str, body: [Text]) -> Text {
  claim result.starts_with(printed(heading_line))
  claim every line in body { result.contains(printed_below(line)) }

  var text = printed(heading_line)
  for done, line in body {
    invariant every each in body[..done] { text.contains(printed_below(each)) }

    text.add(printed_below(line))
  }

  text.add("\n")
  text
}

// The lines hold text from the log, which mustn't be able to forge a line or steer a terminal.
fn printed(line: Str) -> Text { "{printf.replace_control_chars(line)}\n" }
fn printed_below(line: Str) -> Text { "  {printed(line)}" }

fn heading(negotiation: Negotiation) -> Text {
  shipment = negotiation.shipment
  reference = negotiation.reference?.text else "No reference"
  "{reference}: {shipment.origin.text} to {shipment.destination.text}, {shipment.cargo.text}"
}

fn outcome(book: Book, negotiation: Negotiation) -> List<Text> {
  // It says AGREED just when there's a deal, and gives that deal's total, yes and offer.
  claim result.first() is some(line)
    and if negotiation.deal is some(deal) {
      line
        == "AGREED at {deal.charges.total().text()}, when {deal.acceptance.id} accepted offer {deal.offer_id}{as_ruled(deal)}."
    } else {
      line == "No deal." or line == "No offer yet."
    }

  if negotiation.deal is some(deal) {
    price = deal.charges.total().text()
    return [
      "AGREED at {price}, when {deal.acceptance.id} accepted offer {deal.offer_id}{as_ruled(deal)}.",
    ] + charge_table(deal.charges, deal.acceptance.received)
  }

  if negotiation.offers.is_empty() { return ["No offer yet."] }
  ["No deal."] + indented(negotiation.offers.map(at => last_state(book, book.offers[at])))
}

fn as_ruled(deal: Deal) -> Text {
  if deal.ruling_id is some(id) { ", as {id} ruled" } else { "" }
}

// This doesn't read the clock, so that a log gives the same report on any day.
fn last_state(book: Book, offer: Offer) -> Text {
  charges = offer.latest().charges
  state = if offer.replaced_by() is some(id) {
    "replaced by {id}"
  } else if offer.withdrawal is some(withdrawal) {
    "withdrawn by {withdrawal.first.id}"
  } else if offer.doubted_by() is some(turn) {
    "in doubt since {book.id_of(turn)}"
  } else if charges.first_expiry() is some(expiry) {
    "good until {moment(expiry)}"
  } else {
    "with no expiry"
  }

  "Offer {offer.id()}: {charges.total().text()}, {state}."
}
