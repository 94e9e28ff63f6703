// The report that the command prints: each negotiation's outcome and flags.
import printf
import ./book { Book }
import ./flags
import ./history
import ./negotiations { Negotiation }
import ./offers { Offer }
import ./wording { charge_table, indented, moment }

pub data Report { text: Text = "", has_flags: Bool = false }

pub fn write(book: Book, shows_turns: Bool) -> Report {
  // The command exits with 1 just when a message is flagged, or two in a negotiation crossed.
  claim result.has_flags
    == (not book.strays.is_empty()
      or any negotiation in book.threads.negotiations { flags.needs_a_person(book, negotiation) })
  claim if any turn in book.turns { turn.effect is :flagged(_) } { result.has_flags }

  var report = Report {}, flagged_count = 0
  negotiations = book.threads.negotiations
  for done, negotiation in negotiations {
    invariant (flagged_count > 0)
      == any each in negotiations[..done] { flags.needs_a_person(book, each) }

    flag_lines = flags.of_negotiation(book, negotiation)
    if not flag_lines.is_empty() { flagged_count += 1 }
    turns = if shows_turns { history.of_negotiation(book, negotiation) } else { [] }
    report.add_section(heading(negotiation), turns + outcome(book, negotiation) + flag_lines)
  }

  if not book.strays.is_empty() {
    report.add_section("In no negotiation", flags.of_turns(book, book.strays))
  }

  agreed_count = negotiations.count(negotiation => negotiation.deal is not none)
  report.text.add(negotiations.size.with_noun("negotiation", "negotiations"))
  report.text.add(": {agreed_count} agreed, {flagged_count} flagged for a person.")
  if not book.strays.is_empty() {
    report.text.add(" {book.strays.size.with_noun("message is", "messages are")} in none of them.")
  }

  report.text.add("\n")
  report.has_flags = flagged_count > 0 or not book.strays.is_empty()
  report
}

// The lines hold text from the log, which mustn't be able to forge a line or steer a terminal.
fn Report.add_section(edit self, heading_line: Text, body: [Text]) {
  for line in [heading_line] + indented(body) {
    @text.add("{printf.replace_control_chars(line)}\n")
  }

  @text.add("\n")
}

fn heading(negotiation: Negotiation) -> Text {
  shipment = negotiation.shipment
  reference = negotiation.reference?.text else "No reference"
  "{reference}: {shipment.origin.text} to {shipment.destination.text}, {shipment.cargo.text}"
}

fn outcome(book: Book, negotiation: Negotiation) -> List<Text> {
  if negotiation.deal is some(deal) {
    price = deal.charges.total().text()
    return ["AGREED at {price}, when {deal.acceptance.id} accepted offer {deal.offer_id}."]
      + charge_table(deal.charges, deal.acceptance.received)
  }

  if negotiation.offers.is_empty() { return ["No offer yet."] }
  ["No deal."] + indented(negotiation.offers.map(at => last_state(book.offers[at])))
}

// This doesn't read the clock, so that a log gives the same report on any day.
fn last_state(offer: Offer) -> Text {
  charges = offer.latest().charges
  state = if offer.withdrawal is some(withdrawal) {
    "withdrawn by {withdrawal.id}"
  } else if offer.doubted_by is some(id) {
    "in doubt since {id}"
  } else if charges.first_expiry() is some(expiry) {
    "good until {moment(expiry)}"
  } else {
    "with no expiry"
  }

  "Offer {offer.id()}: {charges.total().text()}, {state}."
}
