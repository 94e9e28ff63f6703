// Short ways for tests to replay the lines of a log, and read what came of them.
import ./book { Book, Effect }
import ./logs
import ./report { Report }

pub fn book_of(lines: [Text]) -> Book { book.replay(logs.parse(lines.join(""))) }

pub fn report_of(lines: [Text], shows_turns: Bool = false) -> Report {
  report.write(book_of(lines), shows_turns)
}

// The report without its blank lines, indents, charges and times in transit.
pub fn gist(lines: [Text]) -> List<Text> {
  rows = report_of(lines).text.lines().map(row => Text(row.trim()))
  rows.filter(row => not (row.is_empty() or row.contains("  ") or row.contains(" was sent ")))
}

pub fn flags_of(lines: [Text]) -> List<Text> {
  gist(lines).filter_map(row => Text(try row.strip_prefix("FLAG: ")))
}

pub fn last_effect(lines: [Text]) -> Effect {
  book_of(lines).turns.last()?.effect else panic("it's empty")
}

// Each negotiation's message ids, and then its agreed price.
pub fn summary(lines: [Text]) -> List<Text> {
  replayed = book_of(lines)
  replayed.threads.negotiations.map(negotiation => {
    ids = negotiation.turns.map(at => replayed.turns[at].message.envelope.id).join(" ")
    if negotiation.deal is some(deal) { "{ids} = {deal.charges.total().text()}" } else { ids }
  })
}

// A whole report, with an open flag or with none.
pub fn flagged(text: Str) -> Report { Report { text: "{text}\n", has_flags: true } }
pub fn clean(text: Str) -> Report { Report { text: "{text}\n", has_flags: false } }
