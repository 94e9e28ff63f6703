// Short ways for tests to replay the lines of a log, and read what came of them.
import ./book { Book }
import ./logs
import ./report { Report }

pub fn book_of(lines: [Text]) -> Book { book.replay(logs.parse(lines.join(""))) }

pub fn report_of(lines: [Text], shows_turns: Bool = false) -> Report {
  report.write(book_of(lines), shows_turns)
}

// The report without its blank lines, indents, charges and times in transit.
pub fn gist(lines: [Text]) -> List<Text> {
  rows = report_of(lines).text.lines().map(row => Text(row.trim()))
  rows.filter(row => not (row.is_empty() or row.contains("  ") or row.contains(" was sent ")))
}

pub fn flags_of(lines: [Text]) -> List<Text> {
  gist(lines).filter_map(row => Text(try row.strip_prefix("FLAG: ")))
}
