// What the report makes of an offer that replaces another.
import ./book
import ./logs
import ./report { Report }
import ./samples { expires, freight, line, q1, replaces }

const tiles = `"origin":"Shanghai","destination":"Rotterdam","cargo":"2 x 40HC tiles"`
const q1b = `"reference":"Q-1B"`

// A time on a day in January.
fn at(day: Int, hour: Int = 9, minute: Int = 0) -> Int { ((day - 1) * 24 + hour) * 60 + minute }

// This arrives as soon as it's sent.
fn offer(id: Str, sent: Int, fields: [Str]) -> Text { line("offer", id, sent, sent, fields) }

fn original() -> Text {
  charges = `"charges":[{"name":"Freight","amount":"900.00","currency":"USD"},`
    + `{"name":"Fuel","amount":"60.40","currency":"USD"}]`
  offer("o1", at(4), [q1, tiles, expires(at(8, 17)), charges])
}

fn revised(reference: Str = q1, sent: Int = at(5), delay: Int = 0) -> Text {
  fields = [Text(reference), tiles, expires(at(15, 17)), freight(1050), replaces("o1")]
  line("offer", "o2", sent, sent + delay, [fields.join(",")])
}

fn report_of(lines: [Text], shows_turns: Bool = false) -> Report {
  report.write(book.replay(logs.parse(lines.join(""))), shows_turns)
}

test "--turns lists a revised quote once in each offer's negotiation, with just its own charges" {
  told = """
      2027-01-05 09:00 UTC  offer o2, which replaces o1: USD 1,050.00
        Freight  USD  1,050.00  expires 2027-01-15 17:00 UTC
      No deal.
    """
  expect report_of([original(), revised()], shows_turns: true).text.count(told) == 1
  expect report_of([original(), revised(q1b)], shows_turns: true).text.count(told) == 2
}
