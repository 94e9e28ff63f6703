// Tells a negotiation turn by turn, with the full set of charges that each turn left on the table.
import ./book { Book, Turn }
import ./charges { Amendment }
import ./negotiations { Negotiation }
import ./wording { charge_table, moment, title }

pub fn of_negotiation(book: Book, negotiation: Negotiation) -> List<Text> {
  negotiation.turns.flat_map(at => of_turn(book, book.turns[at]))
}

fn of_turn(book: Book, turn: Turn) -> List<Text> {
  now = turn.message.desk_time()
  start = "{moment(now)}  {title(turn.message)}"
  match turn.effect {
    :requested(_) | :ruled(_, _) => [start]
    :offered(offer) => with_charges(start, book, offer, 0, now)
    :amended(offer, version) => {
      :amendment(_, amendment) = turn.message.body else panic("only an amendment amends an offer")
      line = "{start} to offer {book.offers[offer].id()} ({changes(amendment)})"
      with_charges(line, book, offer, version, now)
    }
    :withdrew(offer) => ["{start} of offer {book.offers[offer].id()}"]
    :agreed(offer, version) =>
      with_charges("{start} of offer {book.offers[offer].id()}", book, offer, version, now)
    :flagged(_) => ["{start}, which is flagged"]
  }
}

fn with_charges(line: Str, book: Book, offer: Size, version: Size, now: Moment) -> List<Text> {
  charges = book.offers[offer].versions[version].charges
  ["{line}: {charges.total().text()}"] + charge_table(charges, now)
}

fn changes(amendment: Amendment) -> Text {
  amendment.by_key
    .map((_, change) => match change.action {
      :revise(_) => "sets {change.name}"
      :remove => "removes {change.name}"
    })
    .join(", ")
}
