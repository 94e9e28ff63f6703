// Tells a negotiation turn by turn, with the full set of charges that each turn left on the table.
import ./book { Book, Effect, Outcome, Turn }
import ./charges { Amendment }
import ./messages { Message }
import ./negotiations { Negotiation }
import ./wording { charge_table, indented, moment, title }

pub fn of_negotiation(book: Book, negotiation: Negotiation) -> List<Text> {
  negotiation.turns.flat_map(at => of_turn(book, negotiation, book.turns[at]))
}

fn of_turn(book: Book, negotiation: Negotiation, turn: Turn) -> List<Text> {
  start = "{moment(turn.message.desk_time())}  {title(turn.message)}"
  lines = of_effect(start, book, turn.message, turn.effect)
  :ruled(on, outcome) = turn.effect else return lines

  message = book.turns[on].message
  made = made_in(negotiation, outcome)
  lines + indented(made.flat_map(effect => of_effect(title(message), book, message, effect)))
}

// What a ruling made its message do to this negotiation's offers.
fn made_in(negotiation: Negotiation, outcome: Outcome) -> List<Effect> {
  here = negotiation.offers
  match outcome {
    :noted | :voided => []
    :amended(made) => made
      .filter(each => here.has(each.offer))
      .map(each => Effect.amended(each.offer, each.version))
    :withdrew(offers) =>
      offers.filter(offer => here.has(offer)).map(offer => Effect.withdrew(offer))
    :agreed(offer, version) => if here.has(offer) { [:agreed(offer, version)] } else { [] }
  }
}

fn of_effect(start: Str, book: Book, message: Message, effect: Effect) -> List<Text> {
  now = message.desk_time()
  match effect {
    :requested(_) | :ruled(_, _) => [start]
    :offered(offer, none) => with_charges(start, book, offer, 0, now)
    :offered(offer, some(replaced)) | :flagged(:replaces_agreed(offer, replaced)) =>
      with_charges("{start}, which replaces {book.offers[replaced].id()}", book, offer, 0, now)
    :amended(offer, version) => {
      :amendment(_, amendment) = message.body else panic("only an amendment amends an offer")
      line = "{start} to offer {book.offers[offer].id()} ({changes(amendment)})"
      with_charges(line, book, offer, version, now)
    }
    :withdrew(offer) => ["{start} of offer {book.offers[offer].id()}"]
    :agreed(offer, version) =>
      with_charges("{start} of offer {book.offers[offer].id()}", book, offer, version, now)
    :flagged(_) => ["{start}, which is flagged"]
  }
}

fn with_charges(line: Str, book: Book, offer: Size, version: Size, now: Moment) -> List<Text> {
  charges = book.offers[offer].versions[version].charges
  ["{line}: {charges.total().text()}"] + charge_table(charges, now)
}

fn changes(amendment: Amendment) -> Text {
  amendment.by_key
    .map((_, change) => match change.action {
      :revise(_) => "sets {change.name}"
      :remove => "removes {change.name}"
    })
    .join(", ")
}
