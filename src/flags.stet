// Explains to a person what they have to look at.
import ./book { Book, Objection, Outcome, Problem }
import ./charges { Misfit }
import ./crossings { Crossing, Journey }
import ./messages { Message }
import ./negotiations { Negotiation }
import ./offers { Offer }
import ./verdicts { Fit, Refusal, Yes }
import ./wording { charge_table, indented, moment, title }

// A flag is printed in each negotiation that it concerns, so it needn't name all of a long list.
const max_offers_named = 5

pub data Flags { lines: List<Text>, has_open: Bool }

// The negotiation's flagged messages and rulings, and then the messages that crossed.
pub fn of_negotiation(book: Book, negotiation: Negotiation) -> Flags {
  claim result.has_open == needs_a_person(book, negotiation)
  claim of_turns(book, negotiation.turns).is_prefix_of(result.lines)
  claim every crossing in crossings_among(book, negotiation.turns) {
    every line in of_crossing(book, crossing) { result.lines.has(line) }
  }

  crossed = crossings_among(book, negotiation.turns)
  Flags {
    lines: of_turns(book, negotiation.turns)
      + crossed.flat_map(crossing => of_crossing(book, crossing)),
    has_open: negotiation.turns.any(turn => book.has_open_flag(turn))
      or crossed.any(crossing => is_open(book, crossing)),
  }
}

// A ruling doesn't travel, so it crosses nothing.
fn crossings_among(book: Book, turns: [Size]) -> List<Crossing> {
  claim result.any(crossing => is_open(book, crossing)) == has_open_crossing(book, turns)

  sent = turns.filter(turn => book.turns[turn].message.body is not :ruling(_))
  journeys = sent.map(turn => journey_of(turn, book.turns[turn].message))
  prove every turn in turns {
    if book.turns.get(turn) is some(each) and each.message.body is not :ruling(_) {
      journeys.has(journey_of(turn, each.message))
    }
  }

  prove every journey in journeys {
    turns.has(journey.turn)
      and book.turns.get(journey.turn) is some(each)
      and each.message.body is not :ruling(_)
      and journey == journey_of(journey.turn, each.message)
  }

  crossings.find(journeys)
}

fn journey_of(turn: Size, message: Message) -> Journey {
  envelope = message.envelope
  Journey { turn, sender: message.kind().sender, sent: envelope.sent, received: envelope.received }
}

// Only a ruling on the customer's message settles a crossing.
fn is_open(book: Book, crossing: Crossing) -> Bool {
  customers = if crossing.first.sender is :customer { crossing.first } else { crossing.second }
  not book.settled.has(customers.turn)
}

fn label(is_open_flag: Bool) -> Str {
  if is_open_flag { "FLAG" } else { "SETTLED" }
}

pub fn of_turns(book: Book, turns: [Size]) -> List<Text> {
  // Each flagged message has its line, whether it's open or settled.
  claim every at in turns {
    if book.turns.get(at)?.effect is some(:flagged(problem)) {
      result.has(flag_line(book, at, problem))
    }
  }

  var lines = List<Text>()
  for done, at in turns {
    invariant every each in turns[..done] {
      if book.turns.get(each)?.effect is some(:flagged(problem)) {
        lines.has(flag_line(book, each, problem))
      }
    }

    turn = book.turns[at]
    if turn.effect is :ruled(_, outcome) { lines.append(of_ruling(book, turn.message, outcome)) }
    :flagged(problem) = turn.effect else continue
    lines.push(flag_line(book, at, problem))

    // Nobody knows the charges of an offer that's in doubt.
    if problem is :refused(fit, refusal, latest)
        and refusal is not :in_doubt(_) | :replaced_in_doubt {
      lines.append(what_was_accepted(book, turn.message, fit, latest))
    }
  }

  lines
}

fn flag_line(book: Book, at: Size, problem: Problem) -> Text {
  message = book.turns[at].message
  "{label(book.has_open_flag(at))}: {title(message)} {explanation(book, message, problem)}."
}

fn of_ruling(book: Book, message: Message, outcome: Outcome) -> List<Text> {
  :ruling(ruling) = message.body else panic("only a ruling rules")
  decided = match outcome {
    :noted => "is noted"
    :voided => "is void"
    :amended(_) | :withdrew(_) | :agreed(_, _) => "meant {offer_list(book, outcome.offers())}"
  }

  line = "RULING: {message.envelope.id} by {ruling.by}: {ruling.on} {decided}."
  if ruling.note is some(note) { [line, "  {note}"] } else { [line] }
}

fn of_crossing(book: Book, crossing: Crossing) -> List<Text> {
  claim not result.is_empty()

  both = [crossing.first, crossing.second]
  names = both.map(journey => title(book.turns[journey.turn].message))
  times = both.map(journey => {
    id = book.id_of(journey.turn)
    "  {id} was sent {moment(journey.sent)} and received {moment(journey.received)}."
  })

  ["{label(is_open(book, crossing))}: {names.join(" and ")} crossed in transit."] + times
}

fn explanation(book: Book, message: Message, problem: Problem) -> Text {
  is_acceptance = message.kind() is :acceptance
  match problem {
    :fits_none([]) => "fits no offer"
    :fits_none(offers) if is_acceptance =>
      "fits no offer that the customer had, but resembles {offer_list(book, offers)}"
    :fits_none(offers) => "fits no offer, but casts doubt on {offer_list(book, offers)}"
    :fits_several(offers) if is_acceptance =>
      "fits {offers.size} offers: {offer_list(book, offers)}"
    :fits_several(offers) =>
      "fits {offers.size} offers, and casts doubt on each: {offer_list(book, offers)}"
    :misfit(offer, misfit) => "casts doubt on offer {book.offers[offer].id()}: {why_not(misfit)}"
    :already_replaced(offer) | :misfit_on_replaced(offer) =>
      "is for offer {book.offers[offer].id()}, which was already replaced"
    :already_withdrawn(offer) =>
      "is for offer {book.offers[offer].id()}, which was already withdrawn"
    :already_agreed(offer) | :replaces_agreed(_, offer) =>
      "came after the deal that {yes_beside(book, offer)} made, and doesn't change it"
    :refused(fit, refusal, latest) => "makes no deal: {why_refused(book, fit, refusal, latest)}"
    :refused_ruling(on, _, objection) => "is refused: {why_not_ruled(book, on, objection)}"
  }
}

fn why_not_ruled(book: Book, on: Size, objection: Objection) -> Text {
  id = book.id_of(on)
  match objection {
    :not_loose => "{id} isn't a loose change"
    :not_loose_or_flagged_yes => "{id} isn't a loose change or a flagged yes"
    :already_decided(ruling) => "{book.id_of(ruling)} had already ruled on {id}"
    :replaced(offer) => was_replaced(book.offers[offer])
    :withdrawn(offer) => was_withdrawn(book.offers[offer])
    :has_deal(offer) => "{yes_beside(book, offer)} had already made a deal"
    :came_after(offer, version) => {
      kind = if version == 0 { "offer" } else { "amendment" }
      "{kind} {book.offers[offer].versions[version].envelope.id} came after it"
    }
    :misfit(offer, misfit) =>
      "it can't be applied to offer {book.offers[offer].id()}: {why_not(misfit)}"
    :followed_up(first) =>
      "{book.id_of(first.turn)} refers to it, and went to offer {book.offers[first.offer].id()}"
    :several_offers => "a yes can only mean one offer"
    :fits_none(offer) => "it doesn't fit what the customer had of offer {book.offers[offer].id()}"
    :refused(fit, refusal, latest) => why_refused(book, fit, refusal, latest)
    :other_prices(offer, refers_to) =>
      "it refers to {refers_to}, which doesn't give the prices of offer {book.offers[offer].id()}"
  }
}

fn why_not(misfit: Misfit) -> Text {
  match misfit {
    :incomplete(name) => "\"{name}\" is a new charge, so it needs an amount and a currency"
    :absent(name) => "there's no charge \"{name}\" to remove"
    :nothing_left => "it would remove every charge"
    :misspelled(name, meant) => "\"{name}\" may be a misspelling of \"{meant}\""
  }
}

fn why_refused(book: Book, fit: Fit, refusal: Refusal, latest_version: Size) -> Text {
  offer = book.offers[fit.offer]
  latest = offer.versions[latest_version]
  match refusal {
    :replaced | :replaced_in_doubt => was_replaced(offer)
    :withdrawn => was_withdrawn(offer)
    :in_doubt(since) => "{book.id_of(since)} may have changed or withdrawn offer {offer.id()}"
    :expired => {
      expiry = latest.charges.first_expiry() else panic("only a charge with an expiry can expire")
      "offer {offer.id()} expired {moment(expiry)}, before it arrived"
    }
    :crossed =>
      "it crossed an amendment, and offer {offer.id()} stood at {latest.charges.total().text()}"
    :changed => "as of {latest.envelope.id}, offer {offer.id()} had changed to {latest.charges.total().text()}"
  }
}

fn was_replaced(offer: Offer) -> Text {
  id = offer.replaced_by() else panic("a replacement is never taken back")
  "offer {offer.id()} was replaced by {id}"
}

fn was_withdrawn(offer: Offer) -> Text {
  withdrawal = offer.withdrawal else panic("a withdrawal is never taken back")
  "offer {offer.id()} was withdrawn by {withdrawal.first.id}"
}

// The id of the yes that made the deal in this offer's negotiation.
fn yes_beside(book: Book, offer: Size) -> Str {
  book.deal_beside(offer)?.acceptance.id else panic("a deal is never undone")
}

fn what_was_accepted(book: Book, acceptance: Message, fit: Fit, latest: Size) -> List<Text> {
  // A ruling may since have made an older amendment to the offer, which mustn't reword this flag.
  versions = book.offers[fit.offer].versions[..latest + 1]
  version = versions[fit.version]
  price = version.charges.total().text()
  heading = if verdicts.rival_of(versions, version, Yes.of(acceptance)) is some(rival) {
    "The customer had {price} as of {version.envelope.id}, and may also have read {rival}:"
  } else {
    "The customer said yes to {price}, as of {version.envelope.id}:"
  }

  indented([heading] + charge_table(version.charges, acceptance.envelope.sent))
}

fn offer_list(book: Book, offers: [Size]) -> Text {
  ids = offers.first_items(max_offers_named).map(at => book.offers[at].id()).join(", ")
  if offers.size > max_offers_named {
    "{ids} and {offers.size - max_offers_named} more"
  } else {
    ids
  }
}

pub spec fn needs_a_person(book: Book, negotiation: Negotiation) -> Bool {
  has_open_flag(book, negotiation.turns) or has_open_crossing(book, negotiation.turns)
}

// A customer's message that isn't settled crossed one of the desk's.
spec fn has_open_crossing(book: Book, turns: [Size]) -> Bool {
  any first in turns {
    any second in turns {
      book.turns.get(first) is some(customers)
        and book.turns.get(second) is some(desks)
        and have_crossed(customers.message, desks.message)
        and not book.settled.has(first)
    }
  }
}

pub spec fn has_open_flag(book: Book, turns: [Size]) -> Bool {
  any at in turns {
    book.turns.get(at)?.effect is some(:flagged(_)) and not book.settled.has(at)
  }
}

spec fn have_crossed(customers: Message, desks: Message) -> Bool {
  customers.body is :request(_, _) | :acceptance(_, _)
    and desks.body is :offer(_, _, _, _) | :amendment(_, _) | :withdrawal(_)
    and customers.envelope.sent <= desks.envelope.received
    and desks.envelope.sent <= customers.envelope.received
}
