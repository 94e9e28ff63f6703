// Finds the messages that crossed in transit.
import ./messages { Side }

// A message on its way. `turn` is the caller's name for it.
pub data Journey { turn: Size, sender: Side, sent: Moment, received: Moment } where sent <= received

pub data Crossing { first: Journey, second: Journey }

pub fn find(journeys: [Journey]) -> List<Crossing> {
  // Every two messages that crossed are listed, and no others.
  claim every one in journeys {
    every other in journeys {
      if crossed(one, other) {
        result.has(Crossing { first: one, second: other })
          or result.has(Crossing { first: other, second: one })
      }
    }
  }

  claim every crossing in result { crossed(crossing.first, crossing.second) }
  claim every crossing in result {
    journeys.has(crossing.first) and journeys.has(crossing.second)
  }

  in_order = journeys.sorted_by(journey => journey.sent)
  var crossings = List<Crossing>()
  for at, first in in_order {
    invariant every done in 0..at {
      every later in done + 1..in_order.size {
        if crossed(in_order[done], in_order[later]) {
          crossings.has(Crossing { first: in_order[done], second: in_order[later] })
        }
      }
    }

    crossings.append(crossed_by(first, in_order[at + 1..]))
  }

  crossings
}

// `later` is in order of sending, so the search can stop at the first that's sent too late.
fn crossed_by(first: Journey, later: [Journey]) -> List<Crossing> {
  proved require every at in 0..later.size {
    first.sent <= later[at].sent
      and every after in at..later.size { later[at].sent <= later[after].sent }
  }

  claim every second in later {
    if crossed(first, second) { result.has(Crossing { first, second }) }
  }

  claim every crossing in result { crossed(crossing.first, crossing.second) }

  end = later.find_where(second => second.sent > first.received) else later.size
  later[..end]
    .filter(second => second.sender != first.sender)
    .map(second => Crossing { first, second })
}

// They went opposite ways, and neither arrived before the other was sent.
spec fn crossed(one: Journey, other: Journey) -> Bool {
  one.sender != other.sender and not (one.received < other.sent or other.received < one.sent)
}
