import ./samples { minute }

fn pairs(trips: [(Side, Int, Int)]) -> List<(Size, Size)> {
  journeys = List.filled_by(trips.size, turn => {
    (sender, sent, received) = trips[turn]
    Journey { turn, sender, sent: minute(sent), received: minute(received) }
  })

  find(journeys).map(crossing => (crossing.first.turn, crossing.second.turn))
}

test "messages cross if each was sent before the other arrived" {
  expect pairs([(:desk, 0, 10), (:customer, 9, 20)]) == [(0, 1)]
  expect pairs([(:desk, 0, 10), (:customer, 11, 20)]).is_empty()
}

test "messages with the same time can't be put in order, so they cross" {
  expect pairs([(:desk, 10, 10), (:customer, 10, 10)]) == [(0, 1)]
}

test "messages that go the same way don't cross" {
  expect pairs([(:desk, 0, 10), (:desk, 5, 6)]).is_empty()
}

test "a slow message crosses each one that's sent meanwhile" {
  expect pairs([(:desk, 1, 2), (:desk, 5, 6), (:customer, 0, 50), (:desk, 51, 52)])
    == [(2, 0), (2, 1)]
}
