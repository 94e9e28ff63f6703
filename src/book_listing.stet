// Lists each turn in the negotiations that it concerns.
part of book

// Adds each turn to the negotiations that it concerns, once the whole log has been handled.
fn Book.list_turns(edit self) {
  claim @lists_every_turn()

  var homes_of_rulings = Map<Size, List<Size>>()
  for at in 0..@turns.size {
    invariant every done in 0..at { @lists(done) }

    var homes = @homes_of(at)

    // A ruling also goes wherever its message does, which may be another ruling.
    if @turns[at].effect is :ruled(on, _) | :flagged(:refused_ruling(on, _, _)) {
      homes = Set.of(homes + (homes_of_rulings.get(on) else @homes_of(on))).keys()
      homes_of_rulings[at] = homes
    }

    @list_turn(at, homes)
  }
}

fn Book.list_turn(edit self, at: Size, homes: [Size]) {
  proved require at < @turns.size
  proved require if homes.is_empty() { @turns[at].effect is :flagged(_) | :ruled(_, _) }
  claim @lists(at) and every other: Size {
    if (old self).lists(other) { @lists(other) }
  }

  for done, home in homes {
    invariant done == 0
      or (homes[0] < @threads.negotiations.size and @threads.negotiations[homes[0]].turns.has(at))

    @threads.add_turn(home, at)
  }

  if homes.is_empty() { @strays.push(at) }
}

// A message that's meant joins the negotiations of the offers that its ruling names.
fn Book.homes_of(self, turn: Size) -> List<Size> {
  own = @homes_concerned_by(@turns[turn].effect)
  ruling = @decided_by.get(turn) else return own
  own + @homes_concerned_by(@turns[ruling].effect)
}

fn Book.homes_concerned_by(self, effect: Effect) -> List<Size> {
  match effect {
    :requested(negotiation) => [negotiation]
    :offered(offer, some(replaced)) => [@homes[offer], @homes[replaced]]
    :offered(offer, none) | :amended(offer, _) | :withdrew(offer) | :agreed(offer, _) => [
      @homes[offer],
    ]
    :ruled(_, outcome) => outcome.offers().map(offer => @homes[offer])
    :flagged(problem) => problem.offers().map(offer => @homes[offer])
  }
}

pub fn Problem.offers(self) -> List<Size> {
  match self {
    :fits_none(offers) | :fits_several(offers) | :refused_ruling(_, offers, _) => offers
    :already_replaced(offer) | :already_withdrawn(offer) | :already_agreed(offer) => [offer]
    :misfit(offer, _) | :misfit_on_replaced(offer) => [offer]
    :replaces_agreed(offer, agreed) => [offer, agreed]
    :refused(fit, _, _) => [fit.offer]
  }
}

pub spec fn Book.lists_every_turn(self) -> Bool {
  every at in 0..@turns.size { @lists(at) }
}

spec fn Book.lists(self, turn: Int) -> Bool {
  is_listed(@strays, turn)
    or any negotiation in @threads.negotiations { is_listed(negotiation.turns, turn) }
}
