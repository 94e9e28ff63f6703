// Carries out a person's ruling on an earlier message.
part of book

// What a ruling did, apart from settling its message's flags.
pub type Outcome = noted | voided

// Why a ruling is refused.
pub type Objection = not_loose | already_decided(ruling: Size)

fn Book.rule(edit self, ruling: Ruling) -> Effect {
  on = @turn_of(ruling.on)
  outcome: Outcome = match ruling.decision {
    :noted => :noted
    :void => @make_void(on) catch objection { return :flagged(:refused_ruling(on, objection)) }
  }

  :ruled(on, outcome)
}

// Its id still resembles the offers that it fitted or resembled.
fn Book.make_void(edit self, on: Size) -> Outcome {
  if not @turns[on].is_loose() { fail Objection.not_loose }
  if @decided_by.get(on) is some(ruling) { fail Objection.already_decided(ruling) }

  @lift_doubt(on)
  :voided
}

// It's an amendment or a withdrawal that fitted several offers, fitted none or couldn't be applied.
fn Turn.is_loose(self) -> Bool {
  @message.kind() is :amendment | :withdrawal
    and @effect is :flagged(:fits_several(_) | :fits_none(_) | :misfit(_, _))
}

// Afterward the loose change casts no doubt, and its id leads to no offer.
fn Book.lift_doubt(edit self, on: Size) {
  @decided_by[on] = @turns.size
  @offers_by_id[@turns[on].message.envelope.id] = []
  doubted = @similar_by_turn.get(on) else panic("every loose change is filed")
  for at in doubted { @offers[at].pass_lifted(@decided_by) }
}
