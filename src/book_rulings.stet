// Carries out a person's ruling on an earlier message.
part of book

// What a ruling did, apart from settling its message's flags.
pub type Outcome = noted

fn Book.rule(self, ruling: Ruling) -> Effect {
  on = @turn_of(ruling.on)
  match ruling.decision {
    :noted => :ruled(on, :noted)
  }
}

fn Book.turn_of(self, id: Str) -> Size {
  @turns_by_id.get(id) else panic("a ruling is only on an earlier message")
}
