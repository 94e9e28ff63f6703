// Carries out a person's ruling on an earlier message.
part of book

// What a ruling did, apart from settling its message's flags.
pub type Outcome =
  | noted
  | voided
  | amended(List<NewVersion>)
  | withdrew(offers: List<Size>)
  | agreed(offer: Size, version: Size)

// The positions of an offer, and of the version of it that a meant amendment made.
pub data NewVersion { offer: Size, version: Size }

// Why a ruling is refused.
pub type Objection =
  | not_loose
  | not_loose_or_flagged_yes
  | already_decided(ruling: Size)
  | replaced(offer: Size)
  | withdrawn(offer: Size)
  | has_deal(offer: Size)
  | came_after(offer: Size, version: Size)
  | misfit(offer: Size, Misfit)
  | followed_up(Placement)
  | several_offers
  | fits_none(offer: Size)
  | refused(Fit, Refusal, latest_version: Size)
  | other_prices(offer: Size, refers_to: Text)

// The offers that the ruling named.
pub fn Outcome.offers(self) -> List<Size> {
  match self {
    :noted | :voided => []
    :amended(made) => made.map(each => each.offer)
    :withdrew(offers) => offers
    :agreed(offer, _) => [offer]
  }
}

fn Book.rule(edit self, ruling: Ruling) -> Effect {
  claim @took_ruling(old self, ruling, result)
  claim if (old self).files_every_version() { @files_every_version() }
  claim every id, _ in @offers_by_id { (old @offers_by_id).has(id) or @turns_by_id.has(id) }

  on = @turn_of(ruling.on)
  named = if ruling.decision is :meant(ids) { @offers_with_ids(ids) } else { [] }
  if @objection_to(ruling.decision, on, named) is some(objection) {
    return :flagged(:refused_ruling(on, named, objection))
  }

  :ruled(on, match ruling.decision {
    :noted => :noted
    :void => {
      @lift_doubt(on)
      :voided
    }
    :meant(_) if @turns[on].is_loose() => @make_change(on, named)
    :meant(_) => @decide_yes(on, named[0])
  })
}

// All of this is asked before anything is changed, so that a ruling is carried out whole or not at
// all.
fn Book.objection_to(self, decision: Decision, on: Size, named: [Size]) -> Objection? {
  proved require on < @turns.size and every at in named { at < @offers.size }
  claim if decision is :noted { result is none }
  claim if decision is :void and named.is_empty() {
    (result is none) == (@turns[on].is_loose() and not @decided_by.has(on))
  }

  claim if decision is :meant(_) and result is none {
    not @decided_by.has(on)
      and (every at in named {
        @offers[at].withdrawal is none
          and @offers[at].replacement is none
          and @negotiation_of(at)?.deal is none
      })
      and (@turns[on].is_loose()
        or (@turns[on].effect is :flagged(_)
          and named.size == 1
          and @is_yes_to(@turns[on].message, @offers[named[0]])))
  }

  claim if decision is :meant(_)
      and result is none
      and @turns[on].message.body is :amendment(_, _) {
    not @has_placed_follow_up(@turns[on].message.envelope.id)
  }

  turn = @turns[on]
  match decision {
    :noted => none
    :void if turn.is_loose() => @already_decided(on)
    :void => :not_loose
    :meant(_) if turn.is_loose() or turn.is_flagged_yes() =>
      @already_decided(on) else @objection_to_meant(on, named)
    :meant(_) => :not_loose_or_flagged_yes
  }
}

fn Book.already_decided(self, on: Size) -> Objection? { :already_decided(try @decided_by.get(on)) }

// No message can be taken to an offer that has moved on. After that, each kind has its own tests.
fn Book.objection_to_meant(self, on: Size, named: [Size]) -> Objection? {
  for at in named {
    if @has_moved_on(at, on) is some(objection) { return objection }
  }

  message = @turns[on].message
  match message.body {
    :withdrawal(_) => none
    :amendment(_, amendment) => @objection_to_amendment(message.envelope.id, amendment, named)
    :acceptance(_, _) => @objection_to_yes(Yes.of(message), named)
    else => panic("only a change or a yes can be meant")
  }
}

// Why the message of an earlier turn can no longer be taken to this offer.
fn Book.has_moved_on(self, at: Size, on: Size) -> Objection? {
  offer = @offers[at]
  if offer.replaced_by() is not none { return :replaced(at) }
  if offer.withdrawal is not none { return :withdrawn(at) }
  if @deal_beside(at) is not none { return :has_deal(at) }

  // The versions are in the order of their turns, since a ruling that would upset that is refused.
  earlier_count = offer.versions.partition_point(version => @turn_of(version.envelope.id) < on)
  if earlier_count < offer.versions.size { :came_after(at, earlier_count) } else { none }
}

fn Book.objection_to_amendment(self, id: Str, amendment: Amendment, named: [Size]) -> Objection? {
  for at in named {
    _ = @offers[at].latest().charges.amended(amendment) catch e { return :misfit(at, e) }
  }

  :followed_up(try @follow_ups.get(id))
}

// Why the yes would make no deal, even if the named offer were the only one at its address.
fn Book.objection_to_yes(self, yes: Yes, named: [Size]) -> Objection? {
  claim if result is none { named.size == 1 and @accepts(@offers[named[0]], yes) }

  [at] = named else return :several_offers
  offer = @offers[at]
  match verdicts.decide(@offers, [at], yes, is_settled: _ => false) {
    :deal(_) => {}
    :refused(fit, reason) => return :refused(fit, reason, offer.versions.size - 1)
    :fits_none => return :fits_none(at)
    :fits_several(_) => panic("it was given one offer")
  }

  // If `refers_to` isn't one of this offer's messages, the verdict was on the latest prices, which
  // the customer may never have accepted.
  if yes.total is none
      and yes.refers_to is some(id)
      and not @gives_prices(id, offer.latest().charges) {
    return :other_prices(at, id)
  }

  none
}

// Whether the message with this id left some offer at these prices.
fn Book.gives_prices(self, id: Str, prices: Charges) -> Bool {
  offers = @offers_by_id.get(id) else panic("a log only refers to earlier offers and amendments")
  offers.any(
    at => @offers[at].versions.any(
      version => version.envelope.id == id and version.charges.have_same_prices(prices)
    )
  )
}

// It's an amendment or a withdrawal that fitted several offers, fitted none or couldn't be applied.
fn Turn.is_loose(self) -> Bool {
  @message.kind() is :amendment | :withdrawal and @effect.is_unplaced()
}

fn Effect.is_unplaced(self) -> Bool {
  self is :flagged(:fits_several(_) | :fits_none(_) | :misfit(_, _) | :misfit_on_replaced(_))
}

fn Turn.is_flagged_yes(self) -> Bool { @message.kind() is :acceptance and @effect is :flagged(_) }

// Notes the first change that refers to an id and goes to an offer. The turn is the next one.
fn Book.file_follow_up(edit self, turn: Turn) {
  placement = turn.placement(@turns.size) else return
  id: Text = @subject_of(turn).refers_to() else return
  _ = @follow_ups.get_or_insert(id, placement)
}

// The change that this turn, at this position, took to an offer. No later ruling can move it.
fn Turn.placement(self, at: Size) -> Placement? {
  // A refusal names just one of a follow-up's offers, so the first that its ruling named will do.
  if @effect is :ruled(on, outcome) and outcome is :amended(_) | :withdrew(_) {
    [first, ..] = outcome.offers() else panic("a ruling of meant names an offer")
    return Placement { turn: on, offer: first }
  }

  if @message.kind() is not :amendment | :withdrawal or @is_loose() { return none }
  match @effect {
    :amended(offer, _) | :withdrew(offer) => Placement { turn: at, offer }
    :flagged(
      :already_replaced(offer) | :already_withdrawn(offer) | :already_agreed(offer)
    ) => Placement { turn: at, offer }
    else => panic("a change that isn't loose goes to one offer, even if it's too late")
  }
}

fn Book.make_change(edit self, on: Size, named: [Size]) -> Outcome {
  proved require on < @turns.size and @turns[on].is_loose() and not @decided_by.has(on)
  proved require named.all_distinct(at => at)
  proved require every at in named { at < @offers.size and @offers[at].withdrawal is none }
  claim result is :amended(_) | :withdrew(_)
  claim @lifts_just(old self, on)
  claim @offers.size == old @offers.size and every at, was in old @offers {
    @offers[at].took_only(was, @turns[on].message, named.has(at))
  }

  claim if (old self).files_every_version() { @files_every_version() }
  claim every id, _ in @offers_by_id { (old @offers_by_id).has(id) or @turns_by_id.has(id) }

  @lift_doubt(on)
  _ = @similar_by_turn.swap_remove(on)

  message = @turns[on].message
  if message.body is :amendment(_, amendment) {
    spec before = self
    for done, at in named {
      invariant @offers.size == before.offers.size and every each, was in before.offers {
        @offers[each].took_only(was, message, named[..done].has(each))
      }

      @add_version(at, message.envelope, amendment) catch _ { panic("it was tried first") }
    }

    @offers_by_id[message.envelope.id] = copy named
    :amended(named.map(at => NewVersion { offer: at, version: @offers[at].versions.size - 1 }))
  } else {
    spec before = self
    for done, at in named {
      invariant @offers.size == before.offers.size and every each, was in before.offers {
        @offers[each].took_only(was, message, named[..done].has(each))
      }

      @offers[at].withdraw(message.envelope)
    }

    :withdrew(copy named)
  }
}

// The deal itself is made when the ruling's turn is recorded.
fn Book.decide_yes(edit self, on: Size, at: Size) -> Outcome {
  @decided_by[on] = @turns.size
  :agreed(at, @offers[at].versions.size - 1)
}

// Afterward the loose change casts no doubt, and its id leads to no offer, though it still
// resembles those that it fitted or resembled.
fn Book.lift_doubt(edit self, on: Size) {
  proved require on < @turns.size and @turns[on].is_loose() and not @decided_by.has(on)
  claim @lifts_just(old self, on)
  claim @offers.size == old @offers.size
    and every at, was in old @offers { @offers[at].differs_only_in_lifting(was) }

  @decided_by[on] = @turns.size
  @lifted.add(on)
  @offers_by_id[@turns[on].message.envelope.id] = []
  doubted = @similar_by_turn.get(on) else panic("every loose change is filed")
  for done, at in doubted {
    invariant @offers.size == old @offers.size and every each, was in old @offers {
      @offers[each].differs_only_in_lifting(was)
        and @offers[each].has_passed_only(@lifted)
        and (doubted[..done].has(each) or @offers[each].lifted_count == was.lifted_count)
        and if doubted[..done].has(each) { @offers[each].has_passed_just(@lifted) }
    }

    @offers[at].pass_lifted(@lifted)
  }
}

// A ruling that's refused or only notes leaves every offer and doubt alone. Any other lifts the
// doubt of its own message and no other's, and does to the offers that it names what that message
// says. It moves no amendment away from a follow-up that has gone to an offer for good.
spec fn Book.took_ruling(self, before: Book, ruling: Ruling, effect: Effect) -> Bool {
  match effect {
    :flagged(_) => @has_offers_of(before)
      and ruling.decision is not :noted
      and not (ruling.decision is :void and before.is_still_loose(ruling.on))
    :ruled(on, outcome) => before.turns.get(on) is some(turn)
      and turn.message.envelope.id == ruling.on
      and match ruling.decision {
        :noted => outcome is :noted and @has_offers_of(before)
        :void => outcome is :voided
          and turn.is_loose()
          and @lifts_just(before, on)
          and @changes_just(before, turn.message, Set())
          and @offers_by_id.get(ruling.on)?.size == 0
        :meant(ids) => not before.decided_by.has(on) and match outcome {
          :noted | :voided => false
          :amended(_) | :withdrew(_) => turn.is_loose()
            and @lifts_just(before, on)
            and @changes_just(before, turn.message, ids)
            and (if turn.message.body is :amendment(_, _) {
              not before.has_placed_follow_up(ruling.on)
            })
          :agreed(at, version) => identical(@offers, before.offers)
            and identical(@lifted, before.lifted)
            and turn.effect is :flagged(_)
            and before.may_be_ruled_a_deal(turn.message, ids, at, version)
        }
      }
    else => false
  }
}

spec fn Book.is_still_loose(self, id: Text) -> Bool {
  @turns_by_id.get(id) is some(at)
    and @turns.get(at) is some(turn)
    and turn.is_loose()
    and not @decided_by.has(at)
}

// An amendment or a withdrawal refers to this id, and no ruling can move it, since it wasn't loose
// or has been meant.
spec fn Book.has_placed_follow_up(self, id: Text) -> Bool {
  any turn in @turns {
    @change_placed_by(turn)?.body is some(:amendment(address, _) | :withdrawal(address))
      and address.refers_to == id
  }
}

spec fn Book.change_placed_by(self, turn: Turn) -> Message? {
  match turn.effect {
    :ruled(on, :amended(_) | :withdrew(_)) => @turns.get(on)?.message
    :flagged(:fits_several(_) | :fits_none(_) | :misfit(_, _) | :misfit_on_replaced(_)) => none
    :amended(_, _) | :withdrew(_) | :flagged(_) => turn.message
    :requested(_) | :offered(_, _) | :agreed(_, _) | :ruled(_, _) => none
  }
}

spec fn Book.has_offers_of(self, before: Book) -> Bool {
  identical(@offers, before.offers)
    and identical(@offers_by_id, before.offers_by_id)
    and identical(@similar_by_turn, before.similar_by_turn)
    and identical(@decided_by, before.decided_by)
    and identical(@lifted, before.lifted)
}

// This turn wasn't void or meant before. Now its doubt is lifted, and no other turn's.
spec fn Book.lifts_just(self, before: Book, on: Size) -> Bool {
  not before.decided_by.has(on)
    and every turn: Size { @lifted.has(turn) == (turn == on or before.lifted.has(turn)) }
}

// The change is made to the offers with these ids, which weren't withdrawn or replaced and had no
// deal beside them, and to no others.
spec fn Book.changes_just(self, before: Book, change: Message, ids: Set<Text>) -> Bool {
  @offers.size == before.offers.size and every at, was in before.offers {
    is_named = ids.has(was.versions[0].envelope.id)
    @offers[at].took_only(was, change, is_named)
      and if is_named {
        was.withdrawal is none
          and was.replacement is none
          and before.negotiation_of(at)?.deal is none
      }
  }
}

// It's a yes to the one named offer, in this version, which is its latest.
spec fn Book.may_be_ruled_a_deal(
  self,
  message: Message,
  ids: Set<Text>,
  at: Int,
  version: Int,
) -> Bool {
  @offers.get(at) is some(offer)
    and ids.size == 1
    and ids.has(offer.versions[0].envelope.id)
    and version == offer.versions.size - 1
    and @is_yes_to(message, offer)
}

spec fn Book.is_yes_to(self, message: Message, offer: Offer) -> Bool {
  yes_in(message) is some(yes) and @accepts(offer, yes)
}

// If the yes gives only a `refers_to`, that message left some offer at this one's latest prices.
spec fn Book.accepts(self, offer: Offer, yes: Yes) -> Bool {
  verdicts.is_agreed(offer, yes)
    and if yes.total is none and yes.refers_to is some(id) {
      any other in @offers {
        any version in other.versions {
          version.envelope.id == id and every key: Text {
            version.charges.by_key.get(key)?.price == offer.latest().charges.by_key.get(key)?.price
          }
        }
      }
    }
}
