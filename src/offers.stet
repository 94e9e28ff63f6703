// An offer, with its full set of charges after each amendment. It's *called off* once it's
// withdrawn or replaced, and has *ended* once it's called off or has expired.
import ./charges { Amendment, Charges }
import ./messages { Envelope, Message }

// The envelope is that of the offer or the amendment that made this version.
pub data Version { envelope: Envelope, charges: Charges }

// An offer's withdrawal, or its replacement. The desk may send either more than once, and a later
// one may overtake the first.
pub type CallOff {
  pub readonly first: Envelope,
  pub readonly earliest_received: Moment,  // When any of them first reached the customer.
}
  claim @earliest_received <= @first.received

pub type Offer {
  pub readonly versions: List<Version>,
  pub readonly withdrawal: CallOff? = none,
  pub readonly replacement: CallOff? = none,
  // The turns of the messages that may have changed or withdrawn this offer, but couldn't be
  // applied, in the order that they cast their doubt.
  pub readonly doubts: List<Size> = [],
  // The turns of such messages that came after the offer had ended, and couldn't have renewed it.
  pub readonly suspicions: List<Size> = [],
  // How many doubts at the front of the list have been lifted by rulings.
  pub readonly lifted_count: Size = 0,
} where versions.size > 0 and lifted_count <= doubts.size
  // Nothing takes back a withdrawal or a replacement, and no doubt is forgotten.
  claim every method {
    old @replacement is none or @replacement?.first == old @replacement?.first
  }
  claim every method {
    old @withdrawal is none or @withdrawal?.first == old @withdrawal?.first
  }
  claim every method { (old @doubts).is_prefix_of(@doubts) }

pub fn Offer.new(take envelope: Envelope, take charges: Charges) -> Offer {
  Offer { versions: [Version { envelope, charges }] }
}

pub fn Offer.id(self) -> Str { @versions[0].envelope.id }
pub fn Offer.latest(self) -> read Version { @versions[@versions.size - 1] }

pub fn Offer.amend(edit self, take envelope: Envelope, amendment: Amendment) {
  claim if succeeds { @is_amended(old self, old envelope, amendment) }
  claim if succeeds {
    @doubts == old @doubts + old @suspicions and @suspicions.is_empty()
  }

  claim if fails { identical(self, old self) }

  charges = @latest().charges.amended(amendment)
  @versions.push(Version { envelope, charges })

  // This may have renewed the offer, so it now matters what became of it in the meantime.
  @doubts.append(replace(edit @suspicions, []))
}

pub fn Offer.withdraw(edit self, take envelope: Envelope) {
  claim is_called_off_by(@withdrawal, old @withdrawal, old envelope)

  call_off(edit @withdrawal, envelope)
}

pub fn Offer.replace_with(edit self, take envelope: Envelope) {
  claim @is_replaced(old self, old envelope)

  call_off(edit @replacement, envelope)
}

fn call_off(edit so_far: CallOff?, take envelope: Envelope) {
  received = envelope.received
  if edit so_far is some(earlier) {
    earlier.earliest_received = min(earlier.earliest_received, received)
  } else {
    so_far = CallOff { first: envelope, earliest_received: received }
  }
}

pub fn Offer.doubt(edit self, turn: Size) {
  claim @is_doubted_by(turn)

  @doubts.push(turn)
}

// Puts the offer in doubt if it's ever amended again.
pub fn Offer.suspect(edit self, turn: Size) {
  claim @suspicions.has(turn)

  @suspicions.push(turn)
}

// Moves on to the first doubt that no ruling has lifted. Taking each one out of the list would be
// slow where many messages cast doubt on many offers.
pub fn Offer.pass_lifted(edit self, lifted: Set<Size>) {
  claim if (old self).has_passed_only(lifted) { @has_passed_just(lifted) }
  claim @lifted_count >= old @lifted_count
  claim if (old self).has_passed_just(lifted) { @lifted_count == old @lifted_count }

  while @doubted_by() is some(turn) and lifted.has(turn) { @lifted_count += 1 }
}

// The turn of the first message that still casts doubt on the offer.
pub fn Offer.doubted_by(self) -> Size? { @doubts.get(@lifted_count) }
pub fn Offer.is_in_doubt(self) -> Bool { @lifted_count < @doubts.size }

// There are three ways to ask whether an offer has ended, and each needs more than the one before.
// This one goes by the offer's latest charges, whatever its doubts.
pub fn Offer.has_ended(self, now: Moment) -> Bool {
  claim result == not @is_good_at(now)

  @is_called_off() or @latest().charges.have_expired(now)
}

// Whether the desk can be sure that it has ended, whatever its doubts turn out to mean.
pub fn Offer.has_surely_ended(self, now: Moment) -> Bool {
  claim if result { @has_ended(now) }

  @is_called_off() or @has_surely_expired(now)
}

// Whether the customer can be sure too, from what has reached them by now.
pub fn Offer.is_known_to_have_ended(self, now: Moment) -> Bool {
  claim if result { @has_surely_ended(now) }

  @is_known_to_be_called_off(now, counting: :first_withdrawal)
    or (@versions.all(version => version.envelope.received < now) and @has_surely_expired(now))
}

// A doubt may hide an extension, so an offer that's in doubt isn't sure to have expired.
pub fn Offer.has_surely_expired(self, now: Moment) -> Bool {
  not @is_in_doubt() and @latest().charges.have_expired(now)
}

pub fn Offer.is_called_off(self) -> Bool { @withdrawal is not none or @replacement is not none }

// Whether it's called off, but wasn't yet at that time.
pub fn Offer.was_called_off_after(self, time: Moment) -> Bool {
  @is_called_off()
    and not @was_replaced_at_or_before(time)
    and not (@withdrawal is some(withdrawal) and withdrawal.first.sent <= time)
}

// Which withdrawals the customer is taken to know of. The two differ only while a second one has
// overtaken the first. README.md's rule on a late yes counts any withdrawal. Every other rule waits
// for the first, so the offer still seems open, and a good yes to another can be flagged.
pub type Counting = first_withdrawal | any_withdrawal

pub fn Offer.is_known_to_be_called_off(self, now: Moment, counting: Counting) -> Bool {
  if @is_known_to_be_replaced(now) { return true }
  withdrawal = @withdrawal else return false
  match counting {
    :first_withdrawal => withdrawal.first.received < now
    :any_withdrawal => withdrawal.earliest_received < now
  }
}

// Any of its replacements counts.
pub fn Offer.is_known_to_be_replaced(self, now: Moment) -> Bool {
  @replacement is some(replacement) and replacement.earliest_received < now
}

// The id of the offer that replaced it, unless it had been withdrawn by then.
pub fn Offer.replaced_by(self) -> Str? {
  replacement = try @replacement
  if @withdrawal is some(withdrawal) and withdrawal.first.sent < replacement.first.sent {
    return none
  }

  replacement.first.id
}

pub fn Offer.was_replaced_before(self, time: Moment) -> Bool {
  @replacement is some(replacement) and replacement.first.sent < time
}

pub fn Offer.was_replaced_at_or_before(self, time: Moment) -> Bool {
  @replacement is some(replacement) and replacement.first.sent <= time
}

// A message that fits a replaced offer and its replacement, or any quote since, isn't taken to mean
// the old one, even if the others have ended too. `knows` says whether its sender knew that an
// offer was replaced.
pub fn without_outdated(offers: [Offer], fitting: [Size], knows: fn(Offer) -> Bool) -> List<Size> {
  claim result.size <= fitting.size and result.is_empty() == fitting.is_empty()
  claim every at in result { fitting.has(at) }
  claim if fitting.all_distinct(at => at) { result.all_distinct(at => at) }
  claim every at in fitting {
    if offers.get(at) is some(offer) and offer.replacement is none { result.has(at) }
  }

  last_quoted = fitting.map(at => offers[at].versions[0].envelope.sent).max() else return []
  current = fitting.filter(
    at => not (offers[at].was_replaced_at_or_before(last_quoted) and knows(offers[at]))
  )
  if current.is_empty() { copy fitting } else { current }
}

// The message with this id made the offer, or amended it.
pub spec fn Offer.has_message(self, id: Text) -> Bool {
  any version in @versions { version.envelope.id == id }
}

// Nothing is lost of the offer as it was before, and whatever is new came in this envelope.
pub spec fn Offer.follows(self, before: Offer, envelope: Envelope) -> Bool {
  before.versions.is_prefix_of(@versions)
    and (every at in before.versions.size..@versions.size { @versions[at].envelope == envelope })
    and (@withdrawal?.first == before.withdrawal?.first
      or (before.withdrawal is none and @withdrawal?.first == envelope))
    and (@replacement?.first == before.replacement?.first
      or (before.replacement is none and @replacement?.first == envelope))
    and @keeps_doubts(before)
    and (if before.is_in_doubt() { @doubted_by() == before.doubted_by() })
}

// The doubts before the one that it's in doubt since, if any, have been lifted, and that one
// hasn't.
pub spec fn Offer.has_passed_just(self, lifted: Set<Size>) -> Bool {
  @has_passed_only(lifted)
    and if @lifted_count < @doubts.size { not lifted.has(@doubts[@lifted_count]) }
}

pub spec fn Offer.has_passed_only(self, lifted: Set<Size>) -> Bool {
  every at in 0..@lifted_count { lifted.has(@doubts[at]) }
}

// It's in doubt, and would still be if every other turn's doubt were lifted.
pub spec fn Offer.is_doubted_by(self, turn: Size) -> Bool { @is_in_doubt() and @doubts.has(turn) }

// This turn has put it in doubt, or it had ended and this turn will if it's amended.
pub spec fn Offer.is_stopped_by(self, turn: Size, before: Offer, now: Moment) -> Bool {
  @is_doubted_by(turn) or (@suspicions.has(turn) and not before.is_good_at(now))
}

pub spec fn Offer.is_marked_by(self, turn: Size) -> Bool {
  @doubts.has(turn) or @suspicions.has(turn)
}

// Each doubt is still listed, and each suspicion is too or has become a doubt.
pub spec fn Offer.keeps_doubts(self, before: Offer) -> Bool {
  before.doubts.is_prefix_of(@doubts) and every turn in before.suspicions { @is_marked_by(turn) }
}

// The customer had this version and all before it when they said yes. By the time that the yes
// arrived, none of its charges had expired, and the desk had sent no later version, withdrawal or
// replacement.
pub spec fn Offer.was_on_the_table(self, agreed: Int, yes: Envelope) -> Bool {
  @versions.get(agreed) is some(accepted)
    and (every at, version in @versions {
      if at <= agreed {
        version.envelope.received < yes.sent
      } else {
        yes.received < version.envelope.sent
      }
    })
    and (if @withdrawal is some(withdrawal) { yes.received < withdrawal.first.sent })
    and (if @replacement is some(replacement) { yes.received < replacement.first.sent })
    and accepted.charges.are_good_at(yes.received)
}

// It has one more version, which differs from the one before just as the amendment says, and
// gains no charge that may be a misspelling.
pub spec fn Offer.is_amended(
  self,
  before: Offer,
  envelope: Envelope,
  amendment: Amendment,
) -> Bool {
  count = before.versions.size
  @versions.size == count + 1
    and @versions[count].envelope == envelope
    and @versions[count].charges.result_from(before.versions[count - 1].charges, amendment)
    and not @versions[count].charges.have_a_misspelling(
      before.versions[count - 1].charges,
      amendment,
    )
}

// The envelope is the first unless there was one before, and it counts toward the earliest arrival.
pub spec fn is_called_off_by(after: CallOff?, before: CallOff?, envelope: Envelope) -> Bool {
  after is some(now)
    and now.first == (before?.first else envelope)
    and now.earliest_received
      == min(before?.earliest_received else envelope.received, envelope.received)
}

// It's been replaced by the offer in this envelope, if by none before, and is otherwise as it was.
pub spec fn Offer.is_replaced(self, before: Offer, envelope: Envelope) -> Bool {
  is_called_off_by(@replacement, before.replacement, envelope)
    and identical(@versions, before.versions)
    and @withdrawal == before.withdrawal
    and @doubts == before.doubts
    and @suspicions == before.suspicions
    and @lifted_count == before.lifted_count
}

// It has taken the change if that was meant for it, and otherwise its terms are as they were.
pub spec fn Offer.took_only(self, before: Offer, change: Message, is_meant: Bool) -> Bool {
  @keeps_doubts(before)
    and @replacement == before.replacement
    and if is_meant {
      @has_taken(before, change)
    } else {
      identical(@versions, before.versions) and @withdrawal == before.withdrawal
    }
}

pub spec fn Offer.differs_only_in_lifting(self, before: Offer) -> Bool {
  identical(@versions, before.versions)
    and @withdrawal == before.withdrawal
    and @replacement == before.replacement
    and @doubts == before.doubts
    and @suspicions == before.suspicions
}

// This amendment or withdrawal has been made to it, with its own times.
pub spec fn Offer.has_taken(self, before: Offer, change: Message) -> Bool {
  before.versions.is_prefix_of(@versions) and match change.body {
    :amendment(_, amendment) =>
      @is_amended(before, change.envelope, amendment) and @withdrawal == before.withdrawal
    :withdrawal(_) =>
      @versions.size == before.versions.size and @withdrawal?.first == change.envelope
    else => false
  }
}

// It isn't withdrawn or replaced, and none of its latest charges has expired.
pub spec fn Offer.is_good_at(self, now: Moment) -> Bool {
  @withdrawal is none
    and @replacement is none
    and @versions[@versions.size - 1].charges.are_good_at(now)
}

// It isn't withdrawn or replaced, and the amendment would leave it with no charge that has expired.
pub spec fn Offer.is_good_after(self, amendment: Amendment, now: Moment) -> Bool {
  @withdrawal is none and @replacement is none and @latest().charges.are_good_after(amendment, now)
}

// It's called off, but wasn't yet at that time.
pub spec fn Offer.was_withdrawn_or_replaced_after(self, time: Moment) -> Bool {
  (@withdrawal is not none or @replacement is not none)
    and (if @withdrawal is some(withdrawal) { time < withdrawal.first.sent })
    and (if @replacement is some(replacement) { time < replacement.first.sent })
}

// It would be good, but for a replacement that was sent at this very time.
pub spec fn Offer.was_good_until_replaced(self, now: Moment) -> Bool {
  @replacement?.first.sent == now
    and @withdrawal is none
    and @versions[@versions.size - 1].charges.are_good_at(now)
}
