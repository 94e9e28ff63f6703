// An offer, with its full set of charges after each amendment.
import ./charges { Amendment, Charges }
import ./messages { Envelope }

// The envelope is that of the offer or the amendment that made this version.
pub data Version { envelope: Envelope, charges: Charges }

pub type Offer {
  pub readonly versions: List<Version>,
  pub readonly withdrawal: Envelope? = none,
  // When a withdrawal first reached the customer. A repeated one may have overtaken the first.
  pub readonly withdrawal_received: Moment? = none,
  // The turns of the messages that may have changed or withdrawn this offer, but couldn't be
  // applied, in the order that they cast their doubt.
  pub readonly doubts: List<Size> = [],
  // How many of the first of those a ruling has lifted. A later one is passed over when it's
  // reached.
  pub readonly lifted_count: Size = 0,
  // The turns of such messages that came after the offer had ended, and couldn't have renewed it.
  pub readonly suspicions: List<Size> = [],
} where versions.size > 0 and lifted_count <= doubts.size
  claim if @withdrawal is some(first) {
    @withdrawal_received is some(earliest) and earliest <= first.received
  } else {
    @withdrawal_received is none
  }

  // Nothing takes back a withdrawal, and no doubt is forgotten.
  claim every method { old @withdrawal is none or @withdrawal == old @withdrawal }
  claim every method { (old @doubts).is_prefix_of(@doubts) }

pub fn Offer.new(take envelope: Envelope, take charges: Charges) -> Offer {
  Offer { versions: [Version { envelope, charges }] }
}

pub fn Offer.id(self) -> Str { @versions[0].envelope.id }
pub fn Offer.latest(self) -> read Version { @versions[@versions.size - 1] }

pub fn Offer.amend(edit self, take envelope: Envelope, amendment: Amendment) {
  claim if succeeds { @is_amended(old self, old envelope, amendment) }
  claim if succeeds {
    @doubts == old @doubts + old @suspicions and @suspicions.is_empty()
  }

  claim if fails { identical(self, old self) }

  charges = @latest().charges.amended(amendment)
  @versions.push(Version { envelope, charges })

  // This may have renewed the offer, so it now matters what became of it in the meantime.
  @doubts.append(replace(edit @suspicions, []))
}

pub fn Offer.withdraw(edit self, take envelope: Envelope) {
  claim @withdrawal is not none
  claim @withdrawal_received == old @withdrawal_received
    or @withdrawal_received == (old envelope).received

  received = envelope.received
  @withdrawal_received = min(@withdrawal_received else received, received)
  if @withdrawal is none { @withdrawal = envelope }
}

pub fn Offer.doubt(edit self, turn: Size) { @doubts.push(turn) }

// Puts the offer in doubt if it's ever amended again.
pub fn Offer.suspect(edit self, turn: Size) { @suspicions.push(turn) }

// Moves on to the first doubt that no ruling has lifted. Taking each one out of the list would be
// slow where many messages cast doubt on many offers.
pub fn Offer.pass_lifted(edit self, lifted_by: Map<Size, Size>) {
  while @doubted_by() is some(turn) and lifted_by.has(turn) { @lifted_count += 1 }
}

// The turn of the first message that still casts doubt on the offer.
pub fn Offer.doubted_by(self) -> Size? { @doubts.get(@lifted_count) }
pub fn Offer.is_in_doubt(self) -> Bool { @lifted_count < @doubts.size }

// A doubt may hide an extension, so an offer that's in doubt isn't known to have expired.
pub fn Offer.has_surely_expired(self, now: Moment) -> Bool {
  not @is_in_doubt() and @latest().charges.have_expired(now)
}

// Whether the offer may still stand, as the desk sees it.
pub fn Offer.is_open(self, now: Moment) -> Bool {
  @withdrawal is none and not @has_surely_expired(now)
}

// Whether the offer is open, or the amendment may be renewing it.
pub fn Offer.may_stand_after(self, amendment: Amendment, now: Moment) -> Bool {
  claim if @is_good_at(now) or @is_good_after(amendment, now) { result }

  @is_open(now) or (@withdrawal is none and @latest().charges.may_be_renewed_by(amendment, now))
}

// Whether the customer could still take the offer to stand, after a change that's sent now.
pub fn Offer.is_in_play(self, now: Moment, may_be_renewed: Bool) -> Bool {
  claim if @is_good_at(now) { result }

  if @withdrawal is some(withdrawal) and withdrawal.received < now { return false }
  may_be_renewed or not @has_surely_expired(now)
}

// Whether the customer could take the offer to stand, from what has reached them by now.
pub fn Offer.may_seem_open(self, now: Moment) -> Bool {
  @is_in_play(now, may_be_renewed: @versions.any(version => now <= version.envelope.received))
}

// The message with this id made the offer, or amended it.
pub spec fn Offer.has_message(self, id: Text) -> Bool {
  any version in @versions { version.envelope.id == id }
}

// Nothing is lost of the offer as it was before, and whatever is new came in this envelope.
pub spec fn Offer.follows(self, before: Offer, envelope: Envelope) -> Bool {
  before.versions.is_prefix_of(@versions)
    and (every at in before.versions.size..@versions.size { @versions[at].envelope == envelope })
    and (@withdrawal == before.withdrawal
      or (before.withdrawal is none and @withdrawal == envelope))
    and @keeps_doubts(before)
}

// Each doubt is still cast, and each suspicion is still held or has become a doubt.
pub spec fn Offer.keeps_doubts(self, before: Offer) -> Bool {
  (every turn in before.doubts { @doubts.has(turn) })
    and every turn in before.suspicions { @suspicions.has(turn) or @doubts.has(turn) }
}

// The customer had this version and all before it when they said yes. By the time that the yes
// arrived, none of its charges had expired, and the desk had sent no later version or withdrawal.
pub spec fn Offer.was_on_the_table(self, agreed: Int, yes: Envelope) -> Bool {
  @versions.get(agreed) is some(accepted)
    and (every at, version in @versions {
      if at <= agreed {
        version.envelope.received < yes.sent
      } else {
        yes.received < version.envelope.sent
      }
    })
    and (if @withdrawal is some(withdrawal) { yes.received < withdrawal.sent })
    and every _, charge in accepted.charges.by_key {
      if charge.expires is some(expiry) { yes.received < expiry }
    }
}

// It has one more version, which differs from the one before just as the amendment says, and
// gains no charge that may be a misspelling.
pub spec fn Offer.is_amended(
  self,
  before: Offer,
  envelope: Envelope,
  amendment: Amendment,
) -> Bool {
  count = before.versions.size
  @versions.size == count + 1
    and @versions[count].envelope == envelope
    and @versions[count].charges.result_from(before.versions[count - 1].charges, amendment)
    and not @versions[count].charges.have_a_misspelling(
      before.versions[count - 1].charges,
      amendment,
    )
}

// It isn't withdrawn, and none of its latest charges has expired.
pub spec fn Offer.is_good_at(self, now: Moment) -> Bool {
  @withdrawal is none and every _, charge in @versions[@versions.size - 1].charges.by_key {
    if charge.expires is some(expiry) { now < expiry }
  }
}

// It isn't withdrawn, and the amendment would leave it with no charge that has expired.
pub spec fn Offer.is_good_after(self, amendment: Amendment, now: Moment) -> Bool {
  @withdrawal is none and @latest().charges.are_good_after(amendment, now)
}
