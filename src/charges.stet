// The full set of charges in an offer, and what an amendment does to it.
import ./money { Amount, Currency, Price, Total }
import ./spellings

pub data Charge { name: Text, price: Price, expires: Moment? }

// The keys here and in an Amendment are those of the charges' names.
pub data Charges { by_key: Map<Text, Charge> }
pub data Amendment { by_key: Map<Text, Change> }

pub data Change { name: Text, action: Action }
pub type Action = revise(Terms) | remove

// Whatever is left out stays as it was. A new charge that leaves out its expiry inherits one.
pub data Terms { amount: Amount? = none, currency: Currency? = none, expires: Moment? = none }

pub type Misfit =
  | incomplete(name: Text)  // It adds a charge, without both an amount and a currency.
  | absent(name: Text)      // It removes a charge that the offer doesn't have.
  | nothing_left
  | misspelled(name: Text, meant: Text)  // It adds a charge beside one with nearly the same name.

// An amendment applies whole or not at all.
pub fn Charges.amended(self, amendment: Amendment) -> Charges {
  // A charge that the amendment doesn't name is neither changed, added nor removed.
  claim if succeeds {
    every key: Text {
      amendment.by_key.has(key) or result.by_key.get(key) == @by_key.get(key)
    }
  }

  // A charge that it does name ends up as it says.
  claim if succeeds {
    every key, change in amendment.by_key {
      is_carried_out(change.action, @by_key.get(key), result.by_key.get(key), self, amendment)
    }
  }

  // Nothing outlasts the offer's last expiry, unless the amendment gives a later one.
  claim if succeeds and not @by_key.is_empty() {
    every deadline: Moment {
      if all_expire_by(self, deadline) and gives_no_expiry_after(amendment, deadline) {
        all_expire_by(result, deadline) and result.have_expired(deadline)
      }
    }
  }

  // No charge is put beside one that it may be misspelling, and no other is called that.
  claim if succeeds { not result.have_a_misspelling(self, amendment) }
  claim if fails Misfit.misspelled(_, _) {
    any added, _ in amendment.by_key { not @by_key.has(added) and @keep_one_like(added, amendment) }
  }

  // One that only revises charges that are there is never refused.
  claim if not @by_key.is_empty() and every key, change in amendment.by_key {
    @by_key.has(key) and change.action is :revise(_)
  } {
    succeeds
  }

  inherited = @inherited_expiry(amendment)
  var by_key = copy @by_key
  by_key.retain((key, _) => amendment.by_key.get(key)?.action != :remove)  // This keeps the order.
  for key, change in amendment.by_key {
    match change.action {
      :revise(terms) => by_key[key] = revised(@by_key.get(key), change.name, terms, inherited)
      :remove => if not @by_key.has(key) { fail Misfit.absent(change.name) }
    }
  }

  if by_key.is_empty() { fail Misfit.nothing_left }
  if @misspelling_in(amendment) is some(misfit) { fail misfit }
  Charges { by_key }
}

// The first charge that the amendment adds whose name is one slip from one that it leaves alone.
fn Charges.misspelling_in(self, amendment: Amendment) -> Misfit? {
  claim (result is not none) == any added, _ in amendment.by_key {
    not @by_key.has(added) and @keep_one_like(added, amendment)
  }

  added = amendment.by_key.filter_map((key, change) => {
    if @by_key.has(key) { return none }
    (change.name[..], try spellings.of(key))
  })

  if added.is_empty() { return none }
  kept = @by_key.filter_map((key, charge) => {
    if amendment.by_key.has(key) { return none }
    (charge.name[..], try spellings.of(key))
  })

  for (name, spelling) in added {
    if kept.first_where(each => spellings.differ_by_a_slip(spelling, each.1)) is some((meant, _)) {
      return :misspelled(name, meant)
    }
  }

  none
}

// The expiry of a charge that the amendment adds without one. The charges that it removes count
// too, or swapping them all for a new one would leave the offer open for ever.
fn Charges.inherited_expiry(self, amendment: Amendment) -> Moment? {
  claim is_inherited(result, self, amendment)

  if @by_key.any((_, charge) => charge.expires is none) { return none }
  (@expiries() + amendment.expiries()).max()
}

fn revised(charge: Charge?, name: Str, terms: Terms, inherited: Moment?) -> Charge {
  amount = terms.amount else charge?.price.amount else fail Misfit.incomplete(name)
  currency = terms.currency else charge?.price.currency else fail Misfit.incomplete(name)
  Charge {
    name: charge?.name else name,
    price: Price { amount, currency },
    expires: terms.expires else if charge is some(existing) { existing.expires } else { inherited },
  }
}

// These are the earlier charges, with just the changes that the amendment names.
pub spec fn Charges.result_from(self, earlier: Charges, amendment: Amendment) -> Bool {
  (every key: Text {
    amendment.by_key.has(key) or @by_key.get(key) == earlier.by_key.get(key)
  })
    and every key, change in amendment.by_key {
      is_carried_out(change.action, earlier.by_key.get(key), @by_key.get(key), earlier, amendment)
    }
}

// One of these is new, and may be a misspelling of an earlier one that the amendment left alone.
pub spec fn Charges.have_a_misspelling(self, earlier: Charges, amendment: Amendment) -> Bool {
  any added, _ in @by_key {
    not earlier.by_key.has(added) and earlier.keep_one_like(added, amendment)
  }
}

spec fn Charges.keep_one_like(self, added: Text, amendment: Amendment) -> Bool {
  any kept, _ in @by_key {
    not amendment.by_key.has(kept) and spellings.may_misspell(added, kept)
  }
}

// No charge has expired. It doesn't call have_expired, which it's there to check.
pub spec fn Charges.are_good_at(self, now: Moment) -> Bool {
  every _, charge in @by_key {
    if charge.expires is some(expiry) { now < expiry }
  }
}

// The amendment would leave some charges, and none that has expired.
pub spec fn Charges.are_good_after(self, amendment: Amendment, now: Moment) -> Bool {
  any after: Charges {
    after.result_from(self, amendment) and not after.by_key.is_empty() and after.are_good_at(now)
  }
}

spec fn is_carried_out(
  action: Action,
  before: Charge?,
  after: Charge?,
  earlier: Charges,
  amendment: Amendment,
) -> Bool {
  match action {
    :remove => after is none
    :revise(terms) => after is some(charge)
      and charge.price.amount == (terms.amount else before?.price.amount)
      and charge.price.currency == (terms.currency else before?.price.currency)
      and if before is none and terms.expires is none {
        is_inherited(charge.expires, earlier, amendment)
      } else {
        charge.expires == (terms.expires else before?.expires)
      }
  }
}

// It's the latest of the earlier charges' expiries and the amendment's, or none if one of those
// charges had none.
spec fn is_inherited(expires: Moment?, earlier: Charges, amendment: Amendment) -> Bool {
  latest = expires
    else return earlier.by_key.is_empty() or earlier.by_key.any((_, each) => each.expires is none)
  all_expire_by(earlier, latest)
    and gives_no_expiry_after(amendment, latest)
    and (earlier.by_key.any((_, each) => each.expires == latest)
      or amendment.by_key.any(
        (_, each) => each.action is :revise(terms) and terms.expires == latest
      ))
}

spec fn all_expire_by(charges: Charges, deadline: Moment) -> Bool {
  every _, charge in charges.by_key { charge.expires is some(expiry) and expiry <= deadline }
}

spec fn gives_no_expiry_after(amendment: Amendment, deadline: Moment) -> Bool {
  every _, change in amendment.by_key {
    if change.action is :revise(terms) and terms.expires is some(expiry) { expiry <= deadline }
  }
}

fn Amendment.sets_an_expiry(self) -> Bool {
  @by_key.any((_, change) => change.action is :revise(terms) and terms.expires is not none)
}

// An expired offer is renewed by later expiries, or by removing the charges that have lapsed.
pub fn Amendment.may_renew(self) -> Bool {
  @sets_an_expiry() or @by_key.any((_, change) => change.action is :remove)
}

// A removal can't renew charges that have all lapsed, since any that it adds have lapsed too.
pub fn Charges.may_be_renewed_by(self, amendment: Amendment, now: Moment) -> Bool {
  claim if @have_expired(now) and @are_good_after(amendment, now) { result }

  amendment.sets_an_expiry()
    or (amendment.may_renew() and @by_key.any((_, charge) => not charge.has_expired(now)))
}

fn Amendment.expiries(self) -> List<Moment> {
  @by_key.filter_map((_, change) => if change.action is :revise(terms) {
    terms.expires
  } else {
    none
  })
}

pub fn Charges.total(self) -> Total {
  claim every currency: Text { result.cents(currency) == @cents_in(currency) }

  money.total(@by_key.values().map(charge => charge.price))
}

pub spec fn Charges.cents_in(self, currency: Text) -> Int {
  money.cents_in(@by_key.values().map(charge => charge.price), currency)
}

// A charge is no longer good from the moment of its expiry.
pub fn Charge.has_expired(self, now: Moment) -> Bool { @expires is some(expiry) and expiry <= now }

// An offer is accepted whole, so it expires with the first of its charges.
pub fn Charges.have_expired(self, now: Moment) -> Bool {
  @by_key.any((_, charge) => charge.has_expired(now))
}

fn Charges.expiries(self) -> List<Moment> { @by_key.filter_map((_, charge) => charge.expires) }

pub fn Charges.first_expiry(self) -> Moment? {
  claim every now: Moment {
    @have_expired(now) == (result is some(expiry) and expiry <= now)
  }

  @expiries().min()
}

// Whether both have the same charges at the same prices, whatever their expiries.
pub fn Charges.have_same_prices(self, other: Charges) -> Bool {
  @by_key.all((key, charge) => other.by_key.get(key)?.price == charge.price)
    and other.by_key.all((key, _) => @by_key.has(key))
}

// Two sets of charges at the same prices come to the same total, in whatever order they're listed.
pub proof fn same_prices_same_total(one: Charges, other: Charges, currency: Text) {
  require every key: Text { one.by_key.get(key)?.price == other.by_key.get(key)?.price }
  claim one.cents_in(currency) == other.cents_in(currency)

  ones = one.by_key.entry_list().map(entry => (entry.key, entry.value.price))
  others = other.by_key.entry_list().map(entry => (entry.key, entry.value.price))
  prove ones.all_distinct(pair => pair) and others.all_distinct(pair => pair)
  prove every pair in ones {
    other.by_key.get(pair.0)?.price == pair.1 and others.has(pair)
  }

  prove every pair in others { one.by_key.get(pair.0)?.price == pair.1 and ones.has(pair) }

  // Both list the same names and prices, each once, so one is the other in some order.
  prove is_permutation(ones, others)
  permutation_sum(ones, others, pair => if pair.1.currency == currency {
    pair.1.amount.units
  } else {
    0
  })
}
