// Plays out negotiations in which it's known what every message meant, logs them as staff would,
// and compares the deals that are printed with what really happened. It knows none of the rules for
// threading or matching, so it doesn't share their mistakes.
import random
import ./book
import ./logs
import ./report
import ./samples { expires, line, meant, noted, refers_to, replaces, ruling, void }

const charge_names = ["freight", "fuel", "handling", "all-in"]
const currencies = ["EUR", "USD"]
const for_ever = Int.max_value()  // The expiry of a charge that has none.

data Item { cents: Int, currency: Text, expiry: Int }
data Trip { id: Text, sent: Int, received: Int }
data State { trip: Trip, items: Map<Text, Item> }
data Consent { trip: Trip, quote: Size, state: Size }

data Quote {
  reference: Int,
  route: Int,
  states: List<State>,
  withdrawals: List<Trip> = [],  // These include the offers that replace it.
  slips: List<Trip> = [],  // Changes that both sides understood, but that were logged wrongly.
}

// Any message, with the negotiation and the offer that its sender meant. A request has no offer,
// and may have no reference.
data Post { kind: Text, trip: Trip, reference: Int?, route: Int, offer_id: Text? = none }

type World {
  rng: random.Rng,
  is_vague: Bool,       // Whether messages may leave out which offer they mean.
  has_revisions: Bool,  // Whether an offer may replace another.
  now: Int = 0,
  quotes: List<Quote> = [],
  consents: List<Consent> = [],
  posts: List<Post> = [],
  mistyped: Set<Text> = Set(),  // The ids of the messages whose addresses were logged wrongly.
  unpriced: Set<Text> = Set(),  // Each yes to older prices whose line doesn't say so.
  lines: List<Text> = [],
}

// Each test tries worlds with revised quotes, and without.
fn play(seed: u64, is_vague: Bool, has_revisions: Bool) -> World {
  var world = World { rng: random.new(seed), is_vague, has_revisions }
  for _ in 0..=world.rng.below(18) {
    world.now += world.rng.below(5)
    trip = Trip {
      id: "m{world.lines.size}",
      sent: world.now,
      received: world.now + world.rng.below(1 + world.rng.below(8)),
    }

    if world.rng.below(7) == 0 {
      world.request(trip)
      continue
    }

    if world.quotes.is_empty() or world.rng.below(5) == 0 {
      world.offer(trip)
      continue
    }

    at = world.rng.below(world.quotes.size)
    match world.rng.below(8) {
      0 => world.withdraw(trip, at)
      1..=3 => world.amend(trip, at)
      else => world.accept(trip, at)
    }
  }

  world
}

// There are few amounts, so that different offers often have the same total. One is a discount.
fn World.new_item(edit self) -> Item {
  Item {
    cents: [-110, 110, 110, 220, 221][@rng.below(5)],
    currency: if @rng.below(3) == 0 { "EUR" } else { "USD" },
    expiry: @now + 5 + @rng.below(30),
  }
}

fn figure(cents: Int) -> Text {
  "{if cents < 0 { "-" } else { "" }}{cents.abs() / 100}.{(cents.abs() % 100).zero_pad(2)}"
}

fn World.log(edit self, post: Post, fields: [Str]) {
  @lines.push(line(post.kind, post.trip.id, post.trip.sent, post.trip.received, fields))
  @posts.push(post)
}

fn Quote.post(self, kind: Str, trip: Trip) -> Post {
  Post { kind, trip, reference: @reference, route: @route, offer_id: @states[0].trip.id }
}

fn reference_field(reference: Int) -> Text { "\"reference\":\"Q-{reference}\"" }

fn route_fields(route: Int) -> Text {
  "\"origin\":\"Busan\",\"destination\":\"port {route}\",\"cargo\":\"tyres\""
}

fn World.any_id(edit self, quote: Quote) -> Text {
  quote.states[@rng.below(quote.states.size)].trip.id
}

// A mistyped address is right in one part and wrong in another, or has the wrong punctuation.
fn World.address(edit self, trip: Trip, quote: Quote, id: Str, must_name_it: Bool) -> Text {
  if @rng.below(10) == 0 {
    @mistyped.add(trip.id)
    return match if @is_vague { @rng.below(5) } else { 0 } {
      0 => "{refers_to(id)},{reference_field(9)}"
      1 => "{reference_field(quote.reference)},\"cargo\":\"tires\""
      2 => route_fields(quote.route).replace(["Busan", "port", "tyres"][@rng.below(3)], "typo")
      3 => reference_field(quote.reference).replace("-", ["", " ", "--", "/"][@rng.below(4)])
      else => "{reference_field(9)},{route_fields(quote.route)}"
    }
  }

  match if @is_vague and not must_name_it { @rng.below(4) } else { 0 } {
    0 => refers_to(id)
    1 => reference_field(quote.reference)
    2 => route_fields(quote.route)
    else => "{reference_field(quote.reference)},{route_fields(quote.route)}"
  }
}

fn new_charge(name: Str, item: Item) -> Text {
  price = "\"amount\":{figure(item.cents)},\"currency\":\"{item.currency}\""
  ending = if item.expiry == for_ever { "" } else { ",{expires(item.expiry)}" }
  "\{\"name\":\"{name}\",{price}{ending}}"
}

fn World.request(edit self, trip: Trip) {
  route = @rng.below(2)
  reference: Int? = if @rng.below(2) == 0 { @rng.below(2) } else { none }
  given: List<Text> = if reference is some(number) { [reference_field(number)] } else { [] }
  fields = (given + [route_fields(route)]).join(",")
  @log(Post { kind: "request", trip, reference, route }, [fields])
}

fn World.offer(edit self, trip: Trip) {
  var items = Map<Text, Item>()
  for name in charge_names[..2] {
    item = @new_item()
    items[name] = if @rng.below(10) == 0 { Item { ..item, expiry: for_ever } } else { item }
  }

  quote = Quote { reference: @rng.below(2), route: @rng.below(2), states: [State { trip, items }] }
  charges = items.map((name, item) => new_charge(name, item))
  var fields: List<Text> = [
    reference_field(quote.reference),
    route_fields(quote.route),
    "\"charges\":[{charges.join(",")}]",
  ]
  if @has_revisions and not @quotes.is_empty() and @rng.below(3) > 0 {
    at = @rng.below(@quotes.size)
    fields.push(replaces(@quotes[at].states[0].trip.id))
    @quotes[at].withdrawals.push(trip)
  }

  @log(quote.post("offer", trip), [fields.join(",")])
  @quotes.push(quote)
}

fn Quote.latest(self) -> read State { @states[@states.size - 1] }
fn State.has_expired(self, now: Int) -> Bool { @items.any((_, item) => item.expiry <= now) }

fn State.prices(self) -> Map<Text, (Text, Int)> {
  Map.of_pairs(@items.map((name, item) => (name, (item.currency, item.cents))))
}

// The sum in each currency that has a charge.
fn State.totals(self) -> List<(Text, Text)> {
  currencies.filter_map(currency => {
    items = @items.values().filter(item => item.currency == currency)
    if items.is_empty() { none } else { (Text(currency), figure(items.sum(item => item.cents))) }
  })
}

fn State.price(self) -> Text {
  @totals().map(((currency, sum)) => "{currency} {sum}").join(" + ")
}

// People name the offer when they know that it has ended, except that staff may renew one
// loosely, in either way. A charge's name is sometimes misspelled, so that it can't be applied.
fn World.amend(edit self, trip: Trip, at: Size) {
  quote = copy @quotes[at]
  before = quote.latest().items
  var items = copy before, charges = List<Text>(), removed = List<Text>()
  var given_expiries = List<Int>(), undated = List<Text>()
  var has_slip = false
  for name in charge_names {
    fresh = @new_item()
    typed = if @rng.below(25) == 0 { "{name}e" } else { Text(name) }
    match (before.has(name), @rng.below(7)) {
      (true, 0) => {
        items[name].cents = fresh.cents
        charges.push("\{\"name\":\"{typed}\",\"amount\":{figure(fresh.cents)}}")
        if typed != name { has_slip = true }
      }
      (true, 1) => {
        items[name].expiry = fresh.expiry
        given_expiries.push(fresh.expiry)
        charges.push("\{\"name\":\"{typed}\",{expires(fresh.expiry)}}")
        if typed != name { has_slip = true }
      }
      (true, 2 | 3) => {
        _ = items.swap_remove(name)
        removed.push("\"{typed}\"")
        if typed != name { has_slip = true }
      }
      (true, 4) => {
        items[name] = Item { ..fresh, expiry: before[name].expiry }

        // A slip in a short name can't be told from a new charge.
        given = if name.size >= 5 { typed } else { Text(name) }
        charges.push(new_charge(given, Item { ..fresh, expiry: for_ever }))
        if given != name { has_slip = true }
      }
      (false, 0) => {
        items[name] = fresh
        given_expiries.push(fresh.expiry)
        charges.push(new_charge(name, fresh))
      }
      (false, 1 | 2) => {
        items[name] = fresh
        undated.push(name)
        charges.push(new_charge(name, Item { ..fresh, expiry: for_ever }))
      }
      else => {}
    }
  }

  if charges.is_empty() and removed.is_empty() { return }
  expiries = before.map((_, item) => item.expiry) + given_expiries
  for name in undated {
    items[name].expiry = expiries.max() else panic("a quote has a charge")
  }

  renews = not given_expiries.is_empty()
    or (not items.is_empty() and items.all((_, item) => @now < item.expiry))
  has_ended = not quote.withdrawals.is_empty() or (quote.latest().has_expired(@now) and not renews)
  address = @address(trip, quote, @any_id(quote), must_name_it: has_ended)
  @log(quote.post("amendment", trip), [
    address,
    "\"charges\":[{charges.join(",")}]",
    "\"remove\":[{removed.join(",")}]",
  ])
  if has_slip or items.is_empty() or @mistyped.has(trip.id) { @quotes[at].slips.push(trip) }

  // Whoever removes every charge means that the offer is off.
  if items.is_empty() {
    @quotes[at].withdrawals.push(trip)
  } else {
    @quotes[at].states.push(State { trip, items })
  }
}

fn World.withdraw(edit self, trip: Trip, at: Size) {
  quote = copy @quotes[at]
  has_ended = not quote.withdrawals.is_empty() or quote.latest().has_expired(@now)
  address = @address(trip, quote, @any_id(quote), must_name_it: has_ended)
  @log(quote.post("withdrawal", trip), [address])
  if @mistyped.has(trip.id) { @quotes[at].slips.push(trip) }
  @quotes[at].withdrawals.push(trip)
}

// A customer may overlook an expiry, unless there's been a quote since, or they've already said yes
// in that negotiation. No world lasts for 72 hours. After a slip, their total could rule it out.
fn World.may_overlook_expiry(self, quote: Quote) -> Bool {
  quote.slips.is_empty()
    and @quotes.all(other => not quote.latest().has_expired(other.states[0].trip.sent))
    and not @consents.any(consent => {
      accepted = @quotes[consent.quote]
      accepted.reference == quote.reference and accepted.route == quote.route
    })
}

// The customer accepts a state of the quote that has reached them, and not always the latest. It
// may have overtaken another, or have arrived within that very minute.
fn World.accept(edit self, trip: Trip, at: Size) {
  quote = copy @quotes[at]
  arrived = List
    .filled_by(quote.states.size, each => each)
    .filter(each => quote.states[each].trip.received <= @now)
  newest = arrived.last() else return
  state = if @rng.below(3) == 0 { arrived[@rng.below(arrived.size)] } else { newest }

  is_late = quote.states[newest].has_expired(@now)
  overlooks_expiry = is_late and @may_overlook_expiry(quote)
  has_ended = quote.withdrawals.any(withdrawal => withdrawal.received < @now)
    or (is_late and not overlooks_expiry)
  address = @address(trip, quote, quote.states[state].trip.id, has_ended or state < newest)
  sums = quote.states[state].totals().map(((currency, sum)) => "\"{currency}\":{sum}")
  total = "\"total\":\{{sums.join(",")}}"
  gives_total = @rng.below(2) == 0
  @log(
    quote.post("acceptance", trip),
    if gives_total { [address, total][..] } else { [address][..] },
  )
  accepted = quote.states[state]
  total_picks_it = gives_total
    and (quote.states[newest].prices() == accepted.prices()
      or nonzero_sums(quote.states[newest].price()) != nonzero_sums(accepted.price()))
  if state < newest and not total_picks_it and not address.contains("refers_to") {
    @unpriced.add(trip.id)
  }

  @consents.push(Consent { trip, quote: at, state })

  // Nor is there a quote or a yes while this one is on its way.
  if overlooks_expiry { @now = trip.received + 1 }
}

// The state that both sides really agreed to by this yes, if they did.
fn World.agreed_state(self, consent: Consent) -> State? {
  quote = @quotes[consent.quote]
  states = quote.states.filter(state => state.trip.sent <= consent.trip.received)
  current = states[states.size - 1]
  accepted = quote.states[consent.state]
  if quote.withdrawals.any(withdrawal => withdrawal.sent <= consent.trip.received)
      or states.any(state => state.trip.received >= consent.trip.sent)
      or current.has_expired(consent.trip.received)
      or current.prices() != accepted.prices() {
    return none
  }

  current
}

// The lines that the report should have for this deal, with single spaces.
fn World.describe_deal(self, consent: Consent) -> List<Text>? {
  state = try @agreed_state(consent)
  quote = @quotes[consent.quote]
  rows = state.items.map((name, item) => {
    ending = if item.expiry == for_ever { "no expiry" } else { "expires {clock(item.expiry)}" }
    "{name} {item.currency} {figure(item.cents)} {ending}"
  })

  [
    heading(quote.reference, quote.route),
    "AGREED at {state.price()}, when {consent.trip.id} accepted offer {quote.states[0].trip.id}.",
  ] + rows.sorted()
}

fn heading(reference: Int, route: Int) -> Text { "Q-{reference}: Busan to port {route}, tyres" }

fn clock(at: Int) -> Text {
  "2027-01-01 {(at / 60).zero_pad(2)}:{(at % 60).zero_pad(2)} UTC"
}

// The lines of each part of the printed report, with single spaces.
fn World.sections(self, shows_turns: Bool = false) -> List<List<Text>> {
  replayed = book.replay(logs.parse(@lines.join("")))
  expect replayed.turns.size == @lines.size
  printed = report.write(replayed, shows_turns).text
  printed.split_text("\n\n")
    .map(section => section.lines().map(row => row.words().list().join(" ")))
}

// Each negotiation's heading and outcome, without its flags and rulings.
fn World.outcomes(self) -> List<List<Text>> {
  @sections().filter(rows => rows[0].contains(": Busan to ")).map(rows => {
    end = rows.find_where(row => ["FLAG", "SETTLED", "RULING"].any(word => row.starts_with(word)))
    copy rows[..end else rows.size]
  })
}

fn World.deals_found(self) -> List<List<Text>> {
  @outcomes()
    .filter(rows => rows[1].starts_with("AGREED"))
    .map(rows => rows[..2] + rows[2..].sorted())
}

fn expect_only_true_deals(seed: u64, has_revisions: Bool) -> Size {
  world = play(seed, is_vague: true, has_revisions)
  true_deals = world.consents.filter_map(consent => world.describe_deal(consent))
  found = world.deals_found()
  for deal in found { expect true_deals.has(deal) }
  found.size
}

test "however vague the messages, every deal that's found really happened" (seed: u64) {
  _ = expect_only_true_deals(seed, has_revisions: each(false, true))
}

test "many vague logs have plenty of deals, and each really happened" {
  set_time_limit(120s)
  has_revisions = each(false, true)
  var deal_count = 0
  for seed in 0..3000 {
    deal_count += expect_only_true_deals(u64(seed), has_revisions)
  }

  expect deal_count > 1000
}

// A slip leaves its offer in doubt, so there's no deal on that one afterward.
test "if each message names its offer, the first real deal in each negotiation is found" (
  seed: u64,
) {
  world = play(seed, is_vague: false, has_revisions: each(false, true))
  var firsts = Map<(Int, Int), List<Text>>()
  for consent in world.consents.sorted_by(each => each.trip.received) {
    quote = world.quotes[consent.quote]
    if world.mistyped.has(consent.trip.id) { continue }
    if quote.slips.any(slip => slip.sent <= consent.trip.received) { continue }
    deal = world.describe_deal(consent) else continue
    _ = firsts.get_or_insert((quote.reference, quote.route), deal)
  }

  expect world.deals_found().sorted() == firsts.values().sorted()
}

// A currency that comes to nothing is the same as one that's left out.
fn nonzero_sums(price: Str) -> List<Text> {
  price.split_text(" + ").filter(sum => not sum.ends_with(" 0.00")).map(sum => Text(sum))
}

// Returns how many flags give the price that the customer accepted.
fn expect_only_true_prices_in_flags(world: World) -> Int {
  rows = world.sections().join([])
  var count = 0
  for consent in world.consents {
    flag = "FLAG: acceptance {consent.trip.id} makes no deal"
    at = rows.find_where(row => row.starts_with(flag)) else continue
    said = rows[at + 1].strip_prefix("The customer said yes to ") else continue
    accepted = world.quotes[consent.quote].states[consent.state]
    expect nonzero_sums(said.cut(',').0) == nonzero_sums(accepted.price())
    count += 1
  }

  count
}

test "if a flag says which price the customer accepted, they did" {
  set_time_limit(120s)
  is_vague = each(false, true)
  has_revisions = each(false, true)
  var count = 0
  for seed in 0..1000 {
    count += expect_only_true_prices_in_flags(play(u64(seed), is_vague, has_revisions))
  }

  expect count > 500
}

fn Post.is_named_in(self, row: Str) -> Bool {
  row.words().any(word => word.trim_chars(ascii_set(",:")) == @trip.id)
}

fn Post.is_flagged_in(self, rows: [Text], verb: Str = "") -> Bool {
  rows.any(row => row.starts_with("FLAG: {@kind} {@trip.id} {verb}"))
}

fn Post.is_told_in(self, rows: [Text]) -> Bool {
  rows.any(row => row.starts_with("2027") and @is_named_in(row))
}

// Whether the message refers to an amendment that couldn't be placed, perhaps by way of others.
fn World.refers_to_a_puzzle(self, at: Size, rows: [Text]) -> Bool {
  target =
    @posts.find_where(earlier => @lines[at].contains(refers_to(earlier.trip.id))) else return false
  @posts[target].is_flagged_in(rows, "fits") or @refers_to_a_puzzle(target, rows)
}

// Whether the log tells which negotiation the message is in. It needn't if the message is mistyped,
// or refers to an amendment that couldn't be placed. Then it has to be flagged.
fn World.can_be_placed(self, at: Size, sections: [List<Text>]) -> Bool {
  post = @posts[at]
  rows = sections.join([])
  if not @mistyped.has(post.trip.id) and not @refers_to_a_puzzle(at, rows) { return true }
  expect post.is_flagged_in(rows)
  false
}

fn expect_every_message_in_place(world: World) {
  sections = world.sections(shows_turns: true)
  for at, post in world.posts {
    if not world.can_be_placed(at, sections) { continue }
    homes = sections.filter(rows => post.is_told_in(rows)).map(rows => rows[0])
    if post.reference is some(reference) {
      expect homes.has(heading(reference, post.route))
    } else {
      expect homes is [home] and home.ends_with("port {post.route}, tyres")
    }
  }
}

test "every message is told in the negotiation that its sender meant" (seed: u64) {
  expect_every_message_in_place(
    play(seed, is_vague: each(false, true), has_revisions: each(false, true))
  )
}

test "in many vague logs, every message is told in the negotiation that its sender meant" {
  set_time_limit(120s)
  has_revisions = each(false, true)
  for seed in 0..3000 {
    expect_every_message_in_place(play(u64(seed), is_vague: true, has_revisions))
  }
}

fn Post.is_from_customer(self) -> Bool { @kind == "request" or @kind == "acceptance" }

fn expect_crossings_flagged(world: World) {
  sections = world.sections(shows_turns: true)
  crossings = sections.join([]).filter(row => row.ends_with("crossed in transit."))
  for at, one in world.posts {
    for other_at, other in world.posts[..at] {
      crossed = one.is_from_customer() != other.is_from_customer()
        and max(one.trip.sent, other.trip.sent) <= min(one.trip.received, other.trip.received)
      if crossings.any(row => one.is_named_in(row) and other.is_named_in(row)) {
        expect crossed
      } else if crossed and one.reference == other.reference and one.route == other.route {
        expect not world.can_be_placed(at, sections) or not world.can_be_placed(other_at, sections)
      }
    }
  }
}

test "two messages about one reference and route are flagged just when they crossed" (seed: u64) {
  expect_crossings_flagged(
    play(seed, is_vague: each(false, true), has_revisions: each(false, true))
  )
}

fn Post.desk_time(self) -> Int {
  if @is_from_customer() { @trip.received } else { @trip.sent }
}

fn World.rule(edit self, sent: Int, on: Post, decision: Str) {
  @lines.push(ruling("r{@lines.size}", sent, on.trip.id, decision))
}

// Someone who knows the truth says what each message meant, soon afterward and again at the end.
// Most of those rulings are refused, since most messages aren't flagged. A ruling can't say which
// prices a yes accepts, so they make none where a mistyped line has lost that.
fn World.rule_truly(edit self) {
  for post in copy @posts {
    offer_id = post.offer_id else continue
    if @unpriced.has(post.trip.id) { continue }
    @rule(post.desk_time() + @rng.below(8), post, meant([offer_id]))
    @rule(1000 + post.desk_time(), post, meant([offer_id]))
  }
}

// Returns how many of the deals were made by rulings.
fn expect_only_true_deals_after_rulings(seed: u64, has_revisions: Bool) -> Int {
  var world = play(seed, is_vague: true, has_revisions), ruled_count = 0
  world.rule_truly()
  true_deals = world.consents.filter_map(consent => world.describe_deal(consent))
  for deal in world.deals_found() {
    var unruled = copy deal
    if deal[1].cut_text(", as r") is (agreed, some(_)) {
      unruled[1] = "{agreed}."
      ruled_count += 1
    }

    expect true_deals.has(unruled)
  }

  ruled_count
}

test "if rulings tell the truth, every deal still really happened" (seed: u64) {
  _ = expect_only_true_deals_after_rulings(seed, has_revisions: each(false, true))
}

test "in many logs, truthful rulings make plenty of deals, and each really happened" {
  set_time_limit(120s)
  has_revisions = each(false, true)

  // Revisions leave fewer offers open, so it takes more logs to make as many deals.
  log_count = if has_revisions { 3000 } else { 1500 }
  var ruled_count = 0
  for seed in 0..log_count {
    ruled_count += expect_only_true_deals_after_rulings(u64(seed), has_revisions)
  }

  expect ruled_count > 100
}

// Adds rulings that may say anything, from this time on.
fn World.rule_wildly(edit self, earliest: Int) {
  for _ in 0..@posts.size {
    post = copy @posts[@rng.below(@posts.size)]
    sent = max(earliest, post.desk_time()) + @rng.below(10)
    ids = @quotes
      .map(quote => quote.states[0].trip)
      .filter(trip => trip.sent <= sent)
      .map(trip => trip.id)
    var named = List<Str>()
    for id in ids {
      if @rng.below(ids.size) == 0 { named.push(id) }
    }

    decision = if not named.is_empty() {
      meant(named)
    } else if @rng.below(3) == 0 {
      noted
    } else {
      void
    }

    @rule(sent, post, decision)
  }
}

test "rulings that are refused, or only note a message, change no offer, doubt or deal" {
  set_time_limit(120s)
  has_revisions = each(false, true)
  for seed in 0..500 {
    var world = play(u64(seed), is_vague: true, has_revisions)
    world.rule_wildly(earliest: 0)
    outcomes = world.outcomes()
    printed = world.sections().join([]).join("\n")
    var kept = List<Text>()
    for at, each_line in world.lines {
      if not (each_line.contains(noted) or printed.contains("FLAG: ruling r{at} on")) {
        kept.push(each_line)
      }
    }

    world.lines = kept
    expect world.outcomes() == outcomes
  }
}

// Whether a ruling was carried out on the message that this flag is about. For a crossing, that's
// the customer's.
fn is_ruled_on(flag: Str, rulings: [Text]) -> Bool {
  words = flag.words().list()
  id = if flag.ends_with("crossed in transit.") and words[3] is "request" | "acceptance" {
    words[4]
  } else {
    words[1]
  }

  rulings.any(row => row.contains("desk: {id} "))
}

test "rulings on a finished log keep its deals and flags, and settle just their own messages'" {
  set_time_limit(120s)
  has_revisions = each(false, true)
  for seed in 0..500 {
    var world = play(u64(seed), is_vague: true, has_revisions)
    (deals, before) = (world.deals_found(), world.sections())
    world.rule_wildly(earliest: 1000)
    after = world.sections()
    rulings = after.join([]).filter(row => row.starts_with("RULING"))
    deals_after = world.deals_found()
    expect deals.all(deal => deals_after.has(deal))
    for section in before {
      // A message that's meant leaves "In no negotiation".
      rows = if section[0] == "In no negotiation" {
        after.join([])
      } else {
        after.filter(each => each[0] == section[0]).join([])
      }

      for row in section {
        if row.starts_with("The customer") { expect rows.has(row) }
        flag = row.strip_prefix("FLAG: ") else continue
        expect rows.has(if is_ruled_on(flag, rulings) { "SETTLED: {flag}" } else { row })
      }
    }
  }
}
