# Which Quote Was Accepted

Reads a log of freight requests, offers, amendments, withdrawals and acceptances, and works out which charges were on the table when the customer said yes. It prints each negotiation's agreed price, and flags what a person should look at. That person can settle a flag by adding a ruling to the log.

    stet build                          # writes tmp/main
    tmp/main demo/week.jsonl            # each negotiation's outcome and flags
    tmp/main --turns demo/week.jsonl    # also the full set of charges at every turn

With no file it reads standard input. The first report begins:

```text
Q-101: Shanghai to Rotterdam, 2 x 40HC tiles
  AGREED at EUR 430.00 + USD 4,560.40, when m4 accepted offer m2.
    Ocean freight      USD  3,950.00  expires 2027-01-15 17:00 UTC
    Fuel               USD    610.40  expires 2027-01-08 17:00 UTC
    Terminal handling  EUR    430.00  expires 2027-01-15 17:00 UTC

Q-102: Busan to Genoa, 1 x 20GP tyres
  No deal.
    Offer m5: USD 2,150.00, good until 2027-01-11 17:00 UTC.
  FLAG: acceptance m7 makes no deal: it crossed an amendment, and offer m5 stood at USD 2,150.00.
    The customer said yes to USD 1,900.00, as of m5:
      Ocean freight  USD  1,900.00  expires 2027-01-11 17:00 UTC
  FLAG: amendment m6 and acceptance m7 crossed in transit.
    m6 was sent 2027-01-06 09:00 UTC and received 2027-01-06 09:40 UTC.
    m7 was sent 2027-01-06 09:15 UTC and received 2027-01-06 09:20 UTC.
```

It exits with 0 if no flag is open, 1 if one is, 2 if the log can't be read, and 3 if the report couldn't be written. A log with a bad line gets no report, only its bad lines' numbers and what's wrong with them.

## The log
Each line is one message in JSON, and the lines can be in any order, except that two of one type with the same time are taken in the log's order. [demo/week.jsonl](demo/week.jsonl) has every type but a ruling. An unknown field is an error.

Every message has a unique `id`, a `type`, the time it was `sent` and, if that's later, the time it was `received`, which a ruling never has. A time includes its zone, as in `2027-01-04T09:00:00Z` or `2027-01-04T17:00:00+08:00`.

| `type` | From | Needs | May have |
|-|-|-|-|
| `request` | the customer | `origin`, `destination`, `cargo` | `reference` |
| `offer` | the desk | `reference`, `origin`, `destination`, `cargo`, `charges` | `expires`, for the charges that give none, and `replaces`, the id of one earlier offer |
| `amendment` | the desk | an address, and `charges` or `remove` | both of those |
| `withdrawal` | the desk | an address | |
| `acceptance` | the customer | an address | `total`, in every currency, as in `{"USD":"4560.40","EUR":"430"}` |
| `ruling` | a person | `by`, `on`, `decision`, and `offers` if that's `meant` | `note` |

- **An address** is `refers_to` (the id of an earlier offer or amendment), or a `reference`, or `origin`, `destination` and `cargo` together. It may give more, and all that it gives has to match.
- **A charge** is `{"name":"Fuel","amount":"610.40","currency":"USD","expires":"2027-01-08T17:00:00Z"}`, where `expires` is optional. An amount has at most two decimal places, needn't be in quotes, and is negative for a discount.
- **An expiry** that's earlier than its own message's `sent` is a bad line, on an offer or a charge, and in an amendment too. One at that very moment is allowed.
- **In an amendment,** a charge gives its name and only what changes. A new charge needs an amount and a currency, and can't be a misspelling, as below. `remove` is a list of names.

A charge that an amendment adds without an expiry takes the latest of these:
- the expiries of the offer's charges just before that amendment, including those that it removes
- the expiries that the amendment itself gives.

If one of those earlier charges had no expiry, the added charge has none. The expiry that it takes is then its own: it's printed like any other, and moves only when an amendment names that charge. An added charge that gives an expiry keeps it.

**A misspelled charge.** An amendment can't be applied if it adds a charge whose name is one slip from that of a charge which the offer has, and which the amendment neither sets nor removes. A slip is one character added, dropped or changed, or two neighbors swapped, with case and extra spaces ignored. It counts only if both names have five characters or more, and neither has a digit from 0 to 9, so DTHC beside OTHC and "Stop 2" beside "Stop 1" are fine. To add "Tools" beside "Tolls" on purpose, set both in one amendment.

Any other name is a new charge. So "Fule" is still billed beside "Fuel", with no flag, and so is a name with two slips or a digit.

## How it decides
A negotiation is one reference, route and cargo. It can have several offers, which stand as alternatives until they end, and at most one deal. An acceptance is a deal if all of these hold, and is flagged otherwise:

- It fits exactly one offer, by its address and its total. Offers that the customer could know had ended are passed over, unless the yes may be a late one, as below. Any total fits an offer if the log can't tell what the customer had of it.
- When it arrived, the offer hadn't been withdrawn or replaced, and none of its charges had expired.
- The offer and all its amendments had reached the customer before it was sent.
- The prices that it accepts are the current ones. Its `total` says which it accepts, or else its `refers_to` does, or else they're the latest.
- The offer isn't *in doubt*. An amendment or a withdrawal that fits two offers, fits none or can't be applied puts the offers that it may have meant in doubt, until a ruling lifts its doubt or the log is corrected.

**A revised quote.** An offer that gives `replaces` ends the offer that it names from the moment it's sent, and no other. It's an ordinary offer, and takes nothing from the old one, not even its doubt. The two may be in different negotiations. The new offer is then in both, for `--turns` and for crossings.
- The old one is listed as "replaced by o2", even if it had expired. If it was already withdrawn or replaced, it stays as it was.
- A later amendment or withdrawal whose address fits both goes to the new one. So does a yes, once the new one has reached the customer. Until then the yes may still mean the old one, so it isn't taken as a yes to an alternative.
- A change with the new one's own time may have come first, whatever the order of the lines, so it doesn't pass over the old one for being replaced. If it then fits several offers, it casts doubt on each, and a later change that refers to it fits them all too. If you meant the old one, rule the change `void`.
- A yes, an amendment or a withdrawal that picks out the old one is flagged.
- If the old one was agreed, the deal stands and the new offer is flagged.

**A renewal.** An amendment can renew an expired offer by giving later expiries, or by removing the lapsed charges while others are still good. If an amendment may renew an expired offer, and fits no open one, it passes over a withdrawn or replaced offer only if one that it may renew was first sent at or after that withdrawal or replacement. Otherwise it fits that offer too, and casts doubt on each. So extending "Q-1" doesn't bring back December's price once January's has been called off. That holds even if December's is in doubt. To renew the old one on purpose, give its id in `refers_to`.

**A late yes.** Where a yes would pass over an expired offer in favor of others that it fits, the expired one still counts if all of these hold. The yes is then flagged as fitting them all.
- The yes was sent less than 72 hours after that offer expired, which is when its first charge did.
- Each of those others was first sent before that moment. One sent at it or later is a fresh quote, and the yes passes over the expired one.
- Its negotiation has no deal, and no withdrawal or replacement of it had reached the customer.

Outside those limits, a yes that was meant for the expired offer can be a deal on another, with no flag. A `total` or a `refers_to` still rules the expired one out, even if the total comes from a mistyped amendment to it. A withdrawal or a new price that was meant for it, and has no `refers_to`, goes to the open offer.

**A mistyped reference.** A message that fits no offer *resembles* those whose reference has the same letters and digits as its own, in the same order, whatever its case, spaces and punctuation. An amendment or a withdrawal casts doubt on them, and a yes is listed with them. "Q1" still doesn't fit Q-1, and doesn't resemble Q-11.

A change with any other wrong reference, such as "Q-01", and no `refers_to` or route and cargo, is flagged but stops no deal. One that happens to name another offer isn't noticed at all, even if that's Q1 beside Q-1.

Two messages in a negotiation *crossed* if they went opposite ways and neither arrived before the other was sent. [NOTES.md](NOTES.md) has the smaller rules.

## Settling a flag
In the demo, Q-103 has no deal, and has `FLAG: acceptance m10 fits 2 offers: m8, m9.` Once you know which the customer meant, add a ruling to the log, as [demo/ruling.jsonl](demo/ruling.jsonl) does:

```json
{"id":"r1","type":"ruling","sent":"2027-01-07T09:00:00Z","by":"Pricing desk","on":"m10","decision":"meant","offers":["m9"],"note":"Confirmed by phone."}
```

`cat demo/week.jsonl demo/ruling.jsonl | tmp/main` then prints:

```text
Q-103: Santos to Hamburg, 18 t coffee
  AGREED at USD 2,390.00, when m10 accepted offer m9, as r1 ruled.
    Via Algeciras  USD  2,390.00  expires 2027-01-12 17:00 UTC
  SETTLED: acceptance m10 fits 2 offers: m8, m9.
  RULING: r1 by Pricing desk: m10 meant m9.
    Confirmed by phone.
```

`by` is who ruled, `on` is the id of any earlier message, and `offers` has the distinct ids of one or more earlier offers. A customer's message is earlier once it has arrived. A ruling acts at its own time, after the other types with that time, and crosses nothing. It reopens only its own message, so a yes that was stopped by a doubt needs its own ruling once that's lifted.

A *loose* change is an amendment or a withdrawal that fitted several offers, fitted none or couldn't be applied.

| `decision` | On | What it does |
|-|-|-|
| `noted` | any message | Changes no offer, doubt or deal. |
| `void` | a loose change | It casts no more doubt, even on an offer that's amended later. A later message that refers to it fits no offer, but resembles those that it fitted or resembled. |
| `meant` | a loose change | Lifts its doubt likewise, and makes it to each named offer, with its own times, whatever its address. Its id then leads to just those. |
| `meant` | a flagged yes | Judges it again with its own times, as if the named offer were the only one at its address. So an offer that expired after the yes arrived can be a deal. |

An offer stays in doubt while other messages cast it. Rulings override the rules above on doubt, mistyped references, late yeses and yeses that fit several offers, and no others. A yes's `total` or `refers_to` still says which prices it accepts. If it gives neither, or a total that the latest prices share with older ones, it accepts the latest. So check that those are what the customer meant before you rule.

**Refusals.** `void` or `meant` is refused if the message is of the wrong kind, or already had either carried out. `meant` is also refused if:
- a named offer is withdrawn or replaced, or its negotiation has a deal
- that offer, or an amendment made to it, comes after the message
- the amendment can't be applied to it
- the amendment has a *follow-up*, which is an amendment or a withdrawal that gives it as its `refers_to`, and that one isn't loose or has itself been ruled `meant`
- the ruling names several offers for a yes, or the yes would still make no deal.

A refused ruling is flagged with its reason, and can itself be noted.

A refusal for a follow-up, as in "w1 refers to it, and went to offer o1", stops no deal: the offer that was meant can still be agreed without either change. The cure is to correct the amendment's address in the log, and take the ruling out. A follow-up that's still loose is no obstacle: rule on the amendment, and then on the follow-up.

**In the report,** a ruling that's carried out settles its message's flag, which is printed as before with SETTLED for FLAG. On a customer's message, it also settles that message's crossings. The exit status and the last line's counts go by open flags only.

Each ruling is listed among the flags, in each negotiation of its message and of the offers that it names, or else under "In no negotiation". A message that's `meant` joins those offers' negotiations at its own time, and is checked for crossings there. `--turns` lists a ruling at its time, with what it did to each of that negotiation's offers.

## What's proved, and what's tested
The rules below are proved for every log, once its lines have been read as messages. They go by what each message says, and not by what its sender meant. So a yes or a change that fits the wrong offer can still lead to a wrong deal, and [REVIEWS.md](REVIEWS.md) has examples.

**Charges and totals**
- No line is read as an offer or an amendment that gives a charge an expiry from before it was sent.
- An amendment that's applied leaves alone every charge that it doesn't name, and sets those that it names as it says. A charge that it adds without an expiry gets the one described above.
- No amendment that's applied puts a charge beside one that it may be misspelling, as set out above, and no other is called a misspelling. Which two names the flag gives is only tested.
- If all of an offer's charges had an expiry, an amendment that gives none never makes the offer last beyond the latest of them.
- The total of a set of charges is, in each currency, the exact sum of the charges in that currency. Two totals are called the same just when they're equal in every currency.

**Which offers a message reaches**
- A log that isn't refused gives as many messages as it has lines that aren't blank, and each is handled once. A yes is handled after all that the desk had sent by the time it arrived, and before the rest.
- An offer is filed with its own charges, reference, route and cargo. An address finds every offer that agrees with all that it gives, and no others.
- A `refers_to` finds each offer that the named message made or amended. Any other offer that it finds is in doubt.
- Until a ruling says otherwise, an amendment or a withdrawal is made only to an offer at its address. Each offer there that hasn't ended is either changed or in doubt, and so is each that the amendment would renew. An offer has *ended* if it has expired, or been withdrawn or replaced.
- Without a ruling, no amendment revives an expired offer if it also fits one that was only withdrawn or replaced after the expired one was first sent.
- Without a ruling, a change is made to no offer if it fits one that was good until it was replaced at the change's own time, and also fits another that hadn't been replaced before then, such as that replacement.
- A change that fits no offer casts doubt on each one that it refers to, that has its reference's letters and digits, or that has its route and cargo. If it gives only an origin, a destination and a cargo, any two of them are enough. An offer that had ended may instead fall into doubt when it's next amended.
- An offer is replaced just when another names it in `replaces`. The new offer changes no offer but that one, and doesn't start in doubt.
- Nothing takes back a withdrawal or a replacement, and only a ruling lifts a doubt.

**Deals**
- Every deal was made by a yes that was addressed to its offer, or was ruled to mean it, and has the charges that the offer had when the yes arrived. By then none of them had expired, and the offer wasn't withdrawn. Nor was it in doubt when the deal was made.
- A yes that arrives once an offer's replacement has been sent is never a deal on that offer, even by a ruling. It can be a deal on another offer that it fits.
- The offer and all its amendments up to then had reached the customer before they said yes. If the yes gives a total, the deal comes to exactly that. If it gives a `refers_to` and no total, the deal has the prices that the offer had as of that message. With a ruling, they may be the prices that the message gave another offer.
- A yes that fits two offers is flagged, unless the customer could be sure that all but one had ended.
- A yes that may be a late one, as set out above, is never a deal without a ruling.
- A yes with no `refers_to` is a deal on an offer at its address if all of these hold:
  - The offer hasn't ended, isn't in doubt, and had reached the customer with all its amendments.
  - The yes gives the offer's current total, or none.
  - The negotiation has no deal yet.
  - Any other offer at that address has a replacement that had reached the customer.
- No later message changes a deal, and nor does a ruling.

**Rulings**
- A ruling that's refused or only notes changes no offer, doubt or deal. `noted` is never refused, and nor is `void` on a loose change that isn't yet void or meant.
- A message is settled just when a ruling on it was carried out.
- `void` or `meant` on a change is carried out only if it's loose, and lifts its doubt and no other message's. An offer stays in doubt until every doubt on it is lifted, and no longer.
- A meant change is made to each named offer and no other. None of them was withdrawn or replaced, or had a deal beside it.
- No amendment is meant once it has a follow-up that isn't loose, or that has itself been meant.
- A meant yes was flagged, and its deal is on the one offer that the ruling names.

**The report**
- Every negotiation is printed. Its outcome is AGREED just when it has a deal, and then names that deal's total, yes and offer, and any ruling that made it.
- Every message is in a negotiation, or else is flagged or is a ruling. Each flagged message has its line in the report, whether it's open or settled.
- The search for crossings finds every two messages that crossed, and no others. That the report then lists each such pair in a negotiation is only tested.
- Given a log, the command exits with 0 or 1 only after printing the whole report. It's 1 just when a flagged message isn't settled, or two in one negotiation crossed and the customer's isn't settled.

Only tested:
- reading the file, the rest of reading a line as a message, which logs are refused, which names count as the same, and picking out a reference's letters and digits
- the order of the desk's messages that have the same time
- which negotiations a message or a ruling is listed in, and so whether two that crossed are in the same one
- that a change which fits one offer is made to it, and that one which fits several is flagged and made to none
- the rest of which ended offers a change passes over, and so that an amendment renews an expired offer when it should
- that an offer isn't put in doubt without cause, and which changes count as loose
- that any other good yes is a deal, such as one that picks its offer by `refers_to` or by its total, or passes over an expired one
- that a change to a replaced offer is flagged, and so is an offer that replaces an agreed one
- that a good `meant` is carried out, and that one is refused if an offer or an amendment came after its message
- which follow-up a refusal names
- what a message that refers to a void or meant change resembles
- the report's wording: amounts and times as text, the charges under a deal, the offers under "No deal", each flag's and ruling's lines, that a settled flag keeps its wording, the last line, and `--turns`.

src/truth.tests plays out thousands of negotiations in which every message's meaning is known. They have two currencies, requests, revised quotes, mistyped addresses, late yeses, misspelled charges, messages that overtake each other and amendments that can't be applied. It checks that each deal that's printed really happened, that a flag gives the price that the customer really accepted, and that messages and crossings are told in the right negotiation. It checks the deals again after truthful rulings, and checks that random rulings keep every deal and flag.

The people there never mean an ended offer without naming it, unless they're renewing it or their late yes is within the limits above. A misspelled charge that they give in full is within its limits too, and a mistyped address still resembles its offer. Nobody rules on a yes to older prices whose line doesn't say so.

A million messages take 10 to 20 seconds and 2 GB, and 10,000 rulings on them add next to nothing. A million revisions of one quote take 7 seconds and 2.7 GB. It's slower if messages give only an address that thousands of quotes share, such as one route and cargo: 2,500 such quotes take a second, and 25,000 take a minute and a half. If those quotes never expire, each yes is also flagged under all the earlier ones, and 3,000 make a report of over 300 MB. Each charge that an amendment adds is compared with each that the offer has, so adding 5,000 to an offer of 5,000 takes a third of a second, and 25,000 to 25,000 takes 8 seconds. Every doubt is kept in case a ruling lifts an earlier one, so 3,000 changes that each fit 3,000 offers take half a second and 270 MB.
