# Which Quote Was Accepted

Freight quotes get revised a charge at a time, and customers sometimes accept one that has already changed. This command reads a log of what the quoting desk and its customers sent each other, and works out which charges were on the table when the customer said yes. It prints each negotiation's agreed price, and flags whatever a person should look at.

## A first run
A log has one message on each line. In [demo/first.jsonl](demo/first.jsonl), the desk makes an offer and then raises its freight charge. The customer says yes to the old total, and says yes again the next day.

```json
{"id":"o1","type":"offer","sent":"2027-01-04T09:00:00Z","reference":"Q-1","origin":"Busan","destination":"Genoa","cargo":"tyres","expires":"2027-01-15T17:00:00Z","charges":[{"name":"Freight","amount":"1900.00","currency":"USD"},{"name":"Fuel","amount":"60.40","currency":"USD"}]}
{"id":"a1","type":"amendment","sent":"2027-01-05T09:00:00Z","reference":"Q-1","charges":[{"name":"Freight","amount":"2050.00"}]}
{"id":"y1","type":"acceptance","sent":"2027-01-06T09:00:00Z","reference":"Q-1","total":{"USD":"1960.40"}}
{"id":"y2","type":"acceptance","sent":"2027-01-07T09:00:00Z","reference":"Q-1"}
```

Build the program, and give it that log:

```sh
stet build
tmp/main demo/first.jsonl
```

This is the whole report. The first yes is flagged, and the second is a deal at the new price.

```text
Q-1: Busan to Genoa, tyres
  AGREED at USD 2,110.40, when y2 accepted offer o1.
    Freight  USD  2,050.00  expires 2027-01-15 17:00 UTC
    Fuel     USD     60.40  expires 2027-01-15 17:00 UTC
  FLAG: acceptance y1 makes no deal: as of a1, offer o1 had changed to USD 2,110.40.
    The customer said yes to USD 1,960.40, as of o1:
      Freight  USD  1,900.00  expires 2027-01-15 17:00 UTC
      Fuel     USD     60.40  expires 2027-01-15 17:00 UTC

1 negotiation: 1 agreed, 1 flagged for a person.
```

Add `--turns` to see the full set of charges after every message. If you name no file, the program reads standard input. [demo/week.jsonl](demo/week.jsonl) is a longer log to try.

The program exits with 0 if no flag is open, 1 if one is, 2 if the log can't be read, and 3 if the report couldn't be written. A log with a bad line gets no report. You're told each bad line's number, and what's wrong with it.

Before you rely on a report, read [the limits that could hurt](#limits-that-could-hurt) and [what's proved](#whats-proved-and-whats-only-tested).

## Writing a log
Every message has a unique `id`, a `type` and the time it was `sent`. If it arrived later, it also has the time it was `received`, which a ruling never has. A time includes its zone, as in `2027-01-04T17:00:00+08:00`. An unknown field is an error. The lines can be in any order, except that two of one type with the same time are taken in the log's order.

| `type` | From | Needs | May have |
|-|-|-|-|
| `request` | the customer | `origin`, `destination`, `cargo` | `reference` |
| `offer` | the desk | `reference`, `origin`, `destination`, `cargo`, `charges` | `expires`, for the charges that give none, and `replaces`, the id of one earlier offer |
| `amendment` | the desk | an address, and `charges` or `remove` | both of those |
| `withdrawal` | the desk | an address | |
| `acceptance` | the customer | an address | `total`, in every currency, as in `{"USD":"4560.40","EUR":"430"}` |
| `ruling` | a person | `by`, `on`, `decision`, and `offers` if that's `meant` | `note` |

- **An address** says which offer a message is about. It's `refers_to` (the id of an earlier offer or amendment), or a `reference`, or `origin`, `destination` and `cargo` together. It may give more, and all that it gives has to match.
- **A charge** has a `name`, an `amount` and a `currency`, and may have its own `expires`. An amount has at most two decimal places, needn't be in quotes, and is negative for a discount.
- **An amendment** gives each charge's name and only what changes. A new charge needs an amount and a currency. `remove` is a list of names.

## How it decides
A *negotiation* is one reference, route and cargo. It can have several offers, which stand as alternatives, and at most one deal. An offer is *open* until it's withdrawn or replaced, or its first charge expires, and has then *ended*. A *change* is an amendment or a withdrawal, and a *yes* is an acceptance.

A yes is a deal if all of these hold, and is flagged otherwise:
- It fits exactly one offer, by its address and its total. It passes over the offers that the customer knew had ended, except for a late yes or an overtaken withdrawal, as below.
- The offer hadn't ended when the yes arrived.
- The offer and all its amendments had reached the customer before they said yes.
- The prices that it accepts are the current ones. Its `total` says which it accepts, or else its `refers_to` does, or else they're the latest.
- The offer isn't in doubt.

**Doubt.** A change is *loose* if it fits several offers, fits none or can't be applied. It's flagged, and the offers that it may have meant are *in doubt* until a ruling or a corrected log says otherwise. For example, a withdrawal of "Q1" doesn't fit Q-1, but it *resembles* Q-1, and so puts that in doubt.

**Crossed messages.** Two messages in a negotiation *crossed* if they went opposite ways, and neither arrived before the other was sent. They're flagged.

**A revised quote.** An offer that gives `replaces` ends the offer that it names, from the moment it's sent. A later message whose address fits both goes to the new one, though a yes does so only once the new one has reached the customer. A message that picks out the old one is flagged.

**A renewal.** An amendment can renew an expired offer by giving later expiries, or by removing the lapsed charges while others are still good. But extending "Q-1" doesn't bring back December's price once January's has been withdrawn or replaced. To renew the old offer on purpose, give its id in `refers_to`.

**A late yes.** A yes that fits an open offer may really be a late one to an offer that has just expired. It's flagged as fitting both if all of these hold:
- It was sent less than 72 hours after that offer expired.
- Each open offer that it fits was first sent before that expiry. One sent at it or later is a *fresh quote*, and the yes then passes over the expired offer.
- The expired offer's negotiation has no deal, and no withdrawal or replacement of it had reached the customer.

**A misspelled charge.** An amendment can't be applied if it adds a charge whose name is one slip from that of a charge that it leaves alone. A slip is one character added, dropped or changed, or two neighbors swapped. It counts only if both names have five characters or more, and neither has a digit from 0 to 9. To add "Tools" beside "Tolls" on purpose, set both in one amendment.

[NOTES.md](NOTES.md) has the finer rules.

## Settling a flag
In demo/week.jsonl, Q-103 has no deal, and has `FLAG: acceptance m10 fits 2 offers: m8, m9.` Once you know which offer the customer meant, add a *ruling* to the log, as [demo/ruling.jsonl](demo/ruling.jsonl) does:

```json
{"id":"r1","type":"ruling","sent":"2027-01-07T09:00:00Z","by":"Pricing desk","on":"m10","decision":"meant","offers":["m9"],"note":"Confirmed by phone."}
```

In the report from `cat demo/week.jsonl demo/ruling.jsonl | tmp/main`, that negotiation then has a deal:

```text
Q-103: Santos to Hamburg, 18 t coffee
  AGREED at USD 2,390.00, when m10 accepted offer m9, as r1 ruled.
    Via Algeciras  USD  2,390.00  expires 2027-01-12 17:00 UTC
  SETTLED: acceptance m10 fits 2 offers: m8, m9.
  RULING: r1 by Pricing desk: m10 meant m9.
    Confirmed by phone.
```

`by` is who ruled, `on` is the id of any earlier message, and `offers` has the distinct ids of one or more earlier offers.

| `decision` | On | What it does |
|-|-|-|
| `noted` | any message | It changes no offer, doubt or deal. |
| `void` | a loose change | It lifts the change's doubt. |
| `meant` | a loose change | It lifts the change's doubt, and makes the change to each named offer, with the change's own times. |
| `meant` | a flagged yes | It judges the yes again with its own times, as if the named offer were the only one at its address. So an offer that expired after the yes arrived can be a deal. |

A ruling that's carried out settles its message's flag, which is printed as before with SETTLED for FLAG. On a customer's message, it also settles that message's crossings. A ruling reopens only its own message, so a yes that was stopped by a doubt needs its own ruling once that's lifted.

`void` or `meant` is refused if the message is of the wrong kind, or already had either carried out. `meant` is also refused if:
- A named offer is withdrawn or replaced, or its negotiation has a deal.
- That offer, or an amendment made to it, comes after the message.
- The amendment can't be applied to that offer.
- The amendment has a *follow-up*, which is a change that gives it as its `refers_to`, and that change isn't loose or has itself been ruled `meant`. The cure is to correct the amendment's address in the log, and take the ruling out.
- The ruling names several offers for a yes, or the yes would still make no deal.

A refused ruling is flagged with its reason, and can itself be noted.

## Limits that could hurt
The program goes by what each message says, and not by what its sender meant.

**These are flagged, but a wrong deal can still be made.**
- A change under a replaced quote's reference doesn't hold up a revision that has another reference.
- A refused `meant` stops no deal by itself, and `void` may then let the old price be agreed.
- Only a direct follow-up stops a `meant`, so a ruling can move an amendment away from a follow-up's follow-up.
- A change whose only address is a reference that resembles nothing, such as "Q-01" for Q-1, stops no deal.

**These can be deals with no flag.**
- A yes can go to an alternative once its own offer is replaced, or is agreed and has expired, or expired outside the limits for a late yes.
- A withdrawal or a new price that's meant for an ended offer, and has no `refers_to`, can go to an open one.
- Two revisions of one quote, under different references, can both be agreed.
- An offer that's logged twice counts as two, so one copy can be agreed after the other is withdrawn.
- A name with an invisible character in it can be billed as a second charge. So can a misspelling that the rule above misses, such as "Fule" beside "Fuel".
- Renaming a lapsed charge can renew it.
- If amendments arrive out of order, the deal has the price that was sent last, and not the one that arrived last.
- A change of sign isn't questioned, so a discount can turn into a charge.
- A mistyped reference that happens to be another offer's goes to that offer.
- A yes that gives neither `total` nor `refers_to`, or a total that old and new prices share, accepts the latest prices, even by a ruling.

**These can hold up a good deal or a good log.**
- A second withdrawal that overtakes the first is overlooked, so a good yes to another offer is flagged.
- Thai, Hindi and Yoruba marks don't count in resemblance, so a change can cast doubt on a reference that differs in those.
- A byte order mark before a blank first line is refused.

## What's proved, and what's only tested
A proved rule has been checked by the compiler for every possible log. A tested one has only been tried on examples. The proofs begin once the log's lines have been read as messages, and they don't rule out the limits above.

**These are proved.**
- **Amendments.** An amendment that's applied sets the charges that it names as it says, and leaves the others alone. It never adds a misspelled charge, as defined above. If it gives no expiry, and all the offer's charges had one, the offer doesn't outlast the latest of them.
- **Totals.** Each currency's total is the exact sum of the charges in that currency.
- **Deals.** A deal has the charges that its offer had when the yes arrived. The offer hadn't ended by then, and wasn't in doubt when the deal was made. It had reached the customer, with all its amendments, before they said yes. If the yes gives a total, the deal comes to exactly that. No later message or ruling changes a deal.
- **Unclear yeses.** A yes that fits two offers is flagged, unless the customer knew that all but one had ended. One that may be a late yes is never a deal without a ruling.
- **Clear yeses.** Suppose that an offer hasn't ended, isn't in doubt and has reached the customer in full, and that its negotiation has no deal. Then a yes at its address is a deal if it has no `refers_to`, gives the current total or none, and the customer knew that any other offer there was replaced.
- **Changes.** Without a ruling, a change is made only to an offer at its address. Each offer there that hasn't ended, or that the change would renew, is either changed or in doubt. A change that fits no offer casts doubt on each open one that it refers to, or that has its route and cargo, or its reference's letters and digits.
- **Renewals and revisions.** An offer is replaced just when another names it in `replaces`, and nothing takes back a replacement or a withdrawal. Without a ruling, no amendment revives an expired offer if it also fits one that was only withdrawn or replaced after the expired one was first sent. Nor is a change made if it fits both an open offer and the revision that replaces it at the change's own time.
- **Rulings.** Only a ruling lifts a doubt, and it lifts only its own message's. One that's refused or only notes changes no offer, doubt or deal. A meant change is made to just the named offers, and a meant yes is a deal on just the named one. No amendment is meant once it has a direct follow-up that isn't loose, or has itself been meant.
- **The report.** Every negotiation is printed, and says AGREED just when it has a deal, with that deal's total, yes and offer. No message is dropped, and each flagged one has its line. Given a log, the command exits with 0 or 1 only after printing the whole report. It's 1 just when a flagged message or a crossing in a negotiation isn't settled.

**These are only tested.**
- Tests cover reading the log: which lines are refused, which names count as the same, and which characters are a reference's letters and digits. It's proved, though, that no line is lost, and that no charge is read with an expiry earlier than its message.
- Tests cover the order of the desk's messages that have the same time. They also cover which negotiation a message is listed in, and so whether two messages that crossed are in the same one.
- Tests show that a change which fits one offer is made to it, that one which fits several is flagged and made to none, and that no offer is put in doubt without cause. They also cover which changes are loose, and the rest of which ended offers a change passes over.
- Tests show that other good yeses are deals, such as one that picks its offer by `refers_to` or by its total.
- Tests show that a change to a replaced offer is flagged, and so is an offer that replaces an agreed one.
- Tests show that a good `meant` is carried out, and that one is refused if an offer or an amendment came after its message. They also cover what a message resembles if it refers to a void or meant change.
- The rest of the report's wording is only tested. That includes amounts and times as text, the lists of charges, offers and crossings, what each flag says, the last line and `--turns`.

src/truth.tests also plays out thousands of negotiations in which every message's meaning is known, and checks that each printed deal really happened. Its people make only the mistakes that the rules are meant to catch. For example, they never mean an ended offer without naming it, unless it's a renewal or a late yes as set out above.

To check all of this, run `stet prove --thorough`, and then `stet test --thorough --scripts`.

## Speed
A million messages take 10 to 20 seconds and 2 GB, and a million revisions of one quote take 7 seconds and 2.7 GB.

It's slower if messages give only an address that thousands of quotes share, such as one route and cargo. 2,500 such quotes take a second, and 25,000 take a minute and a half. If they never expire, each yes is flagged under all the earlier ones, and 3,000 make a report of over 300 MB. It's also slow to add 25,000 charges to an offer that has 25,000, which takes 8 seconds.
