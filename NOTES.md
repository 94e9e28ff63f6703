# Notes

## Rules that must always hold
1. An amendment changes only the charges it names.
2. Totals are exact to the cent, and currencies are never mixed.
3. A yes is never a deal on an offer that had expired, or been withdrawn or replaced, by the time it arrived. No ruling overrides that.
4. Nobody is held to a price that they hadn't been sent, or that an amendment made to the offer had changed before the yes arrived. No ruling overrides that.
5. Once a price is agreed, no later message or ruling changes it.
6. A yes that fits two offers goes to a person, and so does one that may be a late one to an expired offer, as README.md sets out. Only a ruling can say which offer it meant.
7. No message is dropped in silence, and two in one negotiation that crossed in transit are always flagged.
8. An amendment that gives no expiry never makes an offer last beyond the latest expiry that its charges had, if they all had one.
9. No amendment puts a charge beside one that it may be misspelling, as README.md sets out.
10. A change that fits no offer, but has an open offer's reference apart from punctuation, stops any later deal on it, until a ruling lifts its doubt.
11. `replaces` ends only the offer that it names.
12. Without a ruling, no amendment revives an expired offer if it also fits a newer one that was withdrawn or replaced.
13. Without a ruling, a change that fits both an open offer and its replacement, at the replacement's time, is made to neither.
14. A ruling settles only its own message's flags and doubt, and every settled flag is still printed. A refused ruling changes no offer, doubt or deal.
15. A ruling never moves an amendment away from a direct follow-up that can't itself be moved.

## Other rules
**Reading the log**
- `replaces` can't be null. Any other field that may be left out can be, and a null is read as left out.
- References, places, cargo and charge names are compared without regard to case or extra spaces. Turkish İ and ı aren't paired with i and I. Ids are compared exactly, and a currency is three capital letters.
- An amount that's written with more than two decimal places is refused, and never rounded, even if they're zeros, since 4.200 may mean 4,200.
- An expiry that's earlier than its own message's `sent` is a bad line, on an offer or a charge, and in an amendment too. One at that very moment is allowed.
- At the same time, offers come before amendments, those before withdrawals, then acceptances, and rulings last. Of two amendments with the same time, the later line wins, with no flag.
- Messages from opposite sides with the same time can't be put in order, so they count as crossed.

**Requests**
- A request with no reference joins the negotiation for its route and cargo if just one has an open offer and no deal. If none has, an offer counts as open if the customer could take it to be when they sent the request. Otherwise it waits for the next new reference with that route and cargo. It's in just one negotiation, and is only checked for crossings there.

**Charges**
- A charge has expired from the very moment of its expiry. One with no expiry never expires.
- An amendment applies whole or not at all. It can't remove a charge that isn't there, or leave none.
- A charge that an amendment adds without an expiry takes the latest of the amendment's own expiries and those of the offer's charges just before it, including any that it removes. If one of those charges had no expiry, it has none. What it takes is then its own, and moves only when an amendment names that charge. An added charge that gives an expiry keeps it.
- A misspelling is reported only if nothing else stops the amendment. The flag names the first misspelled charge in the amendment, and the first close one in the offer. Slips and lengths are counted once case and extra spaces are ignored, so ß counts as ss, and é as one character however it was typed.

**Withdrawn and replaced offers**
- A revised quote is an ordinary offer, and takes nothing from the old one, not even its doubt. If the two are in different negotiations, the new one is in both, for `--turns` and for crossings.
- A replaced offer is listed as "replaced by o2", even if it had expired.
- An offer that's replaced more than once, or both withdrawn and replaced, is said to have ended by whichever was sent first.
- The customer knows that an offer is replaced once any offer that names it has reached them. They know that it's withdrawn only once the first withdrawal has, except that any withdrawal rules out a late yes.
- Nothing brings back a withdrawn or replaced offer, not even the end of the offer that replaced it.
- An offer that replaces an agreed one is flagged in both offers' negotiations, and the deal stands. Under another reference, it can become a second deal.

**Which offers a change means**
- A change with no `refers_to` passes over withdrawn, replaced and expired offers if an open one fits too. But an amendment doesn't pass over an expired offer that it may be renewing: any, if it sets an expiry, or one that still has a good charge, if it removes one.
- If an amendment may renew an expired offer, and fits no open one, it passes over a withdrawn or replaced offer only if one that it may renew was first sent at or after that withdrawal or replacement. Otherwise it fits that offer too.
- An expired offer that's in doubt doesn't count as open for a renewal, though it does otherwise. Or a second extension would go to the old price with no flag, and making the first void would let that be agreed.
- If every offer that a yes, or a change with no `refers_to`, fits has ended, it still passes over a replaced one in favor of any that was first sent at or after the replacement. For a yes, the replacement has to have reached the customer.
- A change with a revision's own time may have come first, whatever the order of the lines, so it doesn't pass over the old offer for being replaced. If it meant the old one, it can be ruled `void`.
- An offer that's replaced at a change's own time can still be passed over for having expired or been withdrawn. It doesn't count as open, so no expired or withdrawn offer is passed over in its favor.
- Until a loose amendment is void or meant, a change that refers to it fits each offer that the amendment did, even one that's been replaced, unless the rest of its address rules that out.

**Doubt**
- A change that fits no offer *resembles* the offers that it refers to, that the message it refers to resembled, or that have its reference's letters and digits, or its route and cargo. If it gives only an origin, a destination and a cargo, any two of them are enough.
- It casts doubt on those, unless they've expired or the customer knows that they're withdrawn or replaced. An amendment that sets an expiry or removes a charge may be a renewal, so it casts doubt on the expired ones too, whatever their age. The rest fall into doubt when they're next amended, even by a ruling.
- A reference's letters and digits have to be in the same order, and can be in any script. Case, spaces, punctuation and symbols are ignored. The accent in É counts, but Thai, Hindi and Yoruba marks don't. Two references with no letters or digits resemble each other.
- An offer stays in doubt while any message casts it, and is in doubt since the first of those.

**Which offers a yes means**
- Until a revised quote has reached the customer, a yes may still mean the old offer, so it isn't taken as a yes to an alternative.
- A `total` or a `refers_to` can rule out an offer that a yes may be late for, even if the total comes from a mistyped amendment to that offer.
- An offer that's in doubt fits a yes with any total, even before it has arrived, and isn't taken to have expired.
- An offer also fits a yes with any total if one of its messages arrived just as the yes was sent, or had overtaken an earlier one that was still on its way. That makes no deal on it, but stops one on another offer.
- A fresh quote takes the place of an expired offer only if the yes fits it, and the customer couldn't know that it had ended too. Amending an older offer doesn't make it a fresh quote.
- A yes that fits no offer is listed with those that it matches or resembles, and that the customer could take to be open. If its address matches some, it resembles only those whose reference differs from its own in spaces or punctuation.
- The first good yes to arrive makes the deal. A later one is flagged, and so is a later change to the agreed offer.

**Rulings**
- A ruling acts at its own time, and crosses nothing. It can be on a customer's message only once that has arrived.
- Rulings override the rules on doubt, mistyped references, late yeses and yeses that fit several offers, and no others. A yes's `total` or `refers_to` still says which prices it accepts.
- A void change casts no more doubt, even on an offer that's amended later. A later message that refers to it fits no offer, but resembles those that it fitted or resembled.
- A meant change is made whatever its address, and its id then leads to just the named offers. A meant message joins those offers' negotiations at its own time, and is checked for crossings there.
- A loose follow-up that has itself been ruled `meant` stops a `meant` on its amendment, since it can no longer be moved. One that's void, or yet to be ruled on, doesn't, even if a follow-up of its own would stop a `meant` on it.
- A `meant` that names several offers is carried out on all of them or on none. If it could be refused for several reasons, the flag gives one. It gives a follow-up only if there's no other, and names the first to have gone to an offer.
- Whether an offer or an amendment comes after a ruling's message goes by the order above. An amendment that a ruling made counts at its own time, so loose amendments to one offer have to be ruled on oldest first.
- A ruling makes no deal of a yes that has no `total`, and refers to a void amendment or to another offer's different prices.
- Doubt that was cast after a yes arrived stops a ruling on that yes, so the loose change has to be ruled on first.
- A message that's been noted can still be ruled `void` or `meant`.
- A ruling is listed among the flags, in each negotiation of its message and of the offers that it names, or else under "In no negotiation". That holds even if a later ruling puts its message there. A ruling on a customer's message also settles a crossing that a later ruling brings to light.
- A ruling's `by` and `note` can't be blank, and are printed only if it's carried out. Like a flag, it names at most five offers, and counts the rest.

**The report**
- For a yes that crossed an amendment, the report gives the charges that the customer said yes to and the price that the desk had moved to. If they may have meant an amendment that they didn't surely have in full, it names that one, and gives the charges that they did have.
- A yes to a replaced offer is flagged as that even if the offer was in doubt, but then without its charges. If the negotiation has a deal, the yes is flagged as coming after the deal.
- An amendment for a replaced offer is flagged as that even if it can't be applied. It's then a loose change too, and can be ruled on.
- An amendment that comes after a withdrawal, a replacement or a deal is flagged, and `--turns` doesn't list its charges. A withdrawn or replaced offer is listed at its last price, even one from after it ended.
- A flag stays open even if a later yes makes a deal. The last line counts only open flags.
- `--turns` lists a ruling at its time, with what it did to each of that negotiation's offers. It marks those charges as expired or not at its message's time.
- Negotiations are listed in the order that they began, and times are printed in UTC. The clock is never read, so a log gives the same report on any day.
