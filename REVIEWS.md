# Reviews

## 2027-01-07, after "Let a revised quote replace the old one"

### What was tried
All of it went through the built program.
- About 50 logs by hand: `replaces` meeting expiry, doubt, rulings, deals, alternatives, ties and messages in transit, and each gap that README.md and NOTES.md name.
- 40,000 random logs, with 7,425 deals. Each deal was worked out again from its offer and the amendments that `--turns` lists for it. None had a wrong total, or was on an expired, replaced or unseen price. There was no panic, dropped message or wrong exit status. In those without ties, shuffling the lines changed nothing, and later lines never changed a deal or a flag's wording.
- Odd amounts, times and names; repeated, null and unknown fields; control characters, a byte order mark, CRLF and other encodings. A log that's cut short, doubled, empty or behind a link, the report as input, and a full disk.
- Size: 440,000 messages with 160,000 revisions (2 s), one quote revised and amended 20,000 times (under 1 s), 20,000 offers that replace the same one, 20,000 ties, and a name of 1 MB.

### Bugs
**1. An extension for a replaced quote revives an older, expired one, and a yes is a deal at its stale price, with no flag.**

December's Q-1 has lapsed, and January's Q-1 is replaced by Q-1B. The desk then extends "Q-1", and the customer says yes to "Q-1".

```json
{"id":"o0","type":"offer","sent":"2026-12-01T09:00:00Z","reference":"Q-1","origin":"Busan","destination":"Genoa","cargo":"tyres","expires":"2026-12-08T17:00:00Z","charges":[{"name":"Freight","amount":"900","currency":"USD"}]}
{"id":"o1","type":"offer","sent":"2027-01-04T09:00:00Z","reference":"Q-1","origin":"Busan","destination":"Genoa","cargo":"tyres","expires":"2027-01-08T17:00:00Z","charges":[{"name":"Freight","amount":"1400","currency":"USD"}]}
{"id":"o2","type":"offer","sent":"2027-01-05T09:00:00Z","reference":"Q-1B","origin":"Busan","destination":"Genoa","cargo":"tyres","expires":"2027-01-08T17:00:00Z","charges":[{"name":"Freight","amount":"1450","currency":"USD"}],"replaces":"o1"}
{"id":"a1","type":"amendment","sent":"2027-01-06T09:00:00Z","reference":"Q-1","charges":[{"name":"Freight","expires":"2027-01-15T17:00:00Z"}]}
{"id":"y1","type":"acceptance","sent":"2027-01-07T09:00:00Z","reference":"Q-1"}
```

- **The right answer** is no deal, a flag on a1 and on y1, and exit status 1. a1 fits o0 and o1, and both have ended. NOTES.md lets a change pass over a replaced offer for one that's open, or that was first sent at or after the replacement, and o0 is neither. README.md says that a change which fits two offers puts them in doubt.
- **The program** prints `AGREED at USD 900.00, when y1 accepted offer o0.` and `0 flagged for a person`, and exits with 0. That price lapsed a month before, and the quote on the table was USD 1,450.00.
- Both messages are flagged if o0 is left out, if `replaces` is left out, or if a1 sets an amount in place of the expiry.
- The stale deal is also made if o1 is withdrawn and not replaced. The test "a renewal passes over a withdrawn offer" expects that, though NOTES.md gives no such rule, so it's question 1 below.

**2. A null `remove` or `charges` in an amendment spoils the whole log.** This is a small one, and the program says what's wrong.

```json
{"id":"o1","type":"offer","sent":"2027-01-04T09:00:00Z","reference":"Q-1","origin":"Busan","destination":"Genoa","cargo":"tyres","charges":[{"name":"Freight","amount":"1000","currency":"USD"}]}
{"id":"a1","type":"amendment","sent":"2027-01-04T10:00:00Z","reference":"Q-1","charges":[{"name":"Freight","amount":"900"}],"remove":null}
```

- **The right answer** is a report with o1 at USD 900.00, and exit status 0. An amendment needs only one of `charges` and `remove`, and NOTES.md says that optional fields other than `replaces` can be null.
- **The program** prints `line 2: "remove": is null` and no report, and exits with 2. It does likewise for `"charges":null` beside a `remove`.

### For the owner to decide
Each of these was seen, and is as the documents or the tests say, but could hurt. There's no flag unless one is mentioned.

1. **Should an extension revive an old offer when a newer one at its address was withdrawn?** It does, as in bug 1, however long ago the old one expired.
2. **Should a message under a replaced quote's reference go to an alternative?** Q-1 has offers at USD 1,000 and USD 2,000, and Q-1B replaces the first at USD 1,050. A plain yes to "Q-1" is a deal at USD 2,000, even if Q-1B has already been agreed. A withdrawal of "Q-1" ends the USD 2,000 offer, and leaves Q-1B to be accepted.
3. **Should a change with the revision's own time go to the new offer?** "Q-1, Freight 900" is logged with the same time as a revision to USD 1,050, and on the line before it. A plain yes is then a deal on the revision at USD 900.
4. **Should a change under the old reference hold up the revised quote?** Q-1B replaces Q-1, and the desk then withdraws or reprices "Q-1". That's flagged under Q-1, but Q-1B is still agreed at its first price. A ruling that the change meant Q-1B is refused, since it isn't loose, so only editing the log mends it.
5. **Can one quote become two deals?** It can if two revisions replace it under different references, or if an offer is revised under a new reference after its alternative was agreed. NOTES.md's first open question covers only the case that's flagged.
6. **Should a yes that crossed a revised quote be a deal on another?** Q-1 expired four days ago, its revision Q-1B is on its way, and Q-3 is open on the same route. A yes by route and cargo is a deal on Q-3, and the crossing isn't flagged, since they're in different negotiations. Nor is that of a request with no reference and an amendment, when two quotes are open on its route.
7. **Should a message that follows a deal go to another quote once the agreed one has expired?** Q-1 is agreed, and expires an hour later. The customer's repeated yes, by route and cargo, is a second deal on Q-2. A new price that's addressed that way changes Q-2.
8. **Should a name that looks the same be a new charge?** "Fuel" with a zero-width space or a soft hyphen, as pasted text can have, is billed beside "Fuel". The deal is USD 220 and not USD 120, and lists what looks like one name twice. "Fule" and "Fuel." are billed twice too.
9. **Should renaming a lapsed charge renew it?** Freight has expired, and a small fee is good until July. An amendment swaps "Freight" for "Ocean" at the same price and gives no expiry, and a yes in March is a deal. If the fee has no expiry, the new charge has none.
10. **The limits that README.md already gives** all lead to deals. A plain yes 72 hours after the cheaper offer expired is a deal on the dearer one. A withdrawal of "Q-01" is flagged, but Q-1 is still agreed. A yes with a total that the older and the latest charges share is a deal on the latest.

## 2027-01-07, a second look
The code is the same as in the review above, so its bugs and questions still stand. This one looked mostly at rulings, and at messages that overtake each other.

### What was tried
All of it went through the built program.
- About 35 logs by hand: replies to a message that's later ruled on, rulings that can't be carried out, resent and overtaken messages, and slips in an expiry or a sign.
- 30,000 random logs, of which about 6,400 had a `meant` carried out on a loose change. Each of those was compared with the same log with that change's address corrected. Bug 1 and question 3 show up there. The other extra deals were in logs with a yes before the ruling, which a ruling doesn't reopen.
- 20,000 random logs without `replaces`, against a build from before that ticket. Every report and exit status was the same.
- 15,000 random logs with rulings and revisions. Time zones, case and spaces changed nothing, and nor did joining two unrelated logs. The last line's counts were right, and so were the crossings among each negotiation's turns.
- About 130 odd lines, including exponents, leap seconds, nested unknown fields, two messages on a line, and names in other scripts. Odd arguments, and closed input and output.
- Size: chains of 100,000 rulings or `refers_to` (under 1 s), one change meant for 30,000 offers (2 s), and 20,000 requests with no reference on one route (6 s).

### Bugs
**1. A ruling moves an amendment to another offer and leaves its follow-up behind, so a withdrawn offer is agreed, with no flag.**

The desk sends Q-2's new fuel price under "Q-1" by mistake. It then withdraws the quote by referring to that amendment. A person sees the amendment's flag, and rules truthfully that it meant Q-2's offer.

```json
{"id":"o1","type":"offer","sent":"2027-01-04T09:00:00Z","reference":"Q-1","origin":"Busan","destination":"Genoa","cargo":"tyres","charges":[{"name":"Freight","amount":"1000","currency":"USD"}]}
{"id":"o2","type":"offer","sent":"2027-01-04T09:00:00Z","reference":"Q-2","origin":"Busan","destination":"Hamburg","cargo":"tyres","charges":[{"name":"Freight","amount":"2000","currency":"USD"},{"name":"Fuel","amount":"100","currency":"USD"}]}
{"id":"a1","type":"amendment","sent":"2027-01-04T10:00:00Z","reference":"Q-1","charges":[{"name":"Fuel","amount":"150"}]}
{"id":"w1","type":"withdrawal","sent":"2027-01-04T11:00:00Z","refers_to":"a1"}
{"id":"r1","type":"ruling","sent":"2027-01-04T12:00:00Z","by":"Desk","on":"a1","decision":"meant","offers":["o2"]}
{"id":"y1","type":"acceptance","sent":"2027-01-04T13:00:00Z","reference":"Q-2"}
```

- **The right answer** is no deal on o2, or at least an open flag and exit status 1. w1's only address is a1, and a1 was o2's. SPEC.md says that a withdrawn offer never becomes a deal. README.md does say that a ruling reopens only its own message, so w1 needn't be moved. But the ruling could be refused, or w1 flagged, and I can't see an owner wanting this deal made in silence.
- **The program** prints `AGREED at USD 2,150.00, when y1 accepted offer o2.`, lists o1 as `withdrawn by w1`, and exits with 0. w1 is never flagged, and a ruling that it meant o2 is refused, since it isn't loose.
- Prices go wrong in the same way. In place of w1, let an amendment refer to a1 and set Freight to 1800. Q-2 is then agreed at USD 2,150.00 and not 1,950.00, and a plain yes to Q-1 at USD 1,800.00 and not 1,000.00, with exit status 0.
- o2 is withdrawn and y1 is flagged if r1 is sent before w1, or if a1's reference is corrected in the log.
- If a1 has a reference that resembles nothing, such as "Q-01", the offer that it's ruled to mean is still agreed. w1 is then flagged, but only under "In no negotiation".

**2. A withdrawal that the customer has received is overlooked while an earlier one is on its way.** This is a small one: a good deal is missed, and a person is asked.

```json
{"id":"o1","type":"offer","sent":"2027-01-04T09:00:00Z","reference":"Q-1","origin":"Busan","destination":"Genoa","cargo":"tyres","charges":[{"name":"Freight","amount":"1000","currency":"USD"}]}
{"id":"o2","type":"offer","sent":"2027-01-04T09:00:00Z","reference":"Q-1","origin":"Busan","destination":"Genoa","cargo":"tyres","charges":[{"name":"Freight","amount":"2000","currency":"USD"}]}
{"id":"w1","type":"withdrawal","sent":"2027-01-04T10:00:00Z","received":"2027-01-04T20:00:00Z","refers_to":"o1"}
{"id":"w2","type":"withdrawal","sent":"2027-01-04T11:00:00Z","refers_to":"o1"}
{"id":"y1","type":"acceptance","sent":"2027-01-04T13:00:00Z","reference":"Q-1"}
```

- **The right answer** is a deal on o2 at USD 2,000.00, with flags on w2 and on the crossing. The customer had w2 two hours before saying yes, and README.md says that offers which the customer could know had ended are passed over.
- **The program** prints `No deal.` and `acceptance y1 fits 2 offers: o1, o2.` It does make the deal if w1 is left out, if o1 had also expired, or if a revised quote takes the place of w2.
- Likewise, a change to "Q1" that's sent after w2 arrived `casts doubt on o1`, though NOTES.md spares an offer whose withdrawal has reached the customer.

**3. Two very small ones.**
- A log that starts with a byte order mark and then a blank line is refused with `line 1: must be JSON`, and exit status 2. It should be read, as it is with either alone.
- NOTES.md says that accents count in a reference, in any script. But a withdrawal of "ข่าว-1" casts doubt on "ข้าว-1" and stops its deal, where it should resemble nothing, as "E-1" doesn't resemble "É-1". Hindi vowel signs and Yoruba tone marks are ignored too.

### For the owner to decide
Each of these was seen, and is as the documents say, but could hurt. There's no flag unless one is mentioned.

1. **Should an expiry that's earlier than its own message be flagged?** In January 2027, the desk types 2026 in the expiry of a USD 900 offer, or of its extension. An hour later, a plain yes is a deal on the USD 1,700 alternative, since the cheaper one seems to have expired a year ago.
2. **Should there be a way to rule that a change stands when `meant` is refused?** "Q1, Freight 800" is loose, and a good amendment to Fuel follows it. `meant` is refused from then on, as it always is for "Frieght". Short of editing the log, only `void` lifts the doubt, and a plain yes can then be ruled a deal at the old Freight of 900, though the customer was sent 800.
3. **Should a ruled renewal reopen the changes that passed over its offer?** Q-1 has two offers, and an extension of the first is mistyped "Q-01". That offer expires, so a withdrawal of "Q-1" ends only the second. Once the extension is ruled on, a yes is a deal on the first. With the extension typed correctly, the withdrawal would have put both in doubt.
4. **Should two amendments that arrive out of order be flagged?** Freight 900 is delayed, and reaches the customer after the later Freight 1,100. A plain yes is a deal at USD 1,100, though the last price that they received was 900.
5. **Should an offer that's sent twice count as two?** If it's logged again under a new id, and the first is withdrawn by `refers_to`, a yes is a deal on the copy.
6. **Should a misspelling get through when the amendment only extends the real charge?** One that extends Freight, USD 900, and gives "Frieght", USD 850, leads to a deal at USD 1,750.
7. **Should a change of sign be flagged?** "Discount 150" for a discount of -100 adds USD 150 to the deal. Removing Freight from beside that discount leads to a deal at USD -100.
