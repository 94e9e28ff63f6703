# Reviews

## 2027-01-07, after "Let a revised quote replace the old one"

### What was tried
All of it went through the built program.
- About 50 logs by hand: `replaces` meeting expiry, doubt, rulings, deals, alternatives, ties and messages in transit, and each gap that README.md and NOTES.md name.
- 40,000 random logs, with 7,425 deals. Each deal was worked out again from its offer and the amendments that `--turns` lists for it. None had a wrong total, or was on an expired, replaced or unseen price. There was no panic, dropped message or wrong exit status. In those without ties, shuffling the lines changed nothing, and later lines never changed a deal or a flag's wording.
- Odd amounts, times and names; repeated, null and unknown fields; control characters, a byte order mark, CRLF and other encodings. A log that's cut short, doubled, empty or behind a link, the report as input, and a full disk.
- Size: 440,000 messages with 160,000 revisions (2 s), one quote revised and amended 20,000 times (under 1 s), 20,000 offers that replace the same one, 20,000 ties, and a name of 1 MB.

### Bugs
**1. An extension for a replaced quote revives an older, expired one, and a yes is a deal at its stale price, with no flag.**

December's Q-1 has lapsed, and January's Q-1 is replaced by Q-1B. The desk then extends "Q-1", and the customer says yes to "Q-1".

```json
{"id":"o0","type":"offer","sent":"2026-12-01T09:00:00Z","reference":"Q-1","origin":"Busan","destination":"Genoa","cargo":"tyres","expires":"2026-12-08T17:00:00Z","charges":[{"name":"Freight","amount":"900","currency":"USD"}]}
{"id":"o1","type":"offer","sent":"2027-01-04T09:00:00Z","reference":"Q-1","origin":"Busan","destination":"Genoa","cargo":"tyres","expires":"2027-01-08T17:00:00Z","charges":[{"name":"Freight","amount":"1400","currency":"USD"}]}
{"id":"o2","type":"offer","sent":"2027-01-05T09:00:00Z","reference":"Q-1B","origin":"Busan","destination":"Genoa","cargo":"tyres","expires":"2027-01-08T17:00:00Z","charges":[{"name":"Freight","amount":"1450","currency":"USD"}],"replaces":"o1"}
{"id":"a1","type":"amendment","sent":"2027-01-06T09:00:00Z","reference":"Q-1","charges":[{"name":"Freight","expires":"2027-01-15T17:00:00Z"}]}
{"id":"y1","type":"acceptance","sent":"2027-01-07T09:00:00Z","reference":"Q-1"}
```

- **The right answer** is no deal, a flag on a1 and on y1, and exit status 1. a1 fits o0 and o1, and both have ended. NOTES.md lets a change pass over a replaced offer for one that's open, or that was first sent at or after the replacement, and o0 is neither. README.md says that a change which fits two offers puts them in doubt.
- **The program** prints `AGREED at USD 900.00, when y1 accepted offer o0.` and `0 flagged for a person`, and exits with 0. That price lapsed a month before, and the quote on the table was USD 1,450.00.
- Both messages are flagged if o0 is left out, if `replaces` is left out, or if a1 sets an amount in place of the expiry.
- The stale deal is also made if o1 is withdrawn and not replaced. The test "a renewal passes over a withdrawn offer" expects that, though NOTES.md gives no such rule, so it's question 1 below.

**2. A null `remove` or `charges` in an amendment spoils the whole log.** This is a small one, and the program says what's wrong.

```json
{"id":"o1","type":"offer","sent":"2027-01-04T09:00:00Z","reference":"Q-1","origin":"Busan","destination":"Genoa","cargo":"tyres","charges":[{"name":"Freight","amount":"1000","currency":"USD"}]}
{"id":"a1","type":"amendment","sent":"2027-01-04T10:00:00Z","reference":"Q-1","charges":[{"name":"Freight","amount":"900"}],"remove":null}
```

- **The right answer** is a report with o1 at USD 900.00, and exit status 0. An amendment needs only one of `charges` and `remove`, and NOTES.md says that optional fields other than `replaces` can be null.
- **The program** prints `line 2: "remove": is null` and no report, and exits with 2. It does likewise for `"charges":null` beside a `remove`.

### For the owner to decide
Each of these was seen, and is as the documents or the tests say, but could hurt. There's no flag unless one is mentioned.

1. **Should an extension revive an old offer when a newer one at its address was withdrawn?** It does, as in bug 1, however long ago the old one expired.
2. **Should a message under a replaced quote's reference go to an alternative?** Q-1 has offers at USD 1,000 and USD 2,000, and Q-1B replaces the first at USD 1,050. A plain yes to "Q-1" is a deal at USD 2,000, even if Q-1B has already been agreed. A withdrawal of "Q-1" ends the USD 2,000 offer, and leaves Q-1B to be accepted.
3. **Should a change with the revision's own time go to the new offer?** "Q-1, Freight 900" is logged with the same time as a revision to USD 1,050, and on the line before it. A plain yes is then a deal on the revision at USD 900.
4. **Should a change under the old reference hold up the revised quote?** Q-1B replaces Q-1, and the desk then withdraws or reprices "Q-1". That's flagged under Q-1, but Q-1B is still agreed at its first price. A ruling that the change meant Q-1B is refused, since it isn't loose, so only editing the log mends it.
5. **Can one quote become two deals?** It can if two revisions replace it under different references, or if an offer is revised under a new reference after its alternative was agreed. NOTES.md's first open question covers only the case that's flagged.
6. **Should a yes that crossed a revised quote be a deal on another?** Q-1 expired four days ago, its revision Q-1B is on its way, and Q-3 is open on the same route. A yes by route and cargo is a deal on Q-3, and the crossing isn't flagged, since they're in different negotiations. Nor is that of a request with no reference and an amendment, when two quotes are open on its route.
7. **Should a message that follows a deal go to another quote once the agreed one has expired?** Q-1 is agreed, and expires an hour later. The customer's repeated yes, by route and cargo, is a second deal on Q-2. A new price that's addressed that way changes Q-2.
8. **Should a name that looks the same be a new charge?** "Fuel" with a zero-width space or a soft hyphen, as pasted text can have, is billed beside "Fuel". The deal is USD 220 and not USD 120, and lists what looks like one name twice. "Fule" and "Fuel." are billed twice too.
9. **Should renaming a lapsed charge renew it?** Freight has expired, and a small fee is good until July. An amendment swaps "Freight" for "Ocean" at the same price and gives no expiry, and a yes in March is a deal. If the fee has no expiry, the new charge has none.
10. **The limits that README.md already gives** all lead to deals. A plain yes 72 hours after the cheaper offer expired is a deal on the dearer one. A withdrawal of "Q-01" is flagged, but Q-1 is still agreed. A yes with a total that the older and the latest charges share is a deal on the latest.
