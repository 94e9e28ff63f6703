# Notes

## Open questions about the spec
- **Does a yes that crossed an amendment make a deal?** Here it doesn't. The report gives the charges that the customer said yes to and the price that the desk had moved to, and a person decides.
- **Does a yes count when it's sent or when it arrives?** Here the offer has to stand at both moments. One that's withdrawn or expires while the yes is on its way makes no deal, and is flagged.
- **Does a new offer replace an earlier one?** Here it doesn't. Both stand, as alternatives, until they expire or are withdrawn.
- **Can an expired offer be renewed?** Here an amendment can, by giving the expired charges a later expiry. Nothing brings back a withdrawn offer.
- **What does the log look like?** The spec gives no format, so README.md defines one.

## Rules that must always hold
1. An amendment changes only the charges it names.
2. Totals are exact to the cent, and currencies are never mixed.
3. An expired or withdrawn offer never becomes a deal.
4. An acceptance that fits two offers goes to a person, and is never guessed at.
5. Nobody is held to a price that they hadn't been sent, or that had changed before the yes arrived.
6. Once a price is agreed, no later message changes it.
7. Messages that crossed in transit are always flagged, and no message is dropped in silence.
