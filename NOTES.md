# Notes

## Open questions about the spec
None.

## Rules that must always hold
1. The shares of a bill add up to that bill exactly, in cents.
2. An estimate and its real bills are never both counted, and a partial bill never lowers a shipment's
   total cost.
3. Cost belonging to units already sold is never loaded onto the units that remain.
4. No cent is lost or made up: what the goods and their bills cost is all in stock or in sales.
5. No warehouse gives out more units than it holds, on any day. So an entry, a correction or a deletion is
   refused if it would leave one short, even on a later day.
6. A sale is final exactly when every shipment in its own warehouse's average is closed, including those
   that came by transfer. While they stay closed, no bills move its cost by more than one cent in all.
7. Apart from admins, only managers see margins, and only bookkeepers change bills. So a seller learns
   nothing of costs, and a bookkeeper or a receiver nothing of revenue.
8. Asking for `is_final` never changes the figures in a product's row.
9. A closed period's statement and rows never change, and nor does what was received, moved or sold in
   it, even when a write arrives during the closing.
10. Every statement and row balances to the cent: opening, plus late stock, plus received, less sold, is
    closing.
11. No cost is posted twice or missed: over all statements, a product's sold and late sold add up to what
    its sales in those periods cost when the latest was closed.
12. After a shipment's date or warehouse is corrected, all stock, costs and margins, for any day, are what
    they'd be had it been logged that way in the first place. No bill's shares and no line's cost change.
13. No invoice or shipment is taken twice under spellings that README.md calls the same, even if both
    arrive at once.
14. No report is given for a filter that it doesn't know.

## Other rules
Neither SPEC.md nor README.md gives these.

Averages and spare cents:
- A warehouse that has run out of a product starts a new average, which has none of the old shipments.
- When a bill is divided over lines, or a product's stock over warehouses, the spare cents go to those that
  lost the most by rounding down, the earliest first. So a warehouse's figure, even a final one, can move
  by a cent with another's.
- The cent that a product's stock loses by rounding down goes with the units that are sold, and a transfer
  never changes the total. Costs are kept to 18 places of a cent, so stock that's worth exactly 100 cents
  may show as 99, with the cent in sales.
- Upgrading books that were kept in whole cents can move even a final margin, by the spare cents that had
  been misplaced.

Bills:
- A bill can't be divided by value if all of its lines are worth nothing.
- Partial bills that reach an estimate can lower one line's cost, if they're divided in another way.
- Deleting a bill leaves the costs as if it had never been entered.
- A shipment's awaited kinds are in alphabetical order. Closing it gets `partly_billed` if the first has
  partial bills, and otherwise `still_estimated`.

Names:
- A name's accents are dropped before its case is, so `ᾳ` is the same as `α`, and not as `ΑΙ`. Turkish `ı`
  and `İ` are both the same as `i`.
- An estimate's vendor and reference aren't compared, and may be blank.

Dates and periods:
- An entry's date is refused until it has begun somewhere in the world. A period can be closed from 12:00
  UTC on the day after its last, and until then the code is `day_not_ended`.
- A period can be of any length, and needn't end with a month or have any entries. Once it's reopened, its
  id isn't used again.
- An entry in a closed period gets `period_closed` ahead of any other 409, such as `shipment_billed`.

Deletions and limits:
- What's deleted is gone for good. Products and warehouses can't be deleted or renamed.
- An amount is at most $1 billion, a quantity 1 billion, and a weight or a volume 1 trillion. All but
  amounts are at least 1.
- A name or a reference has at most 200 characters, a shipment 1,000 lines, and a bill 100 shipments.
