# Notes

## Open questions about the spec
None.

## Rules that must always hold
1. The shares of a bill add up to that bill exactly, in cents.
2. An estimate and its real bills are never both counted, and a partial bill never lowers a shipment's
   total cost.
3. Cost belonging to units already sold is never loaded onto the units that remain.
4. No cent is lost or made up: what the goods and their bills cost is all in stock or in sales.
5. No warehouse gives out more units than it holds, on any day.
6. A sale is final exactly when every shipment in its own warehouse's average is closed, including those
   that came by transfer. While they stay closed, no bills move its cost by more than one cent in all.
7. Apart from admins, only managers see margins, and only bookkeepers change bills. So a seller learns
   nothing of costs, and a bookkeeper or a receiver nothing of revenue.
8. Asking for `is_final` never changes the figures in a product's row.
9. A closed period's statement and rows never change, and nor does what was received, moved or sold in
   it, even when a write arrives during the closing.
10. Every statement and row balances to the cent: opening, plus late stock, plus received, less sold, is
    closing.
11. No cost is posted twice or missed: over all statements, a product's sold and late sold add up to what
    its sales in those periods cost when the latest was closed.
12. After a shipment's date or warehouse is corrected, all stock, costs and margins, for any day, are what
    they'd be had it been logged that way in the first place.
13. Such a correction changes no bill's shares, and no line's cost.
14. No invoice or shipment is taken twice under spellings that README.md calls the same, even if both
    arrive at once.
15. No report is given for a filter that it doesn't know.

## Other rules
- There's one importer and one currency. There are no returns, write-offs, credit notes or duties.
- Receivers log transfers, and a role of sellers logs sales.
- The average runs by date, and within a day in the order of logging. So an entry that's dated in the
  past, or corrected, changes the cost of later sales, even final ones. Only closed periods are locked.
- A warehouse that has run out of a product starts a new average, which has none of the old shipments.
- The estimated margin is on the goods' value and the estimates alone, whenever those were entered. It
  stays as it is when real bills come, so that the two can be compared.
- The database needn't check transfers' and sales' postings, or notice a posting that's edited by hand.
- A bill's spare cents go to the lines that lost the most by rounding down, the earliest first.
- A product's stock is rounded down to cents as a whole, over all of its warehouses. So a spare cent
  goes with the units that are sold, and a transfer never changes the total. Costs are kept to 18
  places of a cent, so stock that's worth exactly 100 cents may show as 99, with the cent in sales.
- In a list of stock, a product's spare cents go to the warehouses that lost the most by rounding
  down, the earliest first. So a warehouse's figure, even a final one, can move by a cent with another's.
- Books that were kept in whole cents are costed afresh when this build first starts, which can move
  even a final margin by the spare cents that had been misplaced.
- A shipment has at most one estimate of each kind, and takes none once it has a real bill of that kind
  that isn't partial.
- If a real bill covers only some of an estimate's shipments, the estimate still counts on the others.
- A real bill may be for 0 cents, which is how to settle an estimate for a charge that never came.
- A name's accents are dropped before its case is, so `ᾳ` is the same as `α`, and not as `ΑΙ`. Turkish `ı`
  and `İ` are both the same as `i`.
- An estimate's vendor and reference aren't compared, and may be blank.
- A repeat under an `Idempotency-Key` gets its first reply, so one from before an upgrade may lack
  `is_partial`.
- A bill can't be divided by value if all of its lines are worth nothing.
- Partial bills that reach an estimate can lower one line's cost, if they're divided in another way.
- A shipment can't be closed while it awaits a bill. The code is `partly_billed` if the first kind that
  it awaits has partial bills, and otherwise `still_estimated`.
- No bill is added to a closed shipment or deleted from it, until it's reopened.
- Deleting a bill leaves the costs as if it had never been entered.
- A shipment's lines are corrected, or it's deleted, only while it's open, and has no bill or estimate.
- A shipment's date and warehouse are corrected only while it's open, and neither its old date nor its
  new one is in a closed period. That holds even for sending what it already has.
- An entry, a correction or a deletion is refused if it would leave a warehouse short on a later day.
- What's deleted is gone for good. Products and warehouses can't be deleted or renamed.
- A date is refused until it has begun somewhere in the world. A period can be closed from 12:00 UTC on
  the day after its last, and until then the code is `day_not_ended`.
- A period can be of any length, and needn't end with a month or have any entries.
- An entry in a closed period gets `period_closed` ahead of any other 409, such as `shipment_billed`.
- An admin may close, read and reopen periods. A reopened period's id isn't used again.
- An amount is at most $1 billion, a quantity 1 billion, and a weight or a volume 1 trillion. All but
  amounts are at least 1.
- A shipment has at most 1,000 lines, and a bill covers at most 100 shipments.
