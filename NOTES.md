# Notes

## Open questions about the spec
- **Which estimate does a real bill replace?** The one of the same kind (freight, insurance or
  handling) on each shipment that it covers. Nobody has to name the estimate, so nobody can forget
  to. If a shipment expects two freight bills, the first replaces the whole freight estimate, and the
  second is added when it comes.
- **When is a margin final?** The service can't know that no more bills will come, so a bookkeeper
  closes each shipment. A sale's margin is final once every shipment in its average is closed.
- **What is the estimated margin?** The margin on the goods' value and the estimates alone, whenever
  those were entered. It stays as it is when real bills come, so that the two can be compared.
- **In what order does the average run?** By date, and within a day in the order of logging. So an
  entry that's dated in the past, or corrected, changes the cost of later sales, even final ones.
- **Who logs transfers and sales?** Receivers log transfers, and a role of sellers logs sales.

## Rules that must always hold
1. The shares of a bill add up to that bill exactly, in cents.
2. A real bill replaces its estimate, so the two are never both counted.
3. Cost belonging to units already sold is never loaded onto the units that remain.
4. No cent is lost or made up: what the goods and their bills cost is all in stock or in sales.
5. No warehouse gives out more units than it holds, on any day.
6. A margin isn't called final while a bill can still change it.
7. Only managers see margins, and only bookkeepers change bills.
