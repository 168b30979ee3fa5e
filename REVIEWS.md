# Reviews

## 2027-01-07, of commit 2e6db86

Amounts are in cents, and dates are in 2026.

### What was tried
- About 14,000 random requests of every kind, with the shares, costs, stock, margins and drafts checked
  against a separate model in exact fractions. Over half came from 12 callers at once, on two copies of
  the service, one of which was killed and restarted meanwhile. The books always agreed, and no write
  was lost or done twice.
- Each role, a stranger and an ended token on the routes. Repeats under one key, also after a deletion
  and during a long bill. Odd text, numbers, cursors and dates.
- Bills over 100,000 lines, also among a stream of backdated sales, and books with up to 1,100 warehouses.
- Writes by psql, and the gaps that README.md and NOTES.md name. Upgrades of older books weren't tried.

### Bugs
**1. With 1,000 products in 600 warehouses, no period after the first can be closed.**
- Input: add 600 warehouses and 1,000 products. Log shipments on 11-01 that bring 10 units of each product,
  worth 1,000, to each warehouse (2,400 shipments of 250 lines). Close a period through 11-30, which gets a
  201. Then `POST /periods` with `{"through": "2026-12-31"}`.
- Right answer: a 201, with an opening and a closing of 600,000,000. Nothing limits the warehouses, and
  every entry was taken.
- It did: a 500 after 12 s, "this needs more than a request's memory limit of 268435456 bytes", and closed
  nothing. A period of one day fails too, and the draft gets a 507, so the bookkeeper has no way around it.
- It takes a large chain. With transfers loaded by psql, 520 warehouses worked, and at 1,030 the first
  closing failed too.

**2. An invoice is counted twice if its number is pasted with a zero-width space at one end.**
- Input: a shipment worth 1,000 gets a real freight bill of 400 from `Oceanic`, with the reference `INV-77`.
  Send the same bill with `"INV-77\u200b"` (zero width space), and then with `"\ufeffINV-77"` (zero width
  no-break space, which also begins many exported CSV files).
- Right answer: 409 `duplicate_bill` for both, with the stock still at 1,400. NOTES.md ignores "outer spaces
  of any kind". Unicode doesn't class these two as white space, but the references look just the same.
- It did: a 201 for both, and the stock cost 1,800 and then 2,200.

### For the owner to decide
Each of these was seen. They follow from the written rules, or look deliberate, but could hurt someone.
1. **A partial bill and its estimate can both count, on different shipments.** A is worth 1,000 and weighs
   900, and B is worth 9,000 and weighs 100. A freight estimate of 1,000 covers both by weight, and a
   partial bill of 1,000 covers both by value. A counts 900 of the estimate, and B 900 of the bill. So
   freight is 1,800 with 800 accrued, though neither document is over 1,000. SPEC.md says that the two are
   never both counted. Is it enough that this holds for each shipment?
2. **So can an ordinary bill that leaves a shipment off.** An estimate of 1,000 covers two like shipments,
   and the real bill of 1,000 names only one. Freight is 1,500 until the other is billed. It can't be
   closed meanwhile.
3. **A seller can turn a final profit into a loss, with no notice.** Two closed shipments bring 10 units at
   1,000 on 11-01 and 10 at 3,000 on 11-05. A sale of 5 for 1,200 on 11-10 has a final margin of 200. After
   a sale of 10 is backdated to 11-02, it's -300. Only closing the period stops that.
4. **An invoice also counts twice if a space inside it differs.** `Oceanic Lines` with a plain space, a
   no-break space or two spaces is three vendors.
5. **A sale that another program writes isn't checked or costed.** By psql, a sale of 5 from a stock of 10
   was changed to 500, and the stock still showed 5. An edit to a posting's cost was also taken, and the
   next sale was costed from it. README.md had said that the database keeps quantities from going negative.
6. **The order within a day can't be corrected.** 10 units come on 11-01, and are sold on 11-10. Then 10
   more are logged for 11-10. A sale of 5 on 11-05 gets `not_enough_stock`, though no day would end short.
   The first sale has to be deleted and logged again.
7. **A cent can decide whether a final sale is a loss.** East has 3 units at 100, closed. West has 2 at 100,
   open, and sells one. Then East sells one for 33, which is a final loss of 1. A bill of 1 on West's
   shipment makes that 0, and takes it off the list of losses.
8. **A partial bill can lower one product's cost by much.** With case 1's goods and bills on one shipment,
   the first line's cost fell from 1,900 to 1,100.

### Harmless
- Of two deletions of a shipment at once, the loser got 400 `unknown_shipment` in 99 of 100 tries. A
  later one gets 404.
- `POST /accounts/:id/token` ignores `Idempotency-Key`, so a repeat ends the first token and hands out
  another. README.md doesn't give that exception.
