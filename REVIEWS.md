# Reviews

## 2027-01-07, of commit 2e6db86

Amounts are in cents, and dates are in 2026.

### What was tried
- About 14,000 random requests of every kind, with the shares, costs, stock, margins and drafts checked
  against a separate model in exact fractions. Over half came from 12 callers at once, on two copies of
  the service, one of which was killed and restarted meanwhile. The books always agreed, and no write
  was lost or done twice.
- Each role, a stranger and an ended token on the routes. Repeats under one key, also after a deletion
  and during a long bill. Odd text, numbers, cursors and dates.
- Bills over 100,000 lines, also among a stream of backdated sales, and books with up to 1,100 warehouses.
- Writes by psql, and the gaps that README.md and NOTES.md name. Upgrades of older books weren't tried.

### Bugs
**1. With 1,000 products in 600 warehouses, no period after the first can be closed.**
- Input: add 600 warehouses and 1,000 products. Log shipments on 11-01 that bring 10 units of each product,
  worth 1,000, to each warehouse (2,400 shipments of 250 lines). Close a period through 11-30, which gets a
  201. Then `POST /periods` with `{"through": "2026-12-31"}`.
- Right answer: a 201, with an opening and a closing of 600,000,000. Nothing limits the warehouses, and
  every entry was taken.
- It did: a 500 after 12 s, "this needs more than a request's memory limit of 268435456 bytes", and closed
  nothing. A period of one day fails too, and the draft gets a 507, so the bookkeeper has no way around it.
- It takes a large chain. With transfers loaded by psql, 520 warehouses worked, and at 1,030 the first
  closing failed too.

**2. An invoice is counted twice if its number is pasted with a zero-width space at one end.**
- Input: a shipment worth 1,000 gets a real freight bill of 400 from `Oceanic`, with the reference `INV-77`.
  Send the same bill with `"INV-77\u200b"` (zero width space), and then with `"\ufeffINV-77"` (zero width
  no-break space, which also begins many exported CSV files).
- Right answer: 409 `duplicate_bill` for both, with the stock still at 1,400. NOTES.md ignores "outer spaces
  of any kind". Unicode doesn't class these two as white space, but the references look just the same.
- It did: a 201 for both, and the stock cost 1,800 and then 2,200.

### For the owner to decide
Each of these was seen. They follow from the written rules, or look deliberate, but could hurt someone.
1. **A partial bill and its estimate can both count, on different shipments.** A is worth 1,000 and weighs
   900, and B is worth 9,000 and weighs 100. A freight estimate of 1,000 covers both by weight, and a
   partial bill of 1,000 covers both by value. A counts 900 of the estimate, and B 900 of the bill. So
   freight is 1,800 with 800 accrued, though neither document is over 1,000. SPEC.md says that the two are
   never both counted. Is it enough that this holds for each shipment?
2. **So can an ordinary bill that leaves a shipment off.** An estimate of 1,000 covers two like shipments,
   and the real bill of 1,000 names only one. Freight is 1,500 until the other is billed. It can't be
   closed meanwhile.
3. **A seller can turn a final profit into a loss, with no notice.** Two closed shipments bring 10 units at
   1,000 on 11-01 and 10 at 3,000 on 11-05. A sale of 5 for 1,200 on 11-10 has a final margin of 200. After
   a sale of 10 is backdated to 11-02, it's -300. Only closing the period stops that.
4. **An invoice also counts twice if a space inside it differs.** `Oceanic Lines` with a plain space, a
   no-break space or two spaces is three vendors.
5. **A sale that another program writes isn't checked or costed.** By psql, a sale of 5 from a stock of 10
   was changed to 500, and the stock still showed 5. An edit to a posting's cost was also taken, and the
   next sale was costed from it. README.md had said that the database keeps quantities from going negative.
6. **The order within a day can't be corrected.** 10 units come on 11-01, and are sold on 11-10. Then 10
   more are logged for 11-10. A sale of 5 on 11-05 gets `not_enough_stock`, though no day would end short.
   The first sale has to be deleted and logged again.
7. **A cent can decide whether a final sale is a loss.** East has 3 units at 100, closed. West has 2 at 100,
   open, and sells one. Then East sells one for 33, which is a final loss of 1. A bill of 1 on West's
   shipment makes that 0, and takes it off the list of losses.
8. **A partial bill can lower one product's cost by much.** With case 1's goods and bills on one shipment,
   the first line's cost fell from 1,900 to 1,100.

### Harmless
- Of two deletions of a shipment at once, the loser got 400 `unknown_shipment` in 99 of 100 tries. A
  later one gets 404.
- `POST /accounts/:id/token` ignores `Idempotency-Key`, so a repeat ends the first token and hands out
  another. README.md doesn't give that exception.

## 2027-01-07, a second look, of commit 80b071d

The code is as it was for the review above, so its two bugs are still open. This one looked elsewhere.

### What was tried
- Upgrades from each of the five earlier builds, and through all of them in turn, with 12,000 random
  requests. The books always matched those that this build kept from the start. Tokens still worked, and
  no write was done twice when its key came again after the upgrade.
- A recosting of 6 million movements at startup, by two copies, one of which was killed and restarted.
  A `pg_dump` and a restore.
- Reads during bills, transfers, closings and reopenings. Each of 41,000 showed the books at one moment.
- A long bill whose database connection was ended, and one during which the service was told to stop.
  Five wide bills at once, 600 sales waiting for one, and a caller who gives up while waiting.
- A year of daily trade through the API, small books that grow suddenly, and a large catalog that's
  mostly sold out. Names in other alphabets, dates back to the year 1, and mistyped fields and filters.

### Bugs
**1. An invoice is counted twice if a Turkish vendor's name is once written in capitals.**
- Input: a shipment worth 1,000 gets a real freight bill of 400 from `Deniz Nakliyat`, with the reference
  `INV-77`. Send the same bill from `DENİZ NAKLİYAT`, with U+0130, which is the capital of `i` in Turkish.
- Right answer: 409 `duplicate_bill`, with the stock still at 1,400. NOTES.md and README.md say that case is
  ignored, and these differ only in case. Unicode's default rules don't pair the two letters, but Turkish
  does, and the other Turkish pair is caught: `YILDIZ` after `Yıldız` gets a 409.
- It did: a 201, and the stock cost 1,800. `İstanbul Lojistik` and `istanbul lojistik` both count too.

**2. The list of stock can't be read once enough old products have sold out.**
- Input: 100,000 products have each been through 60 warehouses. The oldest 95,000 are sold out everywhere,
  and the rest are in stock. Then `GET /stock`, `GET /stock?limit=1` or `GET /stock/costs`.
- Right answer: a 200 with the first page, which begins at product 95,001. Nothing limits the history, and
  the same page took under 0.01 s with the made-up cursor `?after=95000-1`.
- It did: a 504 after 30 s, every time, so the caller never gets a cursor. With 30 warehouses, the first
  page took 18 to 20 s. `?warehouse_id` and `?product_id` still work.
- It takes a large chain with a long past: this had 12 million movements. The shipments came through the
  API. The transfers and sales were loaded by psql, and costed by the service at startup, and Postgres's
  statistics were current.

### For the owner to decide
Each of these was seen. They follow from the written rules, or look deliberate, but could hurt someone.
1. **A correction that its sender gave up on can undo a later one.** During a long bill, a receiver moves a
   shipment to warehouse 2, hangs up after 2 s, and then moves it to warehouse 3. That gets a 200 showing 3.
   In two tries of five, the first request ran afterward, and left it in 2 with no notice. README.md says
   that waiting writes go "in no fixed order".
2. **A filter with the wrong name is ignored.** Periods take `?through`, margins `?to`, and stock `?on`.
   `/margins/products?through=2026-11-30` gave a profit of 4,451 over all dates, where `?to` gave November's
   loss of 335. `/stock/costs?through=…` gives today's stock. A wrong name in a body gets a 400.
3. **An admin's token can outlive ADMIN_TOKEN.** Whoever has ADMIN_TOKEN can get a second token for the same
   account, by `POST /accounts/1/token`. It still works after ADMIN_TOKEN is replaced, and `GET /accounts`
   shows nothing new. `DELETE /accounts/1/token` is the route that ends it, but README.md doesn't say to
   send that too.
4. **A shipment can be logged twice.** `S-1`, `s-1` and `S-1 ` with a trailing space are three shipments, and
   the goods count three times. SKUs are compared as strictly, so one product can get two averages.
5. **An invoice counts twice if its capitals drop their accents,** as Greek capitals usually do:
   `Παπαδόπουλος` and `ΠΑΠΑΔΟΠΟΥΛΟΣ`, or `Société` and `SOCIETE`. It also does with `O'Neil` and `O’Neil`,
   or if it's entered once as freight and once as handling.
6. **One invoice can't give each shipment its own freight.** With 400 entered for one shipment, the same
   invoice's 250 for another gets `duplicate_bill`. The bookkeeper has to alter the reference, or let the
   total be divided.
7. **A closing can stop all entries for minutes.** Products that sold out long ago still cost it time. On bug
   2's books it took 155 s, and with 30 warehouses 32 to 55 s. README.md gives 5 to 10 s for 100,000 products.
8. **Any seller can delete another's sale,** and it's gone for good.

### Harmless
- A sale that was waiting for a bill was still saved, about 8 s after its seller's token had been ended.
- With 200 sales waiting for a long bill, a sale of another product took 1 s, and with 600 up to 6 s.
  README.md lists as tested that they hold nobody else up. All of them were saved.
- The build before this one still starts on upgraded books, though README.md says that an older one won't.
  The four before it don't.
- A real bill's vendor and reference may be a single space.
