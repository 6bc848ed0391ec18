# Reviews

## 2027-01-07, at d70a006
I read the code, and tried these on the running server with Postgres:
- 3,000 random deliveries, with each missing or faulty unit reported in a complaint of its own, and blame compared with what really happened. Every refund was right, and no repeat paid again. Six showed the bug below.
- Backups, price matching, free weight, a product on two lines, and closed orders.
- Strangers of each role, repeated `Idempotency-Key`s, odd JSON and numbers, and brands in several scripts.
- Twelve complaints at once, an approval racing new picks and packing, and a restart while 800 complaints were being sent.
- The largest order, with 94 of the largest complaints. The slowest took 4 s, and its reply was about 80 MB.

### Bug: a rider is blamed for a carton that's missing from a bag delivered sealed
**Input.** Order 4 milks (1,000 ml, 150 cents). One goes in bag 1, two in bag 2 and one in bag 3. All are collected sealed. Bags 1 and 2 are handed over sealed, and bag 3 opened. In truth bag 2 has no milk in it, bag 1's carton is spoiled, and bag 3's is the wrong thing. Send four complaints that want refunds:

| | `received` | `faults` | The shortfall that it added (bag, reason, step, blamed) |
|-|-|-|-|
| 1 | 3 | none | 1, missing, packing, unknown |
| 2 | 3 | 1 `spoiled` in bag 1 | 2, spoiled, picking, unknown |
| 3 | 3 | that, and 1 `wrong` in bag 3 | 2, spoiled, picking, unknown |
| 4 | 2 | none | **3, missing, transit, rider** |

**The right answer.** The last one doesn't name the rider. Complaint 3 is on record that bag 3's only carton arrived, so both missing cartons are from bag 2, which was delivered sealed. SPEC.md and NOTES.md's rule 3 forbid blaming the rider for that. NOTES.md lets a later complaint leave out faults that were made good, and says of units that are found "missing" in this way that "Rule 12 keeps anyone from being named for those".

**What it did.** The trace names the rider, and recorded blame is never changed. If complaint 4 lists the two faults again, the same carton is `unknown`. If bag 3 is collected opened, the shop is wrongly named in the same way. The refunds are right.

### For the owner to decide
Each of these follows README.md or NOTES.md, but could hurt someone. I saw them all.
1. **A rider can keep a bag, and the shop is blamed.** Collect a bag as `opened`, and leave it out of the hand-over. The trace shows 1,000 collected and 0 delivered, yet says `collection` and `shop`.
2. **A refund can depend on the order of the lines.** Order a milk (150) and an oat drink (300). The milk is replaced by a price-matched oat drink in the same bag, and one of the two goes missing. If the milk is line 1, the refund is 150, and no redelivery is given even if it's wanted. If it's line 2, the refund is 300, or the drink is redelivered.
3. **A second fault that's reported by itself gets nothing.** Of 3 received, report 1 `spoiled` in bag 1, and later just 1 `spoiled` in bag 2. Faults are totals, so the second complaint is accepted and refunds 0, though it's another bag's carton.
4. **The trace can show a fault that nobody reported.** Complaint 3 above reports a wrong item in bag 3, and is traced as a second spoiled carton in bag 2. Damage in a rider's opened bag disappears in the same way.
5. **Free weight can make delivered goods free.** Order 1,000 g, with 1,100 g picked in bag 1 and 1,000 g in bag 2. If only bag 2 arrives, the customer has all that they ordered, and the bill is 0.
6. **A single gram gets its own redelivery.** Lowering `received` a gram at a time made 100 redeliveries from one order, though the customer still had the ordered weight. Two such orders left them with 200 open, past the limit of 100.
7. **Closing an order while it's being picked blames the shop.** A line that was picked in full is traced as missing at `picking`, with `blamed` as `shop`.
8. **A dearer backup still holds up packing,** with 409 `awaiting_approval`. That's NOTES.md's open question.

## 2027-01-07, second review, at 34199df
I read the code, and tried what the first review didn't, on the running server with Postgres. Its bug is still there.
- 3,000 random orders and their 2,618 redeliveries, mixing substitutes, matched prices, weighed goods and lost bags. Their 9,148 complaints always listed the earlier faults, and each was repeated after the others. The sums agreed, no repeat paid, nobody was named for more than they lost, and each decision read back the same.
- 54 crashes (`kill -9`) and 34 cuts of the database's connections, while eight clients retried under `Idempotency-Key`s on two servers. None of 19,484 orders was lost, doubled or wrongly billed. I didn't crash Postgres itself.
- Upgrades from five earlier builds, with 300 orders each. Orders, bills, traces and decisions read as before, and unfinished orders could be packed.
- Reading an order while its picks change, which never showed one revision with another's price. Brands such as `NULL` and `{a,b}`, nulls in edits, and counts up to 2^63 - 1.
- 500,000 stored orders (the slowest call took 0.06 s), one product in all 4,000 picks, and the largest order through all 100 complaints (2.4 s).

### Bug: a price-matched substitute's free weight is refunded
**Input.** Apples cost 300 cents for 1,000 g and pears 400, and both are weighed. Order 1,000 g of apples under `allow`. The picker records 1,000 g of pears in bag 1 and 900 g in bag 2, both with `match_price`. The line shows them as charged 300 and 0. Both bags are collected and handed over sealed, but bag 2's pears aren't in it. The customer complains with `received` 1000 for the pears.

**The right answer.** No refund, and a bill of 300. They have all of the weight that they ordered and were charged for. NOTES.md says "A complaint only makes good weight that was charged for, so whoever has that much is missing nothing", and rule 4 that they never get back more than they were charged for a unit. The bill does stay at 300 if bag 2 isn't handed over, or if its 900 g are reported spoiled. The ordered product's free weight isn't refunded either.

**What it did.** It refunded 270, as 900 g missing from bag 1, so 1,000 g of pears cost 30. A smaller overshoot does it too: with 200 g in bag 2, it refunded 60.

### For the owner to decide
These are in addition to the eight above. Each looks deliberate, but could hurt someone. I saw them all.
1. **The same cartons can be refunded twice.** Of six milks, report `received` 6 with 2 `spoiled`, which refunds 300. A later complaint that gives the four good ones as `received` 4 refunds 300 more and names the picker, or the rider if their bag was opened. Likewise someone who got one of two milks and a wrong item, and says `received` 1 with 1 `wrong`, is refunded both. Rule 4 only holds if every caller counts faulty units in `received`.
2. **An allergen that's found after packing is delivered with no warning.** Pack a substitute for a customer who excludes peanut, and then add peanut to its `contains`. It's collected and handed over as usual. An ordered product that gains peanut after the order is placed is even picked and packed afresh for a redelivery.
3. **A rider stays blamed when later records clear them.** If they leave a bag out of the hand-over by mistake, and the customer then reports that everything arrived, the trace still names the rider and the refund stands. So it does if a carton that was reported `damaged` in their opened bag is then reported as `spoiled`.
4. **If a rider's phone dies before they record the collection, the order is free and the shop is blamed.** The agent who closes it can't list the bags that arrived (409 `unexpected_bag`).
5. **Free weight that was picked before eb04de5 is still refunded.** Of 1,000 g ordered and 1,500 g picked, charged 330, `received` 1100 refunds 88 and names the picker. Only a comment on the migration says so.
6. **Signs that look alike make different brands.** Excluding "Nº5" (with an ordinal) lets "N°5" (with a degree sign) through, and excluding "№5" lets "No 5" through.
