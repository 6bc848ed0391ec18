# Reviews

## 2027-01-07, at d70a006
I read the code, and tried these on the running server with Postgres:
- 3,000 random deliveries, with each missing or faulty unit reported in a complaint of its own, and blame compared with what really happened. Every refund was right, and no repeat paid again. Six showed the bug below.
- Backups, price matching, free weight, a product on two lines, and closed orders.
- Strangers of each role, repeated `Idempotency-Key`s, odd JSON and numbers, and brands in several scripts.
- Twelve complaints at once, an approval racing new picks and packing, and a restart while 800 complaints were being sent.
- The largest order, with 94 of the largest complaints. The slowest took 4 s, and its reply was about 80 MB.

### Bug: a rider is blamed for a carton that's missing from a bag delivered sealed
**Input.** Order 4 milks (1,000 ml, 150 cents). One goes in bag 1, two in bag 2 and one in bag 3. All are collected sealed. Bags 1 and 2 are handed over sealed, and bag 3 opened. In truth bag 2 has no milk in it, bag 1's carton is spoiled, and bag 3's is the wrong thing. Send four complaints that want refunds:

| | `received` | `faults` | The shortfall that it added (bag, reason, step, blamed) |
|-|-|-|-|
| 1 | 3 | none | 1, missing, packing, unknown |
| 2 | 3 | 1 `spoiled` in bag 1 | 2, spoiled, picking, unknown |
| 3 | 3 | that, and 1 `wrong` in bag 3 | 2, spoiled, picking, unknown |
| 4 | 2 | none | **3, missing, transit, rider** |

**The right answer.** The last one doesn't name the rider. Complaint 3 is on record that bag 3's only carton arrived, so both missing cartons are from bag 2, which was delivered sealed. SPEC.md and NOTES.md's rule 3 forbid blaming the rider for that. NOTES.md lets a later complaint leave out faults that were made good, and says of units that are found "missing" in this way that "Rule 12 keeps anyone from being named for those".

**What it did.** The trace names the rider, and recorded blame is never changed. If complaint 4 lists the two faults again, the same carton is `unknown`. If bag 3 is collected opened, the shop is wrongly named in the same way. The refunds are right.

### For the owner to decide
Each of these follows README.md or NOTES.md, but could hurt someone. I saw them all.
1. **A rider can keep a bag, and the shop is blamed.** Collect a bag as `opened`, and leave it out of the hand-over. The trace shows 1,000 collected and 0 delivered, yet says `collection` and `shop`.
2. **A refund can depend on the order of the lines.** Order a milk (150) and an oat drink (300). The milk is replaced by a price-matched oat drink in the same bag, and one of the two goes missing. If the milk is line 1, the refund is 150, and no redelivery is given even if it's wanted. If it's line 2, the refund is 300, or the drink is redelivered.
3. **A second fault that's reported by itself gets nothing.** Of 3 received, report 1 `spoiled` in bag 1, and later just 1 `spoiled` in bag 2. Faults are totals, so the second complaint is accepted and refunds 0, though it's another bag's carton.
4. **The trace can show a fault that nobody reported.** Complaint 3 above reports a wrong item in bag 3, and is traced as a second spoiled carton in bag 2. Damage in a rider's opened bag disappears in the same way.
5. **Free weight can make delivered goods free.** Order 1,000 g, with 1,100 g picked in bag 1 and 1,000 g in bag 2. If only bag 2 arrives, the customer has all that they ordered, and the bill is 0.
6. **A single gram gets its own redelivery.** Lowering `received` a gram at a time made 100 redeliveries from one order, though the customer still had the ordered weight. Two such orders left them with 200 open, past the limit of 100.
7. **Closing an order while it's being picked blames the shop.** A line that was picked in full is traced as missing at `picking`, with `blamed` as `shop`.
8. **A dearer backup still holds up packing,** with 409 `awaiting_approval`. That's NOTES.md's open question.
