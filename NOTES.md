# Notes

## Rules that must always hold
1. I'm never sent a substitute that I've excluded: it isn't packed, and no rider can collect a bag with a substitute that I exclude at that moment. For a brand, that holds however either of us wrote its case, accents, spaces or punctuation. Approval never overrides an exclusion.
2. A substitute never makes a line cost me more, unless I approved that very substitute at that price.
3. A substitute that I've declined on a line is never packed for that line unless I then approve it.
4. My backup counts only on the line that I named it for, and lets no other product through.
5. I don't pay for what wasn't picked, or for a bag that wasn't handed over.
6. Each unit is refunded or redelivered once, whether I call it missing or faulty, and repeating a complaint gives me nothing more, even with other reasons. I never get back more than I was charged for a unit, so a complaint never refunds free weight, whether it's the ordered product's or a substitute's. README.md gives the exception for older picks.
7. A rider is never blamed for goods that are missing from a bag that they delivered sealed, or damaged in it, even if a complaint leaves out earlier faults. Nor are they blamed for spoiled or wrong goods, or for a bag just because an agent closed the order without it.
8. Of the units that a complaint finds missing, the picker, the shop and the rider are each named for exactly those that must have gone missing at their step, and the rest are `unknown`. That's the units in the step's bags that I'm still paying for once this complaint's faulty units are taken, less the good count. But it's never more than those bags held, less the units found missing before, those bags' faults and the good count. A bag's faults are the most units of the product that any one accepted complaint, this or an earlier one, has listed in it.
9. No other customer can see or change my order, and only its own picker and rider write their records.

## Other rules
- A new customer is asked about every substitute, until they choose otherwise.
- A line keeps the price and the policy of when it was ordered. Exclusions and ingredients are read afresh at each pick, at packing and at collection, and a change after collection comes too late. They aren't read when an agent records bags that have already arrived.
- Exclusions apply to substitutes alone, so a customer can order a product that they've excluded.
- A line may name a backup: another product of the same measure, which needn't be in stock, and may be another line's product or backup. On that line it's treated as a substitute is under `allow`, whatever the policy. Any other substitute goes by the policy, even beside the backup.
- Naming a backup approves no price, and lifts no exclusion or decline. An excluded one can be named, and a dearer one can be approved even under `refuse`. An answer is to all of a line's picks, so declining a backup beside another substitute declines both.
- A substitute has to have the line's measure. Pieces aren't converted to grams.
- A substitute costs more if the line then costs more than the same amount of the ordered product, counting no more than was ordered. So less for the same money needs approval, and so does a larger, dearer package. So does any one pick that costs a whole cent more than the same amount of the ordered product, even if a cheaper pick makes up for it.
- A customer can decline any substitute, or change their answer, until the order is packed. An unanswered question never expires: the picker matches the price, picks something else or leaves the line short. Under `ask`, even a matched price needs an answer.
- If a line's picks change while they stand declined, each of their substitutes is remembered, whatever the line cost. It's asked about whenever it's picked for that line again, whatever its bag, amount or price, and even if it was approved in between. A question that was never answered is no decline, and nor is an answer that was changed to `approved` before the picks changed.
- A line may be overshot, but its picks are refused if it's full without one of their packages, or without all of a weighed substitute. Substitutes don't count against the ordered product.
- A substitute is priced and matched pick by pick, so what it costs can depend on how it's listed and bagged.
- Weight beyond a tenth over the order is recorded, and is free. A line with a substitute, or a redelivery, has no such leeway: the ordered product is charged only up to the ordered amount.
- A substitute that's charged its shelf price has no free weight, even if that price rounds down to nothing.
- Sending a line's picks again, with the same goods, bags and charges, changes nothing. They keep their answer and their recorded free weight, even if the shelf price has changed.
- A complaint only makes good weight that was charged for, so whoever has that much is missing nothing. The free weight is in the picks that overshoot the line, and a bag that wasn't handed over is refunded what its own picks were charged.
- A fraction of a cent is dropped from a charge or a refund. Refunds of all of a pick's units add up to its charge.
- A unit of weighed goods is a gram, so a short weight can be complained about.
- A seal is the rider's word, at the shop and at the door. Nobody countersigns.
- A rider has to collect at least one bag. Collecting none gets 409 `no_bags`, after any other refusal, and the order stays packed for any rider. They may hand over none.
- A customer's count is believed. A complaint is decided at once, with no deadline and no test for fraud.
- The service moves no money. It works out the bill and its refunds, in one currency and from one catalog, with no tax or delivery fee.
- What wasn't picked isn't charged for, and a bag that wasn't handed over is refunded when the order is settled. A complaint about either is explained, but gets no second remedy and no redelivery.
- `received` includes faulty units, and both it and the faults are totals for the delivery. A product's *good count* is `received` less the listed faults, or less the units already made good as faulty if that's more, and at least zero. The customer is owed what was charged for and not yet made good, beyond that. So after two spoiled cartons of six are refunded, `received` 4 means that two others are missing.
- What's owed is faulty first, up to the listed faults less the units already made good as faulty, and the rest is missing. Each fault in turn gives up to its quantity, less what earlier complaints took from its bag for its reason.
- If a fault's bag has too few units left, the rest come from where missing units would, before the next fault is looked at. They keep their reason, are `unknown`, and count from then on as made good from the bag that they were taken from. So a later complaint that lists that fault again takes it again, in place of a new one, whose units can then be found "missing". Rule 8 keeps anyone from being named for those.
- A fault with no `bag` is in the product's one bag that was handed over, so it repeats a fault that names that bag. A bag's faults may cover its free weight.
- If a missing unit could have been in bags with different histories, it's put down to the earliest step. The units that a step's party is named for are taken before its `unknown` ones. A pick with both kinds shows two shortfalls, the named one first, whose cents are shared out as for successive losses.
- How blame is given never changes the size of a bill, a refund or a redelivery. A recorded shortfall keeps its blame, so a count that's lowered over several complaints can leave more units `unknown` than one complaint would.
- A customer who wants a redelivery gets one, unless the item was a substitute, is out of stock, or is missing or faulty in a redelivery. Those are refunded.
- A line's shortfalls begin with what the shelf lacked, whose `reason` is `missing` even if it was substituted. The rest are listed by pick, until a unit of the order has been made good as faulty. From then on they're listed as they were taken, complaint by complaint, though an earlier decision reads as it did. Those of a complaint from before there were faults stay by pick.
- A redelivery is a new order that takes no substitutes, and has no backups. Its goods stay on the first bill, so its own comes to zero, or is negative by what it lacked.
- Order ids are counted up across all customers. So a customer can tell from their own ids how many orders others have placed, but not whose they are or what's in them.
- Closing an order that's still being picked discards its picks. Customers can't cancel an order themselves.
- A rider's records can't be corrected once they're sent, and a complaint can't be withdrawn.
- A product that's out of stock can't be ordered. A product's size and measure never change.
- An order has up to 200 lines, each for a different product, with up to 20 picks each, in bags numbered 1 to 100. A quantity or a size is at most 100,000, and a price 1,000,000 cents. A customer can have 100 orders open, and can't add a complaint to an order that has 100. A complaint has up to 200 items, with up to 20 faults each. A customer can exclude 100 brands and 1,000 products.
- A request's body is at most 64 KiB, which the longest exclusions can exceed if they're sent as `\u` escapes. A complaint's may be 256 KiB, to fit all of its faults.
