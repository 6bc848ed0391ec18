# Notes

## Rules that must always hold
1. I'm never sent a substitute that I've excluded: it isn't packed, and no rider can collect a bag with a substitute that I exclude at that moment. For a brand, that holds however either of us wrote its case, accents, spaces or punctuation. Approval never overrides an exclusion.
2. A substitute never makes a line cost me more, unless I approved that very substitute at that price.
3. A substitute that I've declined on a line is never packed for that line unless I then approve it.
4. My backup counts only on the line that I named it for, and lets no other product through.
5. I don't pay for what wasn't picked, or for a bag that wasn't handed over.
6. Each unit is refunded or redelivered once, whether I call it missing or faulty, and repeating a complaint gives me nothing more, even with other reasons. I never get back more than I was charged for a unit, so a complaint never refunds free weight, whether it's the ordered product's or a substitute's. README.md gives the exception for older picks.
7. A rider is never blamed for goods that are missing from a bag that they delivered sealed, or damaged in it, even if a complaint leaves out earlier faults. Nor are they blamed for spoiled or wrong goods, or for a bag just because an agent closed the order without it.
8. Of the units that a complaint finds missing, the picker, the shop and the rider are each named for exactly those that must have gone missing at their step, and the rest are `unknown`. That's the units in the step's bags that I'm still paying for once this complaint's faulty units are taken, less the good count (README.md). But it's never more than those bags held, less the units found missing before, those bags' faults and the good count. A bag's faults are the most units of the product that any one accepted complaint, this or an earlier one, has listed in it.
9. No other customer can see or change my order, and only its own picker and rider write their records.

## Other rules
### Orders
- A line keeps the price and the policy of when it was ordered. A new customer's policy is `ask`.
- A product that's out of stock can't be ordered. A product's size and measure never change.
- A backup needn't be in stock, and may be excluded, or be another line's product or backup. An order is refused if a backup doesn't exist (400 `unknown_product`), is its line's own product (400 `repeated_product`) or has another measure than its line (409 `other_measure`).
- Customers can't cancel an order themselves.
- Order ids are counted up across all customers. So a customer can tell from their own ids how many orders others have placed, but not whose they are or what's in them.

### Substitutes
- A substitute has to have the line's measure. Pieces aren't converted to grams.
- A substitute costs more if the line then costs more than the same amount of the ordered product, counting no more than was ordered. So less for the same money needs approval, and so does a larger, dearer package. So does any one pick that costs a whole cent more than the same amount of the ordered product, even if a cheaper pick makes up for it.
- A dearer backup can be approved even under `refuse`. Any other substitute goes by the policy, even beside the backup.
- An answer is to all of a line's picks, so declining a backup beside another substitute declines both.
- A customer can decline any substitute, or change their answer, until the order is packed. An unanswered question never expires: the picker matches the price, picks something else or leaves the line short. Under `ask`, even a matched price needs an answer.
- If a line's picks change while they stand declined, each of their substitutes is remembered, whatever the line cost. It's asked about whenever it's picked for that line again, whatever its bag, amount or price, and even if it was approved in between. A question that was never answered is no decline, and nor is an answer that was changed to `approved` before the picks changed.
- Sending a line's picks again, with the same goods, bags and charges, changes nothing. They keep their answer and their recorded free weight, even if the shelf price has changed.

### Brands
- Two brands are the same if they have the same letters and digits in the same order, whatever their case, accents, spaces, punctuation and symbols. So "Nestle" covers "NESTLÉ®", and "cocacola" covers "Coca-Cola", but "M&M's" doesn't cover "M and M's", nor "Meiji" "明治". Brands are stored and shown as they were typed.
- ø counts as o (not oe), ł as l, đ and ð as d, ı as i, and й as и. æ, œ and ß count as ae, oe and ss. þ, and some rare letters such as ɫ, only match themselves.
- A wide, raised or lowered letter or digit counts as the plain one, so "H₂O" is "H2O". ™ is a symbol, and not the letters TM.
- A mark that spells another sound is no accent, and has to match. Those include the vowel signs of Hindi and Thai, and the mark that turns カ into ガ. Greek ᾳ counts as αι.
- A brand with no letter or digit has to match as a whole, apart from case and the spaces around it. So "+" covers "+", but not "&".

### Prices and free weight
- A line may be overshot, but its picks are refused if it's full without one of their packages, or without all of a weighed substitute. Substitutes don't count against the ordered product.
- A substitute is priced and matched pick by pick, so what it costs can depend on how it's listed and bagged.
- A line with a substitute, or a redelivery, has no extra tenth: the ordered product is charged only up to the ordered amount. Its free weight is in the picks that overshoot the line's limit.
- A weighed substitute's pick has no free weight if it's charged its shelf price, even if that rounds down to nothing. If it's charged less, that's for the grams of the ordered amount that it covers, or the whole grams that its charge would buy at its shelf price, if that's more. The rest is free. Packaged goods have none.
- A fraction of a cent is dropped from a charge or a refund. Refunds of all of a pick's units add up to its charge.

### Delivery
- A rider has to collect at least one bag. Collecting none gets 409 `no_bags`, after any other refusal, and the order stays packed for any rider. They may hand over none.
- If a listed bag has an excluded substitute, and there's no other refusal, collecting gets 409 `excluded` and nothing is recorded. The message names such a bag, but not what's excluded. The other bags can still be collected.
- An agent who closes a `packed` order may list any of its bags as `sealed`. Each then counts as collected and handed over sealed, with no test of exclusions, and the order has no rider. The rest count as left at the shop. Listing one as `opened` gets 409 `unexpected_bag`, even if a bag is also listed twice.

### Complaints
- A complaint about what wasn't picked, or a bag that wasn't handed over, is explained, but gets no second remedy and no redelivery.
- A complaint is refused if an item's faults add up to more than `received` (400 `more_than_received`), or have one reason twice for one bag (400 `repeated_fault`). So it is if `bag` is left out and the product was handed over in several (409 `which_bag`), or if a bag's faults add up to more of the product than was handed over in it, or none was handed over at all (409 `not_in_bag`).
- A fault with no `bag` repeats a fault that names the product's one bag. A bag's faults may cover its free weight.
- What's owed is faulty first, up to the listed faults less the units already made good as faulty, and the rest is missing. Each fault in turn gives up to its quantity, less what earlier complaints took from its bag for its reason.
- The units that a fault's own bag lacks come from where missing units would, before the next fault is looked at. They keep their reason, and count from then on as made good from the bag that they were taken from.
- If a missing unit could have been in bags with different histories, it's put down to the earliest step. The units that a step's party is named for are taken before its `unknown` ones. A pick with both kinds shows two shortfalls, the named one first, whose cents are shared out as for successive losses.
- A line's shortfalls begin with what the shelf lacked, whose `reason` is `missing` even if it was substituted. The rest are listed by pick, until a unit of the order has been made good as faulty. From then on they're listed as they were taken, complaint by complaint, though an earlier decision reads as it did.
- A redelivery is a new order that takes no substitutes, and has no backups. Its goods stay on the first bill, so its own comes to zero, or is negative by what it lacked.

### Sizes
- An order has up to 200 lines, each for a different product, with up to 20 picks each, in bags numbered 1 to 100. A quantity or a size is at most 100,000, and a price 1,000,000 cents.
- A customer can have 100 orders open, and can exclude 100 brands and 1,000 products.
- A customer can't add a complaint to an order that has 100, but an agent can. A complaint has up to 200 items, with up to 20 faults each.
- A request's body is at most 64 KiB, which the longest exclusions can exceed if they're sent as `\u` escapes. A complaint's may be 256 KiB, to fit all of its faults.
