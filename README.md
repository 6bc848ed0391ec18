# Grocery substitutions and shortfalls

An HTTP service on Postgres that matches what a customer ordered, what the shop picked and what the rider delivered. It prices substitutes and weighed goods, settles the bill, and answers each complaint with a refund or a redelivery and the step where the goods went missing or went wrong. SPEC.md is the brief, and NOTES.md has the rules and the open questions.

## Running it
It needs Postgres 14 or later. This builds it, and serves it at http://127.0.0.1:8080 on a development database:

    stet build
    export ADMIN_TOKEN=choose-a-long-secret
    kit/bin/with-database tmp/main &

In production, set DATABASE_URL, and HOST, PORT and HOSTS (the names that it answers to) as needed. It creates its tables when it starts, and several copies can share them. It has no rate limits, which are left to a proxy in front of it.

On an empty database, this takes an order from the shelf to a complaint:

    call() { curl -s "127.0.0.1:8080$3" -X "$2" -H "Authorization: Bearer $1" ${4:+--json "$4"}; echo; }
    join() {
      id=$(call $ADMIN_TOKEN POST /accounts "{\"name\":\"$1\",\"role\":\"$2\"}" | tr -dc 0-9)
      call $ADMIN_TOKEN POST /accounts/$id/token | cut -d'"' -f4
    }
    ann=$(join Ann customer) pat=$(join Pat picker) ray=$(join Ray rider) abe=$(join Abe agent)

    call $ADMIN_TOKEN POST /products '{"name":"Milk 1 l","measure":"milliliters","size":1000,"price_cents":150,"contains":["milk"]}'
    call $ADMIN_TOKEN POST /products '{"name":"Milk 500 ml","measure":"milliliters","size":500,"price_cents":90,"contains":["milk"]}'
    call $ann PUT /preferences '{"substitution":"allow","exclusions":{"ingredients":["peanut"]}}'
    call $ann POST /orders '{"lines":[{"product_id":1,"quantity":2}]}'

    # One liter is replaced by two halves. They cost more, so Ann has to approve.
    call $pat POST /orders/1/start
    call $pat PUT /orders/1/lines/1/picks '{"picks":[{"bag":1,"product_id":1,"quantity":1},{"bag":2,"product_id":2,"quantity":2}]}'
    call $ann POST /orders/1/lines/1/answer '{"revision":1,"answer":"approved"}'
    call $pat POST /orders/1/pack
    call $ray POST /orders/1/collect '{"bags":[{"number":1,"seal":"sealed"},{"number":2,"seal":"sealed"}]}'
    call $ray POST /orders/1/hand-over '{"bags":[{"number":1,"seal":"sealed"},{"number":2,"seal":"sealed"}]}'

    # Only one half arrived. Its bag was sealed, so it went missing in packing. The bill falls to 240.
    call $ann POST /orders/1/complaints '{"wants":"refund","items":[{"product_id":2,"received":1}]}'
    call $ann GET /orders/1/bill
    call $abe GET /orders/1/trace

## The API
Money is in cents. A `quantity` counts packages, or grams of a product that `is_weighed`. An `amount` is in the product's `measure`: `grams`, `milliliters` or `pieces`. An order goes from `placed` to `picking`, `packed`, `collected` and `settled`.

| Who | Route | |
|-|-|-|
| admin | `POST /accounts`, `POST /accounts/:id/token` | Adds a `customer`, `picker`, `rider`, `agent` or `admin`, and replaces their token |
| admin | `POST /products`, `PATCH /products/:id` | `price_cents` buys `size`, which is a package or, if it's weighed, that many grams. A product also has a `brand` and `is_in_stock`. src/goods.stet lists what `contains` may hold |
| all | `GET /products`, `GET /products/:id` | |
| customer | `GET` and `PUT /preferences` | `substitution` is `allow`, `ask` or `refuse`. `exclusions` has `ingredients`, `brands` and `product_ids` |
| customer | `POST /orders` | A line may have its own `substitution`, and a `backup_product_id` |
| all but admin | `GET /orders?status=&customer_id=`, `GET /orders/:id` | Customers see their own, pickers and riders those that are waiting or that they took, and agents all |
| picker | `POST /orders/:id/start`, `GET /orders/:id/exclusions` | Takes the order |
| picker | `PUT /orders/:id/lines/:number/picks` | Replaces the line's picks. With `"match_price":true`, the shop bears a substitute's extra cost |
| customer | `POST /orders/:id/lines/:number/answer` | `approved` or `declined`, for the line's `revision` |
| picker | `POST /orders/:id/pack` | Seals the bags, unless a substitute is excluded, declined or waiting for approval |
| rider | `POST /orders/:id/collect`, `POST /orders/:id/hand-over` | Lists each bag as `sealed` or `opened`. At least one has to be collected, and none with an excluded substitute. Handing over settles the order |
| agent | `POST /orders/:id/close` | Settles an order that has stalled. `bags` lists any that arrived, as for a hand-over |
| customer, agent | `GET /orders/:id/bill` | |
| customer, agent | `POST` and `GET /orders/:id/complaints`, `GET /orders/:id/complaints/:number` | Says what quantity of each product was `received` in this delivery, with any `faults`, and `wants` a `refund` or a `redelivery` |
| agent | `GET /orders/:id/trace` | The amounts ordered, picked, collected and delivered, every shortfall, and the picker's and rider's ids |

A list takes `limit`, and `after` with the last page's `next`. A write can be retried safely under an `Idempotency-Key` header. A refusal has an `error`, and usually a `code`.

| The goods | `step` | `blamed` |
|-|-|-|
| Weren't picked, or were substituted | `picking` | `shop` |
| Are missing from a bag that stayed sealed | `packing` | `picker` |
| Were in a bag that was left at the shop, or was collected opened and then handed over | `collection` | `shop` |
| Are missing from a bag that was collected sealed, and handed over opened | `transit` | `rider` |
| Were in a bag that was collected, whatever its seal, and left out of the rider's hand-over | `transit` | `rider` |
| Were in a bag that was collected, whatever its seal, and isn't listed by the agent who closes the order | `transit` | `unknown` |

Of the missing units, a complaint names a party only for those that must have gone missing at their step, and the rest are `unknown`. If ten cartons were in a sealed bag and one in an opened bag, and one arrived, nine are the picker's and one is `unknown`. None of the three is named for more missing units than the bags at their step held, less those found missing before, those bags' faults and the good count. A bag's faults are the most units of the product that any one accepted complaint has listed in it, so leaving them out of a later complaint doesn't lift that limit.

### Exclusions at collection
Collecting tests the listed bags' substitutes as packing does, by the exclusions and the catalog as they then stand. If one is excluded, and there's no other refusal, it gets 409 `excluded` and nothing is recorded. The message names such a bag, but not what's excluded. The other bags can still be collected, and that one is refunded as left at the shop.

**A change after collection comes too late.** A bag that a rider has collected is delivered with no warning, whatever is then excluded or added to the catalog.

### If a collection wasn't recorded
An agent who closes a `packed` order may list any of its bags as `sealed`. Each then counts as collected and handed over sealed, with no test of exclusions, and the order has no rider. The rest count as left at the shop.

**Such a bag can't be listed as `opened`,** since nobody can say who opened it. That gets 409 `unexpected_bag`, and if the bag is left out instead, it's refunded in full.

### Free weight
A complaint makes good only the weight that was charged for. The ordered product's weight is free beyond the line's limit (NOTES.md). A weighed substitute's pick has no free weight if it's charged its shelf price. If it's charged less, that's for the grams of the ordered amount that it covers, or the whole grams that its charge would buy at its shelf price, if that's more. The rest is free.

**Older picks can still have free weight refunded.** It's recorded with the pick, and picks from before these rules gain none.

### Backups
A line's `backup_product_id` is the customer's second choice, and is shown beside its `substitution`. Whatever the policy, the picker may use it for all or part of that line without asking. Any other substitute goes by the policy. A backup is charged, shown, traced and refunded like any substitute. So it's still refused if it's excluded, and needs approval if it costs more or has been declined.

| An order is refused with | If a backup |
|-|-|
| 400 `unknown_product` | Doesn't exist |
| 400 `repeated_product` | Is its line's own product |
| 409 `other_measure` | Has another measure than its line |

### Faulty goods
A complaint's item may list up to 20 `faults`. This one says that six cartons arrived, and two of them were sour:

    {"product_id":1,"received":6,"faults":[{"reason":"spoiled","quantity":2,"bag":1}]}

Like `received`, faults are totals for the delivery. `bag` may be left out if the product was handed over in just one. Faulty units are refunded or redelivered as missing ones are, and each shortfall's `reason` is its fault, or else `missing`. NOTES.md says which units are taken.

| `reason` | `step` | `blamed` |
|-|-|-|
| `spoiled` | `picking` | `shop` |
| `wrong`, if something else came in its place | `packing` | `picker` |
| `damaged` | By its bag's seals, as above | That step's party |

If a fault's bag has too few units left to make good, the rest come from other bags and are `unknown`.

| A complaint is refused with | If |
|-|-|
| 400 `more_than_received` | An item's faults add up to more than `received` |
| 400 `repeated_fault` | An item has one reason twice for one bag |
| 409 `which_bag` | `bag` is left out, and the product was handed over in several |
| 409 `not_in_bag` | A bag's faults add up to more of the product than was handed over in it, or none was handed over at all |

## When two brands are the same
Two brands are the same if they have the same letters and digits in the same order, whatever their case, accents, spaces, punctuation and symbols. So excluding "Nestle" keeps out "Nestlé" and "NESTLÉ®", and "cocacola" keeps out "Coca-Cola". That's checked at the pick, at packing and at collection. Brands are stored and shown as they were typed.

- Part of a name is no match, and nor is another spelling. "Nestle" doesn't cover "Nestlé S.A.", nor "Muller" "Mueller", "M&M's" "M and M's", or "Meiji" "明治". Exclude each of them.
- ø counts as o (not oe), ł as l, đ and ð as d, ı as i, and й as и. æ, œ and ß count as ae, oe and ss. þ, and some rare letters such as ɫ, only match themselves.
- A wide, raised or lowered letter or digit counts as the plain one, so "H₂O" is "H2O". ™ is a symbol, and not the letters TM.
- A mark that spells another sound is no accent, and has to match. Those include the vowel signs of Hindi and Thai, and the mark that turns カ into ガ. Greek ᾳ counts as αι.
- A brand with no letter or digit has to match as a whole, apart from case and the spaces around it. So "+" covers "+", but not "&".

## What's proved, and what's tested
### Proved
These hold of the functions that decide, for all inputs on which they return. Reading their inputs from the database, and saving their answers there, is only tested.

**Substitutes** (src/packing.stet, src/picked_lines.stet, src/substitutes.stet)
- No excluded substitute is packed. For a brand that holds whatever its case, trusting the Unicode library. That it also holds whatever its accents, spaces, punctuation and symbols, and that other brands are told apart, is only tested.
- Without approval, a line with a substitute costs no more than the same amount of the ordered product, or than the line did when it was ordered. Nor is any one pick a whole cent dearer than that much of the ordered product.
- Under `ask`, every substitute but that line's own backup needs approval. A backup that's the only substitute waits for an answer just if it costs more or was declined before.
- An answer is dropped when the picks or their prices change, and can't be given to an earlier revision. But substitutes that stood declined are remembered, and aren't packed for that line without approval.
- An order with nothing excluded, declined or waiting for an answer can always be packed. Its bags are just those that hold a pick.
- The check at collection names a bag just if one of those listed has an excluded substitute, and it names such a one.

**Prices** (src/pricing.stet, src/lines.stet)
- The picks have the goods and the bags that the picker gave. Under `refuse`, they have no substitute but that line's own backup.
- A line with no substitute costs its actual amount at the ordered price, however it's split between bags. That goes up to the ordered amount or, if it's weighed, a tenth more. Any weight beyond that is recorded as free.
- A substitute costs its shelf price. If it's price-matched, it costs the ordered price of what it stands in for, if that's less.
- A weighed substitute has just the free weight given under "Free weight", and packaged goods have none. But for a fraction of a cent, any weighed pick's charge would buy all of its weight that isn't free, at the ordered price or the shelf's.
- A redelivery's line has no backup, and can't cost more than was paid for it.
- Acceptable goods that fit in the line are never refused, and nor is any weight of the ordered product alone. A package that the line is full without always is. That a substitute may overshoot, and that a spare weighed one is refused, is only tested.

**Blame** (src/bags.stet, src/losses.stet, src/faults.stet)

A customer can't say which bag a missing unit belonged in, so the service chooses one. These proofs go by that choice, and are about one complaint at a time. That nobody is named for more than they really lost over several complaints, even if some leave out earlier faults, is only tested.
- A missing or damaged unit is at the step that its bag's seals give. So it's never the rider's if that bag was delivered sealed.
- A spoiled unit is at `picking`, and a wrong one at `packing`, so neither is ever the rider's.
- If a complaint lists no faults, the picker, the shop and the rider are each named for exactly as many missing units as are still being paid for in their bags, less the good count (NOTES.md), and up to the limit below. The rest are `unknown`.
- With or without faults, none of them is named for more missing units than their bags held, less those found missing before, those bags' faults and the good count. A bag's faults are the most that this complaint or any one earlier has listed in it. Finding the earlier complaints is only tested.
- Splitting a pick's missing units into named and `unknown` ones counts no unit twice, and doesn't change what they're worth.
- A bag that wasn't handed over is lost in `transit` if it was collected, whatever its seal, and otherwise at `collection`. It's `unknown` just if it was collected and an agent closed the order.

**Making good** (src/losses.stet, src/faults.stet, src/remedies.stet, src/bills.stet)
- Settling refunds every unit and cent of the undelivered bags, including free items.
- Faults are always refused in the four cases under "Faulty goods".
- A complaint finds exactly as many units of a product as were charged for and aren't yet made good, beyond the good count. Each is worth its share of the charge, and no pick gives more units than it has left.
- As many of those are faulty as are listed beyond the ones already made good as faulty, if that many are owed.
- If a complaint is repeated straight away, with the same `received` and no more faulty units, it's owed nothing, whatever the reasons and bags. Repeating it after other complaints is only tested.
- Each loss gets one remedy. That's a redelivery just when one is wanted, the item is the ordered product and in stock, and the order isn't a redelivery itself.
- A redelivery has one line for each product, with just the units and cents that were lost.
- The bill's total is the picks, less the refunds and anything prepaid, and each of its lines has that line's own figures.

**What an agent is shown** (src/shortfalls.stet, src/support.stet)
- An order's shortfalls are what the shelf lacked and each recorded loss, once, with its product, amount, bag, reason, step, remedy and cents. `blamed` is the step's party if the loss was recorded as certain, and otherwise `unknown`.
- Each line of a trace has the amounts that were ordered, picked, and in the bags that were collected and delivered.

### Proved of the routes
- **Who may write** (src/access.stet). No route, including one that's added later, can write to an order or its records without having locked or just created it. Only its customer can answer for a substitute, and saving picks clears the answer. Only its own picker records picks and packs them, and only while it's being picked. A rider can only collect a packed order, which makes it theirs, and hand over their own. An agent can close it, which may discard picks or record bags. Only its customer or an agent can complain. Its status only moves forward, and its customer never changes. These go by the order as it was when it was locked, and by the table that's written, not its columns. They trust src/access.stet to take the lock, and to hand out no other way to write.
- **Saving what was decided.** The route that packs checks the picks that it read after locking the substitutes, against exclusions that it read after locking the customer, before it saves the order as packed. Settling hands on the losses that it found to be saved as refunds, before it saves the order as settled. If an agent is closing the order, none of those names the rider. The route that collects never saves an order as collected unless a bag was listed, and no listed bag has an excluded substitute, by picks and exclusions that it read under the same two locks as packing. Carrying out a complaint's plan hands on each of its losses with the remedy that it was given. Any lines that it saves for a redelivery are the plan's, but that it saves them at all is only tested.

### Checked as it runs
- **Who may see.** Each order that's opened or listed is tested against the caller, on every call, apart from the SQL that found it. It's proved that no order passes that test for another customer, or for another picker or rider unless it's waiting for one. The compiler lets no module but src/access.stet reach an order's records without an order that has passed.
- **The database** checks each commit, whichever program makes it (src/database.stet). It refuses:
  - to pack a substitute that's declined, not wanted or still waiting for an answer, which includes one that costs more than the same amount of the ordered product, even if it's the backup. It goes by the line's total and its latest answer, so only the server compares each pick's price and remembers an earlier decline
  - to pack a substitute whose product, ingredient or brand is excluded, or to add or edit a pick afterward. It knows fewer spellings than the server does: it ignores case, Western European accents and common punctuation in a brand that then comes to a to z and digits, and compares any other as it was typed. Only the server checks again at collection
  - to blame a rider for a bag that was delivered sealed, or for spoiled or wrong goods
  - to make good more units or cents than a pick had.

### Only tested
- What each SQL statement reads, writes and locks, including that an order's records are that order's. No proof sees into a statement.
- Which backups an order may name.
- That sending the same picks again keeps their answer and their free weight.
- Which bags an agent may list when closing an order, and what's recorded of them.
- Signing in, which roles each route admits, and that preferences are private.
- That the routes pass the right values between those functions and into their replies, apart from the above. That includes finding the picks of a complaint's products, and choosing what its decision shows.
- That faults which could be true are accepted, and which code refuses the others. Which fault and bag each faulty unit is taken for, and so its reason and whether it's `unknown`. That a faulty loss shares no unit with another of its complaint's. That a complaint with faults names each party for all the missing units that it should.
- Which of a step's picks a complaint takes its units from, and the order of the shortfalls and of a route's refusals.
- That no count, status or refusal gives away another customer's order. One test has two customers try each other's data on every route, and another compares every reply to a customer with and without another's orders. Neither measures time, and order ids do tell how many orders there are (NOTES.md).
- The limits on sizes and counts, and races, retries and crashes, of which the simulations try a sample.

src/packing.tests tries drawn spellings of an excluded brand, every space, punctuation mark and symbol in Unicode, and every Latin, Greek and Cyrillic letter. src/losses.tests and src/faults.tests check each unit's reason and blame against slow models, and against what really happened. test/real_size.py runs two real servers through the largest order, handed over, closed before and after collection, filled with backups and with a fault in every pick, and through 200 random ones whose bills have to equal the value of what arrived in good order.
