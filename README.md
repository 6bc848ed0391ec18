# Grocery substitutions and shortfalls

An HTTP service on Postgres that matches what a customer ordered, what the shop picked and what the rider delivered. It prices substitutes and weighed goods, settles the bill, and answers each complaint with a refund or a redelivery and the step where the goods went missing. SPEC.md is the brief, and NOTES.md has the rules and the open questions.

## Running it
It needs Postgres 14 or later. This builds it, and serves it at http://127.0.0.1:8080 on a development database:

    stet build
    export ADMIN_TOKEN=choose-a-long-secret
    kit/bin/with-database tmp/main &

In production, set DATABASE_URL, and HOST, PORT and HOSTS (the names that it answers to) as needed. It creates its tables when it starts, and several copies can share them.

On an empty database, this takes an order from the shelf to a complaint:

    call() { curl -s "127.0.0.1:8080$3" -X "$2" -H "Authorization: Bearer $1" ${4:+--json "$4"}; echo; }
    join() {
      id=$(call $ADMIN_TOKEN POST /accounts "{\"name\":\"$1\",\"role\":\"$2\"}" | tr -dc 0-9)
      call $ADMIN_TOKEN POST /accounts/$id/token | cut -d'"' -f4
    }
    ann=$(join Ann customer) pat=$(join Pat picker) ray=$(join Ray rider) abe=$(join Abe agent)

    call $ADMIN_TOKEN POST /products '{"name":"Milk 1 l","measure":"milliliters","size":1000,"price_cents":150,"contains":["milk"]}'
    call $ADMIN_TOKEN POST /products '{"name":"Milk 500 ml","measure":"milliliters","size":500,"price_cents":90,"contains":["milk"]}'
    call $ann PUT /preferences '{"substitution":"allow","exclusions":{"ingredients":["peanut"]}}'
    call $ann POST /orders '{"lines":[{"product_id":1,"quantity":2}]}'

    # One liter is replaced by two halves. They cost more, so Ann has to approve.
    call $pat POST /orders/1/start
    call $pat PUT /orders/1/lines/1/picks '{"picks":[{"bag":1,"product_id":1,"quantity":1},{"bag":2,"product_id":2,"quantity":2}]}'
    call $ann POST /orders/1/lines/1/answer '{"revision":1,"answer":"approved"}'
    call $pat POST /orders/1/pack
    call $ray POST /orders/1/collect '{"bags":[{"number":1,"seal":"sealed"},{"number":2,"seal":"sealed"}]}'
    call $ray POST /orders/1/hand-over '{"bags":[{"number":1,"seal":"sealed"},{"number":2,"seal":"sealed"}]}'

    # Only one half arrived. Its bag was sealed, so it went missing in packing. The bill falls to 240.
    call $ann POST /orders/1/complaints '{"wants":"refund","items":[{"product_id":2,"received":1}]}'
    call $ann GET /orders/1/bill
    call $abe GET /orders/1/trace

## The API
Money is in cents. A `quantity` counts packages, or grams of a product that `is_weighed`. An `amount` is in the product's `measure`: `grams`, `milliliters` or `pieces`. An order goes from `placed` to `picking`, `packed`, `collected` and `settled`.

| Who | Route | |
|-|-|-|
| admin | `POST /accounts`, `POST /accounts/:id/token` | Adds a `customer`, `picker`, `rider`, `agent` or `admin`, and replaces their token |
| admin | `POST /products`, `PATCH /products/:id` | `price_cents` buys `size`, which is a package or, if it's weighed, that many grams. A product also has a `brand` and `is_in_stock`. src/goods.stet lists what `contains` may hold |
| all | `GET /products`, `GET /products/:id` | |
| customer | `GET` and `PUT /preferences` | `substitution` is `allow`, `ask` or `refuse`. `exclusions` has `ingredients`, `brands` and `product_ids` |
| customer | `POST /orders` | A line may have its own `substitution` |
| all but admin | `GET /orders?status=&customer_id=`, `GET /orders/:id` | Customers see their own, pickers and riders those that are waiting or that they took, and agents all |
| picker | `POST /orders/:id/start`, `GET /orders/:id/exclusions` | Takes the order |
| picker | `PUT /orders/:id/lines/:number/picks` | Replaces the line's picks. With `"match_price":true`, the shop bears a substitute's extra cost |
| customer | `POST /orders/:id/lines/:number/answer` | `approved` or `declined`, for the line's `revision` |
| picker | `POST /orders/:id/pack` | Seals the bags, unless a substitute is excluded, declined or waiting for approval |
| rider | `POST /orders/:id/collect`, `POST /orders/:id/hand-over` | Lists each bag as `sealed` or `opened`. Handing over settles the order |
| agent | `POST /orders/:id/close` | Settles an order that has stalled. `bags` lists any that arrived, as for a hand-over |
| customer, agent | `GET /orders/:id/bill` | |
| customer, agent | `POST` and `GET /orders/:id/complaints`, `GET /orders/:id/complaints/:number` | Says what quantity of each product was `received` in this delivery, and `wants` a `refund` or a `redelivery` |
| agent | `GET /orders/:id/trace` | The amounts ordered, picked, collected and delivered, every shortfall, and the picker's and rider's ids |

A list takes `limit`, and `after` with the last page's `next`. A write can be retried safely under an `Idempotency-Key` header. A refusal has an `error`, and usually a `code`.

| The goods | `step` | `blamed` |
|-|-|-|
| Weren't picked, or were substituted | `picking` | `shop` |
| Are missing from a bag that stayed sealed | `packing` | `picker` |
| Were in a bag that was left at the shop, or was open when it was collected | `collection` | `shop` |
| Were in a bag that was collected sealed, and then opened or not handed over | `transit` | `rider` |

## When two brands are the same
Two brands are the same if they have the same letters and digits in the same order, whatever their case, accents, spaces, punctuation and symbols. So excluding "Nestle" keeps out "Nestlé" and "NESTLÉ®", and "cocacola" keeps out "Coca-Cola". That's checked at the pick and again at packing. Brands are stored and shown as they were typed.

- Part of a name is no match, and nor is another spelling. "Nestle" doesn't cover "Nestlé S.A.", nor "Muller" "Mueller", "M&M's" "M and M's", or "Meiji" "明治". Exclude each of them.
- ø counts as o (not oe), ł as l, đ and ð as d, ı as i, and й as и. æ, œ and ß count as ae, oe and ss. þ, and some rare letters such as ɫ, only match themselves.
- A wide, raised or lowered letter or digit counts as the plain one, so "H₂O" is "H2O". ™ is a symbol, and not the letters TM.
- A mark that spells another sound is no accent, and has to match. Those include the vowel signs of Hindi and Thai, and the mark that turns カ into ガ. Greek ᾳ counts as αι.
- A brand with no letter or digit has to match as a whole, apart from case and the spaces around it. So "+" covers "+", but not "&".

## What's proved, and what's tested
These are proved of the functions that decide, for all inputs:
- **Substitutes** (src/packing.stet). The check at packing passes only if no substitute breaks the exclusions, and each line with a substitute is approved or costs no more than it was ordered for. An answer is dropped when the picks or their prices change, and can't be given to an earlier revision. A brand breaks an exclusion if the two have the same key (src/brands.stet), as they always do if the Unicode library's name key, which ignores case and is trusted, is the same. That the key also ignores accents, spaces, punctuation and symbols, and tells other brands apart, is only tested.
- **Prices** (src/pricing.stet). A line with no substitute costs its actual amount at the ordered price, however it's split between bags, up to the ordered amount or, if it's weighed, at most a tenth more. A line whose substitutes are all price-matched costs no more than the ordered price. A redelivery's line can't cost more than was paid for it.
- **Blame** (src/bags.stet, src/losses.stet). A loss from a bag that was delivered sealed is never the rider's. A complaint blames the rider only for units that no other bag could have held.
- **Making good** (src/losses.stet, src/remedies.stet, src/bills.stet). Settling refunds exactly what the undelivered bags were charged. A complaint finds exactly the units that are missing and not yet made good, each at its share of the charge, and gives each loss one remedy. The bill's total is the picks, less the refunds and anything prepaid.

The database also checks every commit. It refuses to pack a dearer substitute that isn't approved, to blame a rider for a bag that was delivered sealed, or to make good more units or cents than a pick had.

The rest is only tested: that the routes load the right rows, call those functions and save their answers; a substitute's shelf price; which picks are refused as spare; when a redelivery is granted; gathering losses into a redelivery's lines; the bill's lines and the trace; who may see and do what; and races, retries and crashes. src/packing.tests tries drawn spellings of an excluded brand, every space, punctuation mark and symbol in Unicode, and every Latin, Greek and Cyrillic letter. test/real_size.py runs two real servers through the largest order, and through 120 random ones whose bills have to equal the value of what arrived.
