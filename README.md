# Grocery substitutions and shortfalls

This is the back end of a grocery delivery service, and it tells support agents why a customer didn't get what they ordered. It matches what the customer ordered, what the shop picked and what the rider delivered. It prices substitutes and weighed goods, and settles the bill. It answers each complaint with a refund or a redelivery, and finds the step where the goods went missing or went wrong.

It's an HTTP service that's written in Stet and keeps its data in Postgres. SPEC.md is the owner's brief. NOTES.md has the rules that must always hold, and the finer ones that this page leaves out.

## Try it
You need Stet, curl, and Postgres 14 or later. From this folder, build the service and start it on a development database:

    stet build
    export ADMIN_TOKEN=choose-a-long-secret
    kit/bin/with-database tmp/main > server.log 2>&1 & server=$!
    curl -fs --retry 30 --retry-delay 1 --retry-all-errors 127.0.0.1:8080/healthz

In the same shell, this takes an order from the shelf to a complaint. It adds its own people and products, so you can run it as often as you like.

    call() { curl -s "127.0.0.1:8080$3" -X "$2" -H "Authorization: Bearer $1" ${4:+--json "$4"}; echo; }
    add() { call "$1" POST "$2" "$3" | sed 's/^{"id":\([0-9]*\).*/\1/'; }
    join() {
      id=$(add $ADMIN_TOKEN /accounts '{"name":"'$1'","role":"'$2'"}')
      call $ADMIN_TOKEN POST /accounts/$id/token | cut -d'"' -f4
    }
    ann=$(join Ann customer) pat=$(join Pat picker) ray=$(join Ray rider) abe=$(join Abe agent)

    liter=$(add $ADMIN_TOKEN /products '{"name":"Milk 1 l","measure":"milliliters","size":1000,"price_cents":150,"contains":["milk"]}')
    half=$(add $ADMIN_TOKEN /products '{"name":"Milk 500 ml","measure":"milliliters","size":500,"price_cents":90,"contains":["milk"]}')
    call $ann PUT /preferences '{"substitution":"allow","exclusions":{"ingredients":["peanut"]}}'
    order=/orders/$(add $ann /orders '{"lines":[{"product_id":'$liter',"quantity":2}]}')

    # One liter is replaced by two halves. They cost more, so Ann has to approve.
    call $pat POST $order/start
    call $pat PUT $order/lines/1/picks '{"picks":[{"bag":1,"product_id":'$liter',"quantity":1},{"bag":2,"product_id":'$half',"quantity":2}]}'
    call $ann POST $order/lines/1/answer '{"revision":1,"answer":"approved"}'
    call $pat POST $order/pack
    call $ray POST $order/collect '{"bags":[{"number":1,"seal":"sealed"},{"number":2,"seal":"sealed"}]}'
    call $ray POST $order/hand-over '{"bags":[{"number":1,"seal":"sealed"},{"number":2,"seal":"sealed"}]}'

    # Only one half arrived. Its bag was sealed, so it went missing in packing.
    call $ann POST $order/complaints '{"wants":"refund","items":[{"product_id":'$half',"received":1}]}'
    call $ann GET $order/bill
    call $abe GET $order/trace

The complaint refunds 90 cents, the bill's `total_cents` falls to 240, and the trace names the `picker`.

Stop the service with `kill $server`. Its database stops a moment later, and keeps its data for the next start. The first line of server.log names the folder that has that data, so to get an empty database again, remove that folder once they've stopped.

In production, run the program with ADMIN_TOKEN and DATABASE_URL set. You can also set HOST, PORT and HOSTS, which lists the names that it answers to. It creates its tables when it starts, and several copies can share them. It leaves rate limits to a proxy in front of it.

## The API
Money is in cents. A `quantity` counts *units*, which are packages, or grams of a product that `is_weighed`. An `amount` is in the product's `measure`: `grams`, `milliliters` or `pieces`. An order goes from `placed` to `picking`, `packed`, `collected` and `settled`.

| Who | Route | What it does |
|-|-|-|
| admin | `POST /accounts`, `POST /accounts/:id/token` | Adds a `customer`, `picker`, `rider`, `agent` or `admin`, and replaces their token |
| admin | `POST /products`, `PATCH /products/:id` | Keeps the catalog. `price_cents` buys `size`, which is a package or that many weighed grams. A product also has a `brand` and `is_in_stock`, and src/goods.stet lists what `contains` may hold |
| all | `GET /products`, `GET /products/:id` | Reads the catalog |
| customer | `GET` and `PUT /preferences` | Keeps their `substitution` policy and their `exclusions` |
| customer | `POST /orders` | Places an order. A line may have its own `substitution`, and a `backup_product_id` |
| all but admin | `GET /orders?status=&customer_id=`, `GET /orders/:id` | Shows customers their own orders, pickers and riders those that are waiting or that they took, and agents all |
| picker | `POST /orders/:id/start`, `GET /orders/:id/exclusions` | Takes the order, and shows what its customer excludes |
| picker | `PUT /orders/:id/lines/:number/picks` | Replaces the line's *picks*, each of which is some of one product in one bag |
| customer | `POST /orders/:id/lines/:number/answer` | Answers `approved` or `declined`, for the line's `revision` |
| picker | `POST /orders/:id/pack` | Seals the bags, unless a substitute is excluded, declined or waiting for approval |
| rider | `POST /orders/:id/collect`, `POST /orders/:id/hand-over` | Lists each bag as `sealed` or `opened`. Handing over settles the order |
| agent | `POST /orders/:id/close` | Settles an order that has stalled. `bags` lists any that arrived, as for a hand-over |
| customer, agent | `GET /orders/:id/bill` | Shows a settled order's charges and refunds |
| customer, agent | `POST` and `GET /orders/:id/complaints`, `GET /orders/:id/complaints/:number` | Makes a complaint, which `wants` a `refund` or a `redelivery`, and shows what was decided |
| agent | `GET /orders/:id/trace` | Shows the amounts ordered, picked, collected and delivered, every shortfall, and the picker's and rider's ids |

A list takes `limit`, and `after` with the last page's `next`. A write can be retried safely under an `Idempotency-Key` header. A refusal has an `error`, and usually a `code`.

## How it decides
### Substitutes
A customer's policy is to `allow` substitutes, to be asked about them (`ask`) or to `refuse` them. A line may also name a *backup*, which is their second choice. Whatever the policy, the picker may use it for all or part of that line without asking. In every other way it's a substitute like any other.

A substitute that costs more, or that the customer has declined, has to wait for their approval. If a pick has `"match_price":true`, the shop bears the extra cost instead.

A customer can exclude `ingredients`, `brands` and `product_ids`. Substitutes are tested against those at the pick, at packing and at collection, by the exclusions and the catalog as they then stand.

### The bill
The customer pays for what was picked, and a bag that isn't handed over is refunded when the order is settled. Weighed goods cost what they weigh, up to a tenth over the order. Weight that's delivered but isn't charged for is *free weight*.

### Complaints
A complaint says how much of each product was `received`, and lists any `faults` among those units. This item says that six cartons arrived, and that two of them were sour:

    {"product_id":1,"received":6,"faults":[{"reason":"spoiled","quantity":2,"bag":1}]}

A fault's `reason` is `damaged`, `spoiled`, or `wrong` if something else came in its place. Its `bag` may be left out if the product was handed over in just one.

The *good count* is the number of units that arrived in good order, which is four here. It's `received` less the listed faults, or less the units that were already made good as faulty if that's more, and it's never below zero. The customer is owed the units that they're still paying for beyond the good count.

Those units are *made good*, by a refund or a redelivery. A customer who wants a redelivery gets one, unless the item was a substitute, is out of stock, or was itself being redelivered.

### Blame
Each shortfall has a `reason`, which is its fault or else `missing`. It also has the `step` where it happened, and the party that's `blamed`.

| The goods | `step` | `blamed` |
|-|-|-|
| Weren't picked, were substituted, or had spoiled | `picking` | `shop` |
| Were the wrong thing | `packing` | `picker` |
| Are missing or damaged, and their bag stayed sealed | `packing` | `picker` |
| Were in a bag that was left at the shop | `collection` | `shop` |
| Are missing or damaged, and their bag was collected opened and then handed over | `collection` | `shop` |
| Are missing or damaged, and their bag was collected sealed and handed over opened | `transit` | `rider` |
| Were in a collected bag that the rider left out of the hand-over | `transit` | `rider` |
| Were in a collected bag that an agent closed the order without | `transit` | `unknown` |

A customer can't say which bag a missing unit belonged in. So a party is named only for the units that must have gone missing at their step, and the rest are `unknown`. If ten cartons were in a sealed bag and one in a bag that the rider opened, and one arrived, nine are the picker's and one is `unknown`. Rule 8 in NOTES.md gives the exact count. Who is named never changes what the customer gets.

## Limits
- **Faults are totals for the delivery, and `received` includes them.** A second sour carton that's reported by itself gets nothing, so the complaint has to list both. And after two of six are refunded as spoiled, `received` 4 means that two others are missing, which are refunded too.
- **Recorded blame is never corrected,** even if a later complaint clears the party. A rider's records can't be changed, a complaint can't be withdrawn, and its refund stands. A count that's lowered over several complaints can leave more units `unknown` than one complaint would.
- **Everyone is believed.** A seal is the rider's word, and a count is the customer's. A complaint is decided at once, with no deadline and no test for fraud.
- **The trace can show a fault where nobody reported one.** If a fault's bag has too few units left to make good, the rest come from other bags and are `unknown`. A later complaint that lists that fault again takes it again in place of a new one, whose units can then be found "missing", though nobody is named for those.
- **A change after collection comes too late.** A collected bag is delivered with no warning, whatever is then excluded or added to the catalog.
- **Exclusions apply to substitutes alone.** An ordered product is packed, and even redelivered, whatever it contains.
- **Another spelling is another brand.** "Nestle" doesn't cover "Nestlé S.A.", and "Muller" doesn't cover "Mueller", so exclude each. Signs that look alike differ too, as in "Nº5" and "N°5".
- **A refund can depend on the order of the lines.** If a product is on two lines, as ordered and as a substitute, and its bags' seals don't tell them apart, the earlier line's units are taken first. That decides their price, and whether they can be redelivered.
- **Free weight can make delivered goods free.** A lost bag is refunded what its own picks were charged, even if the free weight in another bag fills the order.
- **Older picks can have their free weight refunded,** if they were recorded before the service kept track of it.
- **Even one gram gets its own redelivery,** and redeliveries can take a customer past their limit of open orders.
- **Closing an order can blame the shop.** If it's still being picked, its picks are discarded and traced as missing from the shelf. If its collection wasn't recorded, a bag that arrived opened can't be listed, so it's refunded in full as left at the shop.
- **The service moves no money.** It works out bills and refunds, in one currency and from one catalog, with no tax or delivery fee.

## What's proved, and what's only tested
`stet prove --thorough` checks the proofs, and `stet test --thorough --scripts` runs the tests. A proof covers every input on which a function returns, but it can't see into SQL. So what each statement reads, writes and locks is only tested. `stet prove --list-claims` prints the exact claims.

### Substitutes
It's proved that no excluded substitute is packed, or collected by a rider, going by picks and exclusions that were read under lock. Without approval, a line with a substitute costs no more than the same amount of the ordered product, or than it did when it was ordered. A declined substitute needs approval to be packed, as does any but the backup under `ask`, and an answer never carries over to other goods or prices. An order with nothing excluded, declined or waiting passes the check at packing.

A brand is proved to be kept out whatever its case, trusting the Unicode library. Its accents, spaces, punctuation and symbols are only tested, as is that other brands are let in. So is which backups an order may name.

### Prices and bills
It's proved that a line with no substitute costs its actual amount at the ordered price, up to its limit, however it's bagged. A substitute costs its shelf price, or the ordered price if that's matched and is less, and has just the free weight that NOTES.md gives. Acceptable goods that fit in the line are never refused, and a spare package always is. The bill's total is the picks, less the refunds and anything prepaid.

That a substitute may overshoot its line, and that a spare weighed one is refused, is only tested.

### Making good
It's proved that settling refunds every unit and cent of the bags that weren't handed over. A complaint finds exactly the units that are owed, each at its share of the charge, and no pick gives more than it has left. If it's repeated straight away, it's owed nothing. Faults that can't be true, in the four ways that NOTES.md lists, are refused. Each loss gets one remedy, and a redelivery is planned for just the units and cents that were lost.

Repeating a complaint after others is only tested. So are the acceptance of faults that could be true, which pick and fault each unit is taken for, that a complaint's losses share no unit, and that a redelivery's lines are saved.

### Blame
It's proved that each loss is at the step that the table above gives, for the bag that the service took it from. So a rider is never named for a bag that they delivered sealed, for spoiled or wrong goods, or for a bag that an agent closed the order without. No complaint names a party for more missing units than rule 8's upper limit, and one that lists no faults names them for exactly that rule's count. An order's shortfalls show each recorded loss once, as it was recorded.

Those proofs are about one complaint at a time. That nobody is named for more than they really lost over several is only tested, against a slow model and against deliveries whose true story the test knows. So are finding the earlier complaints, the exact count when faults are listed, and the order of the shortfalls.

### Access
It's proved that a route can only write an order's records once it has locked or just created the order, and only for the right person at the right stage. That goes by the table that's written and not its columns, and it trusts src/access.stet to take the lock. Who may see an order is checked on every call, apart from the SQL that found it.

Signing in, and which roles each route admits, are only tested. So is that no reply gives away another customer's order or preferences, though no test measures time.

### The rest
The database also checks each commit, whichever program makes it. It refuses to pack a substitute that's excluded or hasn't been agreed, or to add or edit a pick afterward. It refuses to blame a rider for a sealed bag or for spoiled or wrong goods, and to make good more than a pick had. It's less thorough than the server: it knows fewer spellings of a brand, goes by a line's total and latest answer, and doesn't check at collection.

That the routes pass the right values between the proved functions, and into their replies, is mostly only tested. So are the order of refusals, which bags an agent may list when closing an order, the limits on sizes, and races, retries and crashes.

## Where the tests are
src/scenes/ tests the whole server, with a file for each subject, and src/clients.tests has the helpers that keep those tests short. The other .tests files in src/ try the rules without a server. test/real_size.py runs two real servers through the largest order, and through 200 random ones whose bills have to equal the value of what arrived in good order.
