#!/usr/bin/env python3
"""Runs two copies of the built server on one database. Sends the largest order through every
route, and then many random orders at once, whose bills are checked against what really arrived."""
import collections
import concurrent.futures
import json
import os
import random
import subprocess
import time
import urllib.error
import urllib.request

ADMIN = "a-long-secret-for-this-test"
PORTS = [int(os.environ["PORT"]), int(os.environ["PORT"]) + 1]
REASONS = ["damaged", "spoiled", "wrong"]
ALL_SEALED = dict.fromkeys(range(1, 101), "sealed")
slowest = collections.defaultdict(float)


def call(token, method, path, body=None, refused_with=None):
    request = urllib.request.Request(
        f"http://127.0.0.1:{random.choice(PORTS)}{path}",
        None if body is None else json.dumps(body).encode(),
        {"Authorization": f"Bearer {token}", "Content-Type": "application/json"},
        method=method,
    )
    started = time.monotonic()
    try:
        with urllib.request.urlopen(request, timeout=60) as reply:
            text = reply.read()
    except urllib.error.HTTPError as e:
        if e.code == refused_with:
            return json.load(e)
        raise AssertionError(f"{method} {path}: {e.code} {e.read()}") from None
    route = method + " " + "/".join("N" if part.isdigit() else part for part in path.split("/"))
    slowest[route] = max(slowest[route], time.monotonic() - started)
    return json.loads(text) if text else None


def join(role):
    account = call(ADMIN, "POST", "/accounts", {"name": role, "role": role})
    return call(ADMIN, "POST", f"/accounts/{account['id']}/token")["token"]


def add_product(size, price, **more):
    product = {"name": "x", "measure": "grams", "size": size, "price_cents": price, "contains": []}
    return call(ADMIN, "POST", "/products", product | more)["id"]


def seen(seals):
    return {"bags": [{"number": number, "seal": seal} for number, seal in seals.items()]}


def complain(caller, path, wants, counts, faulty={}):
    """For each product that has faults, `faulty` has their quantities by reason and bag."""
    items = [{"product_id": product, "received": count} for product, count in counts.items()]
    for item in items:
        for (reason, bag), quantity in faulty.get(item["product_id"], {}).items():
            item.setdefault("faults", []).append({"reason": reason, "quantity": quantity, "bag": bag})
    return call(caller, "POST", f"{path}/complaints", {"wants": wants, "items": items})


def pack_largest_order(has_backups=False):
    customer, picker, rider, agent = map(join, ["customer", "picker", "rider", "agent"])
    # U+FDFA stands for 18 characters, the most of any, so these brands are the slowest to compare.
    longest = {"name": "É" * 100, "brand": "\ufdfa" * 100, "contains": ["tree_nut"] * 100}
    products = [add_product(100_000, 1_000_000, **longest) for _ in range(200)]
    exclusions = {
        "ingredients": ["peanut"] * 100,
        "brands": [str(n).ljust(90, "\ufdfa") for n in range(100)],
        "product_ids": [*range(9000, 10000)],
    }
    call(customer, "PUT", "/preferences", {"substitution": "allow", "exclusions": exclusions})
    lines = [{"product_id": product, "quantity": 100_000} for product in products]
    if has_backups:
        for index, line in enumerate(lines):
            line |= {"substitution": "refuse", "backup_product_id": products[index - 1]}
    path = f"/orders/{call(customer, 'POST', '/orders', {'lines': lines})['id']}"

    # Every pick is a substitute: each line gets the product of the line before it.
    call(picker, "POST", f"{path}/start")
    for line in range(200):
        picks = [
            {"bag": (line * 20 + n) % 100 + 1, "product_id": products[line - 1], "quantity": 5000}
            for n in range(20)
        ]
        call(picker, "PUT", f"{path}/lines/{line + 1}/picks", {"picks": picks})

    call(picker, "POST", f"{path}/pack")
    return path, products, customer, rider, agent


def collect_largest_order(has_backups=False):
    path, products, customer, rider, agent = pack_largest_order(has_backups)
    call(rider, "POST", f"{path}/collect", seen(ALL_SEALED))
    return path, products, customer, rider, agent


def largest_uncollected_order():
    """The last line's substitute comes to be excluded, though the bags have left unrecorded."""
    path, products, customer, rider, agent = pack_largest_order()
    call(ADMIN, "PATCH", f"/products/{products[198]}", {"contains": ["peanut"]})
    assert call(rider, "POST", f"{path}/collect", seen(ALL_SEALED), refused_with=409)["code"] == "excluded"
    call(agent, "POST", f"{path}/close", seen(ALL_SEALED))
    assert call(customer, "GET", f"{path}/bill")["total_cents"] == 2 * 10**13


def largest_order(is_closed, has_backups=False):
    path, products, customer, rider, agent = collect_largest_order(has_backups)

    # Of each line's 20 bags, nine arrive sealed and one opened.
    delivered = {n: "opened" if n % 20 == 19 else "sealed" for n in range(1, 101, 2)}
    caller, action = (agent, "close") if is_closed else (rider, "hand-over")
    call(caller, "POST", f"{path}/{action}", seen(delivered))
    assert call(customer, "GET", f"{path}/bill")["total_cents"] == 10**13
    for received in [49_999, 25_001, 0]:
        complain(customer, path, "redelivery", dict.fromkeys(products, received))
    assert call(customer, "GET", f"{path}/bill")["total_cents"] == 0
    shortfalls = call(agent, "GET", f"{path}/trace")["shortfalls"]
    assert len(shortfalls) == 200 + 4000 + 600
    doubtful = sum(each["amount"] for each in shortfalls if each["blamed"] == "unknown")
    assert doubtful == 200 * 100_000 * (1 + 5000 + (50_000 if is_closed else 0))
    assert len(call(customer, "GET", path)["bags"]) == 100


def largest_complaint():
    """Each of the 4,000 picks has a fault. First a fifth of it is faulty, and then the rest is gone."""
    path, products, customer, rider, agent = collect_largest_order()
    call(rider, "POST", f"{path}/hand-over", seen({n: "opened" if n % 2 else "sealed" for n in range(1, 101)}))
    faulty = {
        products[line - 1]: {(REASONS[n % 3], (line * 20 + n) % 100 + 1): 1000 for n in range(20)}
        for line in range(200)
    }
    for received, cents in [(100_000, 4 * 10**12), (100_000, 0), (20_000, 16 * 10**12)]:
        decision = complain(customer, path, "refund", dict.fromkeys(products, received), faulty)
        assert decision["refund_cents"] == cents
    assert call(agent, "GET", f"{path}/complaints/3") == decision
    assert call(agent, "GET", f"{path}/complaints")["items"][2]["items"] == decision["items"]
    assert call(customer, "GET", f"{path}/bill")["total_cents"] == 0
    shortfalls = call(agent, "GET", f"{path}/trace")["shortfalls"]
    riders = collections.Counter(each["reason"] for each in shortfalls if each["blamed"] == "rider")
    assert len(shortfalls) == 200 + 8000 and riders == {"damaged": 200 * 4, "missing": 200 * 10}


def random_order(seed, prices, has_faults):
    """Things go missing at every step, or arrive faulty. The customer pays for just the good ones."""
    rng = random.Random(seed)
    customer, picker, rider, agent = map(join, ["customer", "picker", "rider", "agent"])
    ordered = rng.sample(sorted(prices), 3)
    lines = [{"product_id": product, "quantity": rng.randint(1, 5)} for product in ordered]
    waiting = [call(customer, "POST", "/orders", {"lines": lines})["id"]]
    owed = billed = 0
    while waiting:
        path = f"/orders/{waiting.pop()}"
        order = call(picker, "POST", f"{path}/start")
        units = []  # each one's product and bag
        for line in order["lines"]:
            product = line["product_id"]
            bags = [rng.randint(1, 3) for _ in range(line["quantity"]) if rng.random() < 0.85]
            picks = [{"bag": bag, "product_id": product, "quantity": bags.count(bag)} for bag in set(bags)]
            call(picker, "PUT", f"{path}/lines/{line['number']}/picks", {"picks": picks})
            units += [(product, bag) for bag in bags]

        collected = delivered = {}
        if bags := [bag["number"] for bag in call(picker, "POST", f"{path}/pack")["bags"]]:
            seal = lambda: rng.choice(["sealed", "sealed", "opened"])
            collected = {bag: seal() for bag in bags if rng.random() < 0.9}
            delivered = {bag: seal() for bag in collected if rng.random() < 0.9}
            if collected:
                call(rider, "POST", f"{path}/collect", seen(collected))
                call(rider, "POST", f"{path}/hand-over", seen(delivered))
            else:
                assert call(rider, "POST", f"{path}/collect", seen({}), refused_with=409)["code"] == "no_bags"
                call(agent, "POST", f"{path}/close", seen({}))

        kept = collected.keys() - delivered.keys()
        received = {line["product_id"]: 0 for line in order["lines"]}
        riders_fault = collections.Counter()
        faulty = collections.defaultdict(collections.Counter)
        for product, bag in units:
            if bag in delivered and rng.random() < 0.7:
                received[product] += 1
                if has_faults and rng.random() < 0.4:
                    reason = rng.choice(REASONS)
                    faulty[product][reason, bag] += 1
                    if (reason, collected[bag], delivered[bag]) == ("damaged", "sealed", "opened"):
                        riders_fault[product] += 1
                else:
                    owed += prices[product]
            elif bag in kept or (collected.get(bag), delivered.get(bag)) == ("sealed", "opened"):
                riders_fault[product] += 1

        with concurrent.futures.ThreadPoolExecutor(2) as pool:
            both = [(customer, "redelivery"), (agent, "refund")]
            decisions = list(pool.map(lambda by: complain(by[0], path, by[1], received, faulty), both))
        waiting += [each["redelivery_id"] for each in decisions if "redelivery_id" in each]

        for shortfall in call(agent, "GET", f"{path}/trace")["shortfalls"]:
            if shortfall.get("bag") in kept:
                assert shortfall["blamed"] == "rider", f"seed {seed}: a rider kept a bag, and wasn't blamed"
            if shortfall["blamed"] == "rider":
                riders_fault[shortfall["product_id"]] -= shortfall["amount"]
        assert min(riders_fault.values(), default=0) >= 0, f"seed {seed}: a rider was wrongly blamed"
        billed += call(customer, "GET", f"{path}/bill")["total_cents"]

    assert billed == owed, f"seed {seed}: billed {billed} for goods worth {owed}"


def wait_until_up(port):
    for _ in range(600):
        try:
            return urllib.request.urlopen(f"http://127.0.0.1:{port}/healthz", timeout=5).close()
        except OSError:
            time.sleep(0.1)
    raise AssertionError("the server didn't start")


servers = [
    subprocess.Popen([os.environ["PROGRAM"]], env=os.environ | {"PORT": str(port), "ADMIN_TOKEN": ADMIN})
    for port in PORTS
]
try:
    for port in PORTS:
        wait_until_up(port)
    prices = {add_product(1, price): price for price in [0, 7, 150, 299, 1001]}
    with concurrent.futures.ThreadPoolExecutor(12) as pool:
        list(pool.map(lambda seed: random_order(seed, prices, has_faults=seed >= 120), range(200)))
    largest_order(is_closed=False)
    largest_order(is_closed=True)
    largest_order(is_closed=False, has_backups=True)
    largest_uncollected_order()
    largest_complaint()
    for route, seconds in slowest.items():
        print(f"{seconds:6.2f} s  {route}")
finally:
    for server in servers:
        server.terminate()
        server.wait()
