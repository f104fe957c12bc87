#!/usr/bin/env python3
"""Fills the built server with the largest chains that its limits allow, and times its replies.

Each chain is 50 sales in a circle, where every sale pays toward the next 20, and has 20 deposits,
20 funds, 20 notices and a credit. Every fund comes on a different day and no sale is ever covered,
so the forecast has the most days to go through, and every sale puts every other at risk. A chain
whose sales fall short one after another takes about three times as long. CHAINS=40 makes it the
largest agency too.
"""
import datetime
import http.client
import json
import os
import subprocess
import time
from concurrent.futures import ThreadPoolExecutor

CHAINS = int(os.environ.get("CHAINS", "1"))
SALES, LINKS, FUNDS, DEPOSITS, NOTICES = 50, 20, 20, 20, 20
CREDIT = 2_000
PROMISE = (1_000_000_000 - CREDIT) // LINKS
slowest = {}


def call(token, method, path, body=None, status=200):
    connection = http.client.HTTPConnection("127.0.0.1", int(os.environ["PORT"]), timeout=60)
    headers = {"content-type": "application/json"}
    if token:
        headers["authorization"] = "Bearer " + token
    began = time.monotonic()
    connection.request(method, path, None if body is None else json.dumps(body), headers)
    reply = connection.getresponse()
    text = reply.read()
    connection.close()
    route = method + " " + "/".join(":id" if len(part) == 32 else part for part in path.split("/"))
    slowest[route] = max(slowest.get(route, 0), time.monotonic() - began)
    assert reply.status == status, (route, reply.status, text[:200])
    return json.loads(text) if text else None


def day(offset):
    return str(datetime.date.today() + datetime.timedelta(offset))


def contract(address, due):
    return {
        "address": address.ljust(200, "🏠"), "vendor": "V" * 200, "buyer": "B" * 200,
        "price": 1_000_000_000, "deposit": DEPOSITS, "late_interest_percent": 100,
        "contract_date": day(-9), "deposit_due": day(-9), "settlement_date": day(due),
        "remedy_days": 1,
    }


def notice(ground):
    return {"ground": ground, "served_on": day(-4), "costs": 1_000_000_000}


def add_sale(number, address):
    sale = "/sales/" + call(agent, "POST", "/sales", contract(address, due=2_000), 201)["id"]
    for side, name in zip(("vendor", "buyer"), names[number % 2:] + names):
        call(agent, "PUT", f"{sale}/representatives/{name}", {"side": side})
    vendor, buyer = (representatives[(number + at) % 2] for at in (0, 1))
    call(vendor, "PUT", sale + "/proceeds", {"net": 1_000_000_000})
    call(vendor, "PUT", sale + "/credit", {"amount": CREDIT})
    payment = {"amount": 1, "received_on": day(-2)}
    for _ in range(DEPOSITS - 1):
        call(agent, "POST", sale + "/deposits", payment)

    # The last payment keeps bouncing. Each time it remedies a notice, whose costs are still owed.
    for _ in range(NOTICES - 1):
        call(vendor, "POST", sale + "/notices", notice("deposit"))
        paid = call(agent, "POST", sale + "/deposits", payment)["deposit"]["payments"][-1]
        call(agent, "DELETE", f"{sale}/deposits/{paid['id']}")
    call(agent, "POST", sale + "/deposits", payment)
    for at in range(FUNDS):
        fund = {"source": "L" * 200, "amount": 1, "available_on": day(number * FUNDS + at + 2)}
        call(buyer, "POST", sale + "/funds", fund)
    return sale.removeprefix("/sales/")


def add_chain(street):
    addresses = [f"{number} {street}" for number in range(SALES)]
    with ThreadPoolExecutor(8) as pool:
        ids = list(pool.map(add_sale, range(SALES), addresses))

    # A promise takes someone who acts for both ends, so it joins an odd sale to an even one.
    for step in range(1, 2 * LINKS, 2):
        for at, source in enumerate(ids):
            path = f"/sales/{source}/promises/{ids[(at - step) % SALES]}"
            call(representatives[at % 2], "PUT", path, {"amount": PROMISE})

    # Until now every sale was due after its funds came, which kept the forecasts above short.
    for sale, address in zip(ids, addresses):
        call(agent, "PUT", f"/sales/{sale}/contract", contract(address, due=-5))
    for at, sale in enumerate(ids):
        call(representatives[at % 2], "POST", f"/sales/{sale}/notices", notice("settlement"))
    return ids


settings = {**os.environ, "PRINCIPAL_NAME": "pat", "PRINCIPAL_PASSWORD": "pat password"}
server = subprocess.Popen(
    [os.environ["PROGRAM"]], env=settings, stdout=subprocess.PIPE, stderr=subprocess.DEVNULL
)
try:
    assert server.stdout.readline(), "the server didn't start"
    agent = call(None, "POST", "/login", {"name": "pat", "password": "pat password"})["token"]
    names = ["ann", "bob"]
    representatives = [
        call(None, "POST", "/join", {"name": name, "password": "a long password"})["token"]
        for name in names
    ]
    for street in range(CHAINS):
        ids = add_chain(street)

    call(representatives[0], "PUT", f"/sales/{ids[0]}/promises/{ids[-1]}", {"amount": PROMISE - 1})
    credit = f"/sales/{ids[0]}/credit"
    call(representatives[0], "PUT", credit, {"amount": CREDIT + 2}, 409)
    credited = call(representatives[0], "PUT", credit, {"amount": CREDIT + 1})
    assert credited["proceeds"]["unpromised"] == 0
    call(agent, "POST", "/settlements", {"sales": ids}, 409)
    for token in representatives:
        extended = call(token, "PUT", f"/sales/{ids[0]}/extension", {"settlement_date": day(30)})
    assert len(extended["outlook"]["endangers"]) == SALES - 1
    assert len(call(agent, "GET", f"/sales/{ids[0]}/chain")["stuck"]) == SALES
    assert len(call(agent, "GET", f"/sales/{ids[1]}/chain?late_until={day(40)}")["stuck"]) == SALES
    assert call(agent, "GET", f"/sales/{ids[1]}")["outlook"]["needed_to_be_on_time"] > 0
    board = call(agent, "GET", "/board")
    assert len(board["stuck"]) == CHAINS * SALES
    assert [len(group) for group in board["must_settle_together"]] == [SALES] * CHAINS
    assert len(board["at_risk"]) == CHAINS * SALES

    first = extended["served_notices"][0]["id"]
    withdrawn = call(representatives[0], "DELETE", f"/sales/{ids[0]}/notices/{first}")
    assert withdrawn["owed"]["costs"] == (NOTICES - 2) * 1_000_000_000
    assert len(withdrawn["outlook"]["at_risk_from"]) == SALES - 1
    call(agent, "POST", f"/sales/{ids[1]}/termination", {"reason": "default"})
    again = contract(f"0 {CHAINS - 1}", due=-5)
    assert call(agent, "POST", "/sales", again, 409)["error"] == "duplicate"
    assert call(agent, "PUT", f"/sales/{ids[2]}/contract", again, 409)["error"] == "duplicate"

    # Ann acts in every sale, and has an offer in each open one of this chain.
    call(agent, "PUT", "/agents/ann", status=204)
    for sale in ids[:1] + ids[2:]:
        call(representatives[0], "PUT", f"/sales/{sale}/extension", {"settlement_date": day(31)})
    call(agent, "DELETE", "/agents/ann", status=204)
    assert call(representatives[0], "GET", "/sales")["sales"] == []
    assert "extension_offer" not in call(agent, "GET", f"/sales/{ids[-1]}")
    for route, seconds in sorted(slowest.items()):
        print(f"{seconds * 1000:8.1f} ms  {route}")
finally:
    server.terminate()
    server.wait()
