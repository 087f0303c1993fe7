#!/usr/bin/env python3
"""Sends the built server its largest requests, has dispatchers and brewers work at once, makes
the largest corrections, and then sends bodies that are too large."""
import json
import os
import subprocess
import time
import urllib.error
import urllib.request
from concurrent.futures import ThreadPoolExecutor
from decimal import Decimal

ADMIN = "the-admin-token-for-this-script"
KEGS = [f"K{n}" for n in range(1000)]
MAX_BODY = 262_144
REASON = "\N{BEER MUG}" * 2000


def call(token, method, path, **body):
    request = urllib.request.Request(
        os.environ["URL"] + path,
        data=json.dumps(body).encode() if body else None,
        method=method,
        headers={"Authorization": f"Bearer {token}", "Content-Type": "application/json"},
    )
    started = time.monotonic()
    try:
        with urllib.request.urlopen(request, timeout=120) as reply:
            text = reply.read()
    except urllib.error.HTTPError as error:
        raise AssertionError(f"{method} {path}: {error.code} {error.read()}") from None
    if (seconds := time.monotonic() - started) > 1:
        print(f"{method} {path} took {seconds:.1f} s")
    return json.loads(text, parse_float=Decimal) if text else None


def wait_until_up():
    for _ in range(300):
        try:
            return call(ADMIN, "GET", "/tanks")
        except OSError:
            time.sleep(0.1)
    raise AssertionError("the server didn't start")


def hire(role):
    account = call(ADMIN, "POST", "/accounts", name=role, role=role)
    return call(ADMIN, "POST", f"/accounts/{account['id']}/token")["token"]


def set_rate(accountant, price, starts_on="2020-01-01", **rest):
    bands = [{"from_abv": n / 100, "price": price, "per": "liter_of_beer"} for n in range(1000)]
    call(accountant, "PUT", f"/rate-tables/{starts_on}", bands=bands, **rest)


def sum_entries(token, query):
    total, after = 0, ""
    while after is not None:
        page = call(token, "GET", f"/duty-entries?{query}&after={after}")
        total += sum(e["amount"] * (-1 if e["kind"] == "credit" else 1) for e in page["items"])
        after = page.get("next")
    return total


def check_body_limit(brewer, dispatcher):
    def status(token, size, is_chunked):
        body = json.dumps({"name": f"Padded {size} {is_chunked}"}).encode().ljust(size)
        request = urllib.request.Request(
            os.environ["URL"] + "/tanks",
            data=iter([body]) if is_chunked else body,
            headers={"Authorization": f"Bearer {token}", "Content-Type": "application/json"},
        )
        try:
            with urllib.request.urlopen(request, timeout=120) as reply:
                return reply.status
        except urllib.error.HTTPError as error:
            return error.code

    before = call(brewer, "GET", "/tanks")["items"]
    for is_chunked in False, True:
        for size in MAX_BODY + 1, 100 * MAX_BODY:
            statuses = [status(token, size, is_chunked) for token in (brewer, dispatcher, "x" * 43)]
            assert statuses == [413, 403, 401], (size, is_chunked, statuses)
        assert status(brewer, MAX_BODY, is_chunked) == 201
    assert len(call(brewer, "GET", "/tanks")["items"]) == len(before) + 2


def run():
    brewer, dispatcher, accountant = hire("brewer"), hire("dispatcher"), hire("accountant")
    set_rate(accountant, 100_000)
    call(brewer, "POST", "/tanks", name="FV1")
    call(brewer, "POST", "/tanks/1/brews", batch="A", liters=1_000_000, abv=100, day="2020-01-01")
    lots = call(
        brewer, "POST", "/tanks/1/packagings", liters=1_000_000, day="2020-01-01",
        kegs=[{"keg": keg, "liters": 50} for keg in KEGS],
        cases=[{"liters_each": 1, "count": 950}] * 1000,
    )["lots"]

    def ship(path, reference, **lines):
        return call(dispatcher, "POST", path, reference=reference, customer="C", day="2020-01-02", **lines)

    cases = [{"lot_id": lot["id"], "count": 1} for lot in lots[1000:]]
    sale = ship("/sales", "sale", kegs=KEGS, cases=cases)
    assert len(call(accountant, "GET", f"/shipments/{sale['id']}")["removals"]) == 2000
    export = ship("/exports", "export", cases=cases)
    call(dispatcher, "POST", f"/shipments/{export['id']}/proof", document="P", day="2020-01-03")
    mistake = ship("/sales", "mistake", cases=cases[1:3] * 500)
    call(dispatcher, "POST", f"/shipments/{mistake['id']}/cancellation")
    assert call(accountant, "GET", "/duty-returns/draft")["due"] == 51_000 * 100_000
    set_rate(accountant, 2)

    def sell_and_take_back(n):
        ship("/sales", f"small {n}", cases=cases[:1])
        mistyped = call(dispatcher, "POST", "/keg-returns", keg=KEGS[n], liters=50, day="2020-01-05")
        call(dispatcher, "DELETE", f"/removals/{mistyped['id']}/keg-return")
        call(dispatcher, "POST", "/keg-returns", keg=KEGS[n], liters=10, day="2020-01-04")
        # The database adds up this batch's lots, while other threads are changing them.
        write_offs = f"/lots/{lots[n]['id']}/write-offs"
        mistyped = call(brewer, "POST", write_offs, liters=1, day="2020-02-02")
        call(brewer, "DELETE", f"/losses/{mistyped['id']}")
        call(brewer, "POST", write_offs, liters=10, day="2020-02-01")

    with ThreadPoolExecutor(8) as pool:
        list(pool.map(sell_and_take_back, range(200)))

    filed = call(accountant, "POST", "/duty-returns", last_day="2020-01-31")
    assert (filed["charged"], filed["credited"]) == (51_200 * 2, 2000 * 2), filed
    assert call(accountant, "GET", f"/duty-returns/{filed['id']}") == filed

    losses = call(accountant, "GET", "/duty-returns/draft")["excessive_losses"]
    assert sum(loss["lost"] for loss in losses) == 2000, losses

    assert sum_entries(accountant, "") == filed["due"]

    for loss in losses:
        call(brewer, "PUT", f"/losses/{loss['id']}/explanation", text="It was flat.")

    # A late export of 1,000 lines is charged on a filed day, repriced, proved and canceled.
    call(accountant, "PUT", "/policy/exports", proof_days=1)
    late = ship("/exports", "late", cases=cases, correction=REASON)
    set_rate(accountant, 3, correction=REASON)
    path = f"/shipments/{late['id']}"
    call(dispatcher, "POST", f"{path}/proof", document="P", day="2020-01-03", correction=REASON)
    call(dispatcher, "POST", f"{path}/cancellation", correction=REASON)

    def sell_late_and_cancel(n):
        sale = ship("/sales", f"late {n}", cases=[cases[n]], correction="Found")
        call(dispatcher, "POST", f"/shipments/{sale['id']}/cancellation", correction="Lost")

    with ThreadPoolExecutor(8) as pool:
        work = pool.map(sell_late_and_cancel, range(100))
        for day in range(1, 6):
            call(accountant, "POST", "/duty-returns", last_day=f"2020-02-0{day}")
        list(work)

    names = [filing["id"] for filing in call(accountant, "GET", "/duty-returns")["items"]] + ["draft"]
    returns = [call(accountant, "GET", f"/duty-returns/{name}") for name in names]
    made = [correction for statement in returns for correction in statement["corrections"]]
    assert len({correction["id"] for correction in made}) == len(made) == 204
    assert [correction["amount"] for correction in made[:4]] == [2000, 50_200, -3000, 0]
    assert sum(statement["due"] for statement in returns) == 49_200 * 3
    assert sum_entries(accountant, f"correction_id={made[1]['id']}") == 50_200
    assert returns[0] == filed and sum_entries(accountant, "") == filed["due"]

    # A table on the wrong day reprices every removal, and is deleted. Then the proof of 1,000 lines
    # is withdrawn, and they're charged on a filed day.
    slip = ship("/exports", "slip", cases=cases, correction=REASON)
    proof = f"/shipments/{slip['id']}/proof"
    call(dispatcher, "POST", proof, document="P", day="2020-01-03", correction=REASON)
    set_rate(accountant, 5, starts_on="2020-01-02", correction=REASON)
    call(accountant, "DELETE", "/rate-tables/2020-01-02", correction=REASON)
    call(dispatcher, "DELETE", proof, correction=REASON)
    made = call(accountant, "GET", "/duty-returns/draft")["corrections"][-3:]
    assert [correction["amount"] for correction in made] == [49_200 * 2, -49_200 * 2, 3000], made

    check_body_limit(brewer, dispatcher)


server = subprocess.Popen([os.environ["PROGRAM"]], env={**os.environ, "ADMIN_TOKEN": ADMIN})
try:
    wait_until_up()
    run()
finally:
    server.terminate()
    server.wait()
