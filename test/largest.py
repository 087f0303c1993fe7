#!/usr/bin/env python3
"""Sends the built server its largest requests, and has dispatchers and brewers work at once. The
stories in `run` share one set of books, so each starts where the last one ended."""
import json
import os
import subprocess
import time
import urllib.error
import urllib.request
from concurrent.futures import ThreadPoolExecutor
from dataclasses import dataclass
from decimal import Decimal

ADMIN = "the-admin-token-for-this-script"
KEGS = [f"K{n}" for n in range(1000)]
MAX_BODY = 262_144
REASON = "\N{BEER MUG}" * 2000


def send(token, method, path, data):
    """Returns the reply's status and body. If `data` is an iterator, it's sent in chunks."""
    request = urllib.request.Request(
        os.environ["URL"] + path,
        data=data,
        method=method,
        headers={"Authorization": f"Bearer {token}", "Content-Type": "application/json"},
    )
    try:
        with urllib.request.urlopen(request, timeout=120) as reply:
            return reply.status, reply.read()
    except urllib.error.HTTPError as error:
        return error.code, error.read()


def call(token, method, path, **body):
    """Returns the JSON of a request that has to succeed."""
    started = time.monotonic()
    status, text = send(token, method, path, json.dumps(body).encode() if body else None)
    assert status < 300, f"{method} {path}: {status} {text}"
    if (seconds := time.monotonic() - started) > 1:
        print(f"{method} {path} took {seconds:.1f} s")
    return json.loads(text, parse_float=Decimal) if text else None


def wait_until_up():
    for _ in range(300):
        try:
            return call(ADMIN, "GET", "/tanks")
        except OSError:
            time.sleep(0.1)
    raise AssertionError("the server didn't start")


@dataclass
class Crew:
    """Each role's token."""

    brewer: str
    dispatcher: str
    accountant: str


def hire(role):
    account = call(ADMIN, "POST", "/accounts", name=role, role=role)
    return call(ADMIN, "POST", f"/accounts/{account['id']}/token")["token"]


def ship(dispatcher, path, reference, **rest):
    return call(dispatcher, "POST", path, reference=reference, customer="C", day="2020-01-02", **rest)


def set_rate(accountant, price, starts_on="2020-01-01", **rest):
    bands = [{"from_abv": n / 100, "price": price, "per": "liter_of_beer"} for n in range(1000)]
    call(accountant, "PUT", f"/rate-tables/{starts_on}", bands=bands, **rest)


def sum_entries(token, query):
    total, after = 0, ""
    while after is not None:
        page = call(token, "GET", f"/duty-entries?{query}&after={after}")
        total += sum(e["amount"] * (-1 if e["kind"] == "credit" else 1) for e in page["items"])
        after = page.get("next")
    return total


def package_a_full_tank(crew):
    """Returns the ids of 1,000 kegs' lots, and a line of one case from each of 1,000 more lots."""
    call(crew.brewer, "POST", "/tanks", name="FV1")
    call(crew.brewer, "POST", "/tanks/1/brews", batch="A", liters=1_000_000, abv=100, day="2020-01-01")
    lots = call(
        crew.brewer, "POST", "/tanks/1/packagings", liters=1_000_000, day="2020-01-01",
        kegs=[{"keg": keg, "liters": 50} for keg in KEGS],
        cases=[{"liters_each": 1, "count": 950}] * 1000,
    )["lots"]
    ids = [lot["id"] for lot in lots]
    return ids[:1000], [{"lot_id": lot_id, "count": 1} for lot_id in ids[1000:]]


def make_the_largest_shipments(crew, cases):
    """Sells 51,000 liters at the highest price, beside a proved export and a canceled sale."""
    set_rate(crew.accountant, 100_000)
    sale = ship(crew.dispatcher, "/sales", "sale", kegs=KEGS, cases=cases)
    assert len(call(crew.accountant, "GET", f"/shipments/{sale['id']}")["removals"]) == 2000
    export = ship(crew.dispatcher, "/exports", "export", cases=cases)
    call(crew.dispatcher, "POST", f"/shipments/{export['id']}/proof", document="P", day="2020-01-03")
    mistake = ship(crew.dispatcher, "/sales", "mistake", cases=cases[1:3] * 500)
    call(crew.dispatcher, "POST", f"/shipments/{mistake['id']}/cancellation")
    assert call(crew.accountant, "GET", "/duty-returns/draft")["due"] == 51_000 * 100_000


def take_kegs_back_at_once(crew, keg_lots, cases):
    """Sells 200 more liters. Takes 10 back in each of 200 kegs, and writes those off in February."""

    def sell_and_take_back(n):
        ship(crew.dispatcher, "/sales", f"small {n}", cases=cases[:1])
        mistyped = call(crew.dispatcher, "POST", "/keg-returns", keg=KEGS[n], liters=50, day="2020-01-05")
        call(crew.dispatcher, "DELETE", f"/removals/{mistyped['id']}/keg-return")
        call(crew.dispatcher, "POST", "/keg-returns", keg=KEGS[n], liters=10, day="2020-01-04")
        # The database adds up this batch's lots, while other threads are changing them.
        write_offs = f"/lots/{keg_lots[n]}/write-offs"
        mistyped = call(crew.brewer, "POST", write_offs, liters=1, day="2020-02-02")
        call(crew.brewer, "DELETE", f"/losses/{mistyped['id']}")
        call(crew.brewer, "POST", write_offs, liters=10, day="2020-02-01")

    with ThreadPoolExecutor(8) as pool:
        list(pool.map(sell_and_take_back, range(200)))


def file_january(crew):
    filed = call(crew.accountant, "POST", "/duty-returns", last_day="2020-01-31")
    assert (filed["charged"], filed["credited"]) == (51_200 * 2, 2000 * 2), filed
    assert call(crew.accountant, "GET", f"/duty-returns/{filed['id']}") == filed
    assert sum_entries(crew.accountant, "") == filed["due"]
    return filed


def explain_the_write_offs(crew):
    losses = call(crew.accountant, "GET", "/duty-returns/draft")["excessive_losses"]
    assert sum(loss["lost"] for loss in losses) == 2000, losses
    for loss in losses:
        call(crew.brewer, "PUT", f"/losses/{loss['id']}/explanation", text="It was flat.")


def correct_a_late_export(crew, cases):
    """An export of 1,000 lines is charged on a filed day, repriced to 3, proved and canceled."""
    call(crew.accountant, "PUT", "/policy/exports", proof_days=1)
    late = ship(crew.dispatcher, "/exports", "late", cases=cases, correction=REASON)
    set_rate(crew.accountant, 3, correction=REASON)
    path = f"/shipments/{late['id']}"
    call(crew.dispatcher, "POST", f"{path}/proof", document="P", day="2020-01-03", correction=REASON)
    call(crew.dispatcher, "POST", f"{path}/cancellation", correction=REASON)


def correct_while_filing(crew, cases):
    """Makes 200 small corrections, which cancel out, while five more returns are filed."""

    def sell_late_and_cancel(n):
        sale = ship(crew.dispatcher, "/sales", f"late {n}", cases=[cases[n]], correction="Found")
        call(crew.dispatcher, "POST", f"/shipments/{sale['id']}/cancellation", correction="Lost")

    with ThreadPoolExecutor(8) as pool:
        work = pool.map(sell_late_and_cancel, range(100))
        for day in range(1, 6):
            call(crew.accountant, "POST", "/duty-returns", last_day=f"2020-02-0{day}")
        list(work)


def check_the_returns_add_up(crew, january):
    filings = call(crew.accountant, "GET", "/duty-returns")["items"]
    names = [filing["id"] for filing in filings] + ["draft"]
    returns = [call(crew.accountant, "GET", f"/duty-returns/{name}") for name in names]
    made = [correction for statement in returns for correction in statement["corrections"]]
    assert len({correction["id"] for correction in made}) == len(made) == 204
    assert [correction["amount"] for correction in made[:4]] == [2000, 50_200, -3000, 0]
    assert sum(statement["due"] for statement in returns) == 49_200 * 3
    assert sum_entries(crew.accountant, f"correction_id={made[1]['id']}") == 50_200
    assert returns[0] == january and sum_entries(crew.accountant, "") == january["due"]


def delete_a_table_and_withdraw_a_proof(crew, cases):
    """A table on the wrong day reprices every removal, and is deleted. Then the proof of 1,000
    lines is withdrawn, and they're charged on a filed day."""
    slip = ship(crew.dispatcher, "/exports", "slip", cases=cases, correction=REASON)
    proof = f"/shipments/{slip['id']}/proof"
    call(crew.dispatcher, "POST", proof, document="P", day="2020-01-03", correction=REASON)
    set_rate(crew.accountant, 5, starts_on="2020-01-02", correction=REASON)
    call(crew.accountant, "DELETE", "/rate-tables/2020-01-02", correction=REASON)
    call(crew.dispatcher, "DELETE", proof, correction=REASON)
    made = call(crew.accountant, "GET", "/duty-returns/draft")["corrections"][-3:]
    assert [correction["amount"] for correction in made] == [49_200 * 2, -49_200 * 2, 3000], made


def check_body_limit(crew):
    def status(token, size, is_chunked):
        body = json.dumps({"name": f"Padded {size} {is_chunked}"}).encode().ljust(size)
        return send(token, "POST", "/tanks", iter([body]) if is_chunked else body)[0]

    before = call(crew.brewer, "GET", "/tanks")["items"]
    tokens = crew.brewer, crew.dispatcher, "x" * 43
    for is_chunked in False, True:
        for size in MAX_BODY + 1, 100 * MAX_BODY:
            statuses = [status(token, size, is_chunked) for token in tokens]
            assert statuses == [413, 403, 401], (size, is_chunked, statuses)
        assert status(crew.brewer, MAX_BODY, is_chunked) == 201
    assert len(call(crew.brewer, "GET", "/tanks")["items"]) == len(before) + 2


def run():
    crew = Crew(hire("brewer"), hire("dispatcher"), hire("accountant"))
    keg_lots, cases = package_a_full_tank(crew)
    make_the_largest_shipments(crew, cases)
    set_rate(crew.accountant, 2)  # This reprices all of them.
    take_kegs_back_at_once(crew, keg_lots, cases)
    january = file_january(crew)
    explain_the_write_offs(crew)
    correct_a_late_export(crew, cases)
    correct_while_filing(crew, cases)
    check_the_returns_add_up(crew, january)
    delete_a_table_and_withdraw_a_proof(crew, cases)
    check_body_limit(crew)


server = subprocess.Popen([os.environ["PROGRAM"]], env={**os.environ, "ADMIN_TOKEN": ADMIN})
try:
    wait_until_up()
    run()
finally:
    server.terminate()
    server.wait()
