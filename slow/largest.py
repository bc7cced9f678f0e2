#!/usr/bin/env python3
"""Takes devices that are at the quotas through every route of the built server.

Usage: slow/largest.py PROGRAM [CASE...]
"""
import itertools
import json
import os
import random
import socket
import string
import subprocess
import sys
import tempfile
import time
import urllib.error
import urllib.request

EVERY_CODE = ["".join(pair) for pair in itertools.product(string.ascii_uppercase, repeat=2)]
CODES = EVERY_CODE[:250]
tokens, slowest = {}, {}
with socket.create_server(("127.0.0.1", 0)) as probe:
    PORT = probe.getsockname()[1]
URL = f"http://127.0.0.1:{PORT}"


def call(member, method, path, body=None, status=200, or_status=None):
    headers = {"content-type": "application/json"}
    if member:
        headers["authorization"] = f"Bearer {tokens[member]}"
    data = None if body is None else json.dumps(body).encode()
    request = urllib.request.Request(URL + path, data, headers, method=method)
    started = time.monotonic()
    try:
        response = urllib.request.urlopen(request, timeout=120)
    except urllib.error.HTTPError as refusal:
        response = refusal
    text = response.read()
    route = " ".join([method] + path.replace("plan/print-order", "preview").split("/")[3::2])
    slowest[route] = max(slowest.get(route, 0), round(time.monotonic() - started, 2))
    assert response.status in (status, or_status), (method, path, response.status, text[:300])
    return json.loads(text) if text else None


def join(name):
    login = {"name": name, "password": "a long password"}
    tokens[name] = call(None, "POST", "/join", login)["token"]


def new_device(capacity, languages_of):
    device = "/devices/" + call("manager", "POST", "/devices", {"name": "Pump"}, 201)["id"]
    for role in ["writer", "approver"]:
        call("manager", "PUT", f"{device}/team/{role}", {"role": role}, 204)
    seat = {"role": "distributor", "countries": CODES}
    call("manager", "PUT", f"{device}/team/distributor", seat, 204)
    call("writer", "PUT", f"{device}/papers/sheet", {"capacity": capacity}, 204)
    for at, code in enumerate(CODES):
        call("writer", "PUT", f"{device}/countries/{code}", {"languages": languages_of(at)}, 204)
    return device


def write(device, name, languages, text, required_in, forbidden_in=(), status=204):
    statement = {
        "translations": {language: {"text": text, "lines": 1} for language in languages},
        "required_in": required_in,
        "forbidden_in": forbidden_in,
    }
    return call("writer", "PUT", f"{device}/statements/{name}", statement, status)


def release(device):
    plan = call("approver", "GET", f"{device}/plan")
    revision = call("approver", "POST", f"{device}/revisions", {"version": plan["version"]}, 201)
    assert revision["leaflets"] == plan["leaflets"]
    return revision["leaflets"]


def stock(device, leaflets, status=204):
    for leaflet in leaflets:
        call("manager", "PUT", f"{device}/stock/{leaflet['id']}", {"copies": 10**9}, status)


def resize_paper(device, capacity):
    """Makes the next release reissue every leaflet."""
    call("writer", "PUT", f"{device}/papers/sheet", {"capacity": capacity}, 204)


def read_everything(device):
    for part in ["requirements", "plan", "revisions", "revisions/1", "stock"]:
        call("manager", "GET", f"{device}/{part}")
    supply = call("manager", "GET", f"{device}/countries/AA/leaflet")
    assert supply["status"] == "usable"
    assert call("manager", "GET", f"{device}/leaflets/{supply['leaflet_id']}") == supply["leaflet"]
    read_sheet(device, supply["leaflet_id"])
    own = call("distributor", "GET", f"{device}/countries/AA/leaflet")
    usable = [verdict for verdict in supply["stock"] if verdict["status"] == "usable"]
    assert own == {**supply, "stock": usable}
    forecast(device, {code: 10**9 for code in EVERY_CODE})
    read_order(device)


def read_sheet(device, id):
    leaflet = call("manager", "GET", f"{device}/leaflets/{id}")
    texts = {
        (language, name): {"language": language, **translation}
        for name, translations in leaflet["statements"].items()
        for language, translation in translations.items()
    }
    blocks = [texts[key] for key in sorted(texts)] + [{"text": f"REF {id}", "lines": 1}]
    lines = sum(block["lines"] for block in blocks)
    sheet = call("manager", "GET", f"{device}/leaflets/{id}/sheet")
    assert sheet == {"leaflet_id": id, "paper": leaflet["paper"], "blocks": blocks, "lines": lines}


def forecast(device, demand):
    for code, copies in demand.items():
        call("manager", "PUT", f"{device}/demand/{code}", {"copies": copies}, 204)


def read_order(device):
    """Returns the order, once its copies are seen to add up."""
    order = call("manager", "GET", f"{device}/print-order")
    demand = call("manager", "GET", f"{device}/demand")["demand"]
    shelf = {it["leaflet_id"]: it for it in call("manager", "GET", f"{device}/stock")["stock"]}
    for share in order["countries"]:
        taken = sum(amount["copies"] for amount in share["from_stock"])
        assert taken + share["to_print"] + share["unmet"] == demand.pop(share["country"])
        for amount in share["from_stock"]:
            assert share["country"] in shelf[amount["leaflet_id"]]["usable_in"]
            shelf[amount["leaflet_id"]]["copies"] -= amount["copies"]
    left = [{"leaflet_id": id, "copies": it["copies"]} for id, it in shelf.items() if it["copies"]]
    assert not demand and order["left_over"] == left and all(it["copies"] > 0 for it in left)
    own = call("distributor", "GET", f"{device}/countries/AA/share")
    assert own == {"revision": order["revision"], **order["countries"][0]}
    call("approver", "GET", f"{device}/plan/print-order")
    return order


def most_text():
    """Every country needs all 500 statements in 30 languages, and all of the stock serves it."""
    languages = [f"l{number}" for number in range(150)]
    device = new_device(100_000, lambda at: languages[at % 5 :: 5])
    for number in range(500):
        write(device, number, languages, "sixsix", CODES)
    assert write(device, 0, languages, "x" * 400, CODES, status=409)["error"] == "too_much_text"
    for number in range(7):
        resize_paper(device, 99_000 + number)
        stock(device, release(device), 204 if number < 6 else 409)
    read_everything(device)


def slowest_plan():
    """All of the stock can be printed again, and only lacks the last text that countries need."""
    languages = [f"{number:x>35}" for number in range(2)]
    device, leaflets = new_device(100_000, lambda _: languages), []
    for number in range(464):
        write(device, f"{number:x>64}", languages, "x", CODES)
    for number in range(12, 512):
        for bit in range(9):
            write(device, f"z{bit}", languages, "x", ["AB"] if number >> bit & 1 else [])
        leaflets += release(device)
    stock(device, leaflets)
    write(device, "zz", languages, "x", CODES)
    forecast(device, {code: 10**9 for code in CODES})
    read_order(device)
    release(device)


def most_memory():
    """The stock has many small maps, the set takes 16 MB, and nearly every text is forbidden."""
    languages = [f"{number:x>35}" for number in range(150)]
    device, leaflets = new_device(1_000, lambda _: languages[:3]), []
    for number in range(317):
        write(device, f"{number:x>64}", languages[:3], "x", CODES)
    for number in range(499):
        resize_paper(device, 1_000 + number)
        leaflets += release(device)
    resize_paper(device, 100_000)
    for at, code in enumerate(CODES):
        country = {"languages": languages[at % 5 :: 5]}
        call("writer", "PUT", f"{device}/countries/{code}", country, 204)

    def write_all(are_forbidden):
        for number in range(500):
            texts = {it: {"text": f"{number:03}{it[-3:]}", "lines": 1} for it in languages}
            required = CODES[: [250, 5, 10][min(number, 2)]]
            forbidden = CODES[len(required) :] if are_forbidden else []
            body = {"translations": texts, "required_in": required, "forbidden_in": forbidden}
            call("writer", "PUT", f"{device}/statements/{number:x>64}", body, 204)

    write_all(True)
    release(device)
    stock(device, leaflets)
    assert len(release(device)) == 3
    forecast(device, {code: 10**9 for code in CODES})
    read_order(device)
    write_all(False)
    assert len(call("approver", "GET", f"{device}/plan")["lifted_bans"]) == 245 + 498 * 240
    release(device)


def longest_sheets():
    """One has the most blocks, under the longest names. One has the most text for JSON to escape."""
    languages = [f"{number:x>35}" for number in range(158)]
    device = new_device(100_000, lambda at: languages[at % 6 :: 6])
    for number in range(500):
        write(device, f"{number:x>64}", languages, "x", CODES)
    read_sheet(device, release(device)[0]["id"])

    device = new_device(1_000, lambda _: ["en"])
    for number in range(48):
        write(device, number, ["en"], "\x01" * 165_000, CODES)
    read_sheet(device, release(device)[0]["id"])


def most_bans():
    """Five countries need 37,000 different texts, which the others forbid under other names."""
    languages = [f"l{number}" for number in range(150)]
    device = new_device(100_000, lambda at: languages[at % 5 :: 5])
    write(device, "common", languages, "x", CODES)
    for number in range(249):
        texts = {it: {"text": f"{number}{it[1:]:>3}", "lines": 1} for it in languages}
        for name, required, forbidden in [("own", CODES[:5], []), ("copy", [], CODES[5:])]:
            body = {"translations": texts, "required_in": required, "forbidden_in": forbidden}
            call("writer", "PUT", f"{device}/statements/{name}-{number}", body, 204)
    for number in range(12):
        resize_paper(device, 99_000 + number)
        leaflets = release(device)
        assert [leaflet["countries"] for leaflet in leaflets] == [CODES[:5], CODES[5:]]
        stock(device, leaflets[:1])
    read_everything(device)


def most_leaflets():
    """No two countries can share, so two revisions fill the stock."""
    device = new_device(1_000, lambda _: ["en"])
    for at, code in enumerate(CODES):
        write(device, f"common-{at}", ["en"], "x" * 150, CODES)
        write(device, f"own-{at}", ["en"], code, [code], CODES[:at] + CODES[at + 1 :])
    for capacity in [1_001, 1_002]:
        resize_paper(device, capacity)
        leaflets = release(device)
        assert len(leaflets) == 250
        stock(device, leaflets)
    read_everything(device)
    resize_paper(device, 1_003)
    stock(device, release(device)[:1], 409)
    write(device, "common-0", ["en"], "x" * 990_000, CODES)
    problems = call("writer", "GET", f"{device}/plan", status=409)["problems"]
    assert problems == [{"problem": "set_too_large"}]


def most_revisions():
    """A distributor's reply looks through every revision."""
    device = new_device(1_000, lambda _: ["en"])
    write(device, "common", ["en"], "x", CODES)
    stock(device, release(device))
    for _ in range(9_999):
        release(device)
    version = call("approver", "GET", f"{device}/plan")["version"]
    call("approver", "POST", f"{device}/revisions", {"version": version}, 409)
    read_everything(device)


def release_until_refused(device, least, most):
    """Each release reissues the set. The device has to stay readable once it's refused."""
    for number in range(most):
        resize_paper(device, 50_000 + number)
        approval = {"version": call("approver", "GET", f"{device}/plan")["version"]}
        refusal = 409 if number >= least else None
        reply = call("approver", "POST", f"{device}/revisions", approval, 201, refusal)
        if "error" in reply:
            assert "1 GB" in reply["message"], reply
            return read_everything(device)
    raise AssertionError(f"{most} releases were saved, which is well over 1 GB")


def most_history():
    """Tiny requests each save megabytes for good: first as leaflets, and then as lists of stock."""
    device = new_device(1_000, lambda _: ["en"])
    for number in range(8):
        write(device, number, ["en"], "x" * 990_000, CODES)
    write(device, "own", ["en"], "x", CODES[:1], CODES[1:])
    release_until_refused(device, 60, 70)

    device = new_device(1_000, lambda _: ["en"])
    write(device, "common", ["en"], "x", CODES)
    leaflets = []
    for number in range(500):
        resize_paper(device, 1_000 + number)
        leaflets += release(device)
    stock(device, leaflets)
    release_until_refused(device, 150, 250)


def most_seats():
    """Strangers put a member on 8,000 teams, and the member can still list every device."""
    join("sought")
    seat, seated = {"role": "distributor", "countries": EVERY_CODE}, []
    for stranger in [f"stranger-{number}" for number in range(8)]:
        join(stranger)
        for _ in range(1_000):
            seated.append(call(stranger, "POST", "/devices", {"name": "Pump"}, 201)["id"])
            call(stranger, "PUT", f"/devices/{seated[-1]}/team/sought", seat, 204)
    listed, cursor = [], ""
    while cursor is not None:
        page = call("sought", "GET", f"/devices?from={cursor}")
        listed += [device["id"] for device in page["devices"]]
        cursor = page.get("next")
    assert listed == sorted(seated)


def hardest_packing():
    """The search runs out of effort, and still gives the same answer each time."""
    rng = random.Random(1)
    languages = [f"l{number}" for number in range(40)]
    device = new_device(400, lambda _: rng.sample(languages, rng.randint(1, 3)))
    for number in range(100):
        codes = rng.sample(CODES, 200)
        write(device, number, languages, f"{number:x<200}", codes[1:], codes[:1])
    assert len(release(device)) < 150
    assert not call("approver", "GET", f"{device}/plan")["is_fewest"]


def hardest_sharing():
    """Each of 500 old leaflets suits its own countries, and the counts are of every size."""
    rng = random.Random(1)
    patterns = [
        lambda country, number: rng.random() < 0.5,
        lambda country, number: rng.random() < 0.02,
        lambda country, number: number // 2 in (country, country + 1),
        lambda country, number: number // 2 >= country,
        lambda country, number: number // 2 <= country + 1,
    ]
    for suits in patterns:
        device, leaflets = new_device(1_000, lambda at: [f"l{at}"]), []

        def reword(text_for):
            texts = {f"l{at}": {"text": text_for(at), "lines": 1} for at in range(250)}
            body = {"translations": texts, "required_in": CODES, "forbidden_in": []}
            call("writer", "PUT", f"{device}/statements/latex", body, 204)

        for number in range(500):
            resize_paper(device, 1_000 + number)
            reword(lambda country: "right" if suits(country, number) else "wrong")
            leaflets += release(device)
        reword(lambda _: "right")
        release(device)
        counts = [lambda: rng.randint(1, 10 ** rng.randint(0, 9)), lambda: rng.randint(1, 10**9)]
        for count in counts + [lambda: rng.choice([1, 10**9 - 1, 10**9])]:
            for leaflet in leaflets:
                body = {"copies": (count() + 1) // 2}
                call("manager", "PUT", f"{device}/stock/{leaflet['id']}", body, 204)
            forecast(device, {code: count() for code in EVERY_CODE})
            assert read_order(device) == read_order(device)


folder = tempfile.TemporaryDirectory()
settings = {**os.environ, "PORT": str(PORT), "DATA": folder.name}
server = subprocess.Popen(
    [sys.argv[1]], env=settings, stdout=subprocess.PIPE, stderr=subprocess.DEVNULL
)
try:
    server.stdout.readline()
    for name in ["manager", "writer", "approver", "distributor"]:
        join(name)
    cases = [hardest_packing, hardest_sharing, most_leaflets, most_text, most_bans]
    cases += [slowest_plan, most_memory, longest_sheets, most_revisions, most_history, most_seats]
    for case in [globals()[name] for name in sys.argv[2:]] or cases:
        slowest.clear()
        case()
        print(case.__name__, "- slowest seconds:", slowest, flush=True)
finally:
    server.kill()
    server.wait()
    folder.cleanup()
