#!/usr/bin/env python3
"""Runs two copies of the built server on one database: a busy desk, and the largest title."""
import datetime
import json
import os
import secrets
import subprocess
import time
import urllib.error
import urllib.request
from concurrent.futures import ThreadPoolExecutor

TOKEN = secrets.token_hex(16)
PORTS = [int(os.environ["PORT"]) + copy for copy in range(2)]
TODAY = datetime.datetime.now(datetime.timezone.utc).date()


def call(method, path, body=None, status=200, copy=0, token=TOKEN):
    request = urllib.request.Request(
        f"http://127.0.0.1:{PORTS[copy % 2]}{path}",
        data=None if body is None else json.dumps(body).encode(),
        headers={"authorization": f"Bearer {token}", "content-type": "application/json"},
        method=method,
    )
    try:
        response = urllib.request.urlopen(request, timeout=60)
    except urllib.error.HTTPError as refusal:
        response = refusal
    text = response.read()
    assert response.status == status, (method, path, response.status, text)
    return json.loads(text) if text else None


def wait_until_up(port):
    for _ in range(600):
        try:
            return urllib.request.urlopen(f"http://127.0.0.1:{port}/healthz", timeout=5)
        except OSError:
            time.sleep(0.1)
    raise AssertionError("the server didn't start")


def pattern(first_issue_on, frequency):
    return {"first_issue_on": str(first_issue_on), "volume": 1, "number": 1,
            "issues_per_volume": 60, "frequency": frequency}


def subscribe(first_issue_on, ends_on, frequency):
    title = {"name": "Acta", "publisher": "Teranga", "claim_window_days": 3650}
    title_id = call("POST", "/titles", title, 201)["id"]
    call("POST", f"/titles/{title_id}/patterns", pattern(first_issue_on, frequency), 201)
    order = {"agency_id": 1, "starts_on": str(first_issue_on), "ends_on": str(ends_on),
             "price": 10**12, "currency": "XOF"}
    return title_id, call("POST", f"/titles/{title_id}/subscriptions", order, 201)["id"]


def check_in(title_id, numbers, copy=0):
    covers = [{"volume": volume, "number": number} for volume, number in numbers]
    return call("POST", f"/titles/{title_id}/arrivals", {"covers": covers}, 201, copy)


def busy_desk():
    """Eight assistants check in two copies of each even number of four weeklies."""
    first = TODAY - datetime.timedelta(weeks=39)
    titles = [subscribe(first, TODAY, {"type": "weekly"}) for _ in range(4)]
    work = [(title_id, [(1, number)], copy)
            for number in range(2, 41, 2) for title_id, _ in titles for copy in range(2)]
    with ThreadPoolExecutor(8) as assistants:
        outcomes = [arrival["covers"][0]["outcome"]
                    for arrival in assistants.map(lambda job: check_in(*job), work)]

    assert outcomes.count("matched") == outcomes.count("duplicate") == 80
    odd = list(range(1, 40, 2))
    for title_id, subscription_id in titles:
        report = call("GET", f"/subscriptions/{subscription_id}/report")
        assert [issue["number"] for issue in report["missing"]] == odd
        drafts = call("GET", f"/claims?status=draft&title_id={title_id}")["items"]
        assert [draft["number"] for draft in drafts] == odd


def largest_title():
    """Five issues a month, for all 300 years that a date may fall in."""
    days = [1, 7, 13, 19, 25]
    title_id, subscription_id = subscribe("1900-01-01", "2199-12-31", {"type": "monthly", "days": days})
    bound = [(volume, number) for volume in range(261, 295) for number in range(1, 61)]
    arrival = check_in(title_id, bound)
    moved = pattern("1900-01-02", {"type": "monthly", "days": [day + 1 for day in days]})
    call("POST", f"/titles/{title_id}/patterns", moved, 201)

    report = call("GET", f"/subscriptions/{subscription_id}/report")
    assert (report["expected"], report["received"]) == (18_000, len(bound))
    assert len(report["missing"]) == 260 * 60
    assert len(call("GET", f"/titles/{title_id}/issues")["items"]) == 100
    assert len(call("GET", f"/titles/{title_id}/arrivals")["items"][0]["covers"]) == len(bound)
    draft = call("GET", f"/claims?status=draft&title_id={title_id}")["items"][-1]
    call("POST", f"/claims/{draft['id']}/send")
    agent = call("POST", "/accounts", {"name": "Omar", "role": "agent", "agency_id": 1}, 201)
    token = call("POST", f"/accounts/{agent['id']}/token", status=201)["token"]
    call("POST", f"/agency/claims/{draft['id']}/credit", {"amount": 1}, token=token)
    assert call("DELETE", f"/claims/{draft['id']}/credit")["status"] == "sent"

    # Of all those issues' claims, the agent's report names just the one that was sent.
    ours = call("GET", f"/subscriptions/{subscription_id}/report")
    for issue in ours["missing"]:
        if issue.get("claim_id") != draft["id"]:
            issue.pop("claim_id", None)
            issue.pop("claim_status", None)
    assert call("GET", f"/agency/subscriptions/{subscription_id}/report", token=token, copy=1) == ours
    assert call("GET", "/agency/reports/renewal", token=token)["items"][-1] == ours

    call("DELETE", f"/arrivals/{arrival['id']}", status=204)
    assert call("GET", "/reports/renewal")["items"][-1]["received"] == 0


def largest_split():
    """Every issue of such a title is checked in, and all but one year's then change subscription."""
    days = {"type": "monthly", "days": [1, 7, 13, 19, 25]}
    title_id, first = subscribe("1900-01-01", "2199-12-31", days)
    for start in range(1, 301, 30):
        check_in(title_id, [(volume, number) for volume in range(start, start + 30) for number in range(1, 61)])

    call("PATCH", f"/subscriptions/{first}", {"ends_on": "1900-12-31"})
    order = {"agency_id": 1, "starts_on": "1901-01-01", "ends_on": "2199-12-31", "price": 1, "currency": "XOF"}
    second = call("POST", f"/titles/{title_id}/subscriptions", order, 201)["id"]
    assert [call("GET", f"/subscriptions/{id}/report")["received"] for id in (first, second)] == [60, 17_940]
    refusal = call("POST", f"/titles/{title_id}/patterns", pattern("2199-01-01", days), 409)
    assert refusal["code"] == "numbering_goes_back"


def longest_history():
    """A title has a pattern for each of the 300 years, and a slip would replace them all."""
    monthly = {"type": "monthly"}
    title_id, _ = subscribe("1900-01-01", "1900-12-31", monthly)
    path = f"/titles/{title_id}/patterns"
    for year in range(1901, 2200):
        call("POST", path, {**pattern(f"{year}-01-01", monthly), "volume": year}, 201)

    slip = {**pattern("1900-01-01", monthly), "volume": 0}
    message = call("POST", path, slip, 409)["error"]
    assert all(f"{year}-01-01 with volume {year}, number 1" in message for year in range(1901, 2200))
    assert len(call("POST", path, {**slip, "replace": True}, 201)["items"]) == 1


def largest_volumes():
    """Such a title is paid for by volume, moves to another subscription, ceases and is refunded."""
    days = {"type": "monthly", "days": [1, 7, 13, 19, 25]}
    title_id, first = subscribe("1900-01-01", "2198-12-31", days)
    for start in range(1, 151, 30):
        check_in(title_id, [(volume, number) for volume in range(start, start + 30) for number in range(1, 61)])

    order = {"agency_id": 1, "starts_on": "2199-01-01", "ends_on": "2199-12-31", "price": 10**12, "currency": "XOF",
             "pays_for": {"first_volume": 0, "last_volume": 2**63 - 1, "issues": 20_000}}
    second = call("POST", f"/titles/{title_id}/subscriptions", order, 201)["id"]
    report = call("GET", f"/subscriptions/{second}/report")
    assert (report["expected"], report["received"], report["short"]) == (18_000, 9_000, 2_000)
    assert call("GET", f"/subscriptions/{first}/report")["expected"] == 0

    call("PATCH", f"/titles/{title_id}", {"ceased_on": "1900-01-01"})
    refund = call("POST", f"/subscriptions/{second}/refunds", status=201)
    assert (refund["short"], refund["asked"]) == (11_000, 55 * 10**10)
    agent = call("POST", "/accounts", {"name": "Binta", "role": "agent", "agency_id": 1}, 201)
    token = call("POST", f"/accounts/{agent['id']}/token", status=201)["token"]
    call("POST", f"/agency/refunds/{refund['id']}/credit", {"amount": 10**12}, token=token, copy=1)
    assert call("DELETE", f"/refunds/{refund['id']}/credit")["status"] == "withdrawn"
    call("POST", f"/subscriptions/{second}/refunds", status=201)
    call("PATCH", f"/titles/{title_id}", {"ceased_on": None}, copy=1)
    assert [each["status"] for each in call("GET", "/refunds")["items"]] == ["withdrawn", "withdrawn"]
    assert call("POST", f"/subscriptions/{second}/refunds", status=201)["asked"] == 10**11
    call("PATCH", f"/subscriptions/{second}", {"pays_for": None})
    assert call("GET", f"/subscriptions/{first}/report")["received"] == 9_000


servers = [
    subprocess.Popen([os.environ["PROGRAM"]], env={**os.environ, "ADMIN_TOKEN": TOKEN, "PORT": str(port)})
    for port in PORTS
]
try:
    for port in PORTS:
        wait_until_up(port)
    call("POST", "/agencies", {"name": "Baobab"}, 201)
    for scene in (busy_desk, largest_title, largest_split, longest_history, largest_volumes):
        began = time.monotonic()
        scene()
        print(f"{scene.__name__}: {time.monotonic() - began:.1f} s")
finally:
    for server in servers:
        server.terminate()
    for server in servers:
        server.wait()
