#!/usr/bin/env python3
"""Runs the largest holds and challenges that the app allows through the built server."""
import datetime
import json
import os
import re
import subprocess
import time
import urllib.error
import urllib.request

STAGES = 10
PASSWORD = "a-long-enough-password"


def wait_for(attempt):
    for _ in range(600):
        try:
            if result := attempt():
                return result
        except urllib.error.URLError:
            pass
        time.sleep(0.1)
    raise TimeoutError("the server didn't get there within a minute")


def sign_in(site, email):
    call = client(site)
    call("account/sign_in", email=email, password=PASSWORD)
    return call


def client(site):
    browser = urllib.request.build_opener(
        urllib.request.ProxyHandler({}), urllib.request.HTTPCookieProcessor()
    )

    def call(name, /, **arguments):
        headers = {"content-type": "application/json", "origin": site}
        body = json.dumps(arguments).encode()
        request = urllib.request.Request(f"{site}/_calls/{name}", body, headers)
        with browser.open(request, timeout=30) as reply:
            return json.loads(reply.read() or "null")

    return call


def open_studio(site, log_path):
    manager = wait_for(lambda: sign_in(site, "manager@example.com"))
    manager("people/invite", name="Ann", email="ann@example.com", role="producer")
    link = wait_for(lambda: re.search(r"/reset#([\w-]+)", open(log_path).read()))
    client(site)("reset/set_password", code=link[1], password=PASSWORD)
    return manager, sign_in(site, "ann@example.com")


def three_years(client):
    today = datetime.date.fromisoformat(client("calendar/weeks")["today"])
    return [str(today + datetime.timedelta(days)) for days in range(4, 1097)]


def add_stage(manager, name):
    return manager("stages/add", details={"name": name, "area": 900, "features": ""})


def play_longest_holds(manager, ann):
    dates = three_years(ann)
    first, second, third = (ann("productions/add", title=title) for title in "ABC")
    for number in range(STAGES):
        stage = add_stage(manager, f"{number}")
        for production in (first, second, third):
            choice = {"production_id": production, "stage_id": stage, "dates": dates}
            ann("holds/place", choice=choice)
        challenge = ann("challenges/make", choice=choice)
        ann("challenges/confirm", id=challenge, production_id=second)
        assert len(ann("challenge_cards/open")) == 2
        assert ann("challenges/release", id=challenge, production_id=first) == dates

    ledger = manager("ledger/rows", with_past=True)
    rows = [(row["title"], row["status"], row["days"]) for row in ledger]
    assert rows == [("B", "Firm booking", len(dates))] * STAGES, rows
    assert [len(holding["days"]) for holding in ann("holdings/mine")] == [len(dates)] * STAGES


def play_widest_challenge(manager, ann):
    """Challenges for three years, with two different productions ahead on every day."""
    dates, stage = three_years(ann), add_stage(manager, "Crowded")
    for number, date in enumerate(dates * 2):
        production = ann("productions/add", title=f"Short {number}")
        ann("holds/place", choice={"production_id": production, "stage_id": stage, "dates": [date]})
    epic = ann("productions/add", title="Epic")
    choice = {"production_id": epic, "stage_id": stage, "dates": dates}
    ann("holds/place", choice=choice)
    ann("challenges/make", choice=choice)

    def seconds(name, **arguments):
        start = time.monotonic()
        manager(name, **arguments)
        return time.monotonic() - start

    # The ledger reads each of those holds once, so it sets the pace for this machine.
    pace = min(seconds("ledger/rows", with_past=True) for _ in range(3))
    taken = min(seconds("challenge_cards/open") for _ in range(3))
    assert taken < 20 * pace, (taken, pace)


with open("server.log", "w") as log:
    settings = {"SMTP": "log", "ADMIN_EMAIL": "manager@example.com", "ADMIN_PASSWORD": PASSWORD}
    program = os.environ["PROGRAM"]
    server = subprocess.Popen([program], env=os.environ | settings, stdout=log, stderr=log)
    try:
        manager, ann = open_studio(os.environ["URL"].rstrip("/"), log.name)
        play_longest_holds(manager, ann)
        play_widest_challenge(manager, ann)
    finally:
        server.terminate()
        server.wait()
