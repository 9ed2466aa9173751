#!/usr/bin/env python3
"""Runs the largest holds, challenges and removals that the app allows through the built server."""
import datetime
import itertools
import json
import math
import os
import re
import subprocess
import time
import urllib.error
import urllib.request

STAGES = 10
PASSWORD = "a-long-enough-password"
SHORT_NUMBERS = itertools.count()


def wait_for(attempt):
    for _ in range(600):
        try:
            if result := attempt():
                return result
        except urllib.error.URLError:
            pass
        time.sleep(0.1)
    raise TimeoutError("the server didn't get there within a minute")


def sign_in(site, email):
    call = client(site)
    call("account/sign_in", email=email, password=PASSWORD)
    return call


def client(site):
    browser = urllib.request.build_opener(
        urllib.request.ProxyHandler({}), urllib.request.HTTPCookieProcessor()
    )

    def call(name, /, **arguments):
        headers = {"content-type": "application/json", "origin": site}
        body = json.dumps(arguments).encode()
        request = urllib.request.Request(f"{site}/_calls/{name}", body, headers)
        with browser.open(request, timeout=30) as reply:
            return json.loads(reply.read() or "null")

    return call


def refusal(call, /, *positional, **arguments):
    try:
        call(*positional, **arguments)
    except urllib.error.HTTPError as error:
        return json.load(error)["message"]
    raise AssertionError("it wasn't refused")


def account_id(manager, name):
    return next(person["id"] for person in manager("people/list") if person["name"] == name)


def invite(site, log_path, manager, name):
    def codes():
        return re.findall(r"/reset#([\w-]+)", open(log_path).read())

    earlier = len(codes())
    manager("people/invite", name=name, email=f"{name}@example.com", role="producer")
    code = wait_for(lambda: codes()[earlier:])[0]
    client(site)("reset/set_password", code=code, password=PASSWORD)
    return sign_in(site, f"{name}@example.com")


def disable_and_enable(manager, ann, owed):
    """Waits for Ann to be mailed each of the answers that she owes, and signs her in again."""

    def mailed():
        return open("server.log").read().count('''to "ann@example.com": "You've been challenged"''')

    ann_id = account_id(manager, "ann")
    manager("people/set_disabled", id=ann_id, is_disabled=True)
    earlier = mailed()
    manager("people/set_disabled", id=ann_id, is_disabled=False)
    wait_for(lambda: mailed() >= earlier + owed)
    ann("account/sign_in", email="ann@example.com", password=PASSWORD)


def three_years(client):
    today = datetime.date.fromisoformat(client("calendar/weeks")["today"])
    return [str(today + datetime.timedelta(days)) for days in range(4, 1097)]


def add_stage(manager, name):
    return manager("stages/add", details={"name": name, "area": 900, "features": ""})


def shoot(*choices):
    stages = [{"stage_id": it["stage_id"], "dates": it["dates"]} for it in choices]
    return {"production_id": choices[0]["production_id"], "stages": stages}


def play_longest_holds(manager, ann, bo, cy):
    dates = three_years(ann)
    line = [(who, who("productions/add", title=title)) for who, title in zip((cy, bo, ann), "ABC")]
    (_, first), (_, second), _ = line
    for number in range(STAGES):
        stage = add_stage(manager, f"{number}")
        for who, production in line:
            choice = {"production_id": production, "stage_id": stage, "dates": dates}
            who("holds/place", choice=choice)
        challenge = ann("challenges/make", shoot=shoot(choice))
        bo("challenges/confirm", id=challenge, production_id=second)
        assert [len(who("challenge_cards/open")) for who in (cy, bo, ann)] == [1, 1, 0]
        released = cy("challenges/release", id=challenge, production_id=first)
        assert [(days["stage_id"], days["dates"]) for days in released] == [(stage, dates)]

    ledger = manager("ledger/rows", with_past=True)
    rows = [(row["title"], row["status"], row["days"]) for row in ledger]
    assert rows == [("B", "Firm booking", len(dates))] * STAGES, rows
    assert [len(holding["days"]) for holding in bo("holdings/mine")] == [len(dates)] * STAGES


def play_longest_shoot(manager, ann, bo, cy):
    """Makes one challenge for three years on ten stages, which is taken over and then won."""
    dates = three_years(ann)
    stages = [add_stage(manager, f"Shoot {number}") for number in range(STAGES + 1)]
    line = [(who, who("productions/add", title="Feature")) for who in (cy, bo, ann)]
    (_, first), (_, second), _ = line
    for who, production in line:
        choices = [{"production_id": production, "stage_id": it, "dates": dates} for it in stages]
        for choice in choices:
            who("holds/place", choice=choice)

    assert "one to ten stages" in refusal(ann, "challenges/make", shoot=shoot(*choices))
    challenge = ann("challenges/make", shoot=shoot(*choices[:STAGES]))
    bo("challenges/confirm", id=challenge, production_id=second)
    assert [len(card["stages"]) for card in manager("challenge_cards/open")] == [STAGES]
    cy("challenges/release", id=challenge, production_id=first)

    ledger = manager("ledger/rows", with_past=True)
    booked = [row for row in ledger if (row["title"], row["status"]) == ("Feature", "Firm booking")]
    rows = [(row["production_id"], row["stage_id"], row["days"]) for row in booked]
    assert rows == [(second, stage, len(dates)) for stage in stages[:STAGES]], rows


def crowd(who, stage, dates):
    """Puts a new production in line for each of the dates, and returns them."""
    shorts = [who("productions/add", title=f"Short {next(SHORT_NUMBERS)}") for _ in dates]
    for production, date in zip(shorts, dates):
        who("holds/place", choice={"production_id": production, "stage_id": stage, "dates": [date]})
    return shorts


def play_widest_challenge(manager, ann, bo, others):
    """Challenges for three years, with two different productions ahead on every day.

    Ann's are on the first stage, and each of the other producers fills one more.
    """
    dates = three_years(ann)
    stages = [add_stage(manager, f"Crowded {number}") for number in range(1 + len(others))]
    for who, stage in zip(others, stages[1:]):
        crowd(who, stage, dates * 2)

    def hold_everything(who, title):
        film = who("productions/add", title=title)
        choices = [{"production_id": film, "stage_id": it, "dates": list(dates)} for it in stages]
        for choice in choices:
            who("holds/place", choice=choice)
        return choices

    # Ann may only have two places, so half of her crowd joins once this has left.
    shorts = crowd(ann, stages[0], dates)
    own = hold_everything(ann, "Own")
    message = refusal(ann, "challenges/make", shoot=shoot(*own))
    assert message.count("Your own Short") == len(shorts), message[-200:]
    assert message.endswith("and then challenge."), message[-200:]
    for choice in own:
        ann("holds/release", choice=choice)

    shorts += crowd(ann, stages[0], dates)
    epic = hold_everything(bo, "Epic")

    # Each call is made in three rounds, and its best time is kept, since the machine may be busy.
    best = {}

    def timed(who, name, /, **arguments):
        start = time.monotonic()
        reply = {"manager": manager, "ann": ann, "bo": bo}[who](name, **arguments)
        best[who, name] = min(time.monotonic() - start, best.get((who, name), math.inf))
        return reply

    for number in range(3):
        challenge = timed("bo", "challenges/make", shoot=shoot(*epic))
        if number == 0:
            disable_and_enable(manager, ann, len(shorts))
        timed("ann", "challenges/release", id=challenge, production_id=shorts[2 * number])
        timed("manager", "ledger/rows", with_past=True)
        timed("manager", "stages/set_closed", id=stages[0], is_closed=number % 2 == 0)
        for who in ("manager", "ann", "bo"):
            timed(who, "challenge_cards/open")
            timed(who, "calendar/weeks")
        timed("ann", "holdings/mine")
        timed("ann", "activity/list")
        timed("ann", "challenges/confirm", id=challenge, production_id=shorts[2 * number + 1])
        for who in ("manager", "ann", "bo"):
            timed(who, "challenge_cards/ended")
        epic[0]["dates"].remove(dates[2 * number + 1])

    # This machine's pace is the time to read each hold once, and to sync a change to the disk.
    # A call that read every day for every production would take thirty times as long or more.
    pace = best["manager", "ledger/rows"] + best["manager", "stages/set_closed"]
    slow = {call: round(seconds / pace) for call, seconds in best.items() if seconds > 15 * pace}
    assert not slow, f"these took so many times the pace: {slow}"


def play_widest_removal(manager, ann, bo, crowders):
    """Removes a production that's first for three years on twelve stages.

    Each of the crowders fills the line behind it on one stage, and Bo is second on the rest.
    """
    dates = three_years(ann)
    stages = [add_stage(manager, f"Shelved {number}") for number in range(12)]
    shelved, sequel = (who("productions/add", title="Shelved") for who in (ann, bo))
    for who, production, held in (ann, shelved, stages), (bo, sequel, stages[len(crowders) :]):
        for stage in held:
            choice = {"production_id": production, "stage_id": stage, "dates": dates}
            who("holds/place", choice=choice)
    for who, stage in zip(crowders, stages):
        crowd(who, stage, dates * 2)

    assert manager("holdings/one", production_id=shelved, stage_id=stages[0])["may_remove_all"]
    listed = manager("holds/removable", production_id=shelved)
    assert [(it["stage_id"], it["dates"]) for it in listed] == [(it, dates) for it in stages]
    readers = (ann, bo, crowders[0])
    unread = [who("activity/unread_count") for who in readers]
    assert manager("holds/remove_all", production_id=shelved) == len(stages) * len(dates)
    news = [who("activity/unread_count") - earlier for who, earlier in zip(readers, unread)]
    assert news == [1, 1, 2 * len(dates)], news
    assert "no holds to remove" in refusal(manager, "holds/remove_all", production_id=shelved)


def play_most_challenges(manager, ann, cy, stages):
    """Makes a challenge for each day of three years on those stages, and disables each side."""
    dates = three_years(ann)
    line = [(who, who("productions/add", title="Daily")) for who in (ann, cy)]
    for number in range(stages):
        stage = add_stage(manager, f"Contested {number}")
        for who, production in line:
            choice = {"production_id": production, "stage_id": stage, "dates": dates}
            who("holds/place", choice=choice)
        for date in dates:
            cy("challenges/make", shoot=shoot(choice | {"dates": [date]}))

    disable_and_enable(manager, ann, stages * len(dates))
    cy_id = account_id(manager, "cy")
    assert "from today on" in refusal(manager, "people/set_role", id=cy_id, role="manager")
    assert len(manager("challenge_cards/open")) == stages * len(dates)
    manager("people/set_disabled", id=cy_id, is_disabled=True)
    assert manager("challenge_cards/open") == []


with open("server.log", "w") as log:
    settings = {"SMTP": "log", "ADMIN_EMAIL": "manager@example.com", "ADMIN_PASSWORD": PASSWORD}
    program = os.environ["PROGRAM"]
    server = subprocess.Popen([program], env=os.environ | settings, stdout=log, stderr=log)
    try:
        site = os.environ["URL"].rstrip("/")
        manager = wait_for(lambda: sign_in(site, "manager@example.com"))
        ann, bo, cy = (invite(site, log.name, manager, name) for name in ("ann", "bo", "cy"))
        play_longest_holds(manager, ann, bo, cy)
        play_longest_shoot(manager, ann, bo, cy)
        contested = int(os.environ.get("CONTESTED_STAGES", 1))
        others = [invite(site, log.name, manager, f"p{number}") for number in range(1, contested)]
        play_widest_challenge(manager, ann, bo, others)
        crowders = [invite(site, log.name, manager, f"q{number}") for number in range(contested)]
        play_widest_removal(manager, ann, bo, crowders)
        play_most_challenges(manager, ann, cy, contested)
    finally:
        server.terminate()
        server.wait()
