#!/usr/bin/env python3
"""Has 300 people rush for a week's 200 desks, restarts the built server, has one team cancel a day
and undo it, closes and reopens that week, and changes one weekday's shares."""
import datetime
import json
import os
import re
import subprocess
import time
import urllib.request
import uuid
from concurrent.futures import ThreadPoolExecutor

URL = os.environ["URL"]
PASSWORD = "a-long-password"
SHARES = {1: 20, 2: 60, 3: 120}
TEAM_SIZE = 100


def post(cookie, name, /, **arguments):
    headers = {
        "content-type": "application/json",
        "cookie": cookie,
        "origin": URL,
        "idempotency-key": uuid.uuid4().hex,
    }
    request = urllib.request.Request(f"{URL}/_calls/{name}", json.dumps(arguments).encode(), headers)
    return urllib.request.urlopen(request, timeout=60)


def call(cookie, name, /, **arguments):
    return json.load(post(cookie, name, **arguments))


def wait_for(attempt):
    for _ in range(3000):
        try:
            if result := attempt():
                return result
        except OSError:
            pass
        time.sleep(0.02)
    raise TimeoutError


def start_server():
    settings = dict(os.environ, SMTP="log", ADMIN_EMAIL="meg@example.com", ADMIN_PASSWORD=PASSWORD)
    with open("server.log", "a") as log:
        return subprocess.Popen([os.environ["PROGRAM"]], env=settings, stdout=log, stderr=log)


def wait_until_serving():
    wait_for(lambda: urllib.request.urlopen(f"{URL}/healthz", timeout=5))


def sign_in(email):
    reply = post("", "account/sign_in", email=email, password=PASSWORD)
    return "; ".join(cookie.split(";")[0] for cookie in reply.headers.get_all("set-cookie"))


def hire(manager, team_id, number):
    email = f"t{team_id}p{number}@example.com"
    call(manager, "people/invite", name=email, email=email, role="employee", team_id=team_id)

    # With SMTP=log, the server prints each mail. A link is only whole once its quote is closed.
    link = re.compile(rf'{email}.*?/reset#([\w.-]+)"', re.S)
    code = wait_for(lambda: link.search(open("server.log").read()))[1]
    call("", "reset/set_password", code=code, password=PASSWORD)
    return sign_in(email)


def desks_by_team(manager, date):
    roster = call(manager, "roster/of_day", date=date)
    assert len(roster["people"]) == len(SHARES) * TEAM_SIZE
    return [team["share_use"]["used"] for team in roster["teams"]]


def set_plan(manager, desks):
    teams = [
        {"id": id, "name": f"Team {id}", "shares": [share] * 7} for id, share in SHARES.items()
    ]
    change = {"was": call(manager, "office/current_plan"), "now": {"desks": desks, "teams": teams}}
    call(manager, "office/set_plan", change=change)


def weekday_of(date):
    return datetime.date.fromisoformat(date).weekday()


def rush(people, dates):
    def book(person):
        for date in dates:
            call(person, "bookings/book", date=date, shown="wait")
        call(person, "calendar/upcoming")

    began = time.monotonic()
    with ThreadPoolExecutor(16) as pool:
        list(pool.map(book, people))
    print(f"{len(people) * len(dates)} bookings took {time.monotonic() - began:.1f} s")


def cancel_and_undo(manager, people, date):
    def summary(person):
        return call(person, "roster/of_day", date=date)["summary"]

    def cancel(person):
        booking = summary(person)["position"]["booked"][0]
        call(person, "bookings/cancel", seen=booking)

    def undo(person):
        call(person, "cancellations/undo", seen=summary(person)["undo"])

    def lineup():
        roster = call(manager, "roster/of_day", date=date)
        return [(it["name"], it["booked_at"], it["standing"]) for it in roster["people"]]

    before, began = lineup(), time.monotonic()
    with ThreadPoolExecutor(16) as pool:
        list(pool.map(cancel, people))
        assert len(lineup()) == len(before) - len(people)
        list(pool.map(undo, reversed(people)))
    print(f"{len(people)} cancellations and undos took {time.monotonic() - began:.1f} s")
    assert lineup() == before


def try_suggestion_on_monday(manager, dates):
    plans = call(manager, "suggestions/from_usage", period="days_ahead")
    saved, suggested = plans["saved"], plans["suggested"]
    for team, share in zip(suggested["teams"], [67, 67, 66]):
        assert team["shares"] == [share] * 5 + [SHARES[team["id"]]] * 2
        team["shares"] = [share] + [SHARES[team["id"]]] * 6

    lost = call(manager, "office/desks_lost_under", wanted=suggested)
    assert lost == [{"date": dates[0], "people": 3 + 34}], lost
    call(manager, "office/set_plan", change={"was": saved, "now": suggested})
    assert desks_by_team(manager, dates[0]) == [67, 67, 66]
    for date in dates[1:]:
        assert desks_by_team(manager, date) == [30, 70, 100], date


def set_holidays(manager, dates):
    was = call(manager, "office/current_schedule")
    holidays = [{"id": id, "date": date} for id, date in enumerate(dates)]
    change = {"was": was, "now": dict(was, holidays=holidays)}
    call(manager, "office/set_schedule", change=change)


def close(manager, dates):
    began = time.monotonic()
    set_holidays(manager, dates)
    print(f"closing {len(dates)} days took {time.monotonic() - began:.1f} s")


def count_closure_mails():
    return open("server.log").read().count("Your booking is kept in case it reopens")


server = start_server()
try:
    wait_until_serving()
    manager = sign_in("meg@example.com")
    set_plan(manager, 200)
    days = call(manager, "calendar/upcoming")["days"]
    dates = [day["date"] for day in days[7:14] if day["is_open"]]
    for team_id in SHARES:
        team = [hire(manager, team_id, number) for number in range(TEAM_SIZE)]
        rush(team, dates)

    server.kill()
    server.wait()
    server = start_server()
    wait_until_serving()

    # The last team displaced 100 borrowers, which left the other two each 10 over their shares.
    for date in dates:
        assert desks_by_team(manager, date) == [30, 70, 100], date

    cancel_and_undo(manager, team, dates[0])

    # Those who were displaced have just been mailed, so only those at desks are mailed at once.
    close(manager, dates)
    wait_for(lambda: count_closure_mails() == 200 * len(dates))
    for date in dates:
        assert desks_by_team(manager, date) == [30, 70, 100], date

    set_holidays(manager, [])
    try_suggestion_on_monday(manager, sorted(dates, key=weekday_of))
finally:
    server.kill()
    server.wait()
