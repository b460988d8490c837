#!/usr/bin/env python3
"""Runs the built server on the largest batches, curves, groups and pages, and kills it partway."""
import datetime
import http.client
import json
import os
import subprocess
import time

FARES = [f"F{n}" for n in range(52)]
FLOWN, UPCOMING, PASSENGERS = 200, 50, 250
DAY = datetime.timedelta(days=1)
NOW = datetime.datetime.now(datetime.timezone.utc)
ROUTE = {"origin": "LHR", "destination": "JFK"}


def start():
    roles = ["feed", "analyst", "manager"]
    tokens = {f"{role.upper()}_TOKENS": f"{role}:token-of-the-{role}" for role in roles}
    server = subprocess.Popen([os.environ["PROGRAM"]], env=os.environ | tokens, stdout=subprocess.PIPE)
    assert server.stdout.readline(), "the server didn't start"
    return server


def call(role, method, path, body=None):
    connection = http.client.HTTPConnection("127.0.0.1", int(os.environ["PORT"]), timeout=60)
    headers = {"authorization": f"Bearer token-of-the-{role}", "content-type": "application/json"}
    connection.request(method, path, body and json.dumps(body), headers)
    response = connection.getresponse()
    text = response.read()
    connection.close()
    assert response.status in (200, 201), (path, response.status, text)
    return json.loads(text)


def timed(role, method, path, body=None):
    began = time.monotonic()
    reply = call(role, method, path, body)
    print(f"{time.monotonic() - began:6.2f} s  {method} {path}")
    return reply


def add_flight(days_from_now, fares=FARES):
    """Returns the new flight's bookings: five passengers in each of 50 fares, on days 100 to 149."""
    flight, departs = f"D{days_from_now}", NOW + (days_from_now + 0.5) * DAY
    times = {"on_sale_at": (departs - 730 * DAY).isoformat(), "departs_at": departs.isoformat()}
    call("feed", "PUT", f"/flights/{flight}", ROUTE | times | {"fares": fares})
    return [
        {"type": "booking", "id": f"{flight}-{n}", "at": (departs - (100 + n) * DAY).isoformat(),
         "booking": f"B{n}", "passengers": list("abcde"), "flight": flight, "fare": FARES[n]}
        for n in range(PASSENGERS // 5)
    ]


def load():
    """Every flight sells alike, except that all of D0's fares are closed and it sells nothing.

    The timetable also goes back 1,500 days further than the bookings.
    """
    for day in range(-FLOWN - 1500, -FLOWN):
        add_flight(day)
    events = [event for day in range(-FLOWN, UPCOMING) for event in add_flight(day) if day != 0]
    events += [
        {"type": "fare_closed", "id": fare, "at": (NOW - 800 * DAY).isoformat(), "flight": "D0", "fare": fare}
        for fare in FARES
    ]
    assert timed("feed", "POST", "/events", {"events": events[:1000]})["recorded"] == 1000
    for first in range(1000, len(events), 1000):
        call("feed", "POST", "/events", {"events": events[first:first + 1000]})
    call("manager", "PUT", "/groups/all", {"routes": [ROUTE], "max_flights": 200})


def check_reports():
    days = timed("analyst", "GET", "/flights/D-1/curve")["days"]
    assert len(days) == 731 and days[-1]["to_date"]["net"] == PASSENGERS

    demand = timed("analyst", "GET", "/flights/D0/demand")
    assert demand["total"] == {"recorded": 0, "unseen": PASSENGERS, "estimated": PASSENGERS}
    assert len(demand["compared_with"]["flights"]) == 200
    assert timed("analyst", "GET", "/flights/D0/demand/F7")["total"]["unseen"] == 5

    flights = timed("analyst", "GET", "/pace?limit=50")["flights"]
    assert [flight["status"] for flight in flights] == ["behind"] + ["on_pace"] * 49
    for query, compared in [("", 200), (f"?against=D-{FLOWN}", 1)]:
        pace = timed("analyst", "GET", f"/flights/D0/pace{query}")
        assert pace["usual_net"] == PASSENGERS and pace["flights_compared"] == compared

    total = {"recorded": 0, "unseen": PASSENGERS, "to_come": 0, "forecast": PASSENGERS}
    forecast = timed("analyst", "GET", "/flights/D0/forecast")
    assert forecast["total"] == total and len(forecast["compared_with"]["flights"]) == 200
    assert len(timed("analyst", "GET", "/flights/D0/forecast/F7")["days"]) == 731

    began = time.monotonic()
    check_forecast_page(total)
    assert time.monotonic() - began < 10, "a full page of forecasts has to answer within 10 seconds"

    # In orders of their own, no two flights' fares are alike, so each has to read its peers again.
    # That page's time is only printed, since this build is slower than a release.
    for day in range(UPCOMING):
        add_flight(day, FARES[day:] + FARES[:day])
    check_forecast_page(total)


def check_forecast_page(first_total):
    flights = timed("analyst", "GET", "/forecasts?limit=50")["flights"]
    sold = {"recorded": PASSENGERS, "unseen": 0, "to_come": 0, "forecast": PASSENGERS}
    assert [flight["total"] for flight in flights] == [first_total] + [sold] * 49
    assert all(flight["strength"] == 1 for flight in flights)


server = start()
try:
    load()
    server.kill()
    server.wait()
    server = start()
    check_reports()
    server.terminate()
    assert server.wait(30) == 0, "the server didn't stop cleanly"
finally:
    server.kill()
