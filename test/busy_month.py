#!/usr/bin/env python3
"""Puts a large store's month through the built server, with every clerk working at once, and
compares the standings with ones that are worked out here in exact fractions."""
import http.client
import json
import math
import os
import random
import re
import subprocess
import tempfile
import time
import uuid
from concurrent.futures import ThreadPoolExecutor
from datetime import datetime, timedelta
from fractions import Fraction
from pathlib import Path
from typing import NamedTuple

PURPOSES = ["new_phone", "plan_change", "setup_help", "repair", "billing_dispute", "cancellation"]
CLERKS = [f"clerk{number}" for number in range(8)]
VISITS_EACH = 500
PASSWORD = "a long test password"


class Visit(NamedTuple):
    month: str
    clerk: str
    purpose: str
    stars: int  # This is 0 if the visit wasn't rated.


class Client:
    def __init__(self, name=None):
        self.cookie = ""
        if name:
            self.call("account/sign_in", email=f"{name}@example.com", password=PASSWORD)

    def call(self, export, **arguments):
        connection = http.client.HTTPConnection("127.0.0.1", int(os.environ["PORT"]), timeout=30)
        connection.request("POST", f"/_calls/{export}", json.dumps(arguments), {
            "Content-Type": "application/json",
            "Cookie": self.cookie,
            "Idempotency-Key": uuid.uuid4().hex,
            "Sec-Fetch-Site": "same-origin",
        })
        reply = connection.getresponse()
        body = reply.read()
        connection.close()
        assert reply.status == 200, (export, reply.status, body)
        if cookies := reply.headers.get_all("Set-Cookie"):
            self.cookie = "; ".join(cookie.split(";")[0] for cookie in cookies)
        return json.loads(body)


def eventually(attempt):
    for _ in range(300):
        try:
            return attempt()
        except (ConnectionError, IndexError):
            time.sleep(0.1)
    return attempt()


def hire_everyone(manager, log):
    for index, name in enumerate(CLERKS):
        manager.call("people/invite", name=name, email=f"{name}@example.com", role="clerk")
        code = eventually(lambda: re.findall(r"/reset#([\w.-]+)", log.read_text())[index])
        Client().call("reset/set_password", code=code, password=PASSWORD)


def work(name):
    clerk, customer, chance, visits = Client(name), Client(), random.Random(name), []
    weights = [chance.randint(1, 9) for _ in PURPOSES]
    if name == CLERKS[0]:
        weights[-1] = 0  # So cancellations have to be left out.
    for purpose in chance.choices(PURPOSES, weights, k=VISITS_EACH):
        code = clerk.call("visits/details", id=clerk.call("visits/record", purpose=purpose))["code"]
        ticket = customer.call("ratings/look_up", code=code)["open"]
        stars = min(5, chance.randint(0, 8 - PURPOSES.index(purpose)))
        if stars:
            customer.call("ratings/rate", seen=ticket, stars=stars, comment="가" * 500)
        in_korea = datetime.fromisoformat(ticket["at"][:19]) + timedelta(hours=9)
        visits.append(Visit(f"{in_korea:%Y-%m}", name, purpose, stars))
    return visits


def average(visits):
    return Fraction(sum(visit.stars for visit in visits), len(visits))


def placings(scores):
    rounded = {name: math.floor(score * 100 + Fraction(1, 2)) for name, score in scores.items()}
    best_first = sorted(rounded.values(), reverse=True)
    return {name: {"score": it, "place": best_first.index(it) + 1} for name, it in rounded.items()}


def expected_standings(visits):
    rated = {name: [it for it in visits if it.clerk == name and it.stars] for name in CLERKS}
    ranked = {name: own for name, own in rated.items() if len(own) >= 10}
    shared = set(PURPOSES).intersection(*({it.purpose for it in own} for own in ranked.values()))
    customers = [visit.purpose for visit in visits if visit.purpose in shared]

    def with_every_customer(own):
        usual = {name: average([it for it in own if it.purpose == name]) for name in shared}
        return sum(usual[purpose] for purpose in customers) / len(customers)

    raw = placings({name: average(own) for name, own in ranked.items()})
    adjusted = placings({name: with_every_customer(own) for name, own in ranked.items()})
    return {name: {"raw": raw[name], "adjusted": adjusted[name]} for name in ranked}


def check(log):
    manager = eventually(lambda: Client("manager"))
    hire_everyone(manager, log)
    with ThreadPoolExecutor(len(CLERKS)) as pool:
        visits = [visit for own in pool.map(work, CLERKS) for visit in own]

    # There are two months if this runs over a month's end.
    for month in {visit.month for visit in visits}:
        in_month = [visit for visit in visits if visit.month == month]
        clerks = manager.call("standings/everyone", month=month)["clerks"]
        standings = {clerk["name"]: clerk["standing"] for clerk in clerks if clerk.get("standing")}
        assert standings == expected_standings(in_month), standings
        assert len(manager.call("visits/log", month=month)["visits"]) == len(in_month)


with tempfile.TemporaryDirectory() as folder:
    log_path = Path(folder, "server.log")
    settings = dict(
        os.environ, ADMIN_EMAIL="manager@example.com", ADMIN_PASSWORD=PASSWORD, SMTP="log"
    )
    with log_path.open("w") as output:
        server = subprocess.Popen(
            [os.environ["PROGRAM"]], cwd=folder, env=settings, stdout=output, stderr=output
        )
    try:
        check(log_path)
    finally:
        server.terminate()
        server.wait()
