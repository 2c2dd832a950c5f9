#!/usr/bin/env python3
"""Puts four of a large store's months through the built server, with every clerk working at once,
and compares the standings with ones that are worked out here in exact fractions. Three of them are
a quarter, which is made final between two changes to the threshold. It also reads a slip as the
server draws it, which only a built server does."""
import http.client
import json
import math
import os
import random
import re
import shutil
import subprocess
import tempfile
import time
import uuid
from collections import Counter
from concurrent.futures import ThreadPoolExecutor
from contextlib import contextmanager
from datetime import date, datetime, timedelta
from fractions import Fraction
from pathlib import Path
from typing import NamedTuple

PURPOSES = ["new_phone", "plan_change", "setup_help", "repair", "billing_dispute", "cancellation"]
REGULARS = [f"clerk{number}" for number in range(8)]
TRAINEE = "trainee"  # Only sells phones, so nothing else is compared unless they're set aside.
NEWCOMER = "newcomer"  # Has too few ratings to be ranked, until the threshold is lowered.
CLERKS = [*REGULARS, TRAINEE, NEWCOMER]
BUSY, QUIET = 500, 40  # A regular's visits in a month.
LOWERED, RAISED = 5, 100  # The thresholds as the quarter is made final, and afterwards.
PASSWORD = "a long test password"

PAST_MAIN = """
data Past { by: Duration }

Past is Clock {
  fn now(self) -> Moment { Clock.now() - @by }
  forward monotonic, monotonic_micros
}

fn main() {
  days = Env.get("DAYS_AGO")?.to_int() else panic("DAYS_AGO isn't set")
  with Clock = Past { by: 24h * days } { real_main() }
}
"""


class Visit(NamedTuple):
    id: str
    month: str
    clerk: str
    purpose: str
    first_purpose: str
    stars: int  # This is 0 if the visit wasn't rated.
    removed_by: str  # This is empty if the visit wasn't removed.


class Client:
    def __init__(self, name=None):
        self.cookie = ""
        if name:
            self.call("account/sign_in", email=f"{name}@example.com", password=PASSWORD)

    def call(self, export, **arguments):
        return json.loads(self.request("POST", f"/_calls/{export}", json.dumps(arguments)))

    def request(self, method, path, sent=None):
        connection = http.client.HTTPConnection("127.0.0.1", int(os.environ["PORT"]), timeout=30)
        connection.request(method, path, sent, {
            "Content-Type": "application/json",
            "Cookie": self.cookie,
            "Idempotency-Key": uuid.uuid4().hex,
            "Sec-Fetch-Site": "same-origin",
        })
        reply = connection.getresponse()
        body = reply.read()
        connection.close()
        assert reply.status == 200, (path, reply.status, body)
        if cookies := reply.headers.get_all("Set-Cookie"):
            self.cookie = "; ".join(cookie.split(";")[0] for cookie in cookies)
        return body.decode()


def eventually(attempt):
    for _ in range(300):
        try:
            return attempt()
        except (ConnectionError, IndexError):
            time.sleep(0.1)
    return attempt()


def hire_everyone(manager, log):
    for index, name in enumerate(CLERKS):
        manager.call("people/invite", name=name, email=f"{name}@example.com", role="clerk")
        code = eventually(lambda: re.findall(r"/reset#([\w.-]+)", log.read_text())[index])
        Client().call("reset/set_password", code=code, password=PASSWORD)


def purposes_for(name, chance, count):
    if name == TRAINEE:
        return ["new_phone"] * 29  # One such month can rank them, but not for a quarter.
    if name == NEWCOMER:
        return ["repair"] * 9
    weights = [chance.randint(1, 9) for _ in PURPOSES]
    if name == REGULARS[0]:
        weights[-1] = 0  # So cancellations are left out whenever this clerk is ranked.
    return chance.choices(PURPOSES, weights, k=count)


def work(name, manager, seed, count):
    """Serves one clerk's customers, and returns the visits that should be in the log."""
    clerk, customer, chance, visits = Client(name), Client(), random.Random(name + seed), []
    for purpose in purposes_for(name, chance, count):
        first_purpose = chance.choice(PURPOSES) if chance.random() < 0.1 else purpose
        visit_id = clerk.call("visits/record", purpose=first_purpose)
        if first_purpose != purpose:
            chance.choice([clerk, manager]).call(
                "corrections/change_purpose", id=visit_id, seen=first_purpose, purpose=purpose
            )

        code = clerk.call("visits/details", id=visit_id)["code"]
        ticket = customer.call("ratings/look_up", code=code)["open"]
        if chance.random() < 0.05:
            manager.call("corrections/remove", id=visit_id, seen=purpose)
            assert customer.call("ratings/look_up", code=code) == "unknown"
            stars, removed_by = 0, "Manager"
        else:
            stars, removed_by = min(5, chance.randint(0, 8 - PURPOSES.index(purpose))), ""
        if stars:
            customer.call("ratings/rate", seen=ticket, stars=stars, comment="가" * 500)
        in_korea = datetime.fromisoformat(ticket["at"][:19]) + timedelta(hours=9)
        month = f"{in_korea:%Y-%m}"
        visits.append(Visit(visit_id, month, name, purpose, first_purpose, stars, removed_by))
    return visits


def work_a_month(manager, clerk_set_aside, seed, count):
    """Returns the visits, and the month and name of whoever was set aside."""
    month = manager.call("standings/this_month")
    ids = {person["name"]: person["id"] for person in manager.call("people/list")}
    manager.call("set_asides/add", clerk_id=ids[clerk_set_aside], month=month, reason="Training")
    with ThreadPoolExecutor(len(CLERKS)) as pool:
        by_clerk = pool.map(lambda name: work(name, manager, seed, count), CLERKS)
    return [visit for own in by_clerk for visit in own], (month, clerk_set_aside)


def average(visits):
    return Fraction(sum(visit.stars for visit in visits), len(visits))


def placings(scores):
    rounded = {name: math.floor(score * 100 + Fraction(1, 2)) for name, score in scores.items()}
    best_first = sorted(rounded.values(), reverse=True)
    return {name: {"score": it, "place": best_first.index(it) + 1} for name, it in rounded.items()}


def expected_standings(visits, ranked, shared):
    customers = [visit.purpose for visit in visits if visit.purpose in shared]

    def with_every_customer(own):
        usual = {name: average([it for it in own if it.purpose == name]) for name in shared}
        return sum(usual[purpose] for purpose in customers) / len(customers)

    raw = placings({name: average(own) for name, own in ranked.items()})
    if not shared:
        return {name: {"raw": raw[name]} for name in ranked}
    adjusted = placings({name: with_every_customer(own) for name, own in ranked.items()})
    return {name: {"raw": raw[name], "adjusted": adjusted[name]} for name in ranked}


def check_report(report, period, visits, set_asides, threshold):
    names = {visit.clerk for visit in visits}
    counted = [it for it in visits if (it.month, it.clerk) not in set_asides]
    rated = {name: [it for it in counted if it.clerk == name and it.stars] for name in names}
    needed = 3 * threshold if "quarter" in period else threshold
    ranked = {name: own for name, own in rated.items() if len(own) >= needed}
    shared = [
        purpose for purpose in PURPOSES
        if ranked and all(purpose in {it.purpose for it in own} for own in ranked.values())
    ]
    counts = Counter(visit.purpose for visit in visits)
    mix = {"tallies": [{"visits": counts[it], "ratings": 0, "stars": 0} for it in PURPOSES]}
    yardstick = {
        "period": period, "ratings_needed": needed, "mix": mix, "compared": shared,
        "ranked_count": len(ranked),
    }
    assert report["yardstick"] == yardstick, (report["yardstick"], yardstick)

    standings = {clerk["name"]: clerk.get("standing") for clerk in report["clerks"]}
    expected = dict.fromkeys(names) | expected_standings(visits, ranked, shared)
    assert standings == expected, (standings, expected)

    months = {visit.month for visit in visits}
    for row in report["clerks"]:
        own = [it for it in (counted if "quarter" in period else visits) if it.clerk == row["name"]]
        assert row["workload"]["tallies"] == [tally(own, purpose) for purpose in PURPOSES], row
        away = sorted(it for it in months if (it, row["name"]) in set_asides)
        assert row["set_asides"] == [{"month": it, "reason": "Training"} for it in away], row


def tally(visits, purpose):
    stars = [it.stars for it in visits if it.purpose == purpose]
    return {"visits": len(stars), "ratings": len(stars) - stars.count(0), "stars": sum(stars)}


def logged_visits(client, month):
    return sorted(
        Visit(
            row["id"], month, row["clerk"], row["purpose"],
            row.get("corrected_from", row["purpose"]), row.get("stars", 0),
            row["removal"]["manager"] if row["status"] == "removed" else "",
        )
        for row in client.call("visits/log", month=month)["visits"]
    )


def check_standings(manager, period, visits, set_asides, threshold):
    overview = manager.call("standings/everyone", period=period)
    report = overview["report"]
    check_report(report, period, [it for it in visits if not it.removed_by], set_asides, threshold)
    shared = {"yardstick": report["yardstick"], "finality": overview["finality"]}
    for row in report["clerks"]:
        results = Client(row["name"]).call("standings/mine", period=period)
        assert results == shared | {"clerk": row}, results
    return overview["finality"]


def change_threshold(manager, threshold):
    seen = manager.call("standings/everyone")["setting"]["choice"]
    manager.call("threshold/change", seen=seen, typed=str(threshold))


def check_month(manager, month, visits, set_asides, threshold):
    check_standings(manager, {"month": month}, visits, set_asides, threshold)
    assert logged_visits(manager, month) == sorted(visits)
    for name in {visit.clerk for visit in visits}:
        assert logged_visits(Client(name), month) == sorted(it for it in visits if it.clerk == name)


def check_quarter(manager, year, visits, set_asides):
    """Checks the year's first quarter, before and after it's made final."""
    quarter, months = {"quarter": f"{year}-Q1"}, [f"{year}-0{number}" for number in (1, 2, 3)]
    visits = [it for it in visits if it.month in months]
    assert check_standings(manager, quarter, visits, set_asides, 10) == {"provisional": months}
    change_threshold(manager, LOWERED)
    for month in months:
        offer = manager.call("standings/everyone", period={"month": month})["offer"]
        completion = {**quarter, "ratings_needed": 3 * LOWERED} if month == months[-1] else None
        assert offer["outcome"].get("completion") == completion, offer
        manager.call("finals/make_final", month=month, seen=offer["outcome"])
    change_threshold(manager, RAISED)
    assert check_standings(manager, quarter, visits, set_asides, LOWERED) == "final_quarter"


def check_slip(clerk):
    """The server doesn't know the address that it's reached by, so it mustn't give one."""
    visit_id = clerk.call("visits/record", purpose="repair")
    page = clerk.request("GET", f"/visits/{visit_id}")
    assert clerk.call("visits/details", id=visit_id)["code"] in page
    assert "QR code for" not in page and "/rate and enter" not in page, "the slip leads nowhere"


@contextmanager
def serving(program, folder, **more_settings):
    """Runs a server on the folder's data, and gives a client who is signed in as its manager."""
    settings = dict(
        os.environ, ADMIN_EMAIL="manager@example.com", ADMIN_PASSWORD=PASSWORD, SMTP="log"
    )
    with (folder / "server.log").open("w") as output:
        server = subprocess.Popen(
            [program], cwd=folder, env=settings | more_settings, stdout=output, stderr=output
        )
    try:
        yield eventually(lambda: Client("manager"))
    finally:
        server.terminate()
        server.wait()


def build_past_server(folder):
    """Builds a copy of the server whose clock is DAYS_AGO behind. The real one has no such setting,
    since nobody may record a visit for another time."""
    project, copy = Path(__file__).resolve().parent.parent, folder / "past"
    for name in ["src", "share", "site", "saved"]:
        shutil.copytree(project / name, copy / name, ignore=shutil.ignore_patterns("tmp"))
    shutil.copy(project / "package.stet", copy)
    main = copy / "src/main.stet"
    main.write_text(main.read_text().replace("fn main()", "fn real_main()") + PAST_MAIN)
    subprocess.run(["stet", "build", "--dev"], cwd=copy, check=True)
    return copy / "tmp/main"


def check(folder):
    past_server, year, worked = build_past_server(folder), date.today().year - 2, []
    for number, name, count in [(1, TRAINEE, BUSY), (2, REGULARS[1], QUIET), (3, TRAINEE, QUIET)]:
        days_ago = (date.today() - date(year, number, 15)).days
        with serving(past_server, folder, DAYS_AGO=str(days_ago)) as manager:
            if number == 1:
                hire_everyone(manager, folder / "server.log")
            worked.append(work_a_month(manager, name, str(number), count))

    with serving(os.environ["PROGRAM"], folder) as manager:
        worked.append(work_a_month(manager, REGULARS[0], "now", BUSY))
        visits = [visit for own, _ in worked for visit in own]
        set_asides = [set_aside for _, set_aside in worked]
        months = {visit.month for visit in visits}
        assert len(months) >= 4, months  # There's a fifth if this runs over a month's end.
        by_month = {month: [it for it in visits if it.month == month] for month in months}
        for month, own in by_month.items():
            check_standings(manager, {"month": month}, own, set_asides, 10)
        check_quarter(manager, year, visits, set_asides)
        for month, own in by_month.items():
            is_final = month.startswith(str(year))
            check_month(manager, month, own, set_asides, LOWERED if is_final else RAISED)
        check_slip(Client(NEWCOMER))


with tempfile.TemporaryDirectory() as temporary:
    check(Path(temporary))
