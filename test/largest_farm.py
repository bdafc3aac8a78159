#!/usr/bin/env python3
"""Runs the built service on the largest field that it allows, and restarts it."""
import datetime
import http.client
import json
import os
import subprocess
import time
from concurrent.futures import ThreadPoolExecutor
from contextlib import closing, contextmanager

TOKEN = "the admin's token for this script"
PLOTS = list(range(1, 10_001))
YEARS = range(2015, 2025)
slowest = {}


def call(method, path, body=None, status=200, token=TOKEN):
    began = time.monotonic()
    headers = {"Authorization": f"Bearer {token}", "Content-Type": "application/json"}
    with closing(http.client.HTTPConnection("127.0.0.1", os.environ["PORT"], timeout=60)) as server:
        server.request(method, path, body and json.dumps(body), headers)
        reply = server.getresponse()
        text = reply.read()
    assert reply.status == status, (method, path, reply.status, text[:300])

    route = f"{method} " + "/".join(":id" if part.isdigit() else part for part in path.split("/"))
    slowest[route] = max(slowest.get(route, 0), time.monotonic() - began)
    return json.loads(text) if text else None


def create(path, **body):
    return call("POST", path, body, 201)


@contextmanager
def running_service():
    with open("service.log", "a") as log:
        service = subprocess.Popen(
            [os.environ["PROGRAM"]], env={**os.environ, "ADMIN_TOKEN": TOKEN}, stderr=log
        )
    try:
        for _ in range(300):
            try:
                call("GET", "/crops")
                break
            except ConnectionError:
                time.sleep(0.1)
        yield
    finally:
        service.kill()
        service.wait()


def redraw(date, old_fields, count):
    outlines = [{"name": f"Strip {i}", "plot_ids": PLOTS[i::count]} for i in range(count)]
    retire = [field["id"] for field in old_fields]
    return create("/redraws", date=date, retire=retire, draw=outlines)["fields"]


def add_plots():
    with ThreadPoolExecutor(4) as pool:
        plots = pool.map(lambda n: create("/plots", name=f"P{n}", acres=0.3333), PLOTS)
        PLOTS[:] = sorted(plot["id"] for plot in plots)


def farm_for_years():
    """Returns the one field that all the plots end up in."""
    add_plots()
    fields = [create("/fields", name="Home", plot_ids=PLOTS, starts_on="1900-01-01")]
    for year in range(1985, 2015):
        for month in range(1, 11):
            date = f"{year}-{month:02}-01"
            create(f"/fields/{fields[0]['id']}/treatments", treatment="glyphosate", date=date)

    for year in YEARS:
        fields = redraw(f"{year}-01-01", fields, 20 + year % 7)
        for field in fields:
            create(f"/fields/{field['id']}/plantings", crop="wheat", date=f"{year}-04-15")

    fields = redraw("2025-01-01", fields, 1_000)
    create(f"/fields/{fields[0]['id']}/treatments", treatment="picloram", date="2025-06-01")
    return redraw("2026-01-01", fields, 1)[0]


def adviser_token():
    adviser = create("/accounts", name="Ada", role="adviser")
    return create(f"/accounts/{adviser['id']}/token")["token"]


def add_advice():
    token = adviser_token()
    for name in ["wheat", "lentils"]:
        call("POST", "/crops", {"name": name}, 201, token)
    for name in ["picloram", "glyphosate"]:
        create("/treatments", name=name)

    # For wheat, every event in the farm's history is still a restriction or a doubt.
    for period in [
        {"after": "wheat", "before": "wheat", "days": 36_500},
        {"after": "picloram", "before": "lentils", "days": 36_500},
        {"after": "glyphosate", "before": "lentils", "days": 0},
    ]:
        call("PUT", "/waiting-periods", period, 200, token)


def ask_about_lentils():
    return call("POST", "/readiness", {"plot_ids": PLOTS, "crop": "lentils", "date": "2100-01-01"})


def remove_names():
    token = adviser_token()
    for listed in ["/crops", "/treatments"]:
        for used in call("GET", listed)["items"]:
            call("DELETE", f"{listed}/{used['id']}", status=409, token=token)
        slip = call("POST", listed, {"name": "barley"}, 201, token)
        call("DELETE", f"{listed}/{slip['id']}", status=204, token=token)


def void_and_restore(event):
    reason = {"reason": "x" * 1_000}
    call("POST", f"/events/{event['id']}/void", reason)
    restored = call("POST", f"/events/{event['id']}/restore", reason)
    assert restored == {**event, "restore_reason": reason["reason"]}


def follow_oats(home, strip_count):
    """Approves and sows the whole field, and then harvests it in strips."""
    token = adviser_token()
    oats = call("POST", "/crops", {"name": "oats"}, 201, token)
    call("PUT", f"/crops/{oats['id']}/season", {"days": 100}, 200, token)
    for after, stage in [("picloram", "sowing"), ("glyphosate", "sowing"), ("oats", "harvest")]:
        period = {"after": after, "before": "oats", "days": 1, "from": stage}
        call("PUT", "/waiting-periods", period, 200, token)

    now = datetime.datetime.now(datetime.timezone.utc)
    today, tomorrow = [str(now.date() + datetime.timedelta(days)) for days in [0, 1]]
    approval = create(f"/fields/{home['id']}/approvals", crop="oats", date=tomorrow)
    void_and_restore(approval)
    sowing = {"crop": "oats", "date": today, "approval_id": approval["id"]}
    planting = create(f"/fields/{home['id']}/plantings", **sowing)
    assert call("POST", f"/fields/{home['id']}/plantings", sowing, 409)["code"] == "not_ready"

    strips = redraw(today, [home], strip_count)
    harvest = {"planting_id": planting["id"], "date": today}
    for strip in strips[1:]:
        create(f"/fields/{strip['id']}/harvests", **harvest)
    question = {"plot_ids": PLOTS, "crop": "oats", "date": tomorrow}
    assert call("POST", "/readiness", question)["plot_ids"]["restricted"] == strips[0]["plot_ids"]

    whole = redraw(today, strips, 1)[0]
    for status in [201, 409]:
        call("POST", f"/fields/{whole['id']}/harvests", harvest, status)
    void_and_restore(planting)
    assert call("POST", "/readiness", question)["is_ready"]
    review = call("GET", f"/approvals/{approval['id']}")
    assert review["still_stands"] and review["sown_plot_ids"] == PLOTS


def print_times():
    for route, seconds in slowest.items():
        print(f"{seconds:6.2f} s  {route}")


def main():
    with running_service():
        add_advice()
        field = farm_for_years()
        home = f"/fields/{field['id']}"

    with running_service():
        remove_names()
        report = ask_about_lentils()
        assert report["acres"] == {"total": 3333, "clear": 3329.667, "restricted": 3.333, "unknown": 0}
        assert report["ready_on"] == "2125-05-08"
        assert [found["event"]["field_name"] for found in report["restrictions"]] == ["Strip 0"]

        assert call("GET", f"{home}/readiness?crop=wheat&date=2100-01-01")["acres"]["restricted"] == 3333
        call("POST", f"{home}/approvals", {"crop": "lentils", "date": "2125-05-07"}, 409)
        approval = create(f"{home}/approvals", crop="lentils", date="2125-05-08")
        assert call("GET", f"/approvals/{approval['id']}")["still_stands"]
        assert len(call("GET", f"/events?plot_id={PLOTS[0]}&kind=planting")["items"]) == len(YEARS)
        assert len(call("GET", "/fields")["items"]) == 100
        follow_oats(field, 2)

    print_times()


if __name__ == "__main__":
    main()
