"""Builds large farms, for the scripts here and in slow/."""
import datetime
from concurrent.futures import ThreadPoolExecutor

from service import adviser_token, call, create

YEARS = range(2015, 2025)


def add_plots(prefix="P"):
    """Adds as many plots as one field can have, and returns their ids in order."""
    with ThreadPoolExecutor(4) as pool:
        plots = pool.map(lambda n: create("/plots", name=f"{prefix}{n}", acres=0.3333), range(10_000))
        return sorted(plot["id"] for plot in plots)


def redraw(date, old_fields, count):
    """Deals the old fields' plots out into `count` new ones, and returns those."""
    plot_ids = sorted(plot_id for field in old_fields for plot_id in field["plot_ids"])
    outlines = [{"name": f"Strip {i}", "plot_ids": plot_ids[i::count]} for i in range(count)]
    retire = [field["id"] for field in old_fields]
    drawn = create("/redraws", date=date, retire=retire, draw=outlines)["fields"]
    assert [field["plot_ids"] for field in drawn] == [outline["plot_ids"] for outline in outlines]
    return drawn


def ask(field, crop, date):
    """Asks about the field's plots, whether or not it's on the map that day."""
    return call("POST", "/readiness", {"plot_ids": field["plot_ids"], "crop": crop, "date": date})


def farm_for_years():
    """Gives 10,000 new plots 40 years of history, and returns the one field that they end up in."""
    fields = [create("/fields", name="Home", plot_ids=add_plots(), starts_on="1900-01-01")]
    for year in range(1985, 2015):
        for month in range(1, 11):
            date = f"{year}-{month:02}-01"
            create(f"/fields/{fields[0]['id']}/treatments", treatment="glyphosate", date=date)

    for year in YEARS:
        fields = redraw(f"{year}-01-01", fields, 20 + year % 7)
        for field in fields:
            create(f"/fields/{field['id']}/plantings", crop="wheat", date=f"{year}-04-15")

    fields = redraw("2025-01-01", fields, 1_000)
    create(f"/fields/{fields[0]['id']}/treatments", treatment="picloram", date="2025-06-01")
    return redraw("2026-01-01", fields, 1)[0]


def add_advice():
    token = adviser_token()
    for name in ["wheat", "lentils"]:
        call("POST", "/crops", {"name": name}, 201, token)
    for name in ["picloram", "glyphosate"]:
        create("/treatments", name=name)

    # For wheat, every event in the farm's history is still a restriction or a doubt.
    for period in [
        {"after": "wheat", "before": "wheat", "days": 36_500},
        {"after": "picloram", "before": "lentils", "days": 36_500},
        {"after": "glyphosate", "before": "lentils", "days": 0},
    ]:
        call("PUT", "/waiting-periods", period, 200, token)


def void_and_restore(event):
    reason = {"reason": "x" * 1_000}
    call("POST", f"/events/{event['id']}/void", reason)
    restored = call("POST", f"/events/{event['id']}/restore", reason)
    assert restored == {**event, "restore_reason": reason["reason"]}


def follow_oats(home, strip_count):
    """Approves and sows the whole field, and then harvests it in strips."""
    token = adviser_token()
    oats = call("POST", "/crops", {"name": "oats"}, 201, token)
    call("PUT", f"/crops/{oats['id']}/season", {"days": 100}, 200, token)
    for after, stage in [("picloram", "sowing"), ("glyphosate", "sowing"), ("oats", "harvest")]:
        period = {"after": after, "before": "oats", "days": 1, "from": stage}
        call("PUT", "/waiting-periods", period, 200, token)

    now = datetime.datetime.now(datetime.timezone.utc)
    today, tomorrow = [str(now.date() + datetime.timedelta(days)) for days in [0, 1]]
    approval = create(f"/fields/{home['id']}/approvals", crop="oats", date=tomorrow)
    void_and_restore(approval)
    sowing = {"crop": "oats", "date": today, "approval_id": approval["id"]}
    planting = create(f"/fields/{home['id']}/plantings", **sowing)
    assert call("POST", f"/fields/{home['id']}/plantings", sowing, 409)["code"] == "not_ready"

    strips = redraw(today, [home], strip_count)
    harvest = {"planting_id": planting["id"], "date": today}
    for strip in strips[1:]:
        create(f"/fields/{strip['id']}/harvests", **harvest)
    assert ask(home, "oats", tomorrow)["plot_ids"]["restricted"] == strips[0]["plot_ids"]

    whole = redraw(today, strips, 1)[0]
    for status in [201, 409]:
        call("POST", f"/fields/{whole['id']}/harvests", harvest, status)
    void_and_restore(planting)
    assert ask(home, "oats", tomorrow)["is_ready"]
    review = call("GET", f"/approvals/{approval['id']}")
    assert review["still_stands"] and review["sown_plot_ids"] == home["plot_ids"]
