#!/usr/bin/env python3
"""Treats the largest field every week for 35 years, and asks about days before, among and after."""
import datetime

from farms import add_plots, ask
from service import adviser_token, call, create, print_times, running_service

with running_service():
    token = adviser_token()
    call("POST", "/crops", {"name": "lentils"}, 201, token)
    create("/treatments", name="sulfur")
    call("PUT", "/waiting-periods", {"after": "sulfur", "before": "lentils", "days": 1}, 200, token)

    plot_ids = add_plots()
    field = create("/fields", name="Home", plot_ids=plot_ids, starts_on="1980-01-01")
    for week in range(1_800):
        date = datetime.date(1987, 1, 1) + datetime.timedelta(weeks=week)
        create(f"/fields/{field['id']}/treatments", treatment="sulfur", date=str(date))

    for date in ["2027-04-15", "1986-04-15"]:
        report = ask(field, "lentils", date)
        assert report["plot_ids"]["clear"] == plot_ids and report["ready_on"] == date

    report = ask(field, "lentils", "1987-01-01")
    assert [found["plot_ids"] for found in report["restrictions"]] == [plot_ids]
    assert report["plot_ids"]["restricted"] == plot_ids and report["ready_on"] == "1987-01-02"

print_times()
