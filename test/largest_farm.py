#!/usr/bin/env python3
"""Runs the built service on the largest field that it allows, and restarts it."""
from farms import YEARS, add_advice, ask, farm_for_years, follow_oats
from service import adviser_token, call, create, print_times, running_service


def remove_names():
    token = adviser_token()
    for listed in ["/crops", "/treatments"]:
        for used in call("GET", listed)["items"]:
            call("DELETE", f"{listed}/{used['id']}", status=409, token=token)
        slip = call("POST", listed, {"name": "barley"}, 201, token)
        call("DELETE", f"{listed}/{slip['id']}", status=204, token=token)


def main():
    with running_service():
        add_advice()
        field = farm_for_years()
        home = f"/fields/{field['id']}"

    with running_service():
        remove_names()
        report = ask(field, "lentils", "2100-01-01")
        assert report["acres"] == {"total": 3333, "clear": 3329.667, "restricted": 3.333, "unknown": 0}
        assert report["ready_on"] == "2125-05-08"
        assert [found["event"]["field_name"] for found in report["restrictions"]] == ["Strip 0"]

        assert call("GET", f"{home}/readiness?crop=wheat&date=2100-01-01")["acres"]["restricted"] == 3333
        call("POST", f"{home}/approvals", {"crop": "lentils", "date": "2125-05-07"}, 409)
        approval = create(f"{home}/approvals", crop="lentils", date="2125-05-08")
        assert call("GET", f"/approvals/{approval['id']}")["still_stands"]
        plantings = call("GET", f"/events?plot_id={field['plot_ids'][0]}&kind=planting")
        assert len(plantings["items"]) == len(YEARS)
        assert len(call("GET", "/fields")["items"]) == 100
        follow_oats(field, 2)

    print_times()


main()
