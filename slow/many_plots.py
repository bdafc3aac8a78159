#!/usr/bin/env python3
"""Redraws 1,000 strips on a farm of 200,000 plots, and expects each redraw to take a few seconds.

stet build && PROGRAM=tmp/main PORT=8090 DATA=$(mktemp -d) kit/bin/with-database slow/many_plots.py
"""
import sys
import time
from pathlib import Path

sys.path.insert(0, str(Path(__file__).parent.parent / "test"))
from farms import add_plots, redraw
from service import create, print_times, running_service, slowest

with running_service():
    blocks = []
    for block in range(20):
        plot_ids = add_plots(f"P{block}-")
        blocks.append(create("/fields", name="Block", plot_ids=plot_ids, starts_on="2020-01-01"))

    # By then Postgres has sampled the tables, and takes every field to have 10,000 plots.
    time.sleep(70)
    strips = redraw("2024-01-01", blocks[:1], 1_000)
    redraw("2025-01-01", strips, 1_000)

print_times()
assert slowest["POST /redraws"] < 5
