#!/usr/bin/env python3
"""Splits the largest farm into 1,000 fields every year, and expects its report not to change.

stet build && PROGRAM=tmp/main PORT=8090 DATA=$(mktemp -d) kit/bin/with-database slow/many_layouts.py
"""
import sys
from pathlib import Path

sys.path.insert(0, str(Path(__file__).parent.parent / "test"))
from farms import add_advice, ask, farm_for_years, redraw
from service import running_service

with running_service():
    add_advice()
    home = farm_for_years()
    before = ask(home, "lentils", "2100-01-01")
    fields = [home]
    for year in range(2027, 2039):
        fields = redraw(f"{year}-01-01", fields, 1_000)
    after = ask(home, "lentils", "2100-01-01")

assert len(after.pop("layouts")) == len(before.pop("layouts")) + 12_000
assert after == before
