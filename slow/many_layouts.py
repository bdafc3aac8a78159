#!/usr/bin/env python3
"""Splits the largest farm into 1,000 fields every year, and expects its report not to change.

stet build && PROGRAM=tmp/main PORT=8090 DATA=$(mktemp -d) kit/bin/with-database slow/many_layouts.py
"""
import sys
from pathlib import Path

sys.path.insert(0, str(Path(__file__).parent.parent / "test"))
from largest_farm import add_advice, ask_about_lentils, farm_for_years, redraw, running_service

with running_service():
    add_advice()
    fields = [farm_for_years()]
    before = ask_about_lentils()
    for year in range(2027, 2039):
        fields = redraw(f"{year}-01-01", fields, 1_000)
    after = ask_about_lentils()

assert len(after.pop("layouts")) == len(before.pop("layouts")) + 12_000
assert after == before
