#!/usr/bin/env python3
"""Sows the largest field, and harvests it in as many strips as one redraw can make.

stet build && PROGRAM=tmp/main PORT=8090 DATA=$(mktemp -d) kit/bin/with-database slow/many_harvests.py
"""
import sys
from pathlib import Path

sys.path.insert(0, str(Path(__file__).parent.parent / "test"))
from farms import add_advice, farm_for_years, follow_oats
from service import running_service

with running_service():
    add_advice()
    follow_oats(farm_for_years(), 1_000)
