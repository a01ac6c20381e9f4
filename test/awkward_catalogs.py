#!/usr/bin/env python3
"""Harvests four catalogs at their real sizes, each with a habit that could keep a harvest going.

SCALE multiplies the number of records.
"""
import os
import random
from bisect import bisect_left, bisect_right
from datetime import datetime, timedelta

from harness import CAP, Operator, datestamp, list_xml, record_xml, reply_xml, write_campuses

SCALE = int(os.environ.get("SCALE", 1))
THESES = {"times-out": 8000, "undated": 3726, "midnight": 1000, "ignores-dates": 200}
rng = random.Random(1)


def make_stamps(count):
    """The years before 2020 are empty."""
    seconds = sorted(rng.randrange(7 * 365 * 86400) for _ in range(count))
    return [datestamp(datetime(2020, 1, 1) + timedelta(seconds=n)) for n in seconds]


def answer(request, now):
    name, first, last = request.campus, request.arguments["from"], request.arguments["until"]
    days = (datetime.fromisoformat(last[:10]) - datetime.fromisoformat(first[:10])).days + 1
    if name == "times-out" and days > 90:
        return rng.choice([b"", b"<html><body>504 Gateway Time-out</body></html>"])
    if "T" not in last:
        last += "T00:00:00Z" if name == "midnight" else "T23:59:59Z"

    stamps = catalogs[name]
    found = range(bisect_left(stamps, first), bisect_right(stamps, last))
    if name == "ignores-dates":
        found = range(len(stamps))
    dates = {} if name == "undated" and not found else {"from": first, "until": last}
    records = [record_xml(f"oai:{n}", stamps[n]) for n in found[:CAP]]
    return reply_xml(name, dates, list_xml(records), now)


def follow_advice(run):
    for warning in run.stderr.splitlines():
        if "set granularity to second" in warning:
            settings[warning.split("/")[1]]["granularity"] = "second"
    write_campuses(settings)


catalogs = {name: make_stamps(count * SCALE) for name, count in THESES.items()}
settings = {name: {} for name in THESES}
write_campuses(settings)
run = Operator().harvest(answer, max_rounds=60, after_round=follow_advice)

for name in ("times-out", "undated", "midnight"):
    assert run.is_complete(name, len(catalogs[name])), run.stdout
assert [name for name in settings if "granularity" in settings[name]] == ["midnight"]

# Fifteen years can be halved 13 times, and only the ranges around its first records are.
assert run.summary["ignores-dates"][:3] == [str(CAP), "0", "0.0%"], run.stdout
assert len(run.requests) <= 14 * 2, run.requests
