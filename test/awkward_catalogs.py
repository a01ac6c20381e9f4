#!/usr/bin/env python3
"""Harvests four catalogs at their real sizes, each with a habit that could keep a harvest going.

It runs in an empty folder. SCALE multiplies the number of records.
"""
import json
import os
import random
import subprocess
from bisect import bisect_left, bisect_right
from datetime import datetime, timedelta
from pathlib import Path
from urllib.parse import parse_qsl

SCALE = int(os.environ.get("SCALE", 1))
CAP = 100
THESES = {"times-out": 8000, "undated": 3726, "midnight": 1000, "ignores-dates": 200}
rng = random.Random(1)


def make_stamps(count):
    """The years before 2020 are empty."""
    seconds = sorted(rng.randrange(7 * 365 * 86400) for _ in range(count))
    return [f"{datetime(2020, 1, 1) + timedelta(seconds=n):%Y-%m-%dT%H:%M:%SZ}" for n in seconds]


def answer(name, url, minute):
    address, query = url.split("?")
    first, last = (dict(parse_qsl(query))[key] for key in ("from", "until"))
    days = (datetime.fromisoformat(last[:10]) - datetime.fromisoformat(first[:10])).days + 1
    if name == "times-out" and days > 90:
        return rng.choice(["", "<html><body>504 Gateway Time-out</body></html>"])
    if "T" not in last:
        last += "T00:00:00Z" if name == "midnight" else "T23:59:59Z"

    stamps = catalogs[name]
    found = range(bisect_left(stamps, first), bisect_right(stamps, last))
    if name == "ignores-dates":
        found = range(len(stamps))
    records = "".join(
        f"<record><header><identifier>oai:{n}</identifier><datestamp>{stamps[n]}</datestamp>"
        "</header><metadata><dc><title>Teff</title></dc></metadata></record>"
        for n in found[:CAP]
    )
    body = f"<ListRecords>{records}</ListRecords>" if found else '<error code="noRecordsMatch"/>'
    dates = "" if name == "undated" and not found else f'from="{first}" until="{last}"'
    return (
        f"<OAI-PMH><responseDate>2027-01-08T08:{minute:02}:00Z</responseDate>"
        f"<request {dates}>{address}</request>{body}</OAI-PMH>"
    )


catalogs = {name: make_stamps(count * SCALE) for name, count in THESES.items()}
settings = {
    name: dict(name=name, url=f"https://{name}.example/oai", since="2012-01-01", cap=CAP)
    for name in THESES
}
for minute in range(60):
    Path("campuses.json").write_text(json.dumps(list(settings.values())))
    command = [os.environ["PROGRAM"], ".", "--now", "2027-01-08T09:00:00Z"]
    done = subprocess.run(command, capture_output=True, text=True)
    assert done.returncode == (1 if done.stderr else 0), done.stderr
    for warning in done.stderr.splitlines():
        if "set granularity to second" in warning:
            settings[warning.split("/")[1]]["granularity"] = "second"

    requests = [line.split("\t") for line in Path("requests.tsv").read_text().splitlines()]
    if all(reason == "stuck" for _, _, reason in requests):
        break
    for file, url, _ in requests:
        Path(file).write_text(answer(Path(file).parent.name, url, minute))

summary = {name: rest for name, *rest in map(str.split, done.stdout.splitlines())}
for name in ("times-out", "undated", "midnight"):
    assert summary[name] == [str(len(catalogs[name])), "0", "100.0%", "0"], done.stdout
assert [name for name in settings if "granularity" in settings[name]] == ["midnight"]

# Fifteen years can be halved 13 times, and only the ranges around its first records are.
assert summary["ignores-dates"][:3] == [str(CAP), "0", "0.0%"], done.stdout
assert len(requests) <= 14 * 2 and all(reason == "stuck" for _, _, reason in requests), requests
print(f"{done.stdout}{minute} rounds")
