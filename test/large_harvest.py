#!/usr/bin/env python3
"""Answers the built program's requests from simulated catalogs, until it has all that it can get.

THESES sets how many records each campus has.
"""
import bisect
import csv
import os
import random
import shutil
from datetime import datetime, timedelta
from pathlib import Path

from harness import CAP, Operator, list_xml, record_xml, reply_xml, write_campuses

THESES = int(os.environ.get("THESES", 2000))
BULK_DAY = datetime(2019, 7, 15)
GRANULARITIES = {"addis-ababa": "second", "bahir-dar": "day", "gondar": "day", "jimma": "day"}
rng = random.Random(1)
operator = Operator()
delivered = []


def make_records(name):
    """Returns (datestamp, identifier, is withdrawn) for each record, in order of date."""
    times = [
        datetime(2012, 1, 1) + timedelta(seconds=rng.randrange(15 * 365 * 86400))
        for _ in range(THESES)
    ]
    if name in ("addis-ababa", "gondar"):
        times += [BULK_DAY + timedelta(minutes=n) for n in range(3 * CAP)]
    pattern = "%Y-%m-%d" if GRANULARITIES[name] == "day" else "%Y-%m-%dT%H:%M:%SZ"
    return sorted((t.strftime(pattern), f"oai:{n}", n % 50 == 0) for n, t in enumerate(times))


def metadata_of(identifier):
    return (
        f"<oai_dc:dc><dc:title>ጥናት {identifier}</dc:title>"
        f"<dc:description>{'An abstract. ' * 80}</dc:description></oai_dc:dc>"
    )


def answer(request, now):
    """Stops at the cap without saying so, and cuts 15% of its replies short."""
    records, arguments = catalogs[request.campus], request.arguments
    start = bisect.bisect(records, (arguments["from"],))
    end = bisect.bisect(records, (arguments["until"], "~"))
    found = [
        record_xml(identifier, stamp, is_withdrawn, metadata_of(identifier)) + "\n"
        for stamp, identifier, is_withdrawn in records[start : min(end, start + CAP)]
    ]
    reply = reply_xml(request.campus, arguments, list_xml(found), now)
    if rng.random() < 0.15:
        reply = reply[: rng.randrange(len(reply))]
    delivered.append((Path(request.file).parent, reply))
    return reply


catalogs = {name: make_records(name) for name in GRANULARITIES}
write_campuses({name: dict(granularity=unit) for name, unit in GRANULARITIES.items()})
requests = operator.harvest(answer, max_rounds=60).requests

# Gondar can't be asked for less than a day, so its bulk upload is all that stays open.
stuck = [request.file for request in requests]
assert stuck == ["replies/gondar/2019-07-15_2019-07-15.xml"], stuck
with open("catalog.csv", encoding="utf-8-sig", newline="") as sheet:
    listed = {(row["campus"], row["updated"], row["identifier"]) for row in csv.DictReader(sheet)}
expected = {
    (name, stamp, identifier)
    for name, records in catalogs.items()
    for stamp, identifier, is_withdrawn in records
    if not is_withdrawn
}
assert listed <= expected
assert {(name, stamp) for name, stamp, _ in expected - listed} == {("gondar", "2019-07-15")}

# The same replies, shuffled and read all at once, give the same bytes.
catalog = Path("catalog.csv").read_bytes()
Path("memory.json").unlink()
shutil.rmtree("replies")
rng.shuffle(delivered)
for number, (folder, reply) in enumerate(delivered):
    folder.mkdir(parents=True, exist_ok=True)
    (folder / f"{number}.xml").write_bytes(reply)
assert operator.run().requests == requests
assert Path("catalog.csv").read_bytes() == catalog
print(f"{len(listed)} theses from {len(delivered)} replies")
