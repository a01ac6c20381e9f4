#!/usr/bin/env python3
"""Answers the built program's requests from simulated catalogs, until it has all that it can get.

It runs in an empty folder. THESES sets how many records each campus has.
"""
import bisect
import csv
import json
import os
import random
import shutil
import subprocess
from datetime import datetime, timedelta
from pathlib import Path
from urllib.parse import parse_qsl, urlsplit

THESES = int(os.environ.get("THESES", 2000))
CAP = 100
NOW = "2027-01-08T09:00:00Z"
BULK_DAY = datetime(2019, 7, 15)
GRANULARITIES = {"addis-ababa": "second", "bahir-dar": "day", "gondar": "day", "jimma": "day"}
rng = random.Random(1)


def make_records(name):
    """Returns (datestamp, identifier, is withdrawn) for each record, in order of date."""
    times = [
        datetime(2012, 1, 1) + timedelta(seconds=rng.randrange(15 * 365 * 86400))
        for _ in range(THESES)
    ]
    if name in ("addis-ababa", "gondar"):
        times += [BULK_DAY + timedelta(minutes=n) for n in range(3 * CAP)]
    pattern = "%Y-%m-%d" if GRANULARITIES[name] == "day" else "%Y-%m-%dT%H:%M:%SZ"
    return sorted((t.strftime(pattern), f"oai:{n}", n % 50 == 0) for n, t in enumerate(times))


def record_xml(stamp, identifier, is_withdrawn):
    header = f"<identifier>{identifier}</identifier><datestamp>{stamp}</datestamp></header>"
    if is_withdrawn:
        return f'<record><header status="deleted">{header}</record>\n'
    return (
        f"<record><header>{header}<metadata><oai_dc:dc><dc:title>ጥናት {identifier}</dc:title>"
        f"<dc:description>{'An abstract. ' * 80}</dc:description></oai_dc:dc></metadata></record>\n"
    )


def answer(records, url, sent):
    """Stops at the cap without saying so."""
    query = dict(parse_qsl(urlsplit(url).query))
    start = bisect.bisect(records, (query["from"],))
    end = bisect.bisect(records, (query["until"], "~"))
    found = "".join(record_xml(*record) for record in records[start : min(end, start + CAP)])
    body = f"<ListRecords>{found}</ListRecords>" if found else '<error code="noRecordsMatch"/>'
    attributes = " ".join(f'{name}="{value}"' for name, value in query.items())
    return (
        f"<OAI-PMH><responseDate>{sent:%Y-%m-%dT%H:%M:%SZ}</responseDate>"
        f"<request {attributes}>{url.split('?')[0]}</request>{body}</OAI-PMH>"
    ).encode()


def run():
    done = subprocess.run([os.environ["PROGRAM"], ".", "--now", NOW], capture_output=True, text=True)
    assert done.returncode == (1 if done.stderr else 0), done.stderr
    return [line.split("\t") for line in Path("requests.tsv").read_text().splitlines()]


catalogs = {name: make_records(name) for name in GRANULARITIES}
settings = [
    dict(name=name, url=f"https://{name}.example/oai", since="2012-01-01", cap=CAP, granularity=unit)
    for name, unit in GRANULARITIES.items()
]
Path("campuses.json").write_text(json.dumps(settings))

delivered = []
for minute in range(60):
    requests = run()
    if all(reason == "stuck" for _, _, reason in requests):
        break
    for file, url, _ in requests:
        reply = answer(catalogs[Path(file).parent.name], url, datetime(2027, 1, 8, 8, minute))
        if rng.random() < 0.15:
            reply = reply[: rng.randrange(len(reply))]
        Path(file).write_bytes(reply)
        delivered.append((Path(file).parent, reply))

# Gondar can't be asked for less than a day, so its bulk upload is all that stays open.
assert [file for file, _, _ in requests] == ["replies/gondar/2019-07-15_2019-07-15.xml"], requests
with open("catalog.csv", encoding="utf-8-sig", newline="") as sheet:
    listed = {(row["campus"], row["updated"], row["identifier"]) for row in csv.DictReader(sheet)}
expected = {
    (name, stamp, identifier)
    for name, records in catalogs.items()
    for stamp, identifier, is_withdrawn in records
    if not is_withdrawn
}
assert listed <= expected
assert {(name, stamp) for name, stamp, _ in expected - listed} == {("gondar", "2019-07-15")}

# The same replies, shuffled and read all at once, give the same bytes.
catalog = Path("catalog.csv").read_bytes()
Path("memory.json").unlink()
shutil.rmtree("replies")
rng.shuffle(delivered)
for number, (folder, reply) in enumerate(delivered):
    folder.mkdir(parents=True, exist_ok=True)
    (folder / f"{number}.xml").write_bytes(reply)
assert run() == requests
assert Path("catalog.csv").read_bytes() == catalog
print(f"{len(listed)} theses from {len(delivered)} replies in {minute} rounds")
