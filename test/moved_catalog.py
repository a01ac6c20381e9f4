#!/usr/bin/env python3
"""Collects a campus's theses before and after its catalog moved, deletes the replies, and then sets
`renamed`, mistypes it and takes it out. A second campus has the same identifiers and no setting.

THESES sets how many theses each campus has.
"""
import csv
import os
import shutil
from datetime import datetime
from pathlib import Path

from harness import Operator, list_xml, record_xml, reply_xml, write_campuses

THESES = int(os.environ.get("THESES", 11000))
OLD, NEW = "oai:192.0.2.7:", "oai:etd.example.edu.et:"
NAMES = ["jimma", "gondar"]
ASKED = {"from": "2025-12-31", "until": "2027-01-07"}


def deliver(file, sent, records):
    for name in NAMES:
        Path("replies", name).mkdir(parents=True, exist_ok=True)
        Path("replies", name, file).write_bytes(reply_xml(name, ASKED, list_xml(records), sent))


def run(to=None):
    """Returns the summary, the catalog and the chart."""
    settings = {name: dict(since="2026-01-01", cap=THESES + 1) for name in NAMES}
    if to:
        settings["jimma"]["renamed"] = {"from": OLD, "to": to}
    write_campuses(settings)
    done = Operator().run()
    assert done.stderr == "" and done.requests == [], done
    return done.stdout, Path("catalog.csv").read_text("utf-8"), Path("coverage.svg").read_text()


def rows_of(name, catalog):
    return [(row[1], row[2]) for row in csv.reader(catalog.splitlines()) if row[0] == name]


# Every seventh thesis is only seen before the move, and every fiftieth is withdrawn after it.
numbers = range(THESES)
before = [record_xml(f"{OLD}{n}", "2026-03-01") for n in numbers]
after = [record_xml(f"{NEW}{n}", "2026-09-01", n % 50 == 0) for n in numbers if n % 7]
deliver("before.xml", datetime(2027, 1, 8, 6), before)
deliver("after.xml", datetime(2027, 1, 8, 7), after)
doubled = run()
shutil.rmtree("replies")

summary, catalog, chart = merged = run(to=NEW)
expected = sorted(
    (f"{NEW}{n}", "2026-09-01" if n % 7 else "2026-03-01") for n in numbers if n % 50 or n % 7 == 0
)
assert rows_of("jimma", catalog) == expected
assert summary.splitlines()[1].split()[1:3] == [str(len(expected)), str(THESES - len(expected))]
assert f">{len(expected)} theses" in chart.replace(",", "")
assert rows_of("gondar", catalog) == rows_of("gondar", doubled[1])

assert run(to="oai:edt.example.edu.et:") not in (merged, doubled)
assert run(to=NEW) == merged
assert run() == doubled
print(summary)
