#!/usr/bin/env python3
"""Follows README.md's loop against catalogs whose faults once brought thousands of requests a round.
Each has to come to rest with under 100, and to be harvested in full once it's mended.

SCALE multiplies the number of records.
"""
import os
import random
from bisect import bisect_left, bisect_right
from collections import Counter
from dataclasses import dataclass
from datetime import datetime, timedelta

from harness import (
    CAP, Operator, datestamp, error_xml, list_xml, record_xml, reply_xml, write_campuses,
)

SCALE = int(os.environ.get("SCALE", 1))
rng = random.Random(1)
operator = Operator(deletes_replies=True)


def stamps_from(start, seconds):
    return [datestamp(start + timedelta(seconds=n)) for n in sorted(seconds)]


SPREAD = stamps_from(datetime(2012, 1, 1), rng.sample(range(15 * 365 * 86400), 200 * SCALE))
BATCH = stamps_from(datetime(2019, 7, 15, 10), range(200 * SCALE))
ONE_DAY = stamps_from(datetime(2019, 7, 15), rng.sample(range(86400), 150 * SCALE))


@dataclass
class Catalog:
    stamps: list
    granularity: str
    faults: set


catalogs = {
    f"{name}-{granularity}": Catalog(SPREAD, granularity, faults)
    for granularity in ("day", "second")
    for name, faults in {
        "cut": {"ignores dates", "cut"},
        "bad-byte": {"ignores dates", "latin-1"},
        "one-bad-byte": {"latin-1"},
        "trailer": {"trailer"},
    }.items()
} | {
    "batch": Catalog(BATCH, "second", {"ignores dates"}),
    "cut-batch": Catalog(BATCH, "second", {"ignores dates", "cut"}),
    "whole-days": Catalog(ONE_DAY, "second", {"whole days"}),
    "bad-tokens": Catalog(ONE_DAY, "second", {"whole days", "bad tokens"}),
}


def metadata_of(number):
    """Only the eleventh title is damaged by being sent in Latin-1."""
    return f"<dc><title>{'Café' if number == 10 else 'Teff'}</title></dc>"


def answer(request, now):
    name, arguments = request.campus, request.arguments
    stamps, faults = catalogs[name].stamps, catalogs[name].faults
    if "resumptionToken" in arguments:
        return reply_xml(name, {}, error_xml("badResumptionToken"), now)

    first, last = arguments["from"], arguments["until"]
    size = 10 if "whole days" in faults else 20
    found = range(bisect_left(stamps, first[:size]), bisect_right(stamps, last[:size] + "~"))
    if "ignores dates" in faults:
        found = range(len(stamps))
    records = [record_xml(f"oai:{n}", stamps[n], metadata=metadata_of(n)) for n in found[:CAP]]
    offers_more = len(found) > CAP and "bad tokens" in faults
    body = list_xml(records, "<resumptionToken>t</resumptionToken>" if offers_more else "")
    reply = reply_xml(name, {"from": first, "until": last}, body, now)
    if "latin-1" in faults:
        reply = reply.decode().encode("latin-1")
    if "trailer" in faults:
        reply += b"\n<b>Warning</b>: Cannot modify header information"
    return reply[:3000] if "cut" in faults else reply


def expect_no_flood(run):
    counts = Counter(request.campus for request in run.requests)
    assert all(count < 100 for count in counts.values()), run.stdout


def harvest():
    run = operator.harvest(answer, max_rounds=100, after_round=expect_no_flood)
    assert run.stderr.count("stuck") == len(run.requests), run.stderr
    return run


write_campuses({
    name: dict(granularity=catalog.granularity, follow_tokens="bad tokens" in catalog.faults)
    for name, catalog in catalogs.items()
})

for _ in range(2):
    summary = harvest().summary
    assert all(share != "100.0%" for _, _, share, _ in summary.values()), summary
    assert summary["one-bad-byte-second"] == [str(len(SPREAD) - 1), "0", "99.9%", "1"], summary
    assert summary["trailer-day"][0] == summary["trailer-second"][0] == str(len(SPREAD)), summary
    operator.now += timedelta(days=1)

for catalog in catalogs.values():
    catalog.faults = set()
run = harvest()
for name, catalog in catalogs.items():
    assert run.is_complete(name, len(catalog.stamps)), run.stdout
