#!/usr/bin/env python3
"""Harvests a campus that loaded 3,000 of its 11,000 theses on one day, first without following
tokens and then with. Another campus ignores dates, and a third loses its tokens after page 2.

SCALE multiplies the number of records.
"""
import os
import random
from collections import Counter
from datetime import date, datetime, timedelta

from harness import CAP, Operator, error_xml, list_xml, record_xml, reply_xml, write_campuses

SCALE = int(os.environ.get("SCALE", 1))
rng = random.Random(1)
operator = Operator(now=datetime(2027, 1, 8, 1), deletes_replies=True)
cuts = Counter()


def make_stamps(spread, bulk):
    days = [rng.randrange(15 * 365) for _ in range(spread * SCALE)] + [2752] * bulk * SCALE
    return [f"{date(2012, 1, 1) + timedelta(days=n)}" for n in sorted(days)]


def answer(request, now):
    name, arguments = request.campus, request.arguments
    asked = arguments.get("resumptionToken") or f"{arguments['from']} & {arguments['until']} & 0"
    first, last, start = asked.split(" & ")
    start, stamps = int(start), catalogs[name]
    if name == "forgetful" and start > CAP:
        return reply_xml(name, {}, error_xml("badResumptionToken"), now)

    found = [n for n, stamp in enumerate(stamps) if first <= stamp <= last or name == "no-dates"]
    records = [record_xml(f"oai:{n}", stamps[n]) for n in found[start : start + CAP]]
    token = ""
    if len(found) > CAP:
        offer = f"{first} &amp; {last} &amp; {start + CAP}" if start + CAP < len(found) else ""
        token = f'<resumptionToken completeListSize="{len(found)}">{offer}</resumptionToken>'
    return reply_xml(name, arguments, list_xml(records, token), now)


def answer_over_bad_line(request, now):
    """One reply in ten is cut, but never a third for one file, since that rightly fails its list."""
    is_cut = rng.random() < 0.1 and cuts[request.file] < 2
    cuts[request.file] += is_cut
    reply = answer(request, now)
    return reply[:-5] if is_cut else reply


def harvest(following):
    write_campuses({name: dict(follow_tokens=name in following) for name in catalogs})
    return operator.harvest(answer_over_bad_line, max_rounds=300 * SCALE)


catalogs = {
    "bulk": make_stamps(8000, 3000),
    "no-dates": make_stamps(1000, 0),
    "forgetful": make_stamps(1000, 300),
}
run = harvest(following={"no-dates", "forgetful"})
assert int(run.summary["bulk"][0]) < 8000 * SCALE + CAP + 1, run.stdout
assert "bulk: 2019-07-15 alone fills a reply" in run.stderr, run.stderr
assert "follow_tokens" in run.stderr, run.stderr

run = harvest(following=set(catalogs))
for name in ("bulk", "no-dates"):
    assert run.is_complete(name, len(catalogs[name])), run.stdout
stuck = [request.file for request in run.requests]
assert stuck == ["replies/forgetful/2019-07-15_2019-07-15.xml"], stuck
