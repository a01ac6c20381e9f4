#!/usr/bin/env python3
"""Harvests a campus that loaded 3,000 of its 11,000 theses on one day, first without following
tokens and then with. Another campus ignores dates, and a third loses its tokens after page 2.

It runs in an empty folder. SCALE multiplies the number of records.
"""
import json
import os
import random
import subprocess
from collections import Counter
from datetime import date, datetime, timedelta
from pathlib import Path
from urllib.parse import parse_qsl
from xml.sax.saxutils import escape

SCALE = int(os.environ.get("SCALE", 1))
CAP = 100
rng = random.Random(1)
clock = datetime(2027, 1, 8, 1)
cuts = Counter()


def make_stamps(spread, bulk):
    days = [rng.randrange(15 * 365) for _ in range(spread * SCALE)] + [2752] * bulk * SCALE
    return [f"{date(2012, 1, 1) + timedelta(days=n)}" for n in sorted(days)]


def answer(name, url):
    address, query = url.split("?")
    arguments = dict(parse_qsl(query))
    token = arguments.get("resumptionToken") or f"{arguments['from']} & {arguments['until']} & 0"
    first, last, start = token.split(" & ")
    start, stamps = int(start), catalogs[name]
    found = [n for n, stamp in enumerate(stamps) if first <= stamp <= last or name == "no-dates"]
    body = "".join(
        f"<record><header><identifier>oai:{n}</identifier><datestamp>{stamps[n]}</datestamp>"
        "</header><metadata><dc><title>Teff</title></dc></metadata></record>"
        for n in found[start : start + CAP]
    )
    if len(found) > CAP:
        offer = f"{first} &amp; {last} &amp; {start + CAP}" if start + CAP < len(found) else ""
        body += f'<resumptionToken completeListSize="{len(found)}">{offer}</resumptionToken>'
    body = f"<ListRecords>{body}</ListRecords>" if found else '<error code="noRecordsMatch"/>'
    if name == "forgetful" and start > CAP:
        arguments, body = {}, '<error code="badResumptionToken"/>'
    attributes = " ".join(f'{key}="{escape(value)}"' for key, value in arguments.items())
    return (
        f"<OAI-PMH><responseDate>{clock:%Y-%m-%dT%H:%M:%SZ}</responseDate>"
        f"<request {attributes}>{address}</request>{body}</OAI-PMH>"
    )


def harvest(following):
    """Follows README.md's loop, deleting each reply once it's been read. One in ten is cut, but
    never a third for the same file, since that rightly fails its list."""
    global clock
    settings = [
        dict(name=name, url=f"https://{name}.example/oai", since="2012-01-01", cap=CAP)
        | dict(follow_tokens=name in following)
        for name in catalogs
    ]
    Path("campuses.json").write_text(json.dumps(settings))
    for rounds in range(300 * SCALE):
        clock += timedelta(seconds=10)
        command = [os.environ["PROGRAM"], ".", "--now", f"{clock:%Y-%m-%dT%H:%M:%SZ}"]
        done = subprocess.run(command, capture_output=True, text=True)
        assert done.returncode == (1 if done.stderr else 0), done.stderr
        for file in Path("replies").glob("*/*"):
            file.unlink()
        requests = [line.split("\t") for line in Path("requests.tsv").read_text().splitlines()]
        if all(reason == "stuck" for _, _, reason in requests):
            print(f"{done.stdout}{rounds} rounds")
            summary = {name: rest for name, *rest in map(str.split, done.stdout.splitlines())}
            return summary, done.stderr, [file for file, _, _ in requests]
        for file, url, _ in requests:
            reply = answer(Path(file).parent.name, url)
            is_cut = rng.random() < 0.1 and cuts[file] < 2
            cuts[file] += is_cut
            Path(file).write_text(reply[:-5] if is_cut else reply)
    raise AssertionError(f"the harvest doesn't end: {requests}")


catalogs = {
    "bulk": make_stamps(8000, 3000),
    "no-dates": make_stamps(1000, 0),
    "forgetful": make_stamps(1000, 300),
}
summary, warnings, _ = harvest(following={"no-dates", "forgetful"})
assert int(summary["bulk"][0]) < 8000 * SCALE + CAP + 1, summary
assert "bulk: 2019-07-15 alone fills a reply" in warnings and "follow_tokens" in warnings, warnings

summary, _, stuck = harvest(following=set(catalogs))
for name in ("bulk", "no-dates"):
    assert summary[name] == [str(len(catalogs[name])), "0", "100.0%", "0"], summary
assert stuck == ["replies/forgetful/2019-07-15_2019-07-15.xml"], stuck
