#!/usr/bin/env python3
"""Follows README.md's loop against catalogs whose faults once brought thousands of requests a round.
Each has to come to rest with under 100, and to be harvested in full once it's mended.

It runs in an empty folder. SCALE multiplies the number of records.
"""
import json
import os
import random
import subprocess
from bisect import bisect_left, bisect_right
from collections import Counter
from dataclasses import dataclass
from datetime import datetime, timedelta
from pathlib import Path
from urllib.parse import parse_qsl

SCALE = int(os.environ.get("SCALE", 1))
CAP = 100
rng = random.Random(1)
clock = datetime(2027, 1, 8, 9)


def stamps_from(start, seconds):
    return [f"{start + timedelta(seconds=n):%Y-%m-%dT%H:%M:%SZ}" for n in sorted(seconds)]


SPREAD = stamps_from(datetime(2012, 1, 1), rng.sample(range(15 * 365 * 86400), 200 * SCALE))
BATCH = stamps_from(datetime(2019, 7, 15, 10), range(200 * SCALE))
ONE_DAY = stamps_from(datetime(2019, 7, 15), rng.sample(range(86400), 150 * SCALE))


@dataclass
class Catalog:
    stamps: list
    granularity: str
    faults: set


catalogs = {
    f"{name}-{granularity}": Catalog(SPREAD, granularity, faults)
    for granularity in ("day", "second")
    for name, faults in {
        "cut": {"ignores dates", "cut"},
        "bad-byte": {"ignores dates", "latin-1"},
        "one-bad-byte": {"latin-1"},
        "trailer": {"trailer"},
    }.items()
} | {
    "batch": Catalog(BATCH, "second", {"ignores dates"}),
    "cut-batch": Catalog(BATCH, "second", {"ignores dates", "cut"}),
    "whole-days": Catalog(ONE_DAY, "second", {"whole days"}),
    "bad-tokens": Catalog(ONE_DAY, "second", {"whole days", "bad tokens"}),
}


def answer(catalog, url):
    address, query = url.split("?")
    arguments = dict(parse_qsl(query))
    heading = f"<OAI-PMH><responseDate>{clock:%Y-%m-%dT%H:%M:%SZ}</responseDate>"
    if "resumptionToken" in arguments:
        return f'{heading}<request>{address}</request><error code="badResumptionToken"/></OAI-PMH>'

    first, last = arguments["from"], arguments["until"]
    size = 10 if "whole days" in catalog.faults else 20
    found = range(
        bisect_left(catalog.stamps, first[:size]), bisect_right(catalog.stamps, last[:size] + "~")
    )
    if "ignores dates" in catalog.faults:
        found = range(len(catalog.stamps))
    body = "".join(
        f"<record><header><identifier>oai:{n}</identifier><datestamp>{catalog.stamps[n]}</datestamp>"
        f"</header><metadata><dc><title>{'Café' if n == 10 else 'Teff'}</title></dc></metadata></record>"
        for n in found[:CAP]
    )
    if len(found) > CAP and "bad tokens" in catalog.faults:
        body += "<resumptionToken>t</resumptionToken>"
    body = f"<ListRecords>{body}</ListRecords>" if found else '<error code="noRecordsMatch"/>'
    text = f'{heading}<request from="{first}" until="{last}">{address}</request>{body}</OAI-PMH>'
    if "trailer" in catalog.faults:
        text += "\n<b>Warning</b>: Cannot modify header information"
    return text[:3000] if "cut" in catalog.faults else text


def run():
    command = [os.environ["PROGRAM"], ".", "--now", f"{clock:%Y-%m-%dT%H:%M:%SZ}"]
    done = subprocess.run(command, capture_output=True, text=True)
    assert done.returncode == (1 if done.stderr else 0), done.stderr
    for file in Path("replies").glob("*/*"):
        file.unlink()
    return done, [line.split("\t") for line in Path("requests.tsv").read_text().splitlines()]


def harvest():
    """Returns each campus's line of the summary, once every request is stuck."""
    global clock
    _, requests = run()
    for rounds in range(1, 100):
        clock += timedelta(seconds=10)
        for file, url, _ in requests:
            catalog = catalogs[Path(file).parent.name]
            encoding = "latin-1" if "latin-1" in catalog.faults else "utf-8"
            Path(file).write_text(answer(catalog, url), encoding)
        done, requests = run()
        counts = Counter(Path(file).parent.name for file, _, _ in requests)
        assert all(count < 100 for count in counts.values()), done.stdout
        if all(reason == "stuck" for _, _, reason in requests):
            assert done.stderr.count("stuck") == len(requests), done.stderr
            print(f"{done.stdout}{rounds} rounds")
            return {name: rest for name, *rest in map(str.split, done.stdout.splitlines()[1:])}
    raise AssertionError(f"the harvest doesn't end: {requests}")


settings = [
    dict(name=name, url=f"https://{name}.example/oai", since="2012-01-01", cap=CAP)
    | dict(granularity=catalog.granularity, follow_tokens="bad tokens" in catalog.faults)
    for name, catalog in catalogs.items()
]
Path("campuses.json").write_text(json.dumps(settings))

for _ in range(2):
    summary = harvest()
    assert all(share != "100.0%" for _, _, share, _ in summary.values()), summary
    assert summary["one-bad-byte-second"] == [str(len(SPREAD) - 1), "0", "99.9%", "1"], summary
    assert summary["trailer-day"][0] == summary["trailer-second"][0] == str(len(SPREAD)), summary
    clock += timedelta(days=1)

for catalog in catalogs.values():
    catalog.faults = set()
for name, row in harvest().items():
    assert row == [str(len(catalogs[name].stamps)), "0", "100.0%", "0"], (name, row)
