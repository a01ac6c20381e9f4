"""What the scripts beside this one share: writing replies, running the program and fetching.

Each script runs in an empty folder, which it uses as the harvest's folder.
"""
import json
import os
import subprocess
from dataclasses import dataclass
from datetime import datetime, timedelta
from pathlib import Path
from urllib.parse import parse_qsl
from xml.sax.saxutils import quoteattr

CAP = 100


def datestamp(time):
    return f"{time:%Y-%m-%dT%H:%M:%SZ}"


def address_of(name):
    return f"https://{name}.example/oai"


def write_campuses(campuses):
    """Takes each campus's name, and the settings that it has besides the usual ones."""
    entries = [
        dict(name=name, url=address_of(name), since="2012-01-01", cap=CAP) | settings
        for name, settings in campuses.items()
    ]
    Path("campuses.json").write_text(json.dumps(entries))


def record_xml(identifier, stamp, is_withdrawn=False, metadata="<dc><title>Teff</title></dc>"):
    header = f"<identifier>{identifier}</identifier><datestamp>{stamp}</datestamp></header>"
    if is_withdrawn:
        return f'<record><header status="deleted">{header}</record>'
    return f"<record><header>{header}<metadata>{metadata}</metadata></record>"


def error_xml(code):
    return f'<error code="{code}"/>'


def list_xml(records, token=""):
    if not records:
        return error_xml("noRecordsMatch")
    return f"<ListRecords>{''.join(records)}{token}</ListRecords>"


def reply_xml(name, arguments, body, sent):
    """A reply from this campus, whose <request> repeats these arguments."""
    attributes = "".join(f" {key}={quoteattr(value)}" for key, value in arguments.items())
    return (
        f"<OAI-PMH><responseDate>{datestamp(sent)}</responseDate>"
        f"<request{attributes}>{address_of(name)}</request>{body}</OAI-PMH>"
    ).encode()


@dataclass
class Request:
    file: str
    url: str
    reason: str

    @property
    def campus(self):
        return Path(self.file).parent.name

    @property
    def arguments(self):
        address, query = self.url.split("?")
        assert address == address_of(self.campus), self.url
        return dict(parse_qsl(query))


@dataclass
class Run:
    stdout: str
    stderr: str
    requests: list

    @property
    def summary(self):
        """Each campus's theses, withdrawn theses, share and requests, as they were printed."""
        return {name: rest for name, *rest in map(str.split, self.stdout.splitlines()[1:])}

    def is_complete(self, name, theses):
        return self.summary[name] == [str(theses), "0", "100.0%", "0"]


@dataclass
class Operator:
    """Does what README.md asks of a person. The campuses' clocks agree with `now`."""

    now: datetime = datetime(2027, 1, 8, 9)
    deletes_replies: bool = False

    def run(self):
        command = [os.environ["PROGRAM"], ".", "--now", datestamp(self.now)]
        done = subprocess.run(command, capture_output=True, text=True)
        assert done.returncode == (1 if done.stderr else 0), done.stderr
        if self.deletes_replies:
            for file in Path("replies").glob("*/*"):
                file.unlink()
        lines = Path("requests.tsv").read_text().splitlines()
        return Run(done.stdout, done.stderr, [Request(*line.split("\t")) for line in lines])

    def harvest(self, answer, max_rounds, after_round=lambda run: None):
        """Fetches and runs until every request is stuck, and returns the last run.

        `answer` takes a request and the time, and returns the bytes that arrive.
        """
        run = self.run()
        for rounds in range(1, max_rounds):
            self.now += timedelta(seconds=10)
            for request in run.requests:
                Path(request.file).write_bytes(answer(request, self.now))
            run = self.run()
            after_round(run)
            if all(request.reason == "stuck" for request in run.requests):
                print(f"{run.stdout}{rounds} rounds")
                return run
        raise AssertionError(f"the harvest doesn't end: {run.requests}")
