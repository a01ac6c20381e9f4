// Runs over one campus's harvest, for the tests that need no folder.
import ./campus { Campus }
import ./concern { Concern }
import ./harvest { Harvest }
import ./intake
import ./ledger { Arrival }
import ./span { Second }

// Reads one reply, in a run of its own. It's in a file with this `name`.
pub fn deliver(
  edit harvest: Harvest,
  campus: Campus,
  now: Second,
  bytes: [u8],
  name: Str = "any.xml",
) -> List<Concern> {
  arrival = harvest.begin_run(campus, now)
  take_reply(edit harvest, campus, arrival, bytes, name)
}

// Reads all of the replies in one run.
pub fn deliver_all(edit harvest: Harvest, campus: Campus, now: Second, replies: [Text]) {
  arrival = harvest.begin_run(campus, now)
  for text in replies {
    _ = take_reply(edit harvest, campus, arrival, text, "any.xml")
  }
}

pub data Skipped { reason: Text }

// This fails if the file is skipped, so that a slip in a sample can't go unnoticed.
fn take_reply(
  edit harvest: Harvest,
  campus: Campus,
  arrival: Arrival,
  bytes: [u8],
  name: Str,
) -> List<Concern> {
  concerns = intake.take_file(bytes, name, campus, arrival, edit harvest)
  if concerns.last() is some(:skipped(reason)) { fail Skipped { reason } }
  concerns
}
