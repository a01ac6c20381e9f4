// Runs over one campus's harvest, for the tests that need no folder.
import ./campus { Campus }
import ./file_name
import ./harvest { Concern, Harvest }
import ./ledger { Arrival }
import ./reply
import ./span { Second }

// Reads one reply, in a run of its own. It's in a file with this `name`.
pub fn deliver(
  edit harvest: Harvest,
  campus: Campus,
  now: Second,
  bytes: [u8],
  name: Str = "any.xml",
) -> List<Concern> {
  arrival = harvest.begin_run(campus, now)
  take_reply(edit harvest, campus, arrival, bytes, name)
}

// Reads all of the replies in one run.
pub fn deliver_all(edit harvest: Harvest, campus: Campus, now: Second, replies: [Text]) {
  arrival = harvest.begin_run(campus, now)
  for text in replies {
    _ = take_reply(edit harvest, campus, arrival, text, "any.xml")
  }
}

fn take_reply(
  edit harvest: Harvest,
  campus: Campus,
  arrival: Arrival,
  bytes: [u8],
  name: Str,
) -> List<Concern> {
  harvest.absorb(campus, reply.parse(bytes, file_name.parse(name)), arrival)
}
