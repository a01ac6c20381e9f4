// harvest FOLDER [--now TIME]
import cli
import system
import time
import ./folder

type Now = time.Timestamp where it.moment() >= Moment.epoch(), "must be in 1970 or later"

// Reads the replies in FOLDER/replies for the campuses in FOLDER/campuses.json, and writes the
// union catalog, the coverage chart and the next list of requests.
data Options {
  folder: cli.File,
  now: Now?,  // use this time, such as 2027-01-08T09:00:00Z, in place of the clock's
}

Options is cli.Cli { folder as "FOLDER", now as "--now TIME" }

fn complain(message: Str) { Log.line("harvest: {system.unquoted_line(message)}") }

fn main() -> u8 {
  options = cli.read<Options>("harvest") catch e { return cli.report(e) }
  now = options.now?.moment() else Clock.now()
  var has_warned = false
  summary = folder.run(options.folder.path(), now.seconds(), warning => {
    complain(warning)
    has_warned = true
  }) catch e {
    complain("{e}")
    return 2
  }

  Console.print(summary.trim_end())
  if has_warned { 1 } else { 0 }
}
