// The command that drives the library, on the files in one parish's folder.
import cli
import io
import system
import time { Date }
import zone
import ./bulletin
import ./folder { BadInput }
import ./reports

// Places Mass intentions in the calendar. FOLDER holds parish.json and requests.csv.
data Options {
  today: Date?,  // plan as if it were this date
  command: Command,
}

type Command =
  | plan(folder: cli.File)                   // show what becomes of every request
  | bulletin(folder: cli.File, Dates)        // list the intentions for the bulletin
  | confirmations(folder: cli.File, Recent)  // write a letter to each donor
  | forwarding(folder: cli.File, Recent)     // list the requests to send elsewhere

data Dates { from: Date, through: Date } where from <= through, "--from is after --through"

data Recent {
  since: Date?,  // leave out what was recorded before this date
}

Options is cli.Cli { today as "--today DATE", command as "COMMAND" }
Dates is cli.Cli { from as "--from DATE", through as "--through DATE" }
Recent is cli.Cli { since as "--since DATE" }

fn local_date() -> Date { zone.local(system.time_zone()).to_local(Clock.now()).date }

fn run(options: Options) -> Text {
  today = options.today else local_date()
  match options.command {
    :plan(named) => reports.overview(folder.plan(named.path(), today))
    :bulletin(named, dates) =>
      bulletin.text(folder.plan(named.path(), today), dates.from, dates.through)
    :confirmations(named, recent) =>
      reports.confirmations(folder.plan(named.path(), today), recent.since)
    :forwarding(named, recent) =>
      reports.forwarding_list(folder.plan(named.path(), today), recent.since)
  }
}

fn complain(exit_code: u8, message: Str) -> u8 {
  io.report(exit_code, "intentions: {system.unquoted_line(message)}")
}

fn main() -> u8 {
  options = cli.read<Options>("intentions") catch e { return cli.report(e) }
  output = run(options) catch e {
    return match e {
      BadInput(bad) => complain(1, bad.message)
      io.Error(failure) => complain(2, failure.unquoted())
      zone.UnknownZone(unknown) => complain(2, "{unknown}")
    }
  }

  io.write_stdout(output) catch e { return complain(3, "the output is incomplete: {e}") }
  0
}
