// The command that drives the library, on the files in one parish's folder.
import cli
import io
import system
import time { Date }
import zone
import ./book { Book }
import ./bulletin
import ./folder { BadInput }
import ./reports

// Places Mass intentions in the calendar. FOLDER holds parish.json and requests.csv.
data Options {
  today: Date?,  // plan as if it were this date
  command: Command,
}

type Command =
  | plan(folder: cli.File)  // show what becomes of every request
  | bulletin(folder: cli.File, Dates)  // list the intentions for the bulletin
  | confirmations(folder: cli.File, Recent)  // write a letter to each donor
  | forwarding(folder: cli.File, Recent)  // list the requests to send elsewhere
  | record(folder: cli.File)  // save the decisions as promises, which later plans keep
  | release(folder: cli.File, id: Text)  // take back the promise to one request

data Dates { from: Date, through: Date } where from <= through, "--from is after --through"

data Recent {
  since: Date?,  // leave out what was recorded before this date
}

Options is cli.Cli { today as "--today DATE", command as "COMMAND" }
Dates is cli.Cli { from as "--from DATE", through as "--through DATE" }
Recent is cli.Cli { since as "--since DATE" }

fn local_date() -> Date { zone.local(system.time_zone()).to_local(Clock.now()).date }

// Writes a report, with a warning first if some of what it says isn't promised yet.
fn report(named: cli.File, today: Date, write: fn(Book) -> Text) -> Text {
  planned = folder.plan(named.path(), today)
  unrecorded = planned.unrecorded_count()
  if unrecorded == 0 { return write(planned) }
  "DRAFT: {decisions(unrecorded)} may change until you run `intentions record`.\n\n{write(planned)}"
}

fn decisions(count: Int) -> Text { count.with_noun("new decision", "new decisions") }

fn run(options: Options) -> Text {
  today = options.today else local_date()
  match options.command {
    :plan(named) => report(named, today, reports.overview)
    :bulletin(named, dates) =>
      report(named, today, book => bulletin.text(book, dates.from, dates.through))
    :confirmations(named, recent) =>
      report(named, today, book => reports.confirmations(book, recent.since))
    :forwarding(named, recent) =>
      report(named, today, book => reports.forwarding_list(book, recent.since))
    :record(named) => "Recorded {decisions(folder.record(named.path(), today))}.\n"
    :release(named, id) => {
      folder.release(named.path(), id)
      "Released the promise to request {id}.\n"
    }
  }
}

fn complain(exit_code: u8, message: Str) -> u8 {
  io.report(exit_code, "intentions: {system.unquoted_line(message)}")
}

fn main() -> u8 {
  options = cli.read<Options>("intentions") catch e { return cli.report(e) }
  output = run(options) catch e {
    return match e {
      BadInput(bad) => complain(1, bad.message)
      io.Error(failure) => complain(2, failure.unquoted())
      zone.UnknownZone(unknown) => complain(2, "{unknown}")
    }
  }

  io.write_stdout(output) catch e { return complain(3, "the output is incomplete: {e}") }
  0
}
