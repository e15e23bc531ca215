// The command line. This is the only module that reads or writes files.
import cli
import io
import system
import time { Date }
import ./accounts { File, Refusal }
import ./date_range { DateRange }
import ./leaks { Criteria, LitersAnHour, NightCount }
import ./night_hours { Hour, Hours }
import ./reports { intervals }
import ./samples
import ./sheet { Sheet }

// Rebuilds water use from the files that are downloaded from meters.
data Options { command: Command }

type Command =
  | sample(folder: cli.File)                   // write sample files into a folder
  | intervals(files: Files, Output)            // list every interval with its times
  | daily(files: Files, Dates, Output)         // total each day's use in liters
  | dial(files: Files, Output)                 // reconcile the intervals with the dial
  | nights(files: Files, Dates, NightOptions)  // list the nights when the flow never stopped
  | leaks(files: Files, Dates, LeakOptions)    // rank the leaks, with their flow and the water lost

type Files = List<cli.File> where it.size > 0

data Output {
  csv: Bool,  // print CSV instead of aligned columns
}

data Dates {
  since: Date?,  // the first date to report on, as YYYY-MM-DD
  until: Date?,  // the last date to report on, as YYYY-MM-DD
}
  where if since is some(first) and until is some(last) { first <= last },
    "--since is later than --until"

data NightOptions {
  from: Hour = 0,  // the hour when night begins
  to: Hour = 5,    // the hour when night ends
  all: Bool,       // also list the nights when the flow stopped
  csv: Bool,       // print CSV instead of aligned columns
} where from != to, "--from and --to are the same hour"

data LeakOptions {
  from: Hour = 0,           // the hour when night begins
  to: Hour = 5,             // the hour when night ends
  nights: NightCount = 3,   // the fewest leaking nights that make a leak
  above: LitersAnHour = 0,  // a night is leaking if every hour has more liters than this
  csv: Bool,                // print CSV instead of aligned columns
} where from != to, "--from and --to are the same hour"

Options is cli.Cli { command as "COMMAND" }
Output is cli.Cli
Dates is cli.Cli { since as "--since DATE", until as "--until DATE" }
NightOptions is cli.Cli { from as "--from HOUR", to as "--to HOUR" }

LeakOptions is cli.Cli {
  from as "--from HOUR", to as "--to HOUR", above as "--above LITERS"
}

fn Dates.range(self) -> DateRange {
  DateRange { since: @since?.day_number(), until: @until?.day_number() }
}

fn read_all(files: Files) -> List<File> {
  files.map(file => File { name: file.text(), contents: io.read(file.path()) })
}

fn print(report: Sheet, csv: Bool) {
  io.with_stdout(write => if csv { report.write_csv(write) } else { report.write_aligned(write) })
}

// A sample never replaces a file, which could be a real download. One that's already there is kept,
// so that the command can be run again.
fn write_samples(folder: cli.File) {
  io.make_folders(folder.path())
  io.with_stdout(
    write => for file in samples.files() {
      path: Path = "{folder.path()}/{file.name}"
      if not io.exists(path) or io.read(path) != file.contents { io.save_new(path, file.contents) }
      write("{file.name}\n")
    }
  )
}

fn run(command: Command) {
  // No command can change or remove a file that's already there.
  claim never uses files except [io.read, io.exists, io.make_folders, io.save_new]

  match command {
    :sample(folder) => write_samples(folder)
    :intervals(files, output) => print(reports.intervals(read_all(files)), output.csv)
    :daily(files, dates, output) =>
      print(reports.daily_use(read_all(files), dates.range()), output.csv)
    :dial(files, output) => print(reports.reconciliation(read_all(files)), output.csv)
    :nights(files, dates, options) => {
      hours = Hours { from: options.from, to: options.to }
      report =
        reports.night_flow(read_all(files), hours, list_all: options.all, range: dates.range())
      print(report, options.csv)
    }
    :leaks(files, dates, options) => {
      hours = Hours { from: options.from, to: options.to }
      criteria = Criteria { hours, min_nights: options.nights, above: options.above }
      print(reports.leak_ranking(read_all(files), criteria, dates.range()), options.csv)
    }
  }
}

fn main() -> u8 {
  options = cli.read<Options>("meters") catch e { return cli.report(e) }
  run(options.command) catch failure {
    return match failure {
      Refusal { message } => io.report(1, "meters: {system.unquoted_line(message)}")
      io.Error(reason) => io.report(2, "meters: {reason}")
    }
  }

  0
}
