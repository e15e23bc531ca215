// The command line. This is the only module that reads or writes files.
import cli
import io
import system
import ./accounts { File, Refusal }
import ./reports
import ./sheet { Sheet }

// Rebuilds water use from the files that are downloaded from meters.
data Options { command: Command }

type Command =
  | intervals(files: Files, Output)  // list every interval with its times

type Files = List<cli.File> where it.size > 0

data Output {
  csv: Bool,  // print CSV instead of aligned columns
}

Options is cli.Cli { command as "COMMAND" }
Output is cli.Cli

fn read_all(files: Files) -> List<File> {
  files.map(file => File { name: file.text(), contents: io.read(file.path()) })
}

fn print(report: Sheet, csv: Bool) {
  io.with_stdout(write => if csv { report.write_csv(write) } else { report.write_aligned(write) })
}

fn run(command: Command) {
  match command {
    :intervals(files, output) => print(reports.intervals(read_all(files)), output.csv)
  }
}

fn main() -> u8 {
  options = cli.read<Options>("meters") catch e { return cli.report(e) }
  run(options.command) catch failure {
    return match failure {
      Refusal { message } => io.report(1, "meters: {system.unquoted_line(message)}")
      io.Error(reason) => io.report(2, "meters: {reason}")
    }
  }

  0
}
