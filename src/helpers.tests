// Short ways to write a meter's log in a test, and to read a report.
import ./accounts { Account, File, MeterLog }
import ./clock { Minutes, Time }
import ./download { Download, Entry, Event, Header, Meter, Pulses, Record }
import ./sheet { Sheet }
import ./timeline { Interval }

// 2027-01-01.
pub const first_day = 20_819

// A time on the first day. Hours from 24 on are on later days.
pub fn at(hour: Int, minute: Int = 0, second: Int = 0) -> Time {
  first_day * 86_400 + hour * 3600 + minute * 60 + second
}

pub fn counts(size: Size, pulses: Pulses) -> List<Entry> { List.filled(size, Entry { pulses }) }

pub fn record(time: Time, event: Event, pulses: Pulses = 0) -> List<Entry> {
  [Entry { pulses, record: Record { at: time, event } }]
}

// A download from a meter that has 10 liters to a pulse, and a dial with 6 digits.
pub fn download_of(
  start: Time,
  entries: [Entry],
  first_entry: u32 = 0,
  minutes: Minutes = 60,
  serial: Str = "M-1",
  account: Str = "MILL",
) -> Download {
  meter = Meter { serial, liters_per_pulse: 10, dial_digits: 6 }
  Download { header: Header { account, meter, first_entry, start, minutes }, entries }
}

// The files are named file0, file1 and so on.
pub fn files_of(downloads: [Download]) -> List<File> {
  List.filled_by(downloads.size, i => File {
    name: "file{i}",
    contents: download.encode(downloads[i]),
  })
}

// The intervals of an hourly log that was downloaded in one piece.
pub fn log_of(start: Time, entries: [Entry], first_entry: u32 = 0) -> List<Interval> {
  timeline.place(download_of(start, entries, first_entry)) catch _ {
    panic("the test's log is valid")
  }
}

pub fn meter_log(start: Time, entries: [Entry], serial: Str = "M-1") -> MeterLog {
  meter = download_of(start, entries, serial: serial).header.meter
  MeterLog { meter, intervals: log_of(start, entries) }
}

pub fn account_of(logs: [MeterLog]) -> Account { Account { name: "MILL", logs } }

// The report's rows as lines of CSV, without its headings.
pub fn lines(report: Sheet) -> List<Text> {
  var bytes = List<u8>()
  report.write_csv(piece => bytes.extend(piece))
  (bytes.utf8() else panic("a report is text")).lines()[1..].map(line => "{line}")
}

pub fn cells_of(line: Text) -> List<Text> { line.split(',').map(cell => "{cell}") }

pub fn rows(report: Sheet) -> List<List<Text>> { lines(report).map(cells_of) }

pub fn number(cell: Str) -> Int { cell.to_int() else panic("the cell holds a number") }
