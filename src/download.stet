// Reads and writes the binary file that one download produces. FORMAT.md gives its layout.
import crc
import cursor { Cursor }
import ./clock { Minutes, Time }

const magic = "WMP1"
const name_size = 16
const checksum_size = 4
const max_entry_number = 0xFFFF_FFFF

// A word above the largest count begins a record.
pub const max_pulses = 0xFEFF

table RecordKind | word: u16 {
  clock_set      | 0xFF01
  power_lost     | 0xFF02
  interval_set   | 0xFF03
  dial_read      | 0xFF04
}

pub type Name = Text where is_name(it)
pub type Pulses = Int where 0 <= it <= max_pulses
pub type PulseSize = Int where 1 <= it <= 0xFFFF
pub type DialDigits = Int where 1 <= it <= 12
pub type DialLiters = Int where 0 <= it < 1_000_000_000_000

pub data Meter { serial: Name, liters_per_pulse: PulseSize, dial_digits: DialDigits }

// Whose log this is, and the meter's state just before the download's first entry.
pub data Header { account: Name, meter: Meter, first_entry: u32, start: Time, minutes: Minutes }

pub type Event =
  | clock_set(to: Time)
  | power_lost(until: Time)
  | interval_set(minutes: Minutes)
  | dial_read(liters: DialLiters)

// An event cuts short the interval that's in progress at `at`.
pub data Record { at: Time, event: Event }

// The pulses of one interval, which ran to its full length unless there's a record.
pub data Entry { pulses: Pulses, record: Record? = none }

pub data Download { header: Header, entries: List<Entry> }

pub table Damage | message: Str {
  not_a_profile  | "it isn't a meter profile"
  bad_checksum   | "its checksum is wrong, so it's damaged or cut short"
  cut_short      | "it ends in the middle of its header or of an entry"
  bad_name       | "its account or its meter's serial number isn't a valid name"
  bad_pulse_size | "it gives 0 liters for a pulse"
  bad_digits     | "its dial doesn't have from 1 to 12 digits"
  bad_minutes    | "it has an interval length that doesn't divide an hour"
  bad_count      | "it has a record whose pulse count is too large"
  bad_reading    | "it has a reading with more digits than the dial"
  unknown_record | "it has a record of an unknown kind"
  bad_number     | "it has an entry numbered above 4,294,967,295"
}

// Names are printed in tables and CSV as they are, so they can't hold separators or begin a
// formula.
fn is_name(text: Str) -> Bool {
  1 <= text.size <= name_size
    and text[0] != '-'
    and text.bytes.all(byte => byte.is_letter() or byte.is_digit() or byte == '-')
}

// The dial returns to zero when it reaches this many liters.
pub fn Meter.dial_capacity(self) -> Int {
  claim result == 10.power(@dial_digits)
  claim 10 <= result <= 1_000_000_000_000

  10.pow(@dial_digits)
}

pub fn decode(file: [u8]) -> Download {
  // No file is accepted with a wrong checksum, or with a reading that its dial couldn't show.
  claim if succeeds {
    file.size >= 8 and file.be32(file.size - 4) == crc.crc32(0, file[..file.size - 4])
  }

  claim if succeeds {
    every entry in result.entries {
      if entry.record?.event is some(:dial_read(liters)) {
        liters < result.header.meter.dial_capacity()
      }
    }
  }

  // Every entry has a number that a header could give it, so no download can know it by another.
  claim if succeeds {
    every i in 0..result.entries.size { result.header.first_entry + i <= 4_294_967_295 }
  }

  var input = cursor.new(checked_contents(file))
  {
    header = read_header(edit input)
    var entries = List<Entry>()
    while not input.is_at_end() { entries.push(read_entry(edit input, header.meter)) }
    if entries.size + header.first_entry - 1 > max_entry_number { fail Damage.bad_number }
    Download { header, entries }
  } catch cursor.Error(_) {
    fail Damage.cut_short
  }
}

// Returns what lies between the magic and the checksum.
fn checked_contents(file: [u8]) -> [u8] {
  if not file.starts_with(magic) { fail Damage.not_a_profile }
  end = file.size - checksum_size
  if end < magic.size { fail Damage.cut_short }
  if file.be32(end) != crc.crc32(0, file[..end]) { fail Damage.bad_checksum }
  file[magic.size..end]
}

fn read_header(edit input: Cursor) -> Header {
  account = read_name(edit input)
  serial = read_name(edit input)
  liters_per_pulse = PulseSize.of(input.be16()) else fail Damage.bad_pulse_size
  dial_digits = DialDigits.of(input.u8()) else fail Damage.bad_digits
  minutes = read_minutes(edit input)
  first_entry = input.be32()
  start = input.be32()
  Header {
    account,
    meter: Meter { serial, liters_per_pulse, dial_digits },
    first_entry,
    start,
    minutes,
  }
}

fn read_name(edit input: Cursor) -> Name {
  padded = input.bytes(name_size).utf8() else fail Damage.bad_name
  Name.of(padded.trim_end_chars(" ")) else fail Damage.bad_name
}

fn read_minutes(edit input: Cursor) -> Minutes {
  Minutes.of(input.u8()) else fail Damage.bad_minutes
}

fn read_entry(edit input: Cursor, meter: Meter) -> Entry {
  word = input.be16()
  if Pulses.of(word) is some(pulses) { return Entry { pulses } }

  kind = RecordKind.all.first_where(known => known.word == word) else fail Damage.unknown_record
  at = input.be32()
  pulses = Pulses.of(input.be16()) else fail Damage.bad_count
  event: Event = match kind {
    :clock_set => :clock_set(input.be32())
    :power_lost => :power_lost(input.be32())
    :interval_set => :interval_set(read_minutes(edit input))
    :dial_read => :dial_read(read_dial(edit input, meter))
  }

  Entry { pulses, record: Record { at, event } }
}

fn read_dial(edit input: Cursor, meter: Meter) -> DialLiters {
  liters = input.be64()
  if liters >= meter.dial_capacity() { fail Damage.bad_reading }
  Int(liters)
}

pub fn encode(download: Download) -> List<u8> {
  header = download.header
  var file =
    concat([magic, header.account.pad_end(name_size), header.meter.serial.pad_end(name_size)])
  file.put_be16(u16(header.meter.liters_per_pulse))
  file.push(u8(header.meter.dial_digits))
  file.push(u8(header.minutes))
  file.put_be32(header.first_entry)
  file.put_be32(u32(header.start))
  for entry in download.entries { put_entry(edit file, entry) }
  file.put_be32(crc.crc32(0, file))
  file
}

fn put_entry(edit file: List<u8>, entry: Entry) {
  record = entry.record else return file.put_be16(u16(entry.pulses))
  file.put_be16(kind_of(record.event).word)
  file.put_be32(u32(record.at))
  file.put_be16(u16(entry.pulses))
  match record.event {
    :clock_set(time) | :power_lost(time) => file.put_be32(u32(time))
    :interval_set(minutes) => file.push(u8(minutes))
    :dial_read(liters) => file.put_be64(u64(liters))
  }
}

table kind_of(event: Event) -> RecordKind {
  :clock_set(_)    => :clock_set
  :power_lost(_)   => :power_lost
  :interval_set(_) => :interval_set
  :dial_read(_)    => :dial_read
}
