// Customers and meters that the tests of several commands share.
import ../download { Download, Entry }
import ../helpers { at, counts, download_of, record }

const year_2000 = 946_684_800

// From 2027-01-01 to 2052-01-01 is 25 years, six of which have a leap day.
pub const hours_to_2052 = (25 * 365 + 6) * 24

// A download from a meter that has 100 liters to a pulse.
pub fn coarse(take each: Download) -> Download {
  each.header.meter.liters_per_pulse = 100
  each
}

// Hourly counts for a customer who uses `open` pulses an hour from 07:00 to 19:00, and leaks each
// day's own number at all hours.
pub fn leaking_days(leak_by_day: [Int], open: Int = 20) -> List<Entry> {
  leak_by_day.flat_map(leak => counts(7, leak) + counts(12, leak + open) + counts(5, leak))
}

// Hourly counts for a customer who uses 20 pulses an hour from 08:00 to 18:00. On the busy days,
// which are counted from 0, that goes on at all hours.
pub fn working_days(days: Size, busy: [Int] = []) -> List<Entry> {
  List.filled_by(days * 24, hour => Entry {
    pulses: if 8 <= hour % 24 < 18 or busy.has(hour / 24) { 20 } else { 0 },
  })
}

// It logs from 2026-01-01, and has flow all day on February 10, June 10 and November 10.
pub fn old_meter(hours: Size) -> Download {
  download_of(at(-365 * 24), working_days(hours / 24 + 1, [40, 160, 313])[..hours], serial: "OLD")
}

// It logs 30 seconds of 2000 before its clock is set.
pub fn new_meter(fitted: Int, entries: [Entry]) -> Download {
  download_of(year_2000, record(year_2000 + 30, :clock_set(fitted)) + entries, serial: "NEW")
}
