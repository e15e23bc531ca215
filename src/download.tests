import codec

// The example in FORMAT.md, with a checksum that was worked out by zlib.
const example_hex = "574d5031"
  + "4d494c4c202020202020202020202020"
  + "4d2d3120202020202020202020202020"
  + "000a"
  + "06"
  + "0f"
  + "00000064"
  + "6b36ec80"
  + "0007"
  + "ff01"
  + "6b36f040"
  + "0002"
  + "6b36f004"
  + "ff02"
  + "6b36f07c"
  + "0001"
  + "6b36fa90"
  + "ff03"
  + "6b36fa90"
  + "0000"
  + "3c"
  + "ff04"
  + "6b36fa90"
  + "0000"
  + "00000000000f423f"
  + "9e0da384"

fn example_file() -> List<u8> { codec.from_hex(example_hex) else panic("that's hex") }

fn example() -> Download {
  start = 1_798_761_600
  Download {
    header: Header {
      account: "MILL",
      meter: Meter { serial: "M-1", liters_per_pulse: 10, dial_digits: 6 },
      first_entry: 100,
      start,
      minutes: 15,
    },
    entries: [
      Entry { pulses: 7 },
      Entry { pulses: 2, record: Record { at: start + 960, event: :clock_set(start + 900) } },
      Entry { pulses: 1, record: Record { at: start + 1020, event: :power_lost(start + 3600) } },
      Entry { pulses: 0, record: Record { at: start + 3600, event: :interval_set(60) } },
      Entry { pulses: 0, record: Record { at: start + 3600, event: :dial_read(999_999) } },
    ],
  }
}

fn with_checksum(contents: [u8]) -> List<u8> {
  concat([contents, crc.crc32(0, contents).be_bytes()])
}

// The example with some bytes replaced, and a checksum that's right for them.
fn patched(at: Size, bytes: [u8]) -> List<u8> {
  file = example_file()
  with_checksum(concat([file[..at], bytes, file[at + bytes.size..file.size - 4]]))
}

test "the documented example is read and written" {
  expect decode(example_file()) == example()
  expect encode(example()) == example_file()
}

test "what's written reads back the same" (entries: List<Entry>, first_entry: u32, start: Time) {
  meter = Meter { serial: "0123456789abcdef", liters_per_pulse: 0xFFFF, dial_digits: 12 }
  header = Header { account: "A", meter, first_entry, start, minutes: 1 }
  file = encode(Download { header, entries })
  if entries.size + first_entry <= 1 << 32 {
    expect decode(file) == Download { header, entries }
  } else {
    expect decode(file) fails Damage.bad_number
  }
}

test "a file may end on the last entry number, but not pass it" {
  expect decode(patched(40, u32(4_294_967_291).be_bytes())).entries.size == 5
  expect decode(patched(40, u32(4_294_967_292).be_bytes())) fails Damage.bad_number
}

test "a file that's cut short or has a changed bit is refused" {
  var file = example_file()
  at = each(0..file.size)
  expect decode(file[..at]) fails Damage(_)
  file[at] ^= 1 << each(0..8)
  expect decode(file) fails Damage(_)
}

test "a field that's out of range is refused, even with a good checksum" {
  expect decode(patched(0, "WMP2")) fails Damage.not_a_profile
  expect decode(
    patched(each(4, 20), each("    ", "A,B", "-1", " A", "A\nB", "é"))
  ) fails Damage.bad_name
  expect decode(patched(36, [0, 0])) fails Damage.bad_pulse_size
  expect decode(patched(38, [0])) fails Damage.bad_digits
  expect decode(patched(38, [13])) fails Damage.bad_digits
  expect decode(patched(38, [5])) fails Damage.bad_reading
  expect decode(patched(39, [0])) fails Damage.bad_minutes
  expect decode(patched(82, [7])) fails Damage.bad_minutes
  expect decode(patched(50, [0xFF, 0x00])) fails Damage.unknown_record
  expect decode(patched(56, [0xFF, 0x00])) fails Damage.bad_count
  expect decode(patched(91, [0xFF])) fails Damage.bad_reading
  expect decode(with_checksum(example_file()[..55])) fails Damage.cut_short
}

test "each field's limits are just where FORMAT.md puts them" {
  expect decode(patched(48, [0xFE, 0xFF])).entries[0] == Entry { pulses: 65_279 }
  expect decode(patched(56, [0xFE, 0xFF])).entries[1].pulses == 65_279
  expect decode(patched(36, [0, 1])).header.meter.liters_per_pulse == 1
  expect decode(patched(91, u64(1_000_000).be_bytes())) fails Damage.bad_reading

  var no_entries = copy example_file()[..48]
  no_entries[38] = 1
  expect decode(with_checksum(no_entries)).header.meter.dial_digits == 1

  minutes = each(0..256)
  if minutes is 1..=6 | 10 | 12 | 15 | 20 | 30 | 60 {
    expect decode(patched(39, [u8(minutes)])).header.minutes == minutes
  } else {
    expect decode(patched(39, [u8(minutes)])) fails Damage.bad_minutes
  }
}

test "any file that's accepted holds nothing that was skipped" (position: u8, byte: u8) {
  file = patched(Int(position) % (example_file().size - 4), [byte])
  download = decode(file) catch _ { return }
  expect encode(download) == file
}
