#!/usr/bin/env python3
"""Runs ten years of one-minute counts through each report of the built program, $PROGRAM.

The files are written here from FORMAT.md, without any of the program's code.
"""
import os
import struct
import subprocess
import zlib

DAYS = 3650
START = 1_798_761_600
LITERS_PER_PULSE = 10
OUTAGE_LITERS = 700


def record(kind, at, value):
    return struct.pack(">HIH", kind, at, 0) + value


def day_of_entries(day):
    """Returns a day's entries and pulses. The power fails from 02:00 to 03:00 on every tenth day,
    and the clock goes back ten minutes at noon on every day."""
    midnight = START + day * 86_400
    pulses = 1 + day % 7
    count = [struct.pack(">H", pulses)]
    outage = record(0xFF02, midnight + 2 * 3600, struct.pack(">I", midnight + 3 * 3600))
    set_back = record(0xFF01, midnight + 12 * 3600, struct.pack(">I", midnight + 12 * 3600 - 600))
    early = [outage] if day % 10 == 0 else count * 60
    entries = count * 120 + early + count * 540 + [set_back] + count * 730
    return entries, pulses * entries.count(count[0])


def reading(day, dial):
    return record(0xFF04, START + day * 86_400, struct.pack(">Q", dial % 10**7))


def write_download(name, first_entry, day, entries):
    """Writes a file whose first entry begins at this day's midnight."""
    contents = b"WMP1" + b"MILL".ljust(16) + b"M-1".ljust(16)
    contents += struct.pack(">HBBII", LITERS_PER_PULSE, 7, 1, first_entry, START + day * 86_400)
    contents += b"".join(entries)
    with open(name, "wb") as file:
        file.write(contents + struct.pack(">I", zlib.crc32(contents)))


def report(*arguments):
    with open("report.csv", "w") as out:
        subprocess.run([os.environ["PROGRAM"], *arguments, "--csv", *names], stdout=out, check=True)
    with open("report.csv") as lines:
        next(lines)
        yield from (line.split(",") for line in lines)


log, day_starts, daily_liters, dial = [], [], [], 0
for day in range(DAYS):
    day_starts.append(len(log))
    entries, pulses = day_of_entries(day)
    log += [reading(day, dial)] + entries
    daily_liters.append(pulses * LITERS_PER_PULSE)
    dial += daily_liters[-1] + (OUTAGE_LITERS if day % 10 == 0 else 0)
log.append(reading(DAYS, dial))

# A download of 45 days is taken every 30, and they're given newest first.
names = []
for day in range(0, DAYS, 30):
    end = day_starts[day + 45] if day + 45 < DAYS else len(log)
    names.insert(0, f"{day}.wmp")
    write_download(names[0], day_starts[day], day, log[day_starts[day]:end])

assert [int(row[2]) for row in report("daily")] == daily_liters
assert [(int(row[4]), int(row[6]), int(row[7])) for row in report("dial")] == [
    (liters, OUTAGE_LITERS if day % 10 == 0 else 0, 0) for day, liters in enumerate(daily_liters)
]
assert [row[3] for row in report("nights")] == [
    "not judged" if day % 10 == 0 else "continuous" for day in range(DAYS)
]

# One leak runs from the second night to the last. A day with an outage takes its flow from the night
# before. It has an hour with no water, and like every day, one that lasts 70 minutes.
flows = [(1 + day % 7) * 60 * LITERS_PER_PULSE for day in range(DAYS)]
lost = [
    sum(min(flows[day - 1], flows[day] * minutes // 60) for minutes in [0, 70] + [60] * 22)
    if day % 10 == 0
    else 24 * flows[day]
    for day in range(DAYS)
]
assert [",".join(row) for row in report("leaks")] == [
    f"MILL,2027-01-02,2036-12-28,3285,3285,364,{flows[-1]},{sum(lost[1:])},\n"
]
assert sum(int(row[6]) for row in report("intervals")) == sum(daily_liters)

# This quarter is days 1096 to 1185. Nine of its nights have an outage.
quarter = ["--since", "2030-01-01", "--until", "2030-03-31"]
assert [int(row[2]) for row in report("daily", *quarter)] == daily_liters[1096:1186]
assert [row[3] for row in report("nights", *quarter)] == [
    "not judged" if day % 10 == 0 else "continuous" for day in range(1096, 1186)
]
assert [",".join(row) for row in report("leaks", *quarter)] == [
    f"MILL,2030-01-01,2030-03-31,81,81,9,{flows[1185]},{sum(lost[1096:1186])},\n"
]

# A last entry resets the clock to 2000, so that all ten years lack their second pass.
reset = record(0xFF01, START + DAYS * 86_400, struct.pack(">I", 946_684_800))
names.append("reset.wmp")
write_download(names[-1], len(log), DAYS, [reset])

assert [(int(row[2]), row[4]) for row in report("daily")] == [
    (liters, "partial") for liters in daily_liters
]
assert [row[3] for row in report("nights")] == ["not judged"] * DAYS
