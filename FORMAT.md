# The file format
A file is one download: a stretch of one meter's log. Numbers are unsigned and big-endian. A time is
the seconds since 1970-01-01 00:00:00 on the meter's own clock, with no time zone.

## Header
| Bytes | Field |
|-:|-|
| 4 | `WMP1` |
| 16 | The account: ASCII letters, digits and hyphens, not starting with a hyphen, padded with spaces |
| 16 | The meter's serial number, in the same form |
| 2 | Liters per pulse, at least 1 |
| 1 | The dial's digits, from 1 to 12. It shows liters, and returns to zero after all nines |
| 1 | The interval length in minutes before the first entry. It divides 60 |
| 4 | The number of the first entry. A meter numbers all its entries in order, records included |
| 4 | The time at which the first entry's interval began |

The entries follow, and then 4 bytes with the CRC-32 (as in zlib) of all that came before. A file is
damaged if it has an entry numbered above 4,294,967,295.

## Entries
An entry begins with a 2-byte word. A word up to `FEFF` is a bare count: the pulses from where the
last entry left the clock until the next multiple of the interval length. So with 15 minutes, a
count that begins at 10:00 or at 10:07 ends at 10:15.

Any other word begins a record, which cuts the interval in progress short.

| Bytes | Field |
|-:|-|
| 2 | The kind |
| 4 | When it happened: from the start of the interval in progress up to, but not at, its end |
| 2 | The pulses so far in that interval, up to `FEFF` |
| 1, 4 or 8 | The value |

| Kind | Record | Value | The next interval begins |
|-|-|-|-|
| `FF01` | Clock correction | 4 bytes: the new time, earlier or later | at the new time |
| `FF02` | Power loss | 4 bytes: when the power returned, which can't be earlier | when it returned |
| `FF03` | New interval length | 1 byte: minutes, which divide 60 | at once |
| `FF04` | Dial reading | 8 bytes: liters | at once |

## An example
    574d5031                              WMP1
    4d494c4c202020202020202020202020      account MILL
    4d2d3120202020202020202020202020      meter M-1
    000a 06 0f                            10 liters per pulse, 6 digits, 15 minutes
    00000064 6b36ec80                     entry 100 begins at 2027-01-01 00:00:00
    0007                                  00:00-00:15, 7 pulses
    ff01 6b36f040 0002 6b36f004           00:15-00:16, 2 pulses, clock set back to 00:15
    ff02 6b36f07c 0001 6b36fa90           00:15-00:17, 1 pulse, no power until 01:00
    ff03 6b36fa90 0000 3c                 at 01:00, intervals become 60 minutes
    ff04 6b36fa90 0000 00000000000f423f   at 01:00, the dial shows 999,999 liters
    9e0da384                              checksum
