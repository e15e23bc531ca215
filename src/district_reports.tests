// Works out the reports on a generated district from the record of what happened there, and
// compares them with the reports on its files.
import ./clock { date_text, duration_text, time_text }
import ./date_range { DateRange }
import ./district { Service, Tick }
import ./helpers { cells_of, first_day, lines, number, rows }
import ./leaks { Criteria }
import ./night_hours { Hour, Hours }
import ./reports

fn liters_of(ticks: [Tick], service: Service) -> Int {
  ticks.sum(tick => tick.pulses) * service.meter.liters_per_pulse
}

test "every downloaded second is in one interval, on its own account and meter" (seed: u64) {
  generated = district.generate(seed, :any_entries)
  var expected = List<Text>()
  for service in generated.services {
    for ticks in service.known.chunks_by(tick => tick.entry) {
      (start, last) = (ticks[0].clock, ticks[ticks.size - 1])
      times = "{time_text(start)},{time_text(last.clock + last.seconds)}"
      water = "{ticks.sum(tick => tick.pulses)},{liters_of(ticks, service)}"
      expected.push("{service.account},{service.meter.serial},{last.entry},{times},{water}")
    }
  }

  // The record has no ticks for an interval with no time in it, and knows nothing of the notes.
  var listed = List<Text>()
  for cells in rows(reports.intervals(generated.files)) {
    if cells[3] != cells[4] or cells[6] != "0" { listed.push(cells[..7].join(",")) }
  }

  expect listed == expected
}

test "the dial report has a row for each pair of readings, with the true difference" (seed: u64) {
  generated = district.generate(seed, :any_entries)
  expect lines(reports.reconciliation(generated.files)) == generated.services.flat_map(dial_rows)
}

fn dial_rows(service: Service) -> List<Text> {
  var rows = List<Text>()
  name = "{service.account},{service.meter.serial}"
  first = service.readings[0]
  before = service.known.filter(tick => tick.entry <= first.entry)
  if not before.is_empty() {
    times = "{time_text(service.start)},{time_text(first.clock)}"
    rows.push("{name},{times},{liters_of(before, service)},,,,no reading before")
  }

  for i in 1..service.readings.size {
    (opening, closing) = (service.readings[i - 1], service.readings[i])
    ticks = service.known.filter(tick => opening.entry < tick.entry <= closing.entry)
    logged = liters_of(ticks, service)
    flowed = closing.liters - opening.liters
    var note = if flowed - logged >= service.meter.liters_per_pulse {
      "intervals lack water"
    } else {
      "agrees to within a pulse"
    }

    capacity = 10.pow(service.meter.dial_digits)
    if opening.liters < capacity <= closing.liters { note.add("; rollovers: 1") }
    seconds = ticks.sum(tick => tick.seconds)
    lost = service.losses
      .filter(loss => opening.entry < loss.entry <= closing.entry)
      .sum(loss => loss.seconds)
    if lost > 0 and (seconds == 0 or lost * logged / seconds >= capacity / 2) {
      note.add("; may have rolled over more")
    }

    times = "{time_text(opening.clock)},{time_text(closing.clock)}"
    rows.push(
      "{name},{times},{logged},{flowed},{max(flowed - logged, 0)},{max(logged - flowed, 0)},{note}"
    )
  }

  rows
}

// A day or a night.
data Window { start: Int, end: Int }

fn Window.has(self, tick: Tick) -> Bool { @start <= tick.clock < @end }

// Whether some of this time is in the window. An instant at the window's very edge isn't.
fn Window.meets(self, from: Int, to: Int) -> Bool { @start < to and from < @end }

// The window's seconds that none of these ticks has. The ticks are all in the window.
fn Window.seconds_without(self, ticks: [Tick]) -> List<Int> {
  var bits_by_minute = List.filled((@end - @start) / 60, 0), without = List<Int>()
  for tick in ticks {
    bits_by_minute[(tick.clock - @start) / 60] |= ((1 << tick.seconds) - 1) << (tick.clock % 60)
  }

  for minute, bits in bits_by_minute {
    if bits == (1 << 60) - 1 { continue }
    for second in 0..60 {
      if (bits & (1 << second)) == 0 { without.push(@start + minute * 60 + second) }
    }
  }

  without
}

// The ticks may lack less than their shortest interval length, if the clock skipped all of that.
fn Window.is_filled_by(self, ticks: [Tick], services: [Service]) -> Bool {
  shortest = ticks.map(tick => tick.minutes).min() else return false
  shifts = services.flat_map(each => each.corrections)
  lacking = @seconds_without(ticks)
  lacking.size < shortest * 60
    and lacking.all(second => shifts.any(shift => shift.from <= second < shift.to))
}

// The notes on how time was lost in a window, where these meters served.
fn losses(window: Window, services: [Service], is_side_by_side: Bool = false) -> List<Text> {
  var notes = List<Text>()
  first_swap = if is_side_by_side { services.size } else { 1 }
  if services[..first_swap].any(each => window.meets(each.start, each.start)) {
    notes.push("log starts")
  }

  if services.any(each => window.meets(each.end, each.end)) { notes.push("log ends") }
  if services[first_swap..].any(each => window.start <= each.start < window.end) {
    notes.push("meter swap")
  }

  if services.any(each => each.lost.any(tick => window.has(tick)) or lacks_a_pass(window, each)) {
    notes.push("entries not downloaded")
  }

  if services.any(each => each.outages.any(outage => window.meets(outage.from, outage.to))) {
    notes.push("power loss")
  }

  notes
}

fn lacks_a_pass(window: Window, service: Service) -> Bool {
  service.known.any(tick => {
    end = tick.clock + tick.seconds
    is_just_before =
      max(tick.clock, service.start - service.earlier_seconds) < min(end, service.start)
    window.has(tick) and (end > service.end or is_just_before)
  })
}

// A correction that goes right over a window isn't noted, unless nothing was logged there, or it
// set the clock back and something was logged twice.
fn corrections(window: Window, services: [Service], ticks: [Tick]) -> List<Text> {
  distinct_seconds = window.end - window.start - window.seconds_without(ticks).size
  is_repeated = distinct_seconds < ticks.sum(tick => tick.seconds)
  noted = services.flat_map(each => each.corrections).filter(shift => {
    (low, high) = (min(shift.from, shift.to), max(shift.from, shift.to))
    shows = ticks.is_empty() or (is_repeated and shift.to < shift.from)
    window.meets(low, high) and (shows or window.start < low or high < window.end)
  })

  var notes = List<Text>()
  if noted.any(shift => shift.to > shift.from) { notes.push("clock set forward") }
  if noted.any(shift => shift.to < shift.from) { notes.push("clock set back") }
  notes
}

test "each day has the water of all its account's meters, whatever entries are missing" (
  seed: u64,
) {
  generated = district.generate(seed, :any_entries)
  expect lines(reports.daily_use(generated.files)).map(up_to_coverage)
    == daily_rows(generated.services).map(up_to_coverage)
}

fn up_to_coverage(row: Text) -> Text { cells_of(row)[..4].join(",") }

test "each day's coverage and notes say what was lost in it" (seed: u64) {
  generated = district.generate(seed, :only_counts)
  expect lines(reports.daily_use(generated.files)) == daily_rows(generated.services)
}

fn daily_rows(all_services: [Service]) -> List<Text> {
  var rows = List<Text>()
  for services in all_services.chunks_by(service => service.account) {
    known = services.flat_map(service => service.known)
    (first, last) = clock_range(known) else continue
    most = most_side_by_side(services)
    for day in first / 86_400..=last / 86_400 {
      window = Window { start: day * 86_400, end: (day + 1) * 86_400 }
      ticks = known.filter(tick => window.has(tick))
      liters = services.sum(each => liters_of(each.known.filter(tick => window.has(tick)), each))
      lost = losses(window, services, is_side_by_side: most > 1)

      // A swap at midnight is noted, but loses no time.
      is_swapped = services[1..].any(each => window.meets(each.start, each.start))
      is_unbroken = not is_swapped and lost.all(note => note == "meter swap")
      is_covered = is_unbroken and window.is_filled_by(ticks, services)
      serving = services.filter(each => {
        each.known.any(tick => window.has(tick)) and (not is_covered or window.is_crossed_by(each))
      })

      lacks_meter = most > 1
        and not ticks.is_empty()
        and Set.of(serving.map(each => each.meter.serial)).size < most
      coverage = if is_covered and not lacks_meter { "complete" } else { "partial" }
      logged = duration_text(ticks.sum(tick => tick.seconds))
      use = if ticks.is_empty() { ",00:00:00,missing" } else { "{liters},{logged},{coverage}" }
      var notes = lost + corrections(window, services, ticks)
      if lacks_meter { notes.push("meter missing") }
      rows.push("{services[0].account},{date_text(day)},{use},{notes.join("; ")}")
    }
  }

  rows
}

fn most_side_by_side(services: [Service]) -> Int {
  var wet = Set<(Text, Int)>(), meters_from = Map<Int, Int>()
  for service in services {
    for tick in service.known {
      if tick.pulses > 0 { wet.add((service.meter.serial, tick.clock / 86_400)) }
    }
  }

  for (serial, day) in wet {
    if wet.has((serial, day + 1)) and wet.has((serial, day + 2)) { meters_from.increment(day) }
  }

  meters_from.values().max() else 0
}

// Whether the meter was logging by the window's start, filled it, and got as far as its end.
fn Window.is_crossed_by(self, service: Service) -> Bool {
  service.known.any(tick => tick.clock <= @start)
    and @is_filled_by(service.known.filter(tick => @has(tick)), [service])
    and (service.known.any(tick => tick.clock + tick.seconds >= @end)
      or (service.corrections + service.outages).any(shift => shift.to >= @end))
}

fn clock_range(ticks: [Tick]) -> (Int, Int)? {
  clocks = ticks.map(tick => tick.clock)
  (try clocks.min(), try clocks.max())
}

test "each account's nights have the verdicts that their seconds call for" (
  seed: u64,
  from: Hour,
  to: Hour,
) {
  if from == to { return }
  generated = district.generate(seed, :only_counts)
  hours = Hours { from, to }
  var expected = List<Text>()
  for services in generated.services.chunks_by(service => service.account) {
    expected.append(night_rows(services, hours))
  }

  expect lines(reports.night_flow(generated.files, hours, list_all: true)) == expected
  expect lines(reports.night_flow(generated.files, hours, list_all: false))
    == expected.filter(row => not row.contains(",stopped,"))
}

fn night_rows(services: [Service], hours: Hours) -> List<Text> {
  var rows = List<Text>()
  known = services.flat_map(service => service.known)
  (first, last) = clock_range(known) else return []
  for day in first / 86_400..=last / 86_400 + 1 {
    window = night_window(day, hours)
    serving = services.filter(service => window.is_within(service.known))
    for service in serving { rows.push(night_row(service, day, window)) }
    if serving.is_empty() and window.is_within(known) {
      rows.push("{services[0].account},,{date_text(day)},not judged,,meter swap")
    }
  }

  rows
}

fn night_window(day: Int, hours: Hours) -> Window {
  end = day * 86_400 + hours.to * 3600
  Window { start: end - (hours.to - hours.from).floor_mod(24) * 3600, end }
}

fn Window.is_within(self, ticks: [Tick]) -> Bool {
  ticks.any(tick => tick.clock < @end) and ticks.any(tick => @start <= tick.clock)
}

fn night_row(service: Service, day: Int, window: Window) -> Text {
  ticks = service.known.filter(tick => window.has(tick))
  lost = losses(window, [service])
  flow = if not lost.is_empty() or not window.is_filled_by(ticks, [service]) {
    "not judged"
  } else if has_dry_run(service.known, window) {
    "stopped"
  } else if ticks.any(tick => tick.pulses > 0) {
    "continuous"
  } else {
    "not judged"
  }

  liters = if ticks.is_empty() { "" } else { "{liters_of(ticks, service)}" }
  note = (lost + corrections(window, [service], ticks)).join("; ")
  "{service.account},{service.meter.serial},{date_text(day)},{flow},{liters},{note}"
}

// A stop only shows in entries that have no pulse at all, and has to last an interval length within
// the window. Water ends it, even outside the window.
fn has_dry_run(ticks: [Tick], window: Window) -> Bool {
  wet = Set.of(ticks.filter(tick => tick.pulses > 0).map(tick => tick.entry))
  for dry in ticks.split_where(tick => wet.has(tick.entry)) {
    var seconds = 0
    for tick in dry.filter(each => window.has(each)) {
      seconds += tick.seconds
      if seconds >= tick.minutes * 60 { return true }
    }
  }

  false
}

type NightLength = Int where 1 <= it <= 6

test "the leaks are those that each account's seconds call for, in their order" (
  seed: u64,
  from: Hour,
  length: NightLength,
) {
  generated = district.generate(seed, :only_counts)
  hours = Hours { from, to: (from + length) % 24 }
  accounts = generated.services.chunks_by(service => service.account)
  nights = accounts.map(services => account_nights(services, hours))
  for (min_nights, above) in [(1, 0), (2, 60), (1, 540)] {
    var expected = List<LeakRow>()
    for index, services in accounts {
      expected.append(leak_rows(services, nights[index], min_nights, above))
    }

    expected.sort_by(row => (row.has_ended, -row.flow))
    expect lines(reports.leak_ranking(generated.files, Criteria { hours, min_nights, above }))
      == expected.map(row => row.text)
  }
}

// `is_whole` says that nothing is missing, so that the night is clear unless it's leaking.
data ModelNight { day: Int, flow: Int, is_whole: Bool, is_continuous: Bool, judged: List<Text> }
data LeakRow { has_ended: Bool, flow: Int, text: Text }

fn account_nights(services: [Service], hours: Hours) -> List<ModelNight> {
  var nights = List<ModelNight>()
  (first, last) = clock_range(services.flat_map(service => service.known)) else return []
  most = most_side_by_side(services)
  for day in first / 86_400..=last / 86_400 + 1 {
    window = night_window(day, hours)
    serving = services.filter(service => window.is_within(service.known))
    judged = serving.filter(service => not night_row(service, day, window).contains(",not judged,"))
    meters = judged.group_by(service => service.meter.serial).values()
    flows = List.filled_by((window.end - window.start) / 3600, i => {
      meters.sum(stays => hour_flow(stays, window.start / 3600 + i))
    })

    nights.push(ModelNight {
      day,
      flow: flows.sorted()[0],
      is_whole: not serving.is_empty() and judged.size == serving.size and meters.size >= most,
      is_continuous: serving.any(each => night_row(each, day, window).contains(",continuous,")),
      judged: judged.map(service => service.meter.serial),
    })
  }

  nights
}

fn ticks_in(hour: Int, service: Service) -> List<Tick> {
  service.known.filter(tick => tick.clock / 3600 == hour)
}

fn hour_liters(services: [Service], hour: Int) -> Int {
  services.sum(service => liters_of(ticks_in(hour, service), service))
}

fn hour_flow(stays: [Service], hour: Int) -> Int {
  seconds = max(stays.sum(stay => ticks_in(hour, stay).sum(tick => tick.seconds)), 3600)
  (hour_liters(stays, hour) * 3600 + seconds - 1) / seconds
}

fn leak_rows(
  services: [Service],
  nights: [ModelNight],
  min_nights: Int,
  above: Int,
) -> List<LeakRow> {
  var rows = List<LeakRow>()
  clear_days =
    nights.filter(night => night.is_whole and night.flow <= above).map(night => night.day)
  by_end = nights
    .filter(night => night.flow > above)
    .group_by(night => clear_days.count(day => day < night.day))
  for clear_before, leaking in by_end {
    if leaking.size < min_nights { continue }
    (first, last) = (leaking[0], leaking[leaking.size - 1])
    var lost = 0
    for hour in first.day * 24..(last.day + 1) * 24 {
      so_far = leaking.filter(night => night.day <= hour / 24)
      (latest, night) = (so_far[so_far.size - 1], nights[hour / 24 - nights[0].day])
      liters = services.sum(service => {
        is_cleared = latest.day != night.day and night.judged.has(service.meter.serial)
        if is_cleared { 0 } else { liters_of(ticks_in(hour, service), service) }
      })

      lost += min(latest.flow, liters)
    }

    dates = "{services[0].account},{date_text(first.day)},{date_text(last.day)}"
    unknown = last.day - first.day + 1 - leaking.size
    counts = "{leaking.size},{leaking.count(night => night.is_continuous)},{unknown}"
    ended = if clear_days.get(clear_before) is some(day) { date_text(day) } else { "" }
    rows.push(LeakRow {
      has_ended: ended != "",
      flow: last.flow,
      text: "{dates},{counts},{last.flow},{lost},{ended}",
    })
  }

  rows
}

test "no leak loses more than daily shows for its dates, whatever entries are missing" (
  seed: u64,
  from: Hour,
) {
  files = district.generate(seed, :any_entries).files
  days = rows(reports.daily_use(files))
  criteria = Criteria { hours: Hours { from, to: (from + 2) % 24 }, min_nights: 1, above: 0 }
  for leak in rows(reports.leak_ranking(files, criteria)) {
    own = days.filter(day => day[0] == leak[0] and leak[1] <= day[1] <= leak[2] and day[2] != "")
    expect number(leak[7]) <= own.sum(day => number(day[2]))
  }
}

// Days from the district's first, which is when most of its history happens.
type Offset = Int where -1 <= it <= 5

// The range between two days in either order, and which days it has, listed one by one.
fn range_between(a: Offset?, b: Offset?) -> (DateRange, Set<Text>) {
  (since, until) = if a is some(x) and b is some(y) and y < x { (b, a) } else { (a, b) }
  var dates = Set<Text>()
  for offset in (since else -100)..=(until else 400) { dates.add(date_text(first_day + offset)) }
  (DateRange { since: since.map(n => first_day + n), until: until.map(n => first_day + n) }, dates)
}

test "a range has the days that the record gives its dates" (seed: u64, a: Offset?, b: Offset?) {
  generated = district.generate(seed, :only_counts)
  (range, dates) = range_between(a, b)
  expect lines(reports.daily_use(generated.files, range))
    == daily_rows(generated.services).filter(row => dates.has(cells_of(row)[1]))
}

test "ranges that follow one another share out the water, whatever entries are missing" (
  seed: u64,
  a: Offset,
  b: Offset,
) {
  generated = district.generate(seed, :any_entries)
  (since, until) = (first_day + min(a, b), first_day + max(a, b))
  ranges = [
    DateRange { until: since - 1 },
    DateRange { since, until },
    DateRange { since: until + 1 },
  ]
  days = ranges.flat_map(range => rows(reports.daily_use(generated.files, range)))
  for services in generated.services.chunks_by(service => service.account) {
    expect days
        .filter(day => day[0] == services[0].account and day[2] != "")
        .sum(day => number(day[2]))
      == services.sum(service => liters_of(service.known, service))
  }
}

test "a range has the nights that the record gives its dates" (
  seed: u64,
  from: Hour,
  to: Hour,
  a: Offset?,
  b: Offset?,
) {
  if from == to { return }
  generated = district.generate(seed, :only_counts)
  (range, dates) = range_between(a, b)
  hours = Hours { from, to }
  expected = generated.services
    .chunks_by(service => service.account)
    .flat_map(services => night_rows(services, hours))
    .filter(row => dates.has(cells_of(row)[2]))
  expect lines(reports.night_flow(generated.files, hours, list_all: true, range: range)) == expected
}

test "a range has the leaks that the record's nights on its dates call for, in their order" (
  seed: u64,
  from: Hour,
  length: NightLength,
  a: Offset?,
  b: Offset?,
) {
  generated = district.generate(seed, :only_counts)
  (range, dates) = range_between(a, b)
  hours = Hours { from, to: (from + length) % 24 }
  accounts = generated.services.chunks_by(service => service.account)
  nights = accounts.map(
    services => account_nights(services, hours).filter(night => dates.has(date_text(night.day)))
  )
  for min_nights in [1, 2] {
    var expected = List<LeakRow>()
    for index, services in accounts {
      expected.append(leak_rows(services, nights[index], min_nights, 0))
    }

    expected.sort_by(row => (row.has_ended, -row.flow))
    criteria = Criteria { hours, min_nights, above: 0 }
    expect lines(reports.leak_ranking(generated.files, criteria, range))
      == expected.map(row => row.text)
  }
}
