import ./samples { hour, hours, total }

fn windows(schedule: Schedule, extent: Window) -> List<Window> {
  periods = schedule.periods(extent)
  List.filled_by(periods.count, index => periods.window(index))
}

test "periods are counted from midnight UTC, and cover all of a station's reports" {
  expect windows(Schedule { length: 6h }, hours(5, 12)) == [hours(0, 6), hours(6, 12)]
  expect windows(Schedule { length: 6h }, hours(-7, 1))
    == [hours(-12, -6), hours(-6, 0), hours(0, 6)]
}

test "a first or last moment sets the boundaries" {
  expect windows(Schedule { length: 24h, from: hour(9) }, hours(0, 34))
    == [hours(9, 33), hours(33, 57)]
  expect windows(Schedule { length: 24h, to: hour(9) }, hours(0, 34)) == [hours(-15, 9)]
  expect windows(Schedule { length: 1h, from: hour(50), to: hour(51) }, hours(0, 6))
    == [hours(50, 51)]
  expect windows(Schedule { length: 1h, from: hour(50) }, hours(0, 6)).is_empty()
}

test "periods that no timestamp could show are refused" {
  expect Schedule { length: 24h * 365 * each(9_000, 40_000) }.periods(
    hours(0, 1)
  ) fails OutOfRange {}
  expect Schedule { length: 24h * 365 * each(9_000, 40_000) }.periods(
    hours(-1, 0)
  ) fails OutOfRange {}
}

test "periods may reach to the very ends of the years 0 to 9999" {
  first = Moment.from_ms(time.min_millis)
  last = Moment.from_ms(time.max_millis) + 999us
  whole = Window { start: first, end: last }
  expect windows(Schedule { length: last - first, from: first }, whole) == [whole]
  expect Schedule { length: last - first + 1us, from: first }.periods(whole) fails OutOfRange {}
  expect Schedule { length: last - first + 1us, to: last }.periods(whole) fails OutOfRange {}
}

test "only the periods where a report starts or ends are touched" {
  periods = Periods { start: hour(0), length: 6h, count: 6 }
  expect periods.touched_by([total(-1, 0, 1), total(7, 31, 1), total(36, 37, 1)])
    == [hours(0, 6), hours(6, 12), hours(30, 36)]
}

test "the periods between those that are touched are counted as questions too" {
  periods = Periods { start: hour(-100), length: 1h, count: 200 }
  questions = periods.questions_about([total(0, 24, 1)])
  expect questions.windows == [hours(0, 1), hours(24, 25)] and questions.count() == 24
  expect periods.questions_about([total(0, 1, 1)]).count() == 2
}

test "periods have one length, and follow one another with no gap" (
  minutes: u8,
  start: i8,
  from: i8?,
) {
  length = 1m * (Int(minutes) + 1)
  extent = hours(start, Int(start) + 24)
  found = windows(Schedule { length, from: from.map(count => hour(count)) }, extent)
  expect found.all(window => window.end - window.start == length)
  for index in 1..found.size { expect found[index].start == found[index - 1].end }
  if found.last() is some(last) { expect last.start < extent.end <= last.end }
}
