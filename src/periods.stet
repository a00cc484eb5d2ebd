// Divides time into the feed's consecutive periods.
import time
import ./questions { Questions }
import ./rain { Report, Window }

pub type Length = Duration where it > 0s, "must be longer than zero"

// Where `from` or `to` is left out, each station's periods reach as far as its reports do.
pub data Schedule { length: Length, from: Moment? = none, to: Moment? = none }
  where if from is some(start) and to is some(end) { start < end and (end - start) % length == 0s }

pub type Periods {
  pub readonly start: Moment,
  pub readonly length: Length,
  pub readonly count: Size,
}
  // Arithmetic on times is clamped, so this is also what keeps every period at its full length.
  claim if @count > 0 {
    time.min_millis * 1000 <= @boundary(0) and @boundary(@count) < (time.max_millis + 1) * 1000
  }

// When this many periods have gone by, in microseconds.
pub spec fn Periods.boundary(self, index: Int) -> Int { @start.micros() + @length.micros() * index }

// These are the periods that the schedule asks for, for a station whose lines cover `extent`.
pub spec fn Periods.follow(self, schedule: Schedule, extent: Window) -> Bool {
  first = (schedule.from else extent.start).micros()
  last = (schedule.to else extent.end).micros()
  anchor = (schedule.from else schedule.to else Moment.epoch()).micros()
  @length == schedule.length
    and if last <= first {
      @count == 0
    } else {
      @count > 0
        and (@boundary(0) - anchor) % @length.micros() == 0
        and @boundary(0) <= first < @boundary(1)
        and @boundary(@count - 1) < last <= @boundary(@count)
        and (schedule.from is none or @boundary(0) == first)
        and (schedule.to is none or @boundary(@count) == last)
    }
}

// The periods would reach outside the years that a timestamp can show.
pub data OutOfRange {}

pub fn Schedule.periods(self, extent: Window) -> Periods {
  claim if succeeds { result.follow(self, extent) }

  // Only a schedule that comes within a period of the years' limits is refused.
  claim if fails {
    not rain.has_timestamp((@from else extent.start) - @length)
      or not rain.has_timestamp((@to else extent.end) + @length)
  }

  boundary = @from else @to else Moment.epoch()
  start = @from else (boundary + (extent.start - boundary).round_down(@length))
  end = @to else (boundary + (extent.end - boundary).round_up(@length))
  if end <= start { return Periods { start, length: @length, count: 0 } }
  if not rain.has_timestamp(start) or not rain.has_timestamp(end) { fail OutOfRange {} }

  spec step = @length.micros()
  prove (start.micros() - boundary.micros()) % step == 0
  prove (end.micros() - boundary.micros()) % step == 0
  Periods { start, length: @length, count: (end - start) / @length }
}

pub fn Periods.window(self, index: Size) -> Window {
  require index < @count

  claim result.start.micros() == @boundary(index) and result.end.micros() == @boundary(index + 1)

  Window { start: @start + @length * index, end: @start + @length * (index + 1) }
}

// Periods have one length, and each starts at the moment when the one before it ends.
pub proof fn periods_are_consecutive(periods: Periods, index: Size) {
  require index < periods.count

  claim periods.window(index).end - periods.window(index).start == periods.length
  claim if index > 0 { periods.window(index).start == periods.window(index - 1).end }
}

// What the feed asks about the reports, which have to be in order. A period with no report before
// it, or none after it, is answered without a search, so it needn't be counted.
pub fn Periods.questions_about(self, reports: [Report]) -> Questions {
  windows = @touched_by(reports)
  Questions { windows, unlisted_count: max(@count_during(reports) - windows.size, 0) }
}

// The periods in which a report starts or ends. There can be far fewer of these than of periods.
fn Periods.touched_by(self, reports: [Report]) -> List<Window> {
  var indexes = Set<Size>()
  for report in reports {
    for moment in [report.window.start, report.window.end] {
      index = (moment - @start) / @length
      if moment >= @start and 0 <= index < @count { indexes.add(index) }
    }
  }

  indexes.map(index => @window(index))
}

// About how many periods there are from the first of the reports to the last, which are in order.
fn Periods.count_during(self, reports: [Report]) -> Int {
  (some(first), some(last)) = (reports.first(), reports.last()) else return 0
  min(@count, (last.window.end - first.window.start) / @length)
}
