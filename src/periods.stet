// Divides time into the feed's consecutive periods.
import ./rain { Report, Window }

pub type Length = Duration where it > 0s, "must be longer than zero"

// Where `from` or `to` is left out, each station's periods reach as far as its reports do.
pub data Schedule { length: Length, from: Moment? = none, to: Moment? = none }

pub data Periods { start: Moment, length: Length, count: Size }

// The periods would reach outside the years that a timestamp can show.
pub data OutOfRange {}

pub fn Schedule.periods(self, extent: Window) -> Periods {
  boundary = @from else @to else Moment.epoch()
  start = @from else (boundary + (extent.start - boundary).round_down(@length))
  end = @to else (boundary + (extent.end - boundary).round_up(@length))
  if end <= start { return Periods { start, length: @length, count: 0 } }
  if not rain.has_timestamp(start) or not rain.has_timestamp(end) { fail OutOfRange {} }
  Periods { start, length: @length, count: (end - start) / @length }
}

pub fn Periods.window(self, index: Size) -> Window {
  require index < @count

  Window { start: @start + @length * index, end: @start + @length * (index + 1) }
}

// The periods in which a report starts or ends. There can be far fewer of these than of periods.
pub fn Periods.touched_by(self, reports: [Report]) -> List<Window> {
  var indexes = Set<Size>()
  for report in reports {
    for moment in [report.window.start, report.window.end] {
      index = (moment - @start) / @length
      if moment >= @start and 0 <= index < @count { indexes.add(index) }
    }
  }

  indexes.map(index => @window(index))
}
