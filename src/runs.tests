// Draws a whole run of the tool: stations that report at odd minutes, and any schedule.
import random { Rng }
import time
import ./model
import ./rain { Precision, Report, Window }
import ./weather { Shower }

// A line of the input. Its amount is none if the report is missing.
pub data Line { station: Text, window: Window, amount: rain.Amount?, is_correction: Bool = false }

pub data Run {
  precision: Precision,
  weather: Map<Text, List<Shower>>,
  lines: List<Line>,
  length: Duration,
  from: Moment?,
  to: Moment?,
}

// About `errors_in_hundred` in a hundred of its reports are made up.
pub fn Run.draw(seed: u32, habit: Habit, errors_in_hundred: Int, precision: Precision) -> Run {
  var rng = random.new(seed), weather = Map<Text, List<Shower>>(), lines = List<Line>()

  // Times before 1970 are negative, and so round the other way.
  origin = Moment.epoch() + 24h * pick(edit rng, [-400, -1, 20_826])
  hour_count = pick(edit rng, [8, 30, 30, 60])
  station_count = if habit is :busy { 1 } else { rng.between(1, 3) }
  for station in ["b", "Z", "a, \"north\"\nÅs"].first_items(station_count) {
    showers = draw_showers(edit rng, origin, hour_count)
    for window in draw_windows(edit rng, habit, origin, hour_count) {
      var value = fell(showers, window, precision)
      if rng.below(100) < errors_in_hundred { value = max(value + rng.between(-3, 3), -1) }
      amount = if rng.below(10) == 0 { none } else { some(model.amount_of(value)) }
      for _ in 0..pick(edit rng, [1, 1, 1, 2]) { lines.push(Line { station, window, amount }) }
    }

    weather[station] = showers
  }

  rng.shuffle(edit lines)
  length = 1m * pick(edit rng, [45, 60, 60, 90, 180, 360, 427, 720, 1440, 2160])
  start = origin + 1h * rng.between(-4, hour_count) + draw_offset(edit rng)
  from = if rng.below(2) == 0 { some(start) } else { none }
  to = if rng.below(2) == 0 { some(start + length * rng.between(1, 12)) } else { none }
  Run { precision, weather, lines, length, from, to }
}

// Adds corrections anywhere among the lines. They may be true, made up or withdrawals, and some are
// for the same hours as another, or have nothing to replace.
pub fn Run.add_corrections(edit self, seed: u32) {
  var rng = random.new(seed), corrections = List<Line>()
  for edit line in @lines {
    if rng.below(10) == 0 { line.is_correction = true }
    for _ in 0..pick(edit rng, [0, 0, 0, 0, 1, 2]) {
      value = fell(@weather[line.station], line.window, @precision) + pick(edit rng, [0, 0, 0, 1])
      amount = if rng.below(4) == 0 { none } else { some(model.amount_of(value)) }
      corrections.push(Line { ..line, amount, is_correction: true })
    }
  }

  @lines.append(corrections)
  rng.shuffle(edit @lines)
}

// A correction replaces the ordinary lines for its hours, and a withdrawal replaces every amount.
pub fn Run.replaces(self, line: Line) -> Bool {
  @lines.any(
    other => other.is_correction
      and other.station == line.station
      and other.window == line.window
      and (not line.is_correction or other.amount is none and line.amount is not none)
  )
}

fn pick(edit rng: Rng, choices: [Int]) -> Int { choices[rng.below(choices.size)] }

// How long after the hour something happens. Most of these are shared, so that reports, periods and
// showers often meet at their edges, or miss by the least that they can.
fn draw_offset(edit rng: Rng) -> Duration {
  offsets = [0m, 0m, 0m, 0m, 30m, 53m, 1us, 1m * rng.below(60)]
  offsets[rng.below(offsets.size)]
}

fn draw_showers(edit rng: Rng, origin: Moment, hour_count: Int) -> List<Shower> {
  heaviest = pick(edit rng, [0, 1, 3, 40])
  List.filled_by(rng.below(pick(edit rng, [3, 10, hour_count])), _ => Shower {
    at: origin + 1h * rng.below(hour_count) + draw_offset(edit rng),
    parts: rng.between(0, heaviest),
  })
}

// How often a station reports.
pub type Habit = sparse | busy

fn draw_windows(edit rng: Rng, habit: Habit, origin: Moment, hour_count: Int) -> List<Window> {
  // A sparse station keeps to two times past the hour, often on a six-hour schedule. A busy one has
  // dozens of totals that overlap at once.
  (count, step, offsets) = match habit {
    :sparse =>
      (rng.below(30), pick(edit rng, [1, 6]), List.filled_by(2, _ => draw_offset(edit rng)))
    :busy => (rng.between(40, 90), 1, List.filled_by(3, index => 20m * index))
  }

  List.filled_by(count, _ => {
    end = origin + 1h * rng.between(1, hour_count).round_up(step) + offsets[rng.below(offsets.size)]
    Window { start: end - 1h * pick(edit rng, [1, 1, 6, 6, 12, 24]), end }
  })
}

// A day of honest totals that end every few minutes, so that about two hundred overlap at once.
pub fn crowded_record(seed: u32, precision: Precision) -> (List<Shower>, List<Report>) {
  var rng = random.new(seed), reports = List<Report>()
  showers = draw_showers(edit rng, Moment.epoch(), 48)
  for minute in 0..1440 by 6 {
    end = Moment.epoch() + 24h + 1m * minute
    window = Window { start: end - 1h * pick(edit rng, [1, 12, 24, 24, 24, 24, 24, 24]), end }
    reports.push(Report { window, amount: model.amount_of(fell(showers, window, precision)) })
  }

  (showers, reports)
}

// What an honest station would report, as the model counts values.
pub fn fell(showers: [Shower], window: Window, precision: Precision) -> Int {
  during = showers.filter(shower => window.start <= shower.at < window.end)
  if during.is_empty() {
    -1
  } else {
    model.reported(during.sum(shower => shower.parts), precision)
  }
}

pub fn Run.arguments(self) -> Text {
  var arguments = "--period {@length / 1m}m"
  if @from is some(from) { arguments.add(" --from {time.Timestamp.of(from)}") }
  if @to is some(to) { arguments.add(" --to {time.Timestamp.of(to)}") }
  if @precision is :rounded { arguments.add(" --rounded") }
  arguments
}

// There's a correction column only if it's needed or asked for.
pub fn Run.input(self, force_column: Bool = false) -> Text {
  has_column = force_column or @lines.any(line => line.is_correction)
  var text = if has_column { "correction," } else { "" }
  text.add("station,end,hours,amount\n")
  for index, line in @lines {
    if has_column {
      text.add(if line.is_correction { "yes," } else { ["no,", ","][index % 2] })
    }

    hours = (line.window.end - line.window.start) / 1h
    amount = match line.amount {
      none => "M"
      some(:dry) => "0"
      some(:trace) => "T"
      some(:measured(tenths)) => "{tenths}"
    }

    name = line.station.replace("\"", "\"\"")
    text.add("\"{name}\",{time.Timestamp.of(line.window.end)},{hours},{amount}\n")
  }

  text
}

pub fn Line.report(self) -> Report? { Report { window: @window, amount: try @amount } }
