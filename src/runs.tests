// Draws a whole run of the tool: stations that report at odd minutes, and any schedule.
import random { Rng }
import time
import ./model
import ./rain { Report, Window }
import ./weather { Shower }

// A line of the input. Its amount is none if the report is missing.
pub data Line { station: Text, window: Window, amount: rain.Amount? }

pub data Run {
  weather: Map<Text, List<Shower>>,
  lines: List<Line>,
  length: Duration,
  from: Moment?,
  to: Moment?,
}

// About `errors_in_hundred` in a hundred of its reports are made up.
pub fn Run.draw(seed: u32, errors_in_hundred: Int) -> Run {
  var rng = random.new(seed), weather = Map<Text, List<Shower>>(), lines = List<Line>()

  // Times before 1970 are negative, and so round the other way.
  origin = Moment.epoch() + 24h * pick(edit rng, [-400, -1, 20_826])
  hour_count = pick(edit rng, [8, 30, 30, 60])
  for station in ["b", "Z", "a, \"north\"\nÅs"].first_items(1 + rng.below(3)) {
    showers = draw_showers(edit rng, origin, hour_count)
    for window in draw_windows(edit rng, origin, hour_count) {
      var value = fell(showers, window)
      if rng.below(100) < errors_in_hundred { value = max(value + rng.between(-3, 3), -1) }
      amount = if rng.below(10) == 0 { none } else { some(model.amount_of(value)) }
      for _ in 0..pick(edit rng, [1, 1, 1, 2]) { lines.push(Line { station, window, amount }) }
    }

    weather[station] = showers
  }

  rng.shuffle(edit lines)
  length = 1m * pick(edit rng, [45, 60, 60, 90, 180, 360, 427, 720, 1440, 2160])
  start = origin + 1h * rng.between(-4, hour_count) + 1m * draw_minute(edit rng)
  from = if rng.below(2) == 0 { some(start) } else { none }
  to = if rng.below(2) == 0 { some(start + length * rng.between(1, 12)) } else { none }
  Run { weather, lines, length, from, to }
}

fn pick(edit rng: Rng, choices: [Int]) -> Int { choices[rng.below(choices.size)] }

// Most of these are shared, so that reports, periods and showers often meet at their edges.
fn draw_minute(edit rng: Rng) -> Int {
  any_minute = rng.below(60)
  pick(edit rng, [0, 0, 0, 30, 53, any_minute])
}

fn draw_showers(edit rng: Rng, origin: Moment, hour_count: Int) -> List<Shower> {
  heaviest = pick(edit rng, [0, 1, 3, 40])
  List.filled_by(rng.below(pick(edit rng, [3, 10, hour_count])), _ => Shower {
    at: origin + 1h * rng.below(hour_count) + 1m * draw_minute(edit rng),
    tenths: rng.between(0, heaviest),
  })
}

// A station's totals end at one of two minutes past the hour, often on a six-hour schedule.
fn draw_windows(edit rng: Rng, origin: Moment, hour_count: Int) -> List<Window> {
  minutes = [draw_minute(edit rng), draw_minute(edit rng)]
  step = pick(edit rng, [1, 6])
  List.filled_by(rng.below(30), _ => {
    end = origin + 1h * rng.between(1, hour_count).round_up(step) + 1m * pick(edit rng, minutes)
    Window { start: end - 1h * pick(edit rng, [1, 1, 6, 6, 12, 24]), end }
  })
}

// What an honest station would report, as the model counts values.
pub fn fell(showers: [Shower], window: Window) -> Int {
  during = showers.filter(shower => window.start <= shower.at < window.end)
  if during.is_empty() { -1 } else { during.sum(shower => shower.tenths) }
}

pub fn Run.arguments(self) -> Text {
  var arguments = "--period {@length / 1m}m"
  if @from is some(from) { arguments.add(" --from {time.format(from)}") }
  if @to is some(to) { arguments.add(" --to {time.format(to)}") }
  arguments
}

pub fn Run.input(self) -> Text {
  var text = "station,end,hours,amount\n"
  for line in @lines {
    hours = (line.window.end - line.window.start) / 1h
    amount = match line.amount {
      none => "M"
      some(:dry) => "0"
      some(:trace) => "T"
      some(:measured(tenths)) => "{tenths}"
    }

    name = line.station.replace("\"", "\"\"")
    text.add("\"{name}\",{time.format(line.window.end)},{hours},{amount}\n")
  }

  text
}

pub fn Line.report(self) -> Report? { Report { window: @window, amount: try @amount } }
