import random

const header = "station,end,hours,amount\n"

fn reports_in(text: Str) -> List<Text> {
  read_stations(text).flat_map(
    station => rain.in_order(station.lines.keys())
      .map(report => "{station.name} {report.citation(:whole)}")
  )
}

fn complaints_about(text: Str) -> List<Text> {
  _ = read_stations(text) catch invalid { return invalid.messages }
  []
}

test "dry, trace and measured amounts stay distinct, and a missing one is no report" {
  rows = """
    b,2027-01-09T06:00:00Z,6,0
    b,2027-01-09T12:00:00Z,12,T
    a,2027-01-09T12:00:00Z,24,35
    a,2027-01-09T13:00:00Z,1,M
    a,2027-01-09T14:00:00Z,1,
    """
  expect reports_in(header + rows) == [
    "a 24h@2027-01-09T12:00:00Z=35",
    "b 6h@2027-01-09T06:00:00Z=0",
    "b 12h@2027-01-09T12:00:00Z=T",
  ]

  extent = read_stations(header + rows)[0].extent
  expect rain.timestamp(extent.start) == "2027-01-08T12:00:00Z"
  expect rain.timestamp(extent.end) == "2027-01-09T14:00:00Z"
}

test "columns are found by name, whatever else a spreadsheet adds" {
  text =
    "\u{feff}amount, note, hours, end, station\r\n 7 ,wet,1,2027-01-09T06:53:00Z,\"Ås, Norway\"\r\n"
  expect reports_in(text) == ["Ås, Norway 1h@2027-01-09T06:53:00Z=7"]
}

test "other columns are ignored even if they share a name" {
  text = "station,end,hours,flag,amount,flag\na,2027-01-09T06:00:00Z,6,ok,7,ok\n"
  expect reports_in(text) == ["a 6h@2027-01-09T06:00:00Z=7"]
}

test "no order of columns and no other columns change what's read" (seed: u32) {
  var rng = random.new(seed)
  var columns: List<(Text, Text)> = [
    ("station", "a"),
    ("end", "2027-01-09T06:00:00Z"),
    ("hours", "6"),
    ("amount", "12"),
  ]
  names = ["flag", " flag", "", "Amount", "hours2", "\"end,\""]
  cells = ["", "1", "-1", "T", "\"a,\nb\""]
  for _ in 0..rng.below(8) {
    columns.push((names[rng.below(names.size)], cells[rng.below(cells.size)]))
  }

  rng.shuffle(edit columns)
  text =
    columns.map(column => column.0).join(",") + "\n" + columns.map(column => column.1).join(",")
  expect reports_in(text) == ["a 6h@2027-01-09T06:00:00Z=12"]
}

test "the same report under another offset is a repeat" {
  rows = "a,2027-01-09T06:00:00Z,6,4\n\na,2027-01-09T01:00:00-05:00,6,4\n"
  expect read_stations(header + rows)[0].lines.values() == [[2, 4]]
}

const marked_header = "station,end,hours,amount,correction\n"

test "a correction replaces only the lines with its station, hours and end" {
  rows = """
    a,2027-01-09T06:00:00Z,6,1,
    a,2027-01-09T06:00:00Z,6,2,no
    a,2027-01-09T06:00:00Z,12,3,
    a,2027-01-09T01:00:00Z,1,4,
    a,2027-01-09T06:00:00.000001Z,6,5,
    A,2027-01-09T06:00:00Z,6,6,
    a,2027-01-09T01:00:00-05:00,6,7,yes
    """
  expect reports_in(marked_header + rows) == [
    "A 6h@2027-01-09T06:00:00Z=6",
    "a 1h@2027-01-09T01:00:00Z=4",
    "a 12h@2027-01-09T06:00:00Z=3",
    "a 6h@2027-01-09T06:00:00Z=7",
    "a 6h@2027-01-09T06:00:00.000001Z=5",
  ]
}

// The amounts that are left of lines for the same hours, each with its lines' numbers.
fn amounts_left(cells: [Text]) -> List<(Text, List<Int>)> {
  rows = cells.map(pair => "a,2027-01-09T06:00:00Z,6,{pair}\n").join("")
  lines = read_stations(marked_header + rows)[0].lines
  lines.map((report, numbers) => ("{report.amount}", numbers)).sorted()
}

test "a correction replaces ordinary lines above and below it, even with its own amount" {
  expect amounts_left(["9,", "7,", "7,yes", "9,", "7,", "7,yes"]) == [("7", [4, 7])]
  expect amounts_left(["9,", "M,yes", "9,"]).is_empty()
}

test "a correction is only replaced by a withdrawal" {
  expect amounts_left(["9,", "7,yes", "8,yes"]) == [("7", [3]), ("8", [4])]
  expect amounts_left(["9,", "7,yes", "M,"]) == [("7", [3])]
  expect amounts_left(["9,", "7,yes", "M,yes"]).is_empty()
  expect amounts_left(["9,", "M,yes", "7,yes"]).is_empty()
}

test "a correction cell is yes, no or empty, with any spaces around it" {
  expect amounts_left(["1,", "2, ", "3, no "]).size == 3
  expect amounts_left(["1,", "2, yes "]) == [("2", [3])]
  cell = each("Yes", "NO", "y", "1", "true", "M", "yes yes")
  expect complaints_about(marked_header + "a,2027-01-09T06:00:00Z,6,1,{cell}")
    == ["line 2: the correction must be yes, no or empty"]
}

table BadRow     | row: Str                                        | problem: Problem {
  too_few_cells  | "a,2027-01-09T06:00:00Z,6"                      | :wrong_cell_count
  decimal_comma  | "a,2027-01-09T06:00:00Z,6,1,5"                  | :wrong_cell_count
  blank_station  | " ,2027-01-09T06:00:00Z,6,1"                    | :no_station
  no_offset      | "a,2027-01-09T06:00:00,6,1"                     | :bad_end
  no_such_day    | "a,2027-02-30T06:00:00Z,6,1"                    | :bad_end
  zero_hours     | "a,2027-01-09T06:00:00Z,0,1"                    | :bad_hours
  three_hours    | "a,2027-01-09T06:00:00Z,3,1"                    | :bad_hours
  millimeters    | "a,2027-01-09T06:00:00Z,6,1.5"                  | :bad_amount
  dash           | "a,2027-01-09T06:00:00Z,6,-"                    | :bad_amount
  negative       | "a,2027-01-09T06:00:00Z,6,-1"                   | :negative_amount
  just_too_large | "a,2027-01-09T06:00:00Z,6,4294967296"           | :huge_amount
  far_too_large  | "a,2027-01-09T06:00:00Z,6,99999999999999999999" | :huge_amount
}

test "each kind of bad row is refused" {
  bad = each(BadRow.all)
  expect complaints_about(header + bad.row) == ["line 2: {bad.problem.message}"]
}

test "a total is for 1, 6, 12 or 24 hours, and no other number" {
  accepted = List
    .filled_by(200, index => index - 24)
    .filter(hours => complaints_about(header + "a,2027-01-09T06:00:00Z,{hours},1").is_empty())
  expect accepted == [1, 6, 12, 24]
}

test "no amount up to the limit is refused, or taken as a code for missing" {
  tenths = each(1, 99, 999, 9_999, 99_999, 4_294_967_295)
  expect reports_in(header + "a,2027-01-09T06:00:00Z,6,{tenths}")
    == ["a 6h@2027-01-09T06:00:00Z={tenths}"]
}

test "every bad line is named, up to one that isn't CSV" {
  rows = "a,x,6,1\na,2027-01-09T06:00:00Z,6,1\na,2027-01-09T06:00:00Z,5,1\n\"a\n"
  expect complaints_about(header + rows).map(message => message.first_bytes(6))
    == ["line 2", "line 4", "line 5"]
}

test "a line with too few cells doesn't hide the bad lines after it" {
  expect complaints_about(header + "a,6,1\na,x,6,1\n").map(message => message.first_bytes(6))
    == ["line 2", "line 3"]
}

test "the header has to name each column once" {
  expect complaints_about("") == ["the header has no column named station"]
  expect complaints_about("station,end,hours\n") == ["the header has no column named amount"]
  expect complaints_about("station,end, end,hours,amount\n")
    == ["the header has two columns named end"]
  expect complaints_about("station,end,hours,amount,amount\n")
    == ["the header has two columns named amount"]
  expect complaints_about("correction,station,end,hours,amount, correction\n")
    == ["the header has two columns named correction"]
  expect reports_in(header).is_empty()
}

test "correction is refused with any capitals, even beside the right spelling" (capitals: u16) {
  var spelled = ""
  for index, letter in "correction".bytes {
    spelled.push_char(Char(if (capitals >> index) % 2 == 1 { letter - 32 } else { letter }))
  }

  if spelled == "correction" { return }
  columns = each("{spelled},note", "note, {spelled} ", "correction,{spelled}")
  expect complaints_about("{columns},{header}")
    == ["the header's \"{spelled}\" must be spelled correction, with no capitals"]
}

test "other spellings of correction are ignored, and a list ignores them all" {
  spelled = each("Corrections", "corrected", "Correction?", "Corréction")
  rows = "a,2027-01-09T06:00:00Z,6,7,\na,2027-01-09T06:00:00Z,6,M,yes\n"
  expect reports_in("station,end,hours,amount,{spelled}\n{rows}") == ["a 6h@2027-01-09T06:00:00Z=7"]
  expect read_station_names("station,Correction\na,yes\n") == Set.of(["a"])
}

test "damaged input is read or refused, and never panics" (position: u16, byte: u8) {
  var bytes =
    copy (header + "a,0000-01-01T06:00:00+01:00,24,35\n\"b\",9999-12-31T23:00:00Z,1,T\n").bytes
  bytes[Int(position) % bytes.size] = byte
  _ = complaints_about(bytes.utf8_lossy())
}

test "a list's names are read as the input's are, and may repeat or be absent" {
  text = "\u{feff}note, station ,note\r\na, Oban ,\r\n\r\n,\"Ås, Norway\",b\r\n,oban,\r\n,Oban,"
  expect read_station_names(text) == Set.of(["Oban", "Ås, Norway", "oban"])
  expect read_station_names("station\nOban\n\nWick\n") == Set.of(["Oban", "Wick"])
  expect read_station_names("station").is_empty()
}

table Padding     | text: Str {
  space           | " "
  tab             | "\t"
  no_break_space  | "\u{a0}"
  byte_order_mark | "\u{feff}"
}

fn padded(name: Str, before: [Padding], after: [Padding]) -> Text {
  before.map(padding => padding.text).join("") + name + after.map(padding => padding.text).join("")
}

test "a name is read exactly, without what pads it, in the input and in a list" (
  before: List<Padding>,
  after: List<Padding>,
) {
  // Padding inside a name counts, as do other invisible characters and those that share its bytes.
  name = each("Oban", "a\u{a0}b", "a \u{feff}b", "\u{2003}a\u{200b}", "\u{a1}à", "\u{fefc}ÿ")
  cell = padded(name, before, after)
  expect reports_in(header + "{cell},2027-01-09T06:00:00Z,6,7")
    == ["{name} 6h@2027-01-09T06:00:00Z=7"]
  expect read_station_names("station\n{cell}").keys() == [name]
}

test "padding alone is a blank name, in the input and in a list" (padding: List<Padding>) {
  cell = padded("", padding, [])
  expect complaints_about(header + "{cell},2027-01-09T06:00:00Z,6,7")
    == ["line 2: the station is blank"]
  expect complaints_about_list("station,note\n{cell},a") == ["line 2: the station is blank"]
}

fn complaints_about_list(text: Str) -> List<Text> {
  _ = read_station_names(text) catch invalid { return invalid.messages }
  []
}

test "a list needs one station column, and every bad line is named" {
  expect complaints_about_list("") == ["the header has no column named station"]
  expect complaints_about_list("Oban\nWick\n") == ["the header has no column named station"]
  expect complaints_about_list("station,station\n") == ["the header has two columns named station"]
  expect complaints_about_list("station\n \nOban\n\"\"\nÅs, Norway\n\"Wick\n")
      .map(message => message.first_bytes(6))
    == ["line 2", "line 4", "line 5", "line 6"]
}
