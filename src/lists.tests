// Lists of the stations that round, which --rounded-stations reads.
import random
import server/scenarios { CommandResult, read_file, run_command, write_file }
import ./command { feed_header, header, refused, rows_written, sample_feed, with_tool }
import ./runs { Run }

const some_stations: List<Text> = ["Leeds", "Oban", "Tiree", "Wick"]

// Writes up to four lists of any of those stations. Returns their names and the options for them.
fn write_drawn_lists(seed: u32) -> (Map<Text, List<Text>>, Text) {
  var rng = random.new(seed), lists = Map<Text, List<Text>>(), options = ""
  for index in 0..rng.between(1, 4) {
    var names = List<Text>()
    for name in some_stations {
      if rng.below(3) == 0 { names.push(name) }
    }

    write_file("list{index}", "station\n{names.join("\n")}")
    lists["list{index}"] = names
    options.add(" --rounded-stations list{index}")
  }

  (lists, options)
}

test "--rounded-stations applies to just the stations that it lists" with scenarios {
  reports = header + """
    Leeds,2027-01-08T06:00:00Z,6,10
    Leeds,2027-01-08T12:00:00Z,6,10
    Leeds,2027-01-08T12:00:00Z,12,21
    Oban,2027-01-08T06:00:00Z,6,10
    Oban,2027-01-08T12:00:00Z,6,10
    Oban,2027-01-08T12:00:00Z,12,21
    oban,2027-01-08T06:00:00Z,6,10
    oban,2027-01-08T12:00:00Z,12,35
    """
  expected = feed_header + """
    Leeds,2027-01-08T00:00:00Z,2027-01-08T06:00:00Z,unknown,,0,,,1
    Leeds,2027-01-08T06:00:00Z,2027-01-08T12:00:00Z,unknown,,0,,,1
    Oban,2027-01-08T00:00:00Z,2027-01-08T06:00:00Z,exact,10,10,10,6h@2027-01-08T06:00:00Z~10,
    Oban,2027-01-08T06:00:00Z,2027-01-08T12:00:00Z,exact,10,10,10,6h@2027-01-08T12:00:00Z~10,
    oban,2027-01-08T00:00:00Z,2027-01-08T06:00:00Z,exact,10,10,10,6h@2027-01-08T06:00:00Z=10,
    oban,2027-01-08T06:00:00Z,2027-01-08T12:00:00Z,exact,25,25,25,6h@2027-01-08T06:00:00Z=10 12h@2027-01-08T12:00:00Z=35,

    """
  with_tool(() => {
    write_file("list.csv", "gauge,station\nweighing, Oban \nweighing,Wick\nspare,Oban\n")
    outcome = run_command("-p 6h --rounded-stations list.csv", input: reports)
    expect outcome.exit_code == 1 and outcome.stdout == expected
    expect outcome.stderr.contains("12h@2027-01-08T12:00:00Z=21")

    write_file("list.csv", "station\n")
    expect run_command("in -p 6h --rounded-stations list.csv")
      == CommandResult { stdout: sample_feed }
  })
}

test "a second list of stations adds to the first" with scenarios {
  reports = header + """
    Oban,2027-01-08T06:00:00Z,6,10
    Oban,2027-01-08T12:00:00Z,12,35
    Leeds,2027-01-08T06:00:00Z,6,10
    Leeds,2027-01-08T12:00:00Z,12,35
    Wick,2027-01-08T06:00:00Z,6,10
    Wick,2027-01-08T12:00:00Z,12,35
    """
  expected = feed_header + """
    Leeds,2027-01-08T00:00:00Z,2027-01-08T06:00:00Z,exact,10,10,10,6h@2027-01-08T06:00:00Z~10,
    Leeds,2027-01-08T06:00:00Z,2027-01-08T12:00:00Z,range,,24,26,6h@2027-01-08T06:00:00Z~10 12h@2027-01-08T12:00:00Z~35,
    Oban,2027-01-08T00:00:00Z,2027-01-08T06:00:00Z,exact,10,10,10,6h@2027-01-08T06:00:00Z~10,
    Oban,2027-01-08T06:00:00Z,2027-01-08T12:00:00Z,range,,24,26,6h@2027-01-08T06:00:00Z~10 12h@2027-01-08T12:00:00Z~35,
    Wick,2027-01-08T00:00:00Z,2027-01-08T06:00:00Z,exact,10,10,10,6h@2027-01-08T06:00:00Z=10,
    Wick,2027-01-08T06:00:00Z,2027-01-08T12:00:00Z,exact,25,25,25,6h@2027-01-08T06:00:00Z=10 12h@2027-01-08T12:00:00Z=35,

    """
  with_tool(() => {
    write_file("north.csv", "station\nOban\n")
    write_file("south.csv", "station\nLeeds\n")
    command = "-p 6h --rounded-stations north.csv --rounded-stations south.csv"
    expect run_command(command, input: reports) == CommandResult { stdout: expected }
  })
}

test "a station rounds just when some list names it" (seed: u32) with scenarios {
  reports = header + some_stations.map(name => "{name},2027-01-08T06:00:00Z,6,10\n").join("")
  with_tool(() => {
    (lists, options) = write_drawn_lists(seed)
    rows = rows_written("-p 6h{options}", reports)
    expect rows.filter(row => row[7].contains("~")).map(row => row[0])
      == some_stations.filter(name => lists.any((_, names) => names.has(name)))
  })
}

test "a listed station is treated as with --rounded, and any other as without" (seed: u32)
    with scenarios {
  drawn = Run.draw(seed, :sparse, errors_in_hundred: 15, precision: :whole)
  with_tool(() => {
    write_file("list", "station\nb\n")
    mixed = rows_written("{drawn.arguments()} --rounded-stations list", drawn.input())
    expect mixed.filter(row => row[0] == "b")
      == rows_written("{drawn.arguments()} --rounded", drawn.input()).filter(row => row[0] == "b")
    expect mixed.filter(row => row[0] != "b")
      == rows_written(drawn.arguments(), drawn.input()).filter(row => row[0] != "b")
  })
}

test "a bad list is refused by name, and so is a list with --rounded" with scenarios {
  with_tool(() => {
    command = "in -p 6h -o feed --conflicts groups --rounded-stations list.csv"
    expect run_command(command) == refused("\"list.csv\": no such file or folder")
    write_file("list.csv", [0xff])
    expect run_command(command) == refused("list.csv isn't UTF-8")
    write_file("list.csv", "name\nOban\n")
    expect run_command(command) == refused("list.csv: the header has no column named station")
    write_file("list.csv", "station,gauge\nOban,weighing\n,weighing\nWick\n")
    expect run_command(command) == CommandResult {
      exit_code: 2,
      stderr: """
        rainfeed: list.csv: line 3: the station is blank
        rainfeed: list.csv: line 4: a row has a different number of cells than the header

        """,
    }

    write_file("list.csv", "station\nOban\n")
    expect run_command("{command} --rounded")
      == refused("give either --rounded or --rounded-stations, but not both")
    expect read_file("feed") is none and read_file("groups") is none
  })
}

test "every list is checked, and no output overwrites any" (seed: u32) with scenarios {
  with_tool(() => {
    (lists, options) = write_drawn_lists(seed)
    for list, _ in lists {
      contents = read_file(list) else panic("the list was written")
      for output in ["--out", "--conflicts"] {
        for path in [list, "./{list}"] {
          expect run_command("in -p 6h{options} {output} {path}")
            == refused("{output} would overwrite the list of stations")
          expect read_file(list) == contents
        }
      }

      write_file(list, "station\n \n")
      expect run_command("in -p 6h{options}") == refused("{list}: line 2: the station is blank")
      write_file(list, contents)
    }
  })
}
