// Saving the feed and the conflicts, and what a failure leaves behind.
import server/scenarios {
  CommandResult, check_all_or_nothing, check_concurrent, read_file, run_command, write_file,
}
import ./command {
  conflicts_header, contradictory, contradictory_feed, refused, sample, sample_feed, with_tool,
}

test "the feed and the conflicts can be saved, and a clean run clears old conflicts"
    with scenarios {
  with_tool(() => {
    expect run_command("-p 6h -o feed --conflicts groups", input: contradictory) == CommandResult {
      exit_code: 1,
      stderr: "rainfeed: 2 contradictory reports were set aside\n",
    }

    expect read_file("feed") == contradictory_feed
    expect read_file("groups")
      == conflicts_header
        + "Oban,1,2027-01-08T06:00:00Z,6,40,2 5\nOban,1,2027-01-08T12:00:00Z,12,35,3\n"

    expect run_command("in -p 6h -o feed --conflicts groups") == CommandResult {}
    expect read_file("feed") == sample_feed
    expect read_file("groups") == conflicts_header
  })
}

test "no output overwrites the input or the other output" with scenarios {
  with_tool(() => {
    expect run_command("in -p 6h -o ./in") == refused("--out would overwrite the input")
    expect run_command("in -p 6h --conflicts in")
      == refused("--conflicts would overwrite the input")
    expect run_command("in -p 6h -o new --conflicts ./new")
      == refused("--out and --conflicts are the same file")
    expect read_file("in") == sample
    expect read_file("new") is none
  })
}

test "a run that fails leaves the published feed alone" with scenarios {
  with_tool(() => {
    write_file("feed", "published")
    expect run_command("-p 6h -o feed", input: "nonsense").exit_code == 2
    expect run_command("in -p 6h -o feed --conflicts nowhere/groups").exit_code == 3
    expect run_command("in -p 6h -o nowhere/feed").exit_code == 3
    expect read_file("feed") == "published"
  })
}

test "whatever fails, a saved feed is the old one or the new one" with scenarios {
  with_tool(() => {
    write_file("feed", "published")
    check_all_or_nothing("in -p 6h -o feed")
  })
}

test "two runs at once leave one run's whole feed" with scenarios {
  with_tool(() => check_concurrent("in -p 6h -o feed", "in -p 12h -o feed"))
}
