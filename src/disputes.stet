// A station's conflicts as they're published: numbered from 1, and found by the time they cover.
import ./conflict { Conflict }
import ./rain { Window }

type Entry { window: Window, number: Int }

pub type Disputes {
  entries: List<Entry>,  // One for each report of each conflict, in order of their starts.
  longest: Duration,
  pub readonly conflicts: ProofOnly<List<Conflict>>,
}
  claim every later in 0..@entries.size {
    every earlier in 0..later {
      @entries[earlier].window.start <= @entries[later].window.start
    }
  }
  claim @longest >= 0s
    and every entry in @entries { entry.window.end - entry.window.start <= @longest }
  claim @conflicts.size <= Size.largest() and are_entries_for(@entries, @conflicts)

spec fn are_entries_for(entries: [Entry], conflicts: [Conflict]) -> Bool {
  every entry: Entry { entries.has(entry) == is_entry_for(entry, conflicts) }
}

spec fn is_entry_for(entry: Entry, conflicts: [Conflict]) -> Bool {
  1 <= entry.number <= conflicts.size
    and any report in conflicts[entry.number - 1].reports { report.window == entry.window }
}

spec fn overlap(one: Window, other: Window) -> Bool {
  one.start < other.end and other.start < one.end
}

// These are the numbers of just the conflicts that have a report overlapping the window.
pub spec fn are_conflicts_during(numbers: [Int], conflicts: [Conflict], window: Window) -> Bool {
  every number: Int {
    numbers.has(number)
      == (1 <= number <= conflicts.size
        and any report in conflicts[number - 1].reports { overlap(report.window, window) })
  }
}

pub fn Disputes.new(conflicts: [Conflict]) -> Disputes {
  claim result.conflicts == conflicts

  var entries = List<Entry>()
  for index, found in conflicts {
    for report in found.reports {
      entries.push(Entry { window: report.window, number: index + 1 })
    }
  }

  entries.sort_by(entry => entry.window.start)
  Disputes {
    longest: entries.map(entry => entry.window.end - entry.window.start).max() else 0s,
    entries,
    conflicts: proof_only(conflicts),
  }
}

// The numbers of the conflicts that have a report overlapping this window.
pub fn Disputes.during(self, window: Window) -> List<Int> {
  claim are_conflicts_during(result, @conflicts, window)

  first = @entries.partition_point(entry => window.start - entry.window.start >= @longest)
  last = @entries.partition_point(entry => entry.window.start < window.end)
  var numbers = @entries[first..last]
    .filter(entry => entry.window.end > window.start)
    .map(entry => entry.number)
  numbers.sort()
  numbers.dedup()

  prove every index, entry in @entries {
    if overlap(entry.window, window) { first <= index < last and numbers.has(entry.number) }
  }

  prove every number in numbers {
    any entry in @entries { entry.number == number and overlap(entry.window, window) }
  }

  prove every entry in @entries { is_entry_for(entry, @conflicts) }
  prove every index, found in @conflicts {
    every report in found.reports {
      @entries.has(Entry { window: report.window, number: index + 1 })
    }
  }

  numbers
}
