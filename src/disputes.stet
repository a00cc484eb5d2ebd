// A station's conflicts as they're published: numbered from 1, and found by the time they cover.
import ./conflict { Conflict }
import ./rain { Window }

type Entry { window: Window, number: Int }

pub type Disputes {
  entries: List<Entry>,  // One for each report of each conflict, in order of their starts.
  longest: Duration,
}

pub fn Disputes.new(conflicts: [Conflict]) -> Disputes {
  var entries = List<Entry>()
  for index, found in conflicts {
    for report in found.reports {
      entries.push(Entry { window: report.window, number: index + 1 })
    }
  }

  entries.sort_by(entry => entry.window.start)
  Disputes {
    longest: entries.map(entry => entry.window.end - entry.window.start).max() else 0s,
    entries,
  }
}

// The numbers of the conflicts that have a report overlapping this window.
pub fn Disputes.during(self, window: Window) -> List<Int> {
  first = @entries.partition_point(entry => entry.window.start <= window.start - @longest)
  last = @entries.partition_point(entry => entry.window.start < window.end)
  var numbers = @entries[first..last]
    .filter(entry => entry.window.end > window.start)
    .map(entry => entry.number)
  numbers.sort()
  numbers.dedup()
  numbers
}
