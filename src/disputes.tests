import ./model
import ./screening

test "a window has the numbers of just the conflicts that overlap it" (seed: u32) {
  conflicts = screening.screen(model.small_reports(seed, errors_in_ten: 6), :whole).conflicts
  for window in model.all_windows() {
    var expected = List<Int>()
    for index, found in conflicts {
      if found.reports.any(
        report => report.window.start < window.end and window.start < report.window.end
      ) {
        expected.push(index + 1)
      }
    }

    expect Disputes(conflicts).during(window) == expected
  }
}
