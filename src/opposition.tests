import ./conflict { Conflict }
import ./model
import ./plain
import ./samples { total }

test "a circuit is found just when no weather fits the suspect and the witnesses" (seed: u32) {
  witnesses = model.small_reports(seed, errors_in_ten: 0)
  possible = model.weathers(witnesses)
  for window in model.all_windows() {
    for value in -1..=3 {
      suspect = Report { window, amount: model.amount_of(value) }
      circuit = circuit_through(suspect, witnesses, :whole)
      expect (circuit is none) == possible.any(hourly => model.observed(hourly, window) == value)
      if circuit is some(found) { expect Conflict(found).reports.has(suspect) }
    }
  }
}

test "a circuit is found just when no rainfall fits a rounded suspect and the witnesses" (
  seed: u32,
) {
  witnesses = model.small_reports(seed, errors_in_ten: 4)
  if not plain.can_all_be_true(witnesses, :rounded) { return }
  for window in model.all_windows() {
    for value in -1..=5 {
      suspect = Report { window, amount: model.amount_of(value) }
      circuit = circuit_through(suspect, witnesses, :rounded)
      expect (circuit is none) == plain.allows(witnesses, window, value, :rounded)
      if circuit is some(found) { expect Conflict(found).reports.has(suspect) }
    }
  }
}

test "of the witnesses that would do, those nearest the suspect are chosen" {
  suspect = total(24, 48, 1)
  dry_days = [13, 22, 23, 25, 26, 35].map(start => total(start, start + 24, 0))
  expect circuit_through(suspect, dry_days, each(Precision.all))
      .map(found => Conflict(found).reports)
    == [total(23, 47, 0), suspect, total(25, 49, 0)]
}
