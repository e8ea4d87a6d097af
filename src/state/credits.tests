test "credit matches the model, whatever the order of the reports" (
  reports: List<Report>,
  middle: Pile,
  now: Small,
) {
  records = reports.map(report => report.record(middle))
  var forward = State {}, backward_twice = State {}
  for record in records {
    expect forward.receive(record, now, roomy).outcome == :stored
  }

  for record in (records + records).reversed() {
    expect backward_twice.receive(record, now, roomy).outcome == :stored
  }

  for pile in with_neighbors(middle) {
    expected = model_credit(records, pile, now)
    expect forward.credit(pile, policy, now) == expected
    expect backward_twice.credit(pile, policy, now) == expected
  }
}
