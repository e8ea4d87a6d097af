test "a record comes back from its key" (record: Record) {
  expect Record.from_key(record.key()) == record
}
