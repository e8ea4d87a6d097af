const reading_bytes: List<u8> = [1, 0, 7, 0x6b, 0x87, 0xe7, 0x10, 0, 3, 0xff, 0xce]
const reading = Record { pile: 7, at: 0x6b87e710, event: :reading(3, -50) }

expect parse(concat([[1], reading_bytes])) == :report(reading)
expect receipt(reading, :full) == concat([[2], reading_bytes, [1]])

expect parse([1, 2, 0, 7, 0, 0, 0, 9, 0, 0, 0, 0])
  == :report(Record { pile: 7, at: 9, event: :turn })

expect parse([3, 0, 0, 1, 0, 0, 7]) == :query(Query { id: 256, pile: 7 })

test "a record reads back as it was written" (record: Record) {
  var packet: List<u8> = [Kind.report.code]
  put_record(edit packet, record)
  expect parse(packet) == :report(record)
}

test "a report that's cut short, padded or of an unknown kind isn't a request" {
  report = concat([[1], reading_bytes])
  expect parse(report[..each(0..report.size)]) is none
  expect parse(concat([report, [0]])) is none
  expect parse([1, 3, 0, 7, 0, 0, 0, 9, 0, 0, 0, 0]) is none
  expect parse([1, 2, 0, 7, 0, 0, 0, 9, 0, 0, 0, 1]) is none  // A turn has no temperature.
}

// Two servers that answered each other's replies would never stop.
test "a receipt isn't a request" (record: Record, outcome: Outcome) {
  expect parse(receipt(record, outcome)) is none
}

fn ack_packet(numbers: [u64]) -> List<u8> {
  var packet: List<u8> = [6]
  for number in numbers { packet.put_be64(number) }
  packet
}

test "an ack has an epoch, and then whole ranges that don't run backward" {
  ranges = [NumberRange { first: 5, last: 5 }, NumberRange { first: 1, last: 3 }]
  expect parse(ack_packet([9, 5, 5, 1, 3])) == :ack(Ack { epoch: 9, ranges })
  expect parse(ack_packet([])) is none
  expect parse(ack_packet([9, 5, 5, 1])) is none
  expect parse(ack_packet([9, 5, 5, 3, 1])) is none
}

// The claims on `parse` would hold if it refused everything.
test "every well-formed ack and query is read" (ack: Ack, query: Query) {
  numbers = ack.ranges.flat_map(range => [range.first, range.last])
  expect parse(ack_packet([ack.epoch] + numbers)) == :ack(ack)
  expect parse(concat([[3], query.id.be_bytes(), query.pile.be_bytes()])) == :query(query)
}

test "a history query is read only at its exact size" (query: HistoryQuery) {
  packet = concat([[7], query.id.be_bytes(), query.pile.be_bytes(), query.since.be_bytes()])
  expect parse(packet) == :history_query(query) and not needs_collector_key(packet)
  expect parse(concat([packet, [0]])) is none and parse(concat([[8], packet[1..]])) is none
  for size in 0..packet.size { expect parse(packet[..size]) is none }
}

test "the largest batch fits in a datagram with its signature" {
  largest = Batch { epoch: 1, records: List.filled(record.max_batch_size, reading) }
  expect batch(1, largest).size + 32 <= max_datagram_size
}

test "only an ack needs the collector's key" {
  expect needs_collector_key(ack_packet([9, 1, 1]))
  expect not needs_collector_key(concat([[1], reading_bytes]))
  expect not needs_collector_key([3, 0, 0, 1, 0, 0, 7]) and not needs_collector_key([])
}

test "no bytes make the parser panic, and a report has just one encoding" (
  kind: u8,
  rest: List<u8>,
) {
  packet = concat([[kind % 9], rest])
  expect parse(packet) is not some(:report(_)) or packet.size == 12

  if parse(concat([[1, kind % 3], rest.first_items(10)])) is some(:report(record)) {
    var written = List<u8>()
    put_record(edit written, record)
    expect written == concat([[kind % 3], rest.first_items(10)])
  }
}
