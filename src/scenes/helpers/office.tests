// Plays the collector. It writes and reads packets as README.md describes them, without the
// server's own code.
import cursor
import server/scenarios { udp_connect_to, write_bytes }
import ./signatures { collector_key, packet_in, signed }
import ./yard { report, stored }

pub data Batch { epoch: u64, number: u64, records: List<List<u8>> }

// Returns the next batch that reaches the collector in this time.
pub fn next_batch(limit: Duration = 2s) -> Batch? {
  packet = try packet_in(collector_key, write_bytes("collector", [], limit).bytes())
  var fields = cursor.new(packet)
  expect fields.u8() == 5
  Batch {
    epoch: fields.be64(),
    number: fields.be64(),
    records: fields.rest.chunks(11).map(record => copy record),
  }
}

// Reports a record, and returns the batch that then arrives, which has to have just that record.
pub fn forwarded(record: List<u8>) -> Batch {
  expect report(record) == stored
  batch = next_batch() else panic("no batch came")
  expect batch.records == [record]
  batch
}

pub fn send_ack(epoch: u64, ranges: [(u64, u64)], key: Str = collector_key) {
  var packet: List<u8> = [6]
  packet.put_be64(epoch)
  for (first, last) in ranges {
    packet.put_be64(first)
    packet.put_be64(last)
  }

  udp_connect_to("acks", 8090)
  expect write_bytes("acks", signed(key, packet), 100ms).bytes().is_empty()
}

pub fn acknowledge(batch: Batch) { send_ack(batch.epoch, [(batch.number, batch.number)]) }

// A collector that's there to check what it's sent.
pub data Office { batches: List<Batch> = [] }

// Acknowledges each batch, until none has come for this long.
pub fn Office.collect(edit self, quiet: Duration) {
  while next_batch(quiet) is some(batch) {
    expect @batches.all(earlier => earlier.number != batch.number or earlier == batch)
    @batches.push_unique(batch)
    acknowledge(batch)
  }
}

pub fn Office.records(self) -> List<List<u8>> { @batches.flat_map(batch => batch.records).sorted() }
