// Puts waiting records in batches, and marks them as delivered when a batch is acknowledged.
part of state

// The most batches that may be unacknowledged at once. The other records have to wait.
const max_batches_in_flight = 32

// Returns how many records a new batch would get, which is 0 while no more may be in flight.
pub fn State.next_batch_size(self) -> Size {
  claim (result > 0)
    == (@batches.size() < max_batches_in_flight and any key: Key { @records.row(key) == :waiting })

  if @batches.size() >= max_batches_in_flight {
    0
  } else {
    @oldest(:waiting, record.max_batch_size).size
  }
}

// Returns the records for the next batch, which are usually the oldest that are waiting.
fn State.next_batch_keys(self) -> List<Key> {
  claim result.size <= record.max_batch_size
  claim every key in result { @records.row(key) == :waiting }
  claim every key: Key {
    if @records.row(key) == :waiting { result.has(key) or result.size == record.max_batch_size }
  }

  oldest = @oldest(:waiting, record.max_batch_size)
  if not @lets_newest_go_first(oldest) { return oldest }

  waiting = @records.all_by(it => it.by_stage).under(Stage.waiting.name)
  waiting.reversed().limit(record.max_batch_size).keys().reversed()
}

// Puts waiting records in a new batch, if there are any and another may be in flight.
pub fn State.seal_batch(edit self, epoch: u64) {
  spec number = old @last_batch_number + 1
  spec is_due = (old @batches).size() < max_batches_in_flight
    and any key: Key { (old @records).row(key) == :waiting }

  claim if (old self).is_valid() { @is_valid() }

  // It makes one batch if it can, and otherwise changes nothing.
  claim if is_due {
    @last_batch_number == number
      and @batches.row(@last_batch_number)?.epoch == epoch
      and (old @batches).row(@last_batch_number) is none
      and @batches.differs_only_at(old @batches, @last_batch_number)
  } else {
    identical(self, old self)
  }

  // A record stops waiting only by going into the new batch.
  claim every key: Key {
    @records.row(key) == (old @records).row(key)
      or ((old @records).row(key) == :waiting
        and @records.row(key) == :batched
        and @batches.row(@last_batch_number) is some(batch)
        and batch.records.has(Record.from_key(key)))
  }

  // The batch has no other records, and leaves one waiting only if it's full.
  claim if is_due and @batches.row(@last_batch_number) is some(batch) {
    (every record in batch.records {
      any key: Key {
        record == Record.from_key(key)
          and (old @records).row(key) == :waiting
          and @records.row(key) == :batched
      }
    })
      and (batch.records.size == record.max_batch_size
        or every key: Key { @records.row(key) != :waiting })
  }

  if @next_batch_size() == 0 { return }
  keys = @next_batch_keys()
  for done, key in keys {
    invariant every other: Key {
      @records.row(other)
        == if keys[..done].has(other) { some(Stage.batched) } else { (old @records).row(other) }
    }

    @records.put(key, :batched)
  }

  @last_batch_number += 1
  @batches.insert(@last_batch_number, Batch { epoch, records: keys.map(Record.from_key) })
}

spec fn State.is_named_by(self, ack: Ack, number: u64) -> Bool {
  @batches.row(number)?.epoch == ack.epoch
    and ack.ranges.any(range => range.first <= number <= range.last)
}

// Drops one of the batches that the ack names, and returns its number. An ack may be late or
// repeated, so it's no fault if none of them is here.
fn State.acknowledge_one(edit self, ack: Ack) -> u64? {
  claim if (old self).is_valid() { @is_valid() }

  // Just that batch is dropped, and the rest stay as they were.
  claim match result {
    some(number) => (old self).is_named_by(ack, number)
      and @batches.row(number) is none
      and @batches.differs_only_at(old @batches, number)
    none => identical(self, old self) and every number: u64 { not @is_named_by(ack, number) }
  }

  // Every record in it is marked as delivered, and no other record changes.
  claim every key: Key {
    @records.row(key)
      == if result is some(number) and (old self).is_in_batch(key, number) {
        some(Stage.delivered)
      } else {
        (old @records).row(key)
      }
  }

  numbers = @batches.all().keys()
  for number in numbers {
    if @batches.get(number) is some(batch) and ack.covers(number, batch) {
      @mark_delivered(batch.records)
      @batches.remove(number)
      return number
    }
  }

  none
}

fn State.mark_delivered(edit self, records: [Record]) {
  claim every key: Key {
    @records.row(key)
      == if records.any(record => record.key() == key) {
        some(Stage.delivered)
      } else {
        (old @records).row(key)
      }
  }

  for record in records { @records.put(record.key(), :delivered) }
}
