// Receives each datagram, and does what it asks.
import cores
import keys
import net
import runtime
import tasks
import server/saved_state
import ./credit { Horizon, Policy }
import ./cutoffs { Cutoffs }
import ./line { Line, Question }
import ./packets { HistoryQuery, Query }
import ./record { Ack, Outcome, Record }
import ./refused
import ./signing
import ./state { Received, State, database }
import ./warn

// Reports that are handled together share a sync. Further ones wait in the socket's buffer.
const max_datagrams_at_once = 256

pub data Server {
  socket: net.Socket,
  yard_key: keys.Key,
  collector_key: keys.Key,
  policy: Policy,
  capacity: Int,
}

data Datagram { sender: net.Peer, bytes: List<u8> }

// Returns when it's canceled, or when the socket fails. A query may have a million readings to go
// through, so queries wait in a line of their own, and can't crowd out reports and acks.
pub fn Server.run(self) {
  with Line = line.empty() {
    tasks.cancel_when(
      () => tasks.workers<Datagram>(
        max_tasks: max_datagrams_at_once,
        limits: tasks.request_limits,
        () => next_datagram(@socket),
        datagram => {
          question = tasks.uncanceled(state.save_timeout, () => @handle(datagram)) else return
          Line.join(question)
        },
      ),
      () => tasks.workers<Question>(
        max_tasks: 1,
        limits: tasks.request_limits,
        () => line.next(),
        question => @respond(question),
      ),
    )
  }
}

fn next_datagram(socket: net.Socket) -> tasks.Next<Datagram> {
  var bytes = List<u8>()
  match Udp.receive(socket, edit bytes, packets.max_datagram_size) {
    :ok(_, sender) => :ok(Datagram { sender, bytes })
    :refused | :timed_out => :not_yet
    :closed | :canceled | :malformed => :done
  }
}

// Does what a report or an ack asks. A query is returned instead, to wait in the line.
fn Server.handle(self, datagram: Datagram) -> Question? {
  // What's saved is just what this datagram says, and only if it's signed with the right key.
  claim before save(record, _, _) { was_signed(datagram.bytes, @yard_key, :report(record)) }
  claim before state.save_ack(ack) { was_signed(datagram.bytes, @collector_key, :ack(ack)) }

  // A query is passed on under the same condition.
  claim if result is some(question) {
    match question.asked {
      :credit(query) => was_signed(datagram.bytes, @yard_key, :query(query))
      :history(query) => was_signed(datagram.bytes, @yard_key, :history_query(query))
    }
  }

  // A receipt says what became of its own record.
  claim before packets.receipt(record, outcome) {
    any save(saved, _, _) returned was { saved == record and was == outcome }
  }

  // One that couldn't be stored has been noted by then.
  claim before packets.receipt(record, outcome) {
    if outcome is :full | :try_again { refused.note(record, @policy) called }
  }

  key = if packets.needs_collector_key(datagram.bytes) { @collector_key } else { @yard_key }
  packet = try signing.verify(key, datagram.bytes)
  match try packets.parse(packet) {
    :report(record) => {
      outcome = save(record, @capacity, @policy)
      if outcome is :full | :try_again { refused.note(record, @policy) }
      if outcome is :future { warn.of_fast_clock(record) }
      @reply(datagram.sender, packets.receipt(record, outcome))
    }
    :query(query) => return Question { sender: datagram.sender, asked: :credit(query) }
    :history_query(query) => return Question { sender: datagram.sender, asked: :history(query) }
    :ack(ack) => acknowledge(ack)
  }

  none
}

spec fn was_signed(datagram: [u8], key: keys.Key, request: packets.Request) -> Bool {
  any signing.verify(used, bytes) returned verified {
    identical(used, key)
      and bytes == datagram
      and verified is some(packet)
      and packets.parse(packet) == request
  }
}

// If the reply is lost, here or on the way, the sender asks again.
fn Server.reply(self, to: net.Peer, packet: [u8]) {
  datagram = signing.sign(@yard_key, packet) else return
  _ = Udp.reply(@socket, to, datagram)
}

// Returns :stored only once the record is synced to disk.
fn save(record: Record, capacity: Int, policy: Policy) -> Outcome {
  claim if result is :stored {
    (any saved_state.Database<State>.state() returned synced { synced.has(record) })
      or any state.change<Received>(_) returned received { received.outcome is :stored }
  }

  if database.state().has(record) { return :stored }
  is_memory_short = is_short_of_memory()
  received = state.change((state, tx) => {
    claim if succeeds and result.outcome is :stored { state.has(record) }

    state.receive(record, tx.now.seconds(), capacity, is_memory_short)
  }) catch e {
    return if e.status == 507 { :full } else { :try_again }
  }

  if received.dropped_at is some(at) { warn.of_drop(at, policy) }
  received.outcome
}

// The records may take only half of the memory limit. The store would let them take three quarters,
// but that leaves too little to make a batch with, and they would never be sent.
fn is_short_of_memory() -> Bool {
  limit = runtime.read(:memory_limit) else return false
  runtime.read(:memory_long_lived) is some(used) and used >= limit / 2
}

// If this isn't saved, the batches are sent again, and the collector acknowledges them again.
fn acknowledge(ack: Ack) {
  state.save_ack(ack) catch e { Log.line("can't save an ack: {e}") }
}

fn Server.respond(self, question: Question) {
  packet = match question.asked {
    :credit(query) => @answer(query)
    :history(query) => @answer_history(query)
  }

  @reply(question.sender, packet else return)
}

// A pile may have many readings, so other datagrams are handled while they're read. Returns none if
// it's canceled.
fn Server.answer(self, query: Query) -> List<u8>? {
  // The answer is for the query's pile, by the operator's policy, from one state that's on disk.
  // It counts nothing from before a refused turn or cold reading which that state lacks.
  claim before packets.answer(asked, credit, horizon) {
    asked == query and any saved_state.Database<State>.state() returned synced {
      any refused.times_of(known, pile) returned missing {
        identical(known, synced.value)
          and pile == query.pile
          and horizon == horizon_of(synced.cutoffs_of(query.pile), missing)
          and any Clock.now() returned time {
            credit == synced.credit(query.pile, @policy, time.seconds(), horizon.latest())
          }
      }
    }
  }

  state = database.state()
  policy = @policy
  now = Clock.now().seconds()
  horizon = horizon_of(state.cutoffs_of(query.pile), refused.times_of(state, query.pile))
  credit = try cores.compute(() => state.credit(query.pile, policy, now, horizon.latest()))
  packets.answer(query, credit, horizon)
}

fn horizon_of(saved: Cutoffs, missing: refused.Times) -> Horizon {
  claim result.latest() == max(saved.latest(), missing.latest())

  Horizon {
    turned_at: max(saved.turned_at, missing.turn),
    forgotten_through: max(saved.latest_drop() else 0, missing.cold_reading),
  }
}

// This too lets other datagrams be handled meanwhile, and returns none if it's canceled.
fn Server.answer_history(self, query: HistoryQuery) -> List<u8>? {
  // The history is of the query's pile, by the operator's policy, from one state that's on disk. It
  // has nothing from before `since`, or a refused turn or cold reading which that state lacks.
  claim before packets.history_answer(asked, history) {
    asked == query and any saved_state.Database<State>.state() returned synced {
      any refused.times_of(known, pile) returned missing {
        identical(known, synced.value)
          and pile == query.pile
          and any Clock.now() returned time {
            history == synced.history(
              query.pile,
              @policy,
              time.seconds(),
              max(query.since, missing.latest()),
            )
          }
      }
    }
  }

  state = database.state()
  policy = @policy
  now = Clock.now().seconds()
  after = max(query.since, refused.times_of(state, query.pile).latest())
  history = try cores.compute(() => state.history(query.pile, policy, now, after))
  packets.history_answer(query, history)
}
