// Sends the batches to the collector until they're acknowledged. The acks arrive in serve.stet.
import addr
import backoff
import keys
import net
import settings
import tasks
import server/saved_state
import ./packets
import ./signing
import ./state { State, database }

// The records that arrive during one pause go out together, and it sets the pace of a backlog.
const pause = 1s
const first_retry_delay = 2s
const longest_retry_delay = 60s
const attempts_before_warning = 5

pub data Collector { address: settings.Peer, key: keys.Key }

// This isn't saved, so a restart sends every unacknowledged batch at once.
data Retry { attempts: Int, due: MonotonicTime }

// Batches leave from the socket that listens, which sends only by its own IP version, unless it
// listens on [::]. An empty `listen_host` means every IPv4 address. A host name isn't checked.
pub fn may_reach(listen_host: Str, collector_host: Str) -> Bool {
  source = addr.parse(if listen_host.is_empty() { "0.0.0.0" } else { listen_host }) else return true
  target = addr.parse(collector_host) else return true
  source is :v6(0, 0) or (source.unmapped() is :v4(_)) == (target.unmapped() is :v4(_))
}

// Returns when it's canceled.
pub fn run(socket: net.Socket, collector: Collector) {
  epoch = Random.bytes(8).be64(0) else panic("there are eight bytes")
  var retries = Map<u64, Retry>(), has_warned = false
  while tasks.sleep(pause) is :woke {
    seal_batches(epoch)
    send_due_batches(socket, collector, edit retries)

    is_behind = retries.any((_, retry) => retry.attempts >= attempts_before_warning)
    if is_behind and not has_warned { Log.line("the collector isn't acknowledging batches") }
    if has_warned and not is_behind { Log.line("the collector is acknowledging batches again") }
    has_warned = is_behind
  }
}

// A batch is saved before it's first sent, so that no restart can give its number to another.
fn seal_batches(epoch: u64) {
  if database.state().next_batch_size() == 0 { return }

  // Near the memory limit this may be stopped, which would otherwise end the server.
  tasks.isolated(() => tasks.uncanceled(state.save_timeout, () => seal_all(epoch))) catch e {
    Log.line("can't save a batch: {e}")
  }
}

fn seal_all(epoch: u64) {
  // One change makes one batch, so it goes on until nothing is waiting or no more may be in flight.
  claim if succeeds { last state.change<Bool> returned false }

  loop {
    has_more = state.change((state, tx) => {
      claim State.seal_batch called
      claim if succeeds { result == (state.next_batch_size() > 0) }

      // A full disk's reserve may be used.
      claim saved_state.Tx.allow_when_full called

      tx.allow_when_full()
      state.seal_batch(epoch)
      state.next_batch_size() > 0
    })

    if not has_more { return }
  }
}

fn send_due_batches(socket: net.Socket, collector: Collector, edit retries: Map<u64, Retry>) {
  numbers = database.state().batches.all().keys()
  retries.retain((number, _) => numbers.has(number))
  for number in numbers {
    now = Clock.monotonic()
    retry = retries.get(number) else Retry { attempts: 0, due: now }
    if retry.due > now { continue }

    send_batch(socket, collector, number)
    attempts = retry.attempts + 1
    delay = backoff.delay_after(attempts, first_retry_delay, longest_retry_delay)
    retries[number] = Retry { attempts, due: now + delay }
  }
}

// A batch that can't be sent is treated as lost on the way.
fn send_batch(socket: net.Socket, collector: Collector, number: u64) {
  // What's sent is the batch that's on disk under that number, and hasn't been acknowledged.
  claim before packets.batch(labeled, contents) {
    last saved_state.Database<State>.state() returned synced
      and synced.batches.row(labeled) == contents
  }

  // An ack may have come while an earlier batch was being sent.
  batch = database.state().batches.get(number) else return
  datagram = signing.sign(collector.key, packets.batch(number, batch)) else return
  _ = Udp.send(socket, collector.address.host, collector.address.port, datagram)
}
