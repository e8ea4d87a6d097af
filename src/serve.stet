// Receives each datagram, and does what it asks.
import net
import tasks
import server/rules
import ./packets { Outcome }
import ./record { Record }
import ./state { database }

// Reports that are handled together share a sync. Further ones wait in the socket's buffer.
const max_datagrams_at_once = 256

// How long a shutdown waits for a datagram that's being handled.
const handling_timeout = 10s

data Datagram { sender: net.Peer, bytes: List<u8> }

// Returns when it's canceled, or when the socket fails.
pub fn run(socket: net.Socket) {
  tasks.workers<Datagram>(
    max_tasks: max_datagrams_at_once,
    limits: tasks.request_limits,
    () => next_datagram(socket),
    datagram => tasks.uncanceled(handling_timeout, () => handle(socket, datagram)),
  )
}

fn next_datagram(socket: net.Socket) -> tasks.Next<Datagram> {
  var bytes = List<u8>()
  match Udp.receive(socket, edit bytes, packets.max_datagram_size) {
    :ok(_, sender) => :ok(Datagram { sender, bytes })
    :refused | :timed_out => :not_yet
    :closed | :canceled | :malformed => :done
  }
}

fn handle(socket: net.Socket, datagram: Datagram) {
  reply = match packets.parse(datagram.bytes) else return {
    :report(record) => packets.receipt(record, save(record))
  }

  _ = Udp.reply(socket, datagram.sender, reply)  // If it's lost, the sender asks again.
}

// Returns :stored only once the record is synced to disk.
fn save(record: Record) -> Outcome {
  if database.state().has(record) { return :stored }
  database.change(rules.no_caller(), (state, _) => state.add(record)) catch e {
    return if e.status == 507 { :full } else { :try_again }
  }

  :stored
}
