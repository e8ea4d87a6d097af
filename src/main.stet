// A UDP server that stores compost pile temperatures. README.md has its packets.
import cli
import io
import keys
import net
import serving
import settings
import system
import tasks
import server/saved_state
import ./credit { PeriodCount, Policy }
import ./forward { Collector }
import ./packets
import ./record { Time }
import ./refused { Refused }
import ./serve { Server }
import ./signing
import ./state { database }
import ./warn { Warnings }

// Every change goes through one of these two, so none but an ack can drop a batch.
claim never uses saved_state.Database.change except [state.change, state.save_ack]

// A record or an ack gets in only by a datagram, and `Server.handle` checks its signature.
claim never uses state.State.receive except [serve.save]
claim never uses serve.save except [serve.Server.handle]
claim never uses state.save_ack except [serve.Server.handle]

// A refused report is remembered in one place, whose claims say which.
claim never uses Refused.put except [refused.note]

// Each packet is made in one place, whose claims tie it to what's on disk.
claim never uses packets.receipt except [serve.Server.handle]
claim never uses packets.answer except [serve.Server.answer]
claim never uses packets.history_answer except [serve.Server.answer_history]
claim never uses packets.batch except [forward.send_batch]
claim never uses Udp.send except [forward.send_batch]

type Celsius = Decimal(1)
  where i16.of(it.units) is some(tenths) and credit.is_plausible(tenths),
    "must be from -3276.8 to 100"

type TimeLimit = Duration
  where 1 <= it.seconds() <= u32.max_value() and it == Duration.from_seconds(it.seconds()),
    "must be a whole number of seconds, from 1s to 136 years"

type TurnWindow = Duration
  where it.seconds() >= 0 and it == Duration.from_seconds(it.seconds()),
    "must be a whole number of seconds, from 0s"

type Capacity = Int where it >= 1

data Options is cli.Cli {
  listen: net.Address,  // where probes send their datagrams
  collector: settings.Peer,  // where the batches go
  threshold: Celsius,  // the lowest temperature that counts as hot, up to 100 degrees Celsius
  duration: TimeLimit,  // how long a pile has to stay hot
  max_gap: TimeLimit,  // the longest time between readings that doesn't break a pile's credit
  periods: PeriodCount = 1,  // how many periods in a row, between turns, a pile has to meet to pass
  turn_window: TurnWindow = 0s,  // how soon after a turn another is a repeat, which ends no period
  capacity: Capacity = 1_000_000,  // the most records to keep
  data: cli.File?,  // the folder that holds the records (data by default)
}
  where turn_window < duration, "--turn-window must be less than --duration",
    forward.may_reach(listen.host, collector.host),
    "--listen and --collector must both be IPv4 or both IPv6, unless --listen is on [::]"

fn Options.policy(self) -> Policy {
  Policy {
    threshold: i16(@threshold.units),
    required: u32(@duration.seconds()),
    max_gap: u32(@max_gap.seconds()),
    periods: @periods,
    turn_window: u32(@turn_window.seconds()),
  }
}

// The capacity may be lower than it was in the last run.
fn shrink_to(capacity: Int, policy: Policy) {
  // One change drops only so many, so it goes on until there are no more to drop.
  claim if succeeds { last state.change<Time?> returned none }

  loop {
    dropped_at = state.change((state, tx) => {
      // This is how an operator frees a full disk.
      claim saved_state.Tx.allow_when_full called

      tx.allow_when_full()
      state.shrink_toward(capacity)
    })

    warn.of_drop(dropped_at else return, policy)
  }
}

fn run(options: Options, yard_key: keys.Key, collector_key: keys.Key) -> u8 {
  // What's stored has to be served even if nothing can be saved, as on a full disk.
  shrink_to(options.capacity, options.policy()) catch e {
    Log.line("any records over the capacity will stay until the next start: {e}")
  }

  _serving = serving.begin()
  socket = net.listen_udp(options.listen.host, options.listen.port)
  server = Server {
    socket,
    yard_key,
    collector_key,
    policy: options.policy(),
    capacity: options.capacity,
  }

  collector = Collector { address: options.collector, key: collector_key }
  Console.line("listening on {options.listen}")
  was_told_to_stop = tasks.cancel_when(
    () => {
      tasks.cancel_when(() => server.run(), () => forward.run(server.socket, collector))
      tasks.is_canceled()
    },
    () => { _ = Signal.wait_for_term() },
  )
  if was_told_to_stop { 0 } else { io.report(1, "the socket failed") }
}

// The exit code is 2 for a bad setting, 3 if the data is in use, 4 if it's damaged, and 1 for any
// other failure.
fn main() -> u8 {
  system.private_file_modes()
  options = cli.read<Options>("windrow") catch e { return cli.report(e) }
  yard_key = signing.yard_key()
  collector_key = signing.collector_key()
  signing.check_keys_differ(yard_key, collector_key)
  data: Path = options.data?.path() else "data"
  with saved_state.Store = database.open_in(data, saved_state.Options {}),
      Refused = refused.nothing_yet(),
      Warnings = warn.no_warnings() {
    database.upkeep().run(() => run(options, yard_key, collector_key))
  }
}
