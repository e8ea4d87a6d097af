// A UDP server that stores compost pile temperatures. README.md has its packets.
import cli
import io
import keys
import net
import serving
import system
import tasks
import server/saved_state
import ./serve { Server }
import ./signing
import ./state { database }

data Options is cli.Cli {
  listen: net.Address,  // where probes send their datagrams
  data: cli.File?,      // the folder that holds the records (data by default)
}

fn run(options: Options, yard_key: keys.Key) -> u8 {
  _serving = serving.begin()
  socket = net.listen_udp(options.listen.host, options.listen.port)
  server = Server { socket, yard_key }
  Console.line("listening on {options.listen}")
  was_told_to_stop = tasks.cancel_when(
    () => {
      server.run()
      tasks.is_canceled()
    },
    () => { _ = Signal.wait_for_term() },
  )
  if was_told_to_stop { 0 } else { io.report(1, "the socket failed") }
}

// The exit code is 2 for a bad setting, 3 if the data is in use, 4 if it's damaged, and 1 for any
// other failure.
fn main() -> u8 {
  system.private_file_modes()
  options = cli.read<Options>("windrow") catch e { return cli.report(e) }
  yard_key = signing.yard_key()
  data: Path = options.data?.path() else "data"
  with saved_state.Store = database.open_in(data, saved_state.Options {}) {
    database.upkeep().run(() => run(options, yard_key))
  }
}
