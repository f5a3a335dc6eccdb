// board-ready --listen HOST:PORT --tables FOLDER --data FOLDER
//
// A UDP server that tells a moisture meter whether a board is dry enough. README.md and NOTES.md
// have the protocol.
import cli
import error
import net
import serving
import system
import tasks
import server/saved_state
import ./serve
import ./state { database }
import ./tables { Tables }

data Options is cli.Cli {
  listen: net.Address,  // where meters send their datagrams
  tables: cli.File,     // the folder of CSV files that describe the species and the places
  data: cli.File,       // the folder in which boards and readings are saved
}

fn listen_until_stopped(address: net.Address, supplied: Tables) {
  _serving = serving.begin()
  socket = net.listen_udp(address.host, address.port)
  Console.line("listening on {address}")
  was_told_to_stop = tasks.cancel_when(
    () => {
      serve.run(socket, supplied)
      tasks.is_canceled()
    },
    () => { _ = Signal.wait_for_term() },
  )
  if not was_told_to_stop { fail error.other("the socket failed") }
}

fn main() {
  system.private_file_modes()
  options = cli.read<Options>("board-ready")
  supplied = tables.load(options.tables.path())
  with saved_state.Store = database.open_in(options.data.path()) {
    database.upkeep().run(() => listen_until_stopped(options.listen, supplied))
  }
}
