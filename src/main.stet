// whose-ore --listen HOST:PORT --plant FILE [--data FOLDER]
//
// A UDP server that traces a sample back to the truckloads of ore that it came from. The variable
// TOKENS lists its clients, as name:token pairs.
import cli
import net
import serving
import settings
import system
import tasks
import server/config
import server/saved_state
import server/saved_state_disk
import ./layout { Layout, PlantFile }
import ./logbook { database }
import ./serve

data Options is cli.Cli {
  listen: net.Address,  // where to receive datagrams
  plant: cli.File,      // the JSON file that describes the plant
  data: cli.File?,      // the folder that holds the log (data by default)
}

fn read_layout(file: Path) -> Layout {
  described = settings.json_file<PlantFile>(file)
  Layout.from_file(described) catch mistake {
    fail config.exit_error(2, "bad plant file: {mistake.message}")
  }
}

fn listen(address: net.Address, tokens: config.Tokens, plan: Layout) {
  _serving = serving.begin()
  socket = net.listen_udp(address.host, address.port)
  server = serve.Server { socket, tokens, plan }
  Console.line("listening on {address}")
  tasks.cancel_when(
    () => {
      server.run()
      if not tasks.is_canceled() { fail config.exit_error(1, "the socket failed") }
    },
    () => { _ = Signal.wait_for_term() },
  )
}

fn main() {
  system.private_file_modes()  // so that this machine's other users can't read the log
  options = cli.read<Options>("whose-ore")
  tokens = config.tokens_from_env("TOKENS")
  plan = read_layout(options.plant.path())
  data: Path = options.data?.path() else "data"
  with saved_state.Store = saved_state_disk.open_in(database, data) {
    database.upkeep().run(() => listen(options.listen, tokens, plan))
  }
}
