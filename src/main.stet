// ofi --feed-port N --client-port N [--data DIR]
//
// An order-flow imbalance predictor. README.md describes its protocols.
import cli
import net
import serving
import system
import server/state_machine
import ./engine { Engine }
import ./serve

data Options is cli.Cli {
  feed_port: net.Port,    // where the feed connects, on this machine
  client_port: net.Port,  // where clients connect, on this machine
  data: cli.File?,        // the folder for the book and the weights (data by default)
}

fn listen_and_serve(options: Options) {
  _serving = serving.begin()
  feed = net.listen("127.0.0.1", options.feed_port)
  clients = net.listen("127.0.0.1", options.client_port)
  Console.line("ready")
  serve.run(serve.Listeners { feed: feed.id(), clients: clients.id() })
}

// The exit code is 0 only if a later build can open the data. It's 2 for a bad option or another
// build's log, 3 if the data is in use, 4 if it's damaged, and 1 for any other failure.
fn main() {
  system.private_file_modes()  // so that this machine's other users can't read what it saves
  options = cli.read<Options>("ofi")
  folder: Path = options.data?.path() else "data"
  with Engine = state_machine.new() {
    engine.run(folder, () => {
      listen_and_serve(options)
      engine.save_for_later_builds()
    })
  }
}
