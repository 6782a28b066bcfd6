// Estimation Duel: a quiz in which players estimate physical quantities, over plain lines of TCP.
import cli
import net
import serving
import sockets
import ./server

data Options is cli.Cli {
  listen: net.Address,  // where the host and the players connect, as HOST:PORT
}

// The exit code is 2 for a bad option, and 1 for any other failure.
fn main() {
  Options { listen: address } = cli.read<Options>("estimation-duel")
  _serving = serving.begin()
  _ = sockets.until_signal([:term, :int], 5s, () => {
    listener = net.listen(address.host, address.port)
    port = net.LocalPort.of_conn(listener) else address.port.number()
    Console.line("listening on {address.line_with_port(port)}")
    server.serve(listener)
  })
}
