// Estimation Duel: a quiz in which players estimate physical quantities, over plain lines of TCP.
must only panic explicitly

import cli
import conns { Conns }
import net
import serving
import sockets
import server/config
import ./backlogs { Backlog }
import ./past_rounds { PastRound }
import ./quantities
import ./quiz { Quiz }
import ./room { Room }
import ./rounds { Round }
import ./seals { Sealed }
import ./server
import ./standings { Standings }

// A value is never read without being sealed.
claim never uses quantities.parse except [Sealed.parse]

// There are two ways to a sealed value, and both go through the host's commands. Claims on
// `Room.hear` say that they're only taken for a `reveal` or a `correct` from the host.
claim never uses seals.opened except [Round.unseal, PastRound.correct]
claim never uses PastRound.correct except [Quiz.correct]
claim never uses Quiz.correct except [Room.obey_host]
claim never uses Round.unseal except [Quiz.reveal_round]
claim never uses Quiz.reveal_round except [Room.obey_host]
claim never uses Room.obey_host except [Room.run]
claim never uses Room.run except [Room.hear]

// Nor is there another way to start, close, cancel or amend a round.
claim never uses Quiz.ask except [Room.obey_host]
claim never uses Quiz.close except [Room.obey_host]
claim never uses Quiz.cancel except [Room.obey_host]
claim never uses Quiz.strike except [Room.obey_host]
claim never uses Quiz.restore except [Room.obey_host]
claim never uses Round.new except [Quiz.ask]
claim never uses Round.close except [Quiz.close]

// Every answer passes the claims that tie it to its sender.
claim never uses Round.answer except [Quiz.answer]
claim never uses Quiz.answer except [Room.answer]

// Only a reveal makes a past round, and only past rounds add to the totals.
claim never uses PastRound.new except [Round.unseal]
claim never uses Standings.add_round except [Quiz.reveal_round, Standings.of]

// Every line and every message passes the event loop's claims on whose it is.
claim never uses server.Server.receive except [server.Server.handle]
claim never uses Room.hear except [server.Server.hear_next_line]
claim never uses Backlog.add except [server.Server.deliver]
claim never uses Conns.send except [server.Server.flush]

data Options is cli.Cli {
  listen: net.Address,  // where the host and the players connect, as HOST:PORT
}

// HOST_KEY, in the environment, is what the host types to run the game.
// The exit code is 2 for a bad option or a missing key, and 1 for any other failure.
fn main() {
  claim before Room.new(hash) {
    any config.secret_hash(name) returned given { name == "HOST_KEY" and given == hash }
  }

  Options { listen: address } = cli.read<Options>("estimation-duel")
  host_key_hash = config.secret_hash("HOST_KEY")
  _serving = serving.begin()
  _ = sockets.until_signal([:term, :int], 5s, () => {
    listener = net.listen(address.host, address.port)
    port = net.LocalPort.of_conn(listener) else address.port.number()
    Console.line("listening on {address.line_with_port(port)}")
    server.serve(listener, Room.new(host_key_hash))
  })
}
