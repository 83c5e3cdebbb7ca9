// bench --listen HOST:PORT [--patience DURATION]
//
// Plays a spacecraft's four reaction wheels for three flight computers, over UDP. TOKENS has the
// callers' tokens, as in a:TOKEN,b:TOKEN,c:TOKEN,operator:TOKEN.
must only panic explicitly

import cli
import net
import serving
import tasks
import server/config
import ./bench { Bench, Patience }
import ./callers
import ./server { Server }

// Requests reach the bench, and replies leave, only by the ways that server.stet has claims for.
claim never uses Bench.answer except [Server.handle_datagram]
claim never uses Udp.reply except [Server.handle_datagram, Server.send_report]

data Options is cli.Cli {
  listen: net.Address,      // where the computers and the operator send their datagrams
  patience: Patience = 1s,  // how long a cycle that has two commands waits for the third
}

// The exit code is 2 for a bad option or setting, and 1 for any other failure.
fn main() {
  Options { listen, patience } = cli.read<Options>("bench")
  known_callers = callers.from_env()
  _serving = serving.begin()
  socket = net.listen_udp(listen.host, listen.port)
  port = net.LocalPort.of_socket(socket) else panic("an open UDP socket has a port")
  Console.line("listening on {listen.line_with_port(port)}")

  var server = Server(socket, known_callers, Bench(patience))
  was_told_to_stop = tasks.cancel_when(
    () => {
      server.run()
      tasks.is_canceled()
    },
    () => { _ = Signal.wait_for_term() },
  )
  if not was_told_to_stop { fail config.exit_error(1, "the socket failed") }
}
