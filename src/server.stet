// Receives each datagram, which is a token, a space and a request, and sends the reply. One task
// does all of it, so requests never overlap.
import json
import net
import ./callers { Callers }
import ./protocol { Reply, Request, Status, refused }

const max_datagram_size = 1024

pub type Server { socket: net.Socket, callers: Callers }

pub fn Server.new(take socket: net.Socket, take callers: Callers) -> Server {
  Server { socket, callers }
}

// Returns when the task is canceled or the socket fails.
pub fn Server.run(edit self) {
  loop {
    var datagram = List<u8>()
    match Udp.receive(@socket, edit datagram, max_datagram_size) {
      :ok(_, sender) => @handle_datagram(sender, datagram)
      :refused | :timed_out => {}
      :closed | :canceled | :malformed => return
    }
  }
}

fn Server.handle_datagram(edit self, sender: net.Peer, datagram: [u8]) {
  // A sender's address can be forged, so a reply to a stranger could be used to flood someone else.
  (token, body) = datagram.cut(' ')
  _caller = @callers.identify(token) else return

  request = json.decode_strict<Request>(body else []) catch e {
    return @send(sender, refused(:malformed, "{e}"))
  }

  match request {
    :status(_) => @send(sender, :status(Status { open_cycle: 1 }))
  }
}

// A reply that can't be sent is like one that's lost: the caller asks again.
fn Server.send(self, to: net.Peer, reply: Reply) {
  _ = Udp.reply(@socket, to, "{json.encode(reply)}\n")
}
