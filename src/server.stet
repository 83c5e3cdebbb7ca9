// Receives each datagram, which is a token, a space and a request, and sends the reply. One task
// does all of it, so requests never overlap.
import json
import net
import tasks
import ./bench { Bench }
import ./callers { Callers }
import ./protocol { Reply, Report, Request }

const max_datagram_size = 1024

pub type Server {
  socket: net.Socket,
  callers: Callers,
  bench: Bench,
  // Where each computer that has sent a command for the open cycle wants its report.
  report_addresses: [net.Peer?; 3] = [none, none, none],
}

pub fn Server.new(take socket: net.Socket, take callers: Callers, take bench: Bench) -> Server {
  Server { socket, callers, bench }
}

// Returns when the task is canceled or the socket fails.
pub fn Server.run(edit self) {
  // A datagram is handled with its own sender, and a report is sent as the bench made it.
  claim before Server.handle_datagram(_, from, _) { last Udp.receive returned :ok(_, from) }
  claim before Server.send_report(_, sent) {
    last Bench.run_cycle_if_due returned some(ran) and identical(sent, ran)
  }

  loop {
    var datagram = List<u8>()
    received = tasks.limit_waits(
      @time_to_deadline(),
      () => Udp.receive(@socket, edit datagram, max_datagram_size),
    )
    match received {
      :ok(_, sender) => @handle_datagram(sender, datagram)
      :refused | :timed_out => {}
      :canceled => if tasks.is_canceled() { return }  // Otherwise the deadline had already passed.
      :closed | :malformed => return
    }

    if @bench.run_cycle_if_due(Clock.monotonic()) is some(report) { @send_report(report) }
  }
}

fn Server.time_to_deadline(self) -> Duration {
  if @bench.deadline is some(deadline) { deadline - Clock.monotonic() } else { forever }
}

fn Server.handle_datagram(edit self, sender: net.Peer, datagram: [u8]) {
  // The bench is asked what the datagram says, in the name of its token's owner.
  claim before Callers.identify(_, shown) { shown == datagram.cut(' ').0 }
  claim before json.decode_strict<Request>(text) { text == (datagram.cut(' ').1 else []) }
  claim before Bench.answer(_, asker, asked) {
    last Callers.identify returned some(asker) and last json.decode_strict<Request> returned asked
  }

  // A stranger gets no reply and changes nothing. Anyone else gets at most one, where they asked.
  claim before Udp.reply(_, to, _) { to == sender and Callers.identify returned some(_) }
  claim if Callers.identify returned none {
    identical(@bench, old @bench) and identical(@report_addresses, old @report_addresses)
  }

  claim Udp.reply.calls.size <= 1 and Bench.answer.calls.size <= 1

  // A sender's address can be forged, so a reply to a stranger could be used to flood someone else.
  (token, body) = datagram.cut(' ')
  caller = @callers.identify(token) else return

  request = json.decode_strict<Request>(body else []) catch e {
    return @send(sender, @bench.refusal(:malformed, "{e}"))
  }

  reply = @bench.answer(caller, request)
  if caller is :computer(computer) and reply is :waiting(waiting) {
    @report_addresses[Int(computer)] = sender

    // The command that completes a cycle is answered by the report alone.
    if waiting.missing.is_empty() { return }
  }

  @send(sender, reply)
}

fn Server.send_report(edit self, take report: Report) {
  reply = Reply.report(report)
  for address in replace(edit @report_addresses, [none, none, none]) {
    if address is some(peer) { @send(peer, reply) }
  }
}

// A reply that can't be sent is like one that's lost: the caller asks again.
fn Server.send(self, to: net.Peer, reply: Reply) {
  _ = Udp.reply(@socket, to, "{json.encode(reply)}\n")
}
