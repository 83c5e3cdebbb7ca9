// Receives each datagram, which is a token, a space and a request, and sends the reply. One task
// does all of it, so requests never overlap.
import json
import net
import tasks
import ./bench { Bench }
import ./callers { Callers }
import ./protocol { Reply, Report, Request }

const max_datagram_size = 1024
const largest_udp_datagram = 65_535

// More than the socket can hold: Linux gives it up to 2 MiB, and counts over 512 bytes a datagram.
const max_backlog = 4096

pub type Server {
  socket: net.Socket,
  callers: Callers,
  bench: Bench,
  // Where each computer that has sent a command for the open cycle wants its report.
  report_addresses: [net.Peer?; 3] = [none, none, none],
}

pub fn Server.new(take socket: net.Socket, take callers: Callers, take bench: Bench) -> Server {
  Server { socket, callers, bench }
}

// Returns when the task is canceled or the socket fails.
pub fn Server.run(edit self) {
  claim never uses Server.handle_datagram except [Server.handle_next, Server.catch_up]

  // A deadline is only judged at a time that the server has caught up with.
  claim before Bench.run_cycle_if_due(_, now) { last Server.catch_up(_, now) returned _ }

  // A report is sent as the bench made it.
  claim before Server.send_report(_, sent) {
    last Bench.run_cycle_if_due returned some(ran) and identical(sent, ran)
  }

  while @handle_next() {
    now = Clock.monotonic()
    @catch_up(now)
    if @bench.run_cycle_if_due(now) is some(report) { @send_report(report) }
  }
}

// Waits for a datagram, until the deadline at most, and handles it. Returns whether to go on.
fn Server.handle_next(edit self) -> Bool {
  // A datagram is handled with its own sender.
  claim before Server.handle_datagram(_, from, _) { last Udp.receive returned :ok(_, from) }

  var datagram = List<u8>()
  received = tasks.limit_waits(
    @time_to_deadline(),
    () => Udp.receive(@socket, edit datagram, max_datagram_size),
  )
  match received {
    :ok(_, sender) => @handle_datagram(sender, datagram)
    :refused | :timed_out => {}
    :canceled => if tasks.is_canceled() { return false }  // Or else the deadline had passed.
    :closed | :malformed => return false
  }

  true
}

// Before a computer is called missing, handles what has already arrived, since its command may have
// come in time and be waiting there. The limit keeps a flood from putting the deadline off.
fn Server.catch_up(edit self, now: MonotonicTime) {
  claim before Server.handle_datagram(_, from, _) { last Udp.receive_now returned :ok(_, from) }

  // It stops when nobody would be called missing, or nothing more can be read, or at the limit.
  claim Udp.receive_now.calls.size <= 4096
  claim not @bench.is_overdue(now)
    or Udp.receive_now.calls.size == 4096
    or last Udp.receive_now returned :empty | :refused | :closed

  for _ in 0..max_backlog {
    if not @bench.is_overdue(now) { return }

    // If receive_now were left to drop long datagrams, a run of them would look like no more.
    var datagram = List<u8>()
    :ok(size, sender) = Udp.receive_now(@socket, edit datagram, largest_udp_datagram) else return
    if size <= max_datagram_size { @handle_datagram(sender, datagram) }
  }
}

fn Server.time_to_deadline(self) -> Duration {
  if @bench.deadline is some(deadline) { deadline - Clock.monotonic() } else { forever }
}

fn Server.handle_datagram(edit self, sender: net.Peer, datagram: [u8]) {
  // The bench is asked what the datagram says, in the name of its token's owner.
  claim before Callers.identify(_, shown) { shown == datagram.cut(' ').0 }
  claim before json.decode_strict<Request>(text) { text == (datagram.cut(' ').1 else []) }
  claim before Bench.answer(_, asker, asked) {
    last Callers.identify returned some(asker) and last json.decode_strict<Request> returned asked
  }

  // No request from a known caller is dropped or refused on its way there, if it can be decoded.
  claim Callers.identify called
  claim after Callers.identify returned some(_) { json.decode_strict<Request> called }
  claim after json.decode_strict<Request> returned _ { Bench.answer called }

  // A stranger gets no reply and changes nothing. Anyone else gets at most one, where they asked.
  claim before Udp.reply(_, to, _) { to == sender and Callers.identify returned some(_) }
  claim if Callers.identify returned none {
    identical(@bench, old @bench) and identical(@report_addresses, old @report_addresses)
  }

  claim Udp.reply.calls.size <= 1 and Bench.answer.calls.size <= 1

  // A sender's address can be forged, so a reply to a stranger could be used to flood someone else.
  (token, body) = datagram.cut(' ')
  caller = @callers.identify(token) else return

  request = json.decode_strict<Request>(body else []) catch e {
    return @send(sender, @bench.refusal(:malformed, "{e}"))
  }

  reply = @bench.answer(caller, request)
  if caller is :computer(computer) and reply is :waiting(waiting) {
    @report_addresses[Int(computer)] = sender

    // The command that completes a cycle is answered by the report alone.
    if waiting.missing.is_empty() { return }
  }

  @send(sender, reply)
}

fn Server.send_report(edit self, take report: Report) {
  reply = Reply.report(report)
  for address in replace(edit @report_addresses, [none, none, none]) {
    if address is some(peer) { @send(peer, reply) }
  }
}

// A reply that can't be sent is like one that's lost: the caller asks again.
fn Server.send(self, to: net.Peer, reply: Reply) {
  _ = Udp.reply(@socket, to, "{json.encode(reply)}\n")
}
