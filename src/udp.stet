// Receives each datagram, and sends its reply.
import net
import tasks
import ./answer { Caller }
import ./live { Live }
import ./query

// A longer datagram is dropped. Real queries are a few hundred bytes at most.
const max_query_size = 4096

// A reply that waited long for room in the socket would use up `maintenance.margin`.
const send_timeout = 1s

data Datagram { sender: net.Peer, bytes: List<u8> }

fn next_datagram(socket: net.Socket) -> tasks.Next<Datagram> {
  var bytes = List<u8>()
  match Udp.receive(socket, edit bytes, max_query_size) {
    :ok(_, sender) => :ok(Datagram { sender, bytes })
    :refused | :timed_out => :not_yet
    :closed | :canceled | :malformed => :done
  }
}

pub fn handle_datagram(socket: net.Socket, datagram: Datagram) {
  // A reply is for this datagram and its sender, and is chosen by the time that the clock just
  // gave.
  claim before Live.respond(caller, asked) {
    query.read(datagram.bytes) == asked and datagram.sender.endpoint()?.address == caller.address
  }

  claim before Live.respond(_, _) {
    last Clock.now() returned now and last Live.set_time(told) returned _ and told == now
  }

  // That reply is what's sent, and every query gets one.
  claim before Udp.reply(_, to, bytes) {
    to == datagram.sender and last Live.respond(_, _) returned chosen and bytes == chosen.encode()
  }

  claim Udp.reply.calls.size == if query.read(datagram.bytes) is none { 0 } else { 1 }

  request = query.read(datagram.bytes) else return
  sender = datagram.sender.endpoint() else panic("a UDP sender has an address")
  may_explain = Live.wants_explanation(request) and Live.spend_explanation(Clock.monotonic())
  Live.set_time(Clock.now())
  reply = Live.respond(Caller { address: sender.address, may_explain }, request)

  // If the reply can't be sent, the resolver asks again.
  _ = tasks.limit_waits(send_timeout, () => Udp.reply(socket, datagram.sender, reply.encode()))
}

pub type SocketFailed {}

// Returns when it's canceled.
pub fn serve(address: net.Address) {
  socket = net.listen_udp(address.host, address.port)
  Console.line("listening on {address}")
  tasks.workers<Datagram>(
    limits: tasks.request_limits,
    () => next_datagram(socket),
    datagram => handle_datagram(socket, datagram),
  )
  if not tasks.is_canceled() { fail SocketFailed {} }
}
