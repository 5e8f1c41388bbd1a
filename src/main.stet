// steer --listen HOST:PORT --inputs FOLDER
//
// A DNS server that chooses a hosting site for each visitor's network.

import cli
import io
import net
import serving
import settings
import tasks
import ./answer
import ./health
import ./query
import ./steering { Inputs, Steering }
import ./topology
import ./zone { Zone }

// A longer datagram is dropped. Real queries are a few hundred bytes at most.
const max_query_size = 4096

data Options is cli.Cli {
  listen: net.Address,  // where to receive queries, over UDP
  inputs: cli.File,     // the folder of JSON files that README.md describes
}

data Datagram { sender: net.Peer, bytes: List<u8> }

fn next_datagram(socket: net.Socket) -> tasks.Next<Datagram> {
  var bytes = List<u8>()
  match Udp.receive(socket, edit bytes, max_query_size) {
    :ok(_, sender) => :ok(Datagram { sender, bytes })
    :refused | :timed_out => :not_yet
    :closed | :canceled | :malformed => :done
  }
}

fn handle_datagram(socket: net.Socket, zone: Zone, steering: Steering, datagram: Datagram) {
  request = query.read(datagram.bytes) else return
  sender = datagram.sender.endpoint() else panic("a UDP sender has an address")
  reply = answer.respond(zone, steering, sender.address, request)

  // If the reply can't be sent, the resolver asks again.
  _ = Udp.reply(socket, datagram.sender, reply.encode())
}

// Returns true if it was canceled, and false if the socket failed.
fn serve(socket: net.Socket, zone: Zone, steering: Steering) -> Bool {
  tasks.workers<Datagram>(
    limits: tasks.request_limits,
    () => next_datagram(socket),
    datagram => handle_datagram(socket, zone, steering, datagram),
  )
  tasks.is_canceled()
}

// The exit code is 2 for a bad option or input file, and 1 for any other failure.
fn main() -> u8 {
  Options { listen, inputs } = cli.read<Options>("steer") catch e { return cli.report(e) }
  folder = inputs.path()
  served = zone.new(settings.json_file<zone.File>("{folder}/zone.json"))
  steered = steering.new(Inputs {
    topology: topology.new(settings.json_file<topology.File>("{folder}/topology.json")),
    health: health.new(settings.json_file<health.File>("{folder}/health.json")),
  })

  _serving = serving.begin()
  socket = net.listen_udp(listen.host, listen.port)
  Console.line("listening on {listen}")
  was_told_to_stop =
    tasks.cancel_when(() => serve(socket, served, steered), () => { _ = Signal.wait_for_term() })
  if was_told_to_stop { 0 } else { io.report(1, "steer: the socket failed") }
}
