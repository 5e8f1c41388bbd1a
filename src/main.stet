// steer --listen HOST:PORT --inputs FOLDER
//
// A DNS server that chooses a hosting site for each visitor's network.

import cli
import cores
import io
import net
import serving
import tasks
import ./follow
import ./input_files
import ./live { Live }
import ./udp

// So the claims on `handle_datagram` cover all that the server sends.
claim never uses Udp.reply except [udp.handle_datagram]

data Options is cli.Cli {
  listen: net.Address,  // where to receive queries, over UDP
  inputs: cli.File,     // the folder of JSON files that README.md describes
}

// The exit code is 2 for a bad option or input file, and 1 for any other failure.
fn main() -> u8 {
  options = cli.read<Options>("steer") catch e { return cli.report(e) }
  folder = options.inputs.path()
  inputs = input_files.read_all(folder)
  server = live.new(inputs)
  _serving = serving.begin()
  with Live = take server {
    // The files get a core of their own, since decoding a large one would hold up the queries.
    tasks.cancel_when(
      () => cores.each(2, core => {
        if core == 0 {
          udp.serve(options.listen)
        } else {
          follow.live_files(folder, inputs.topology)
        }
      }),
      () => { _ = Signal.wait_for_term() },
    ) catch udp.SocketFailed(_) {
      return io.report(1, "steer: the socket failed")
    }
  }

  0
}
