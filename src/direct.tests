// Puts datagrams to the code that answers them, with no socket, clock or files.
import ./answer { Caller }
import ./inputs { LiveFile }
import ./query
import ./resolver { Response }
import ./samples { address_of, noon }
import ./stale { StaleFiles }
import ./steering { Steering }

const in_boston = "10.1.0.1"

// Returns the reply's bytes, or none if the datagram is ignored.
pub fn reply_to(
  state: Steering,
  datagram: [u8],
  sender: Str = in_boston,
  stale_since_noon: [LiveFile] = [],
) -> List<u8>? {
  request = try query.read(datagram)
  var stale = StaleFiles()
  for file in stale_since_noon { stale.add(file, noon) }
  answer.respond(state, stale, Caller { address: address_of(sender) }, request).encode()
}

pub fn exchange(state: Steering, datagram: [u8], sender: Str = in_boston) -> Response {
  resolver.decode(reply_to(state, datagram, sender) else panic("the query was ignored"))
}
