// Puts datagrams to the code that answers them, with no socket, clock or files.
import ./answer { Caller }
import ./query
import ./resolver { Response }
import ./samples { address_of }
import ./steering { Steering }

const in_boston = "10.1.0.1"

// Returns the reply's bytes, or none if the datagram is ignored.
pub fn reply_to(state: Steering, datagram: [u8], sender: Str = in_boston) -> List<u8>? {
  request = try query.read(datagram)
  answer.respond(state, Caller { address: address_of(sender) }, request).encode()
}

pub fn exchange(state: Steering, datagram: [u8], sender: Str = in_boston) -> Response {
  resolver.decode(reply_to(state, datagram, sender) else panic("the query was ignored"))
}
