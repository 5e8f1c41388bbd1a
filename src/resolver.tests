// The client's side of DNS, for tests. It shares no code with the server.

pub table Kind | code: u16 {
  a            | 1
  ns           | 2
  soa          | 6
  mx           | 15
  txt          | 16
  aaaa         | 28
  axfr         | 252
  any_type     | 255
}

// Builds a query with the id 0x1234 that asks for recursion.
pub fn question(host: Str, kind: Kind) -> List<u8> {
  var bytes: List<u8> = [0x12, 0x34, 1, 0, 0, 1, 0, 0, 0, 0, 0, 0]
  for label in host.split('.') {
    bytes.push(u8(label.size))
    bytes.extend(label)
  }

  bytes.push(0)
  bytes.put_be16(kind.code)
  bytes.put_be16(1)
  bytes
}
