// The client's side of DNS, for tests. It shares no code with the server.

import addr
import cursor { Cursor }

pub table Kind | code: u16 {
  a            | 1
  ns           | 2
  soa          | 6
  mx           | 15
  txt          | 16
  aaaa         | 28
  axfr         | 252
  any_type     | 255
}

// Builds a query with the id 0x1234 that asks for recursion.
pub fn question(host: Str, kind: Kind) -> List<u8> {
  var bytes: List<u8> = [0x12, 0x34, 1, 0, 0, 1, 0, 0, 0, 0, 0, 0]
  for label in host.split('.') {
    bytes.push(u8(label.size))
    bytes.extend(label)
  }

  bytes.push(0)
  bytes.put_be16(kind.code)
  bytes.put_be16(1)
  bytes
}

// Adds an OPT record to a query.
pub fn with_edns(query: [u8], subnet: Str? = none, size: u16 = 1232, version: u8 = 0) -> List<u8> {
  var option = List<u8>()
  if subnet is some(text) {
    block = addr.parse_net(text) else panic("{text} isn't a network")
    address = block.first.bytes()
    kept = address[..(Int(block.prefix_length) + 7) / 8]
    family: u8 = if address.size == 4 { 1 } else { 2 }
    option = concat([[0, 8, 0, u8(4 + kept.size), 0, family, u8(block.prefix_length), 0], kept])
  }

  var bytes =
    concat([query, [0, 0, 41], size.be_bytes(), [0, version, 0, 0, 0, u8(option.size)], option])
  bytes[11] += 1
  bytes
}

// Each record is a line such as "www.agency.test 60 A 192.0.2.1".
pub data Response {
  code: Int,
  is_authoritative: Bool,
  is_truncated: Bool,
  answers: List<Text>,
  authorities: List<Text>,
  options: List<u8>? = none,  // the body of the OPT record
}

// Returns the one answer without its name, such as "60 A 192.0.2.10".
pub fn Response.answer_for(self, host: Str) -> Text {
  [record] = @answers else panic("there should be one answer")
  record.strip_prefix("{host} ") else panic("{record} is about another host")
}

pub fn decode(message: [u8]) -> Response {
  read_response(message) catch e { panic("the reply is cut short: {e}") }
}

fn read_response(message: [u8]) -> Response {
  var input = cursor.new(message)
  expect input.be16() == 0x1234
  flags = input.be16()
  expect (flags & 0x8000) != 0
  counts = [input.be16(), input.be16(), input.be16(), input.be16()]
  for _ in 0..counts[0] {
    _ = read_name(message, edit input)
    _ = input.be32()
  }

  var response = Response {
    code: flags & 15,
    is_authoritative: (flags & 0x0400) != 0,
    is_truncated: (flags & 0x0200) != 0,
    answers: [],
    authorities: [],
  }

  for _ in 0..counts[1] { response.answers.push(read_record(message, edit input)) }
  for _ in 0..counts[2] { response.authorities.push(read_record(message, edit input)) }
  for _ in 0..counts[3] {
    expect response.options is none and input.bytes(5) == [0, 0, 41, 0x04, 0xd0]
    response.code += Int(input.be32() >> 24) * 16
    response.options = copy input.bytes(input.be16())
  }

  expect input.is_at_end()
  response
}

fn read_name(message: [u8], edit input: Cursor) -> Text {
  var labels = List<Text>()
  loop {
    size = input.u8()
    if size == 0 { return labels.join(".") }
    if size >= 0xc0 {
      var earlier = cursor.new(message[Int(size & 0x3f) * 256 + input.u8()..])
      labels.push(read_name(message, edit earlier))
      return labels.join(".")
    }

    labels.push(input.bytes(size).utf8_lossy())
  }
}

fn read_record(message: [u8], edit input: Cursor) -> Text {
  owner = read_name(message, edit input)
  code = input.be16()
  expect input.be16() == 1
  ttl = input.be32()
  var body = cursor.new(input.bytes(input.be16()))
  value = match code {
    1 => "A {addr.from_bytes(body.bytes(4)) else panic("not an address")}"
    28 => "AAAA {addr.from_bytes(body.bytes(16)) else panic("not an address")}"
    16 => {
      var lines = List<Text>()
      while not body.is_at_end() { lines.push(body.bytes(body.u8()).utf8_lossy()) }
      "TXT {lines.join("|")}"
    }
    2 => "NS {read_name(message, edit body)}"
    6 => {
      names = "{read_name(message, edit body)} {read_name(message, edit body)}"
      _ = body.bytes(16)
      "SOA {names} {body.be32()}"
    }
    else => panic("an unexpected type of record")
  }

  expect body.is_at_end()
  "{owner} {ttl} {value}"
}
