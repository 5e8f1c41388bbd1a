import addr
import ./resolver { question, with_edns }

const sample_header = Header { id: 0x1234, flags: 0x0100 }

test "a query's name is kept as it was spelled, and compared in lower case" {
  :ask(query) = read(question("WwW.gov", :aaaa)) else panic("the query wasn't read")
  expect query.header == sample_header
  expect query.question
    == Question { spelling: copy "\u{3}WwW\u{3}gov\0".bytes, type_code: 28, class: 1 }
  expect query.question.name() == name.parse("www.gov")
}

test "a query that's cut short is malformed, or ignored if it has no header" {
  whole = with_edns(question("www.gov", :a), subnet: "10.1.2.0/24")
  size = each(0..whole.size)
  expect read(whole[..size]) == if size < 12 { none } else { Request.malformed(sample_header) }
}

test "a name may have 255 bytes and a label 63, and no more" {
  expect read(question("{"a.".repeat(126)}b", :a)) is :ask(_)
  expect read(question("{"a.".repeat(126)}bb", :a)) is :malformed(_)
  expect read(question("a".repeat(63), :a)) is :ask(_)
  expect read(question("a".repeat(64), :a)) is :malformed(_)
}

test "a name that points to itself is malformed" {
  expect read([0x12, 0x34, 1, 0, 0, 1, 0, 0, 0, 0, 0, 0, 0xc0, 12, 0, 1, 0, 1]) is :malformed(_)
}

test "a query has exactly one question" {
  var bytes = question("www.gov", :a)
  bytes[5] = each(0, 2)
  expect read(bytes) is :malformed(_)
}

test "an OPT record is found after other records, and there may be only one" {
  var bytes = question("www.gov", :a)
  bytes.extend([1, 'a', 0xc0, 12, 0, 1, 0, 1, 0, 0, 0, 0, 0, 4, 1, 2, 3, 4])
  bytes[9] = 1
  expect read(with_edns(bytes, size: 900)) is :ask(query) and query.edns?.reply_size == 900
  expect read(with_edns(with_edns(bytes))) is :malformed(_)
}

type Label = List<u8> where 1 <= it.size <= 63
type Labels = List<Label> where it.size <= 3
type OtherOption = (u16, Label) where it.0 != 8

fn option_bytes(code: u16, value: [u8]) -> List<u8> {
  concat([code.be_bytes(), u16(value.size).be_bytes(), value])
}

test "any query is read as it was written, with its subnet among any other options" (
  labels: Labels,
  type_code: u16,
  class: u16,
  address: addr.Addr,
  length: u8,
  before: OtherOption?,
  after: OtherOption?,
  reply_size: u16,
  wants_dnssec: Bool,
) {
  full = address.bytes().size * 8
  subnet = addr.Net.new(address, length % (full + 1)) else panic("the length fits")
  prefix = subnet.first.bytes()[..(Int(subnet.prefix_length) + 7) / 8]
  var options = List<u8>()
  if before is some((code, value)) { options += option_bytes(code, value) }
  options += option_bytes(8, concat([
    [0, if full == 32 { 1 } else { 2 }, u8(subnet.prefix_length), 0],
    prefix,
  ]))
  if after is some((code, value)) { options += option_bytes(code, value) }

  spelling = labels.flat_map(label => concat([[u8(label.size)], label])) + [0]
  var bytes: List<u8> = [0x12, 0x34, 1, 0, 0, 1, 0, 0, 0, 0, 0, 1]
  bytes += concat([spelling, type_code.be_bytes(), class.be_bytes()])
  bytes += concat([
    [0, 0, 41],
    reply_size.be_bytes(),
    [0, 0, if wants_dnssec { 0x80 } else { 0 }, 0],
  ])
  bytes += concat([u16(options.size).be_bytes(), options])
  expect read(bytes) == :ask(Query {
    header: sample_header,
    question: Question { spelling, type_code, class },
    edns: Edns { reply_size, wants_dnssec, options: :subnet(subnet) },
  })
}
