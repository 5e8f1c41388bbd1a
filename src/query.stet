// Reads a DNS query from a datagram that anyone may have sent (RFC 1035, section 4.1).
import cursor { Cursor }
import ./edns { Edns }
import ./layout
import ./name { Name, max_label_size, max_name_size }

pub const header_size = 12
pub const response_flag: u16 = 0x8000
pub const opcode_mask: u16 = 0x7800

pub const internet_class: u16 = 1

// The types of record that the server treats specially.
pub table RecordType   | code: u16 {
  a                    | 1
  ns                   | 2
  soa                  | 6
  txt                  | 16
  aaaa                 | 28
  incremental_transfer | 251
  transfer             | 252
  everything           | 255
}

pub data Header { id: u16, flags: u16 }

pub type Spelling = List<u8> where it.size <= max_name_size

// A reply repeats `spelling`, since a resolver may mix the name's case to detect forgeries.
pub data Question { spelling: Spelling, type_code: u16, class: u16 }

pub fn Question.name(self) -> Name {
  claim result.wire == @spelling.lower_ascii()

  name.from_wire(@spelling)
}

pub fn Question.record_type(self) -> RecordType? {
  RecordType.all.first_where(record_type => record_type.code == @type_code)
}

pub data Query { header: Header, question: Question, edns: Edns? }

pub type Request =
  | ask(Query)
  | malformed(Header)
  | unsupported(Header)  // an update, a notification or another operation that isn't a query

type Malformed {}

// Returns none for a datagram that mustn't be answered. Two servers that answered each other's
// replies would never stop.
pub fn read(datagram: [u8]) -> Request? {
  claim never panics

  // Only a scrap or a reply is ignored.
  claim (result is none) == (datagram.size < 12 or datagram[2] >= 0x80)

  // The id and the question that the reply repeats are the datagram's.
  claim if result is some(:ask(query)) {
    datagram.be16(0) == query.header.id
      and appears_at(datagram, layout.question_section(query.question), 12)
  }

  if datagram.size < header_size { return none }
  header = Header { id: try datagram.be16(0), flags: try datagram.be16(2) }
  if (header.flags & response_flag) != 0 { return none }
  if (header.flags & opcode_mask) != 0 { return :unsupported(header) }
  :ask(read_sections(header, datagram[4..])) catch _ { :malformed(header) }
}

// `bytes` begins with the header's four counts.
fn read_sections(header: Header, bytes: [u8]) -> Query {
  claim if succeeds {
    result.header == header and appears_at(bytes, layout.question_section(result.question), 8)
  }

  var input = cursor.new(bytes)
  if input.be16() != 1 { fail Malformed {} }
  other_count = Int(input.be16()) + input.be16()
  additional_count = input.be16()
  question = Question {
    spelling: read_name(edit input),
    type_code: input.be16(),
    class: input.be16(),
  }

  // Of the records that follow, only an OPT record matters.
  var extension: Edns? = none
  for at in 0..other_count + additional_count {
    is_root = skip_name(edit input)
    (type_code, class, ttl) = (input.be16(), input.be16(), input.be32())
    body = input.bytes(input.be16())
    if type_code != edns.type_code { continue }
    if at < other_count or not is_root or extension is not none { fail Malformed {} }
    extension = edns.read(class, ttl, body)
  }

  Query { header, question, edns: extension }
}

// Returns true if the name was the root's. It may end with a pointer, which isn't followed.
fn skip_name(edit input: Cursor) -> Bool {
  var size = input.u8()
  is_root = size == 0
  while 1 <= size <= max_label_size {
    _ = input.bytes(size)
    size = input.u8()
  }

  if size >= 0xc0 { _ = input.u8() } else if size != 0 { fail Malformed {} }
  is_root
}

// The question's name comes first in a message, so there's no earlier one that it could point to.
fn read_name(edit input: Cursor) -> List<u8> {
  claim if succeeds { old input.rest == result + input.rest }

  var wire = List<u8>()
  loop {
    size = input.u8()
    if size > max_label_size or wire.size + 1 + size > max_name_size { fail Malformed {} }
    wire.push(size)
    if size == 0 { return wire }
    wire.extend(input.bytes(size))
  }
}
