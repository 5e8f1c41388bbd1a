// Writes a DNS reply (RFC 1035, section 4.1).
import addr { Addr }
import ./edns { Edns }
import ./layout
import ./name { Name }
import ./query {
  Header, Query, Question, RecordType, header_size, internet_class, opcode_mask, response_flag,
}
import ./zone { Ttl }

const authoritative_flag: u16 = 0x0400
const truncated_flag: u16 = 0x0200
const pointer_mark = 0xc000

// A record begins with a pointer to its name, and its type, class, lifetime and size.
const record_overhead = 12

// A reply repeats the query's opcode, and its flags "recursion desired" and "checking disabled".
const repeated_flags: u16 = opcode_mask | 0x0100 | 0x0010

// An SOA record's serial number and its times to refresh, retry and expire. Only a zone transfer
// would use them, and there are none.
const transfer_settings: [u32] = [1, 3600, 600, 604_800]

pub table Outcome | code: u16 | is_authoritative: Bool {
  no_error        | 0         | true
  format_error    | 1         | false
  no_such_name    | 3         | true
  not_implemented | 4         | false
  refused         | 5         | false
  unknown_version | 16        | false
}

// One of a TXT record's strings.
pub type Line = Text where it.size <= 255

pub type Value =
  | address(Addr)
  | text(List<Line>)
  | name_server(Name)
  | authority(primary: Name, contact: Name)

pub data Record { owner: Name, ttl: Ttl, value: Value }

pub data Reply {
  header: Header,
  outcome: Outcome,
  question: Question? = none,
  answers: List<Record> = [],
  authorities: List<Record> = [],
  edns: Edns? = none,  // the query's
  scope: u8 = 0,       // how many bits of the visitor's address the answer depends on
}

fn Reply.max_size(self) -> Int {
  offered = @edns?.reply_size else return edns.min_reply_size
  Int(offered).clamp(edns.min_reply_size, edns.max_reply_size)
}

// How many bytes of data would fit in one more record about the question's name.
pub fn Reply.room(self) -> Int { @max_size() - @encode().size - record_overhead }

// Whether `bytes` are as the standards have them, if the reply gives one address and nothing else.
spec fn Reply.is_laid_out_in(self, bytes: [u8]) -> Bool {
  question = @question else return true
  [record] = @answers else return true
  :address(address) = record.value else return true
  if @outcome == :no_error and @authorities.is_empty() and record.owner == question.name() {
    query = Query { header: @header, question, edns: @edns }
    bytes == layout.address_reply(query, address, record.ttl, @scope)
  }
}

// A reply that's too long for a datagram is sent without its records, and marked as truncated.
pub fn Reply.encode(self) -> List<u8> {
  // An address is never truncated away, and goes out with its lifetime and its scope.
  claim @is_laid_out_in(result)
  claim if @answers.is_empty() { layout.has_no_answers(result) }

  whole = @encode_with(@answers, @authorities, 0)
  if whole.size <= @max_size() { whole } else { @encode_with([], [], truncated_flag) }
}

fn Reply.encode_with(self, answers: [Record], authorities: [Record], more_flags: u16) -> List<u8> {
  claim if answers == @answers and authorities == @authorities and more_flags == 0 {
    @is_laid_out_in(result)
  }

  claim if answers.is_empty() { layout.has_no_answers(result) }

  var out = @encode_header(answers.size, authorities.size, more_flags)
  if @question is some(question) {
    out.extend(question.spelling)
    out.put_be16(question.type_code)
    out.put_be16(question.class)
    asked = question.name()
    write_records(edit out, answers, asked)
    write_records(edit out, authorities, asked)
  }

  if @edns is some(extension) {
    extension.write_reply(edit out, u8(@outcome.code >> 4), @scope)
  }

  out
}

fn Reply.encode_header(self, answers: Size, authorities: Size, more_flags: u16) -> List<u8> {
  claim if answers == 0 { layout.has_no_answers(result) }
  claim if @outcome == :no_error
      and @question is not none
      and (answers, authorities, more_flags) == (1, 0, 0) {
    result == layout.success_header(@header, @edns is not none)
  }

  var flags = response_flag | (@header.flags & repeated_flags) | more_flags | (@outcome.code & 0xf)
  if @outcome.is_authoritative { flags |= authoritative_flag }

  var out = List<u8>()
  out.put_be16(@header.id)
  out.put_be16(flags)
  out.put_be16(if @question is none { 0 } else { 1 })
  out.put_be16(u16(answers))
  out.put_be16(u16(authorities))
  out.put_be16(if @edns is none { 0 } else { 1 })
  out
}

fn write_records(edit out: List<u8>, records: [Record], asked: Name) {
  claim (old out).is_prefix_of(out)
  claim if records.is_empty() { out == old out }
  claim if records is [record] and record.value is :address(address) and record.owner == asked {
    out == old out + layout.address_record(address, record.ttl)
  }

  for record in records { record.write(edit out, asked) }
}

fn Record.write(self, edit out: List<u8>, asked: Name) {
  claim if @value is :address(address) and @owner == asked {
    out == old out + layout.address_record(address, @ttl)
  }

  write_name(edit out, @owner, asked)
  out.put_be16(@value.record_type().code)
  out.put_be16(internet_class)
  out.put_be32(u32(@ttl))

  var body = List<u8>()
  match @value {
    :address(address) => body.extend(address.bytes())
    :text(lines) => for line in lines {
      body.push(u8(line.size))
      body.extend(line)
    }
    :name_server(server) => write_name(edit body, server, asked)
    :authority(primary, contact) => {
      write_name(edit body, primary, asked)
      write_name(edit body, contact, asked)
      for number in transfer_settings { body.put_be32(number) }
      body.put_be32(u32(@ttl))  // how long to remember that a name or a record doesn't exist
    }
  }

  out.put_be16(u16(body.size))
  out.extend(body)
}

fn Value.record_type(self) -> RecordType {
  match self {
    :address(:v4(_)) => :a
    :address(:v6(_, _)) => :aaaa
    :text(_) => :txt
    :name_server(_) => :ns
    :authority(_, _) => :soa
  }
}

// A name that the question ends with is written as a pointer into the question.
fn write_name(edit out: List<u8>, written: Name, asked: Name) {
  if asked.is_within(written) {
    out.put_be16(u16(pointer_mark + header_size + asked.wire.size - written.wire.size))
  } else {
    out.extend(written.wire)
  }
}
