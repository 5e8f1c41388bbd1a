// The bytes that a resolver should get for an address query (RFC 1035, 3596, 6891 and 7871).
//
// It's only for claims. It spells out the standards' numbers and calls none of the code that writes
// a reply, so that a slip there can't change both.
import addr { Addr, Net }
import ./edns { Edns }
import ./query { Header, Query, Question }

// A whole reply that gives the query's name one address for `ttl` seconds.
pub spec fn address_reply(query: Query, address: Addr, ttl: Int, scope: u8) -> [u8] {
  claim result.size <= 512  // So every resolver takes it.

  front = success_header(query.header, query.edns is not none) + question_section(query.question)
  back = if query.edns is some(extension) { opt_record(extension, 0, scope) } else { [] }
  front + address_record(address, ttl) + back
}

// It's an authoritative response that isn't truncated, with no error and one answer.
pub spec fn success_header(asked: Header, has_opt: Bool) -> [u8] {
  number(asked.id, 2)
    + number(0x8400 | (asked.flags & 0x7910), 2)
    + [0, 1, 0, 1, 0, 0, 0, if has_opt { 1 } else { 0 }]
}

pub spec fn question_section(question: Question) -> [u8] {
  question.spelling + number(question.type_code, 2) + number(question.class, 2)
}

pub spec fn has_no_answers(reply: [u8]) -> Bool { appears_at(reply, [0, 0], 6) }

// Its name is a pointer to the question's.
pub spec fn address_record(address: Addr, ttl: Int) -> [u8] {
  (type_code, size) = if address is :v4(_) { (1, 4) } else { (28, 16) }
  [0xc0, 12]
    + number(type_code, 2)
    + [0, 1]
    + number(ttl, 4)
    + number(size, 2)
    + addr.bytes_of(address)
}

pub spec fn opt_record(asked: Edns, high_code: u8, scope: u8) -> [u8] {
  options = if asked.options is :subnet(subnet) { subnet_option(subnet, scope) } else { [] }
  [0, 0, 41]
    + number(1232, 2)
    + [high_code, 0, if asked.wants_dnssec { 0x80 } else { 0 }, 0]
    + number(options.size, 2)
    + options
}

// It repeats the query's subnet, with the scope.
spec fn subnet_option(subnet: Net, scope: u8) -> [u8] {
  whole = addr.bytes_of(subnet.first)
  prefix = whole[..min((subnet.prefix_length + 7) / 8, whole.size)]
  family: u8 = if subnet.first is :v4(_) { 1 } else { 2 }
  [0, 8] + number(4 + prefix.size, 2) + [0, family, u8(subnet.prefix_length), scope] + prefix
}

spec fn number(value: Int, size: Size) -> [u8] { big_endian_bytes(max(value, 0), size) }
