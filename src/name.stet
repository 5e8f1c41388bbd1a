// Domain names, in the form that a DNS message gives them (RFC 1035, section 3.1).

pub const max_label_size = 63
pub const max_name_size = 255

const host_characters = ascii_set_where(c => c is 'a'..='z' | 'A'..='Z' | '0'..='9' | '-' | '_')

// Each label follows its length, and a zero ends the name. It's kept in lower case, so that `==`
// compares names as DNS does.
pub type Name { pub readonly wire: List<u8> }

// No length is high enough to be taken for a capital letter.
pub fn from_wire(wire: [u8]) -> Name { Name { wire: wire.lower_ascii() } }

// Reads a name such as "www.agency.example", with or without its final dot.
pub fn parse(text: Str) -> Name? {
  var wire = List<u8>()
  for label in text.trim_suffix(".").split('.') {
    if not 1 <= label.size <= max_label_size { return none }
    if not label.bytes.all(c => host_characters.has(c)) { return none }
    wire.push(u8(label.size))
    wire.extend(label)
  }

  wire.push(0)
  if wire.size > max_name_size { none } else { from_wire(wire) }
}

// Returns the name without its first label, or none for the root.
pub fn Name.parent(self) -> Name? {
  rest = try @wire.slice(1 + Int(try @wire.first()), @wire.size)
  if rest.is_empty() { none } else { Name { wire: rest } }
}

// Whether this is `domain` or a name below it. It goes label by label, since a label may hold bytes
// that look like the start of another.
pub fn Name.is_within(self, domain: Name) -> Bool {
  claim if self == domain { result }

  var at = 0
  while @wire.size - at > domain.wire.size { at += 1 + Int(@wire[at]) }
  @wire.slice(at, @wire.size) == domain.wire
}

expect parse("Www.Gov.")?.wire == [3, 'w', 'w', 'w', 3, 'g', 'o', 'v', 0]
expect parse(each("", ".", "a..b", "a b", "é", "a".repeat(64))) is none
expect parse("{"a.".repeat(126)}b") is not none
expect parse("{"a.".repeat(126)}bb") is none
expect parse("www.gov")?.parent() == parse("gov")
expect from_wire([0]).parent() is none

test "a name is within a domain only by whole labels" {
  domain = from_wire([3, 'g', 'o', 'v', 0])
  expect domain.is_within(domain)
  expect from_wire([1, 'a', 3, 'G', 'O', 'V', 0]).is_within(domain)
  expect not from_wire([5, 'a', 3, 'g', 'o', 'v', 0]).is_within(domain)
  expect not from_wire([0]).is_within(domain)
}
