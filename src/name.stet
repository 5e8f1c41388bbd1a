// Domain names, in the form that a DNS message gives them (RFC 1035, section 3.1).

pub const max_label_size = 63
pub const max_name_size = 255

const host_characters = ascii_set_where(c => c is 'a'..='z' | 'A'..='Z' | '0'..='9' | '-' | '_')

// Each label follows its length, and a zero ends the name. It's kept in lower case, so that `==`
// compares names as DNS does.
pub type Name { pub readonly wire: List<u8> }

// No length is high enough to be taken for a capital letter.
pub fn from_wire(wire: [u8]) -> Name { Name { wire: wire.lower_ascii() } }

// Reads a name such as "www.agency.example", with or without its final dot.
pub fn parse(text: Str) -> Name? {
  var wire = List<u8>()
  for label in text.trim_suffix(".").split('.') {
    if not 1 <= label.size <= max_label_size { return none }
    if not label.bytes.all(c => host_characters.has(c)) { return none }
    wire.push(u8(label.size))
    wire.extend(label)
  }

  wire.push(0)
  if wire.size > max_name_size { none } else { from_wire(wire) }
}

expect parse("Www.Gov.")?.wire == [3, 'w', 'w', 'w', 3, 'g', 'o', 'v', 0]
expect parse(each("", ".", "a..b", "a b", "é", "a".repeat(64))) is none
expect parse("{"a.".repeat(126)}b") is not none
expect parse("{"a.".repeat(126)}bb") is none
