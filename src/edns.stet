// The OPT record (RFC 6891), and its option by which a resolver names the visitor's network
// (RFC 7871).
import addr { Net }
import cursor
import ./layout

pub const type_code: u16 = 41

// The size of reply that every client takes, and the largest that's safe from fragmentation.
pub const min_reply_size = 512
pub const max_reply_size = 1232

const subnet_option: u16 = 8
const dnssec_flag: u32 = 0x8000

pub type Options = plain | subnet(Net) | unknown_version | malformed

pub data Edns { reply_size: u16, wants_dnssec: Bool, options: Options }

type BadOption {}

// An OPT record keeps its size and its flags where other records have a class and a lifetime.
pub fn read(reply_size: u16, flags: u32, body: [u8]) -> Edns {
  version = (flags >> 16) & 0xff
  options: Options = if version != 0 {
    :unknown_version
  } else {
    read_options(body) catch _ { :malformed }
  }

  Edns { reply_size, wants_dnssec: (flags & dnssec_flag) != 0, options }
}

fn read_options(body: [u8]) -> Options {
  var input = cursor.new(body), options = Options.plain
  while not input.is_at_end() {
    code = input.be16()
    value = input.bytes(input.be16())
    if code != subnet_option { continue }
    if options is :subnet(_) { fail BadOption {} }
    options = :subnet(read_subnet(value) else fail BadOption {})
  }

  options
}

// The address has just the bytes that its prefix needs, and no bits set after the prefix.
fn read_subnet(value: [u8]) -> Net? {
  claim if result is some(subnet) {
    value.size >= 4
      and value[..2] == [0, if subnet.first is :v4(_) { 1 } else { 2 }]
      and value[2] == subnet.prefix_length
      and value[4..].is_prefix_of(addr.bytes_of(subnet.first))
      and (value.size - 4) * 8 >= subnet.prefix_length
  }

  if value.size < 4 { return none }
  full_size = match try value.be16(0) {
    1 => 4
    2 => 16
    else => return none
  }

  length = Int(value[2])
  var bytes = copy value[4..]
  if length > full_size * 8 or bytes.size != length.ceil_div(8) { return none }
  bytes.grow_to(full_size, 0)
  address = try addr.from_bytes(bytes)
  subnet = try Net.new(address, length)
  if subnet.first == address { subnet } else { none }
}

// Writes the OPT record that answers this one. `high_code` is the outcome's bits above the lowest
// four, and `scope` is how many bits of the subnet the answer depends on.
pub fn Edns.write_reply(self, edit out: List<u8>, high_code: u8, scope: u8) {
  claim out == old out + layout.opt_record(self, high_code, scope)

  out.push(0)  // the root's name
  out.put_be16(type_code)
  out.put_be16(max_reply_size)
  out.put_be32((u32(high_code) << 24) | (if @wants_dnssec { dnssec_flag } else { 0 }))
  :subnet(subnet) = @options else return out.put_be16(0)

  size = Int(subnet.prefix_length).ceil_div(8)
  out.put_be16(u16(8 + size))
  out.put_be16(subnet_option)
  out.put_be16(u16(4 + size))
  out.put_be16(if subnet.first is :v4(_) { 1 } else { 2 })
  out.push(u8(subnet.prefix_length))
  out.push(scope)
  out.extend(subnet.first.bytes()[..size])
}
