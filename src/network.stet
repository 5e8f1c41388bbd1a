// A visitor's network, which is the unit that's steered.
import addr { Addr, Net }
import xxh

// An IPv4 /24 or an IPv6 /48. These are the smallest blocks that the internet routes.
pub type Network { pub readonly block: Net }

pub fn prefix_length(address: Addr) -> u8 {
  match address {
    :v4(_) => 24
    :v6(_, _) => 48
  }
}

// An IPv4 address that's written as IPv6 follows the 96 bits of ::ffff:0:0/96.
pub fn padding_length(address: Addr) -> u8 {
  if address.unmapped() == address { 0 } else { 96 }
}

pub fn of(address: Addr) -> Network {
  claim never panics
  claim result.block.prefix_length == if address.unmapped() is :v4(_) { 24 } else { 48 }

  plain = address.unmapped()
  Network { block: Net.new(plain, prefix_length(plain)) else panic("the length fits") }
}

// How many bits of a subnet, as it was written, a resolver has to match before it reuses an answer.
pub fn scope(first: Addr) -> u8 {
  // ::/48 holds ::ffff:0:0/96, whose addresses are in other networks.
  if of(first) == of(:v6(0, 0)) { return 128 }
  padding_length(first) + prefix_length(first.unmapped())
}

// Whether two addresses are in one /24, or in one /48. An IPv4 one may be written as IPv6.
pub spec fn are_neighbors(a: Addr, b: Addr) -> Bool {
  match a.unmapped() {
    :v4(number) => b.unmapped() is :v4(other) and number / 256 == other / 256
    :v6(high, _) => b.unmapped() is :v6(other, _) and high / 65_536 == other / 65_536
  }
}

pub proof fn neighbors_and_no_others_share_a_network(a: Addr, b: Addr) {
  claim (of(a) == of(b)) == are_neighbors(a, b)
}

// Spreads networks evenly over 0 to `count - 1`, or gives 0 if `count` is 0. It has no seed, so
// that every server agrees. It scales the hash, where a remainder would move nearly every network
// each time that a forecast changed.
pub fn Network.ticket(self, count: u32) -> u32 {
  claim result < count or result == 0

  // Each ticket stands for an equal part of the 2^32 hashes.
  claim result << 32 <= xxh.xxh32(@block.first.bytes()) * count < (result + 1) << 32

  hash = xxh.xxh32(@block.first.bytes())
  u32((u64(hash) * u64(count)) >> 32)
}

expect of(:v4(0x0a0102ff)).block == addr.parse_net("10.1.2.0/24")
expect of(:v6(0x2001_0db8_0001_ffff, 7)).block == addr.parse_net("2001:db8:1::/48")

// Servers of different versions have to agree while they're being upgraded.
expect of(:v4(0x0a0102ff)).ticket(u32.max_value()) == 2_759_071_728
expect of(:v6(0x2001_0db8_0001_ffff, 7)).ticket(u32.max_value()) == 4_154_635_726
