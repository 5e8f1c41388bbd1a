// A visitor's network, which is the unit that's steered.
import addr { Addr, Net }

// An IPv4 /24 or an IPv6 /48. These are the smallest blocks that the internet routes.
pub type Network { pub readonly block: Net }

pub fn prefix_length(address: Addr) -> u8 {
  match address {
    :v4(_) => 24
    :v6(_, _) => 48
  }
}

pub fn of(address: Addr) -> Network {
  Network { block: Net.new(address, prefix_length(address)) else panic("the length fits") }
}

expect of(:v4(0x0a0102ff)).block == addr.parse_net("10.1.2.0/24")
expect of(:v6(0x2001_0db8_0001_ffff, 7)).block == addr.parse_net("2001:db8:1::/48")
