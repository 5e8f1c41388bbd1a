// Where the sites and the visitors are, from topology.json.
import addr { Addr, Net }
import json { Json }
import settings
import ./network { Network }

const earth_radius_km = 6371.0

// This size lets an explanation fit in a datagram.
pub type Label = Text where 1 <= it.size <= 63

pub type Family = ipv4 | ipv6
pub type Ipv4 = Addr where it is :v4(_), "must be an IPv4 address"
pub type Ipv6 = Addr where it is :v6(_, _), "must be an IPv6 address"
pub type Latitude = F64 where -90.0 <= it <= 90.0
pub type Longitude = F64 where -180.0 <= it <= 180.0

pub data Emergency { ipv4: Ipv4, ipv6: Ipv6? }
pub data Site { name: Label, ipv4: Ipv4, ipv6: Ipv6?, latitude: Latitude, longitude: Longitude }
pub data RegionEntry { name: Label, latitude: Latitude, longitude: Longitude, networks: List<Net> }

pub data File is Json {
  emergency: Emergency,
  sites: List<Site>,
  regions: List<RegionEntry>,
  default_region: Text,
}

// Elsewhere, a site or a region is known by its position in these lists.
pub type Topology {
  pub readonly emergency: Emergency,
  pub readonly sites: List<Site>,
  pub readonly regions: List<Text>,
  pub readonly km: List<List<Int>>,  // by region, and then by site
  blocks: addr.Table<Size>,
  default_region: Size,
}
  claim @km.size == @regions.size
  claim every row in @km { row.size == @sites.size }
  claim @default_region < @regions.size
  claim every _, region in @blocks.all { region < @regions.size }

  // If two entries shared an address, a failed site could be returned under the other's name.
  claim are_apart(@emergency, @sites)

// Whether a visitor who's given this address ends up at the site. An IPv4 address may be written as
// an IPv6 one.
pub spec fn leads_to(address: Addr, site: Site) -> Bool {
  address.unmapped() == site.ipv4 or address.unmapped() == site.ipv6?.unmapped()
}

spec fn are_apart(emergency: Emergency, sites: [Site]) -> Bool {
  every at, site in sites {
    misses(emergency.ipv4, emergency.ipv6, site)
      and every other in sites[..at] { misses(other.ipv4, other.ipv6, site) }
  }
}

spec fn misses(ipv4: Ipv4, ipv6: Ipv6?, site: Site) -> Bool {
  not leads_to(ipv4, site) and not (ipv6 is some(second) and leads_to(second, site))
}

// Returns a site's address, or the emergency site's for none. Not every site has one for IPv6.
pub fn Topology.address(self, site: Size?, family: Family) -> Addr? {
  claim if site is some(at) {
    if family == :ipv4 { result == @sites[at].ipv4 } else { result == @sites[at].ipv6 }
  } else {
    if family == :ipv4 { result == @emergency.ipv4 } else { result == @emergency.ipv6 }
  }

  match family {
    :ipv4 => if site is some(at) { @sites[at].ipv4 } else { @emergency.ipv4 }
    :ipv6 => if site is some(at) { @sites[at].ipv6 } else { @emergency.ipv6 }
  }
}

// `block` is the entry that matched, or none for a network that's in the default region.
pub data Placement { region: Size, block: Net? }

// The smallest listed block that holds the network decides.
pub fn Topology.place(self, visitor: Network) -> Placement {
  claim never panics
  claim result.region < @regions.size

  block = @blocks.supernets(visitor.block).first()
    else return Placement { region: @default_region, block: none }
  Placement { region: @blocks.get(block) else panic("supernets lists the table's keys"), block }
}

pub fn new(file: File) -> Topology fails settings.Invalid {
  claim if succeeds {
    result.emergency == file.emergency and identical(result.sites, file.sites)
  }

  check_unique("site", file.sites.map(site => site.name))
  regions: List<Text> = file.regions.map(region => region.name)
  check_unique("region", regions)
  check_addresses(file.emergency, file.sites)

  default_region = regions.find(file.default_region)
    else fail invalid("the default region {file.default_region} isn't listed")
  Topology {
    emergency: file.emergency,
    sites: file.sites,
    regions,
    km: file.regions.map(region => file.sites.map(site => distance_km(region, site))),
    blocks: index_blocks(file.regions),
    default_region,
  }
}

fn check_addresses(emergency: Emergency, sites: [Site]) {
  claim if succeeds { are_apart(emergency, sites) }

  var seen = Set<Addr>()
  add_addresses(edit seen, emergency.ipv4, emergency.ipv6)
  for at, site in sites {
    invariant are_apart(emergency, sites[..at])
    invariant has_both(seen, emergency.ipv4, emergency.ipv6)
    invariant every done in sites[..at] { has_both(seen, done.ipv4, done.ipv6) }

    add_addresses(edit seen, site.ipv4, site.ipv6)
  }
}

spec fn has_both(seen: Set<Addr>, ipv4: Ipv4, ipv6: Ipv6?) -> Bool {
  seen.has(ipv4) and if ipv6 is some(second) { seen.has(second.unmapped()) }
}

fn add_addresses(edit seen: Set<Addr>, ipv4: Ipv4, ipv6: Ipv6?) {
  add_address(edit seen, ipv4)
  if ipv6 is some(second) { add_address(edit seen, second.unmapped()) }
}

fn add_address(edit seen: Set<Addr>, address: Addr) {
  if not seen.add(address) { fail invalid("the address {address} is listed twice") }
}

fn check_unique(kind: Str, names: [Text]) {
  var seen = Set<Text>()
  for name in names {
    if not seen.add(name) { fail invalid("the {kind} {name} is listed twice") }
  }
}

fn index_blocks(regions: [RegionEntry]) -> addr.Table<Size> {
  var blocks = addr.Table<Size>.new()
  for position, region in regions {
    for block in region.networks {
      // A smaller block would put one network in two regions.
      longest = network.prefix_length(block.first)
      if block.prefix_length > longest {
        fail invalid("the block {block} is smaller than a /{longest}")
      }

      if blocks.put(block, position) is not none {
        fail invalid("the block {block} is listed twice")
      }
    }
  }

  blocks
}

// The great-circle distance, by the haversine formula.
fn distance_km(region: RegionEntry, site: Site) -> Int {
  (from, to) = (region.latitude.to_radians(), site.latitude.to_radians())
  across = (site.longitude - region.longitude).to_radians()
  haversine =
    ((to - from) / 2.0).sin().powi(2) + from.cos() * to.cos() * (across / 2.0).sin().powi(2)

  // Rounding can take it just past 1 for opposite points of the globe.
  angle = 2.0 * haversine.clamp(0.0, 1.0).sqrt().asin()
  (angle * earth_radius_km).round().to_int() else panic("coordinates are finite")
}

fn invalid(reason: LogLine) -> settings.Invalid { settings.invalid("topology.json", reason) }
