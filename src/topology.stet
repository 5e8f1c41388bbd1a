// Where the sites and the visitors are, from topology.json.
import addr { Addr, Net }
import json { Json }
import settings
import ./network { Network }

const earth_radius_km = 6371.0

// This size lets an explanation fit in a datagram.
pub type Label = Text where 1 <= it.size <= 63

pub type Family = ipv4 | ipv6
pub type Ipv4 = Addr where it is :v4(_), "must be an IPv4 address"
pub type Ipv6 = Addr where it is :v6(_, _), "must be an IPv6 address"
pub type Latitude = F64 where -90.0 <= it <= 90.0
pub type Longitude = F64 where -180.0 <= it <= 180.0

pub data Emergency { ipv4: Ipv4, ipv6: Ipv6? }
pub data Site { name: Label, ipv4: Ipv4, ipv6: Ipv6?, latitude: Latitude, longitude: Longitude }
pub data RegionEntry { name: Label, latitude: Latitude, longitude: Longitude, networks: List<Net> }

pub data File is Json {
  emergency: Emergency,
  sites: List<Site>,
  regions: List<RegionEntry>,
  default_region: Text,
}

// Elsewhere, a site or a region is known by its position in these lists.
pub type Topology {
  pub readonly emergency: Emergency,
  pub readonly sites: List<Site>,
  pub readonly regions: List<Text>,
  pub readonly km: List<List<Int>>,  // by region, and then by site
  blocks: addr.Table<Size>,
  default_region: Size,
}
  claim @km.size == @regions.size
  claim every row in @km { row.size == @sites.size }

// Returns a site's address, or the emergency site's for none. Not every site has one for IPv6.
pub fn Topology.address(self, site: Size?, family: Family) -> Addr? {
  claim if site is some(at) {
    if family == :ipv4 { result == @sites[at].ipv4 } else { result == @sites[at].ipv6 }
  } else {
    if family == :ipv4 { result == @emergency.ipv4 } else { result == @emergency.ipv6 }
  }

  match family {
    :ipv4 => if site is some(at) { @sites[at].ipv4 } else { @emergency.ipv4 }
    :ipv6 => if site is some(at) { @sites[at].ipv6 } else { @emergency.ipv6 }
  }
}

// `block` is the entry that matched, or none for a network that's in the default region.
pub data Placement { region: Size, block: Net? }

// The smallest listed block that holds the network decides.
pub fn Topology.place(self, visitor: Network) -> Placement {
  block = @blocks.supernets(visitor.block).first()
    else return Placement { region: @default_region, block: none }
  Placement { region: @blocks.get(block) else panic("supernets lists the table's keys"), block }
}

pub fn new(file: File) -> Topology fails settings.Invalid {
  check_unique("site", file.sites.map(site => site.name))
  regions: List<Text> = file.regions.map(region => region.name)
  check_unique("region", regions)

  // If two entries shared an address, a failed site could be returned under the other's name.
  var addresses = addresses_of(file.emergency.ipv4, file.emergency.ipv6)
  for site in file.sites { addresses.append(addresses_of(site.ipv4, site.ipv6)) }
  check_unique("address", addresses)

  default_region = regions.find(file.default_region)
    else fail invalid("the default region {file.default_region} isn't listed")
  Topology {
    emergency: file.emergency,
    sites: file.sites,
    regions,
    km: file.regions.map(region => file.sites.map(site => distance_km(region, site))),
    blocks: index_blocks(file.regions),
    default_region,
  }
}

fn addresses_of(ipv4: Ipv4, ipv6: Ipv6?) -> List<Text> {
  if ipv6 is some(second) { ["{ipv4}", "{second.unmapped()}"] } else { ["{ipv4}"] }
}

fn check_unique(kind: Str, names: [Text]) {
  var seen = Set<Text>()
  for name in names {
    if not seen.add(name) { fail invalid("the {kind} {name} is listed twice") }
  }
}

fn index_blocks(regions: [RegionEntry]) -> addr.Table<Size> {
  var blocks = addr.Table<Size>.new()
  for position, region in regions {
    for block in region.networks {
      // A smaller block would put one network in two regions.
      longest = network.prefix_length(block.first)
      if block.prefix_length > longest {
        fail invalid("the block {block} is smaller than a /{longest}")
      }

      if blocks.put(block, position) is not none {
        fail invalid("the block {block} is listed twice")
      }
    }
  }

  blocks
}

// The great-circle distance, by the haversine formula.
fn distance_km(region: RegionEntry, site: Site) -> Int {
  (from, to) = (region.latitude.to_radians(), site.latitude.to_radians())
  across = (site.longitude - region.longitude).to_radians()
  haversine =
    ((to - from) / 2.0).sin().powi(2) + from.cos() * to.cos() * (across / 2.0).sin().powi(2)

  // Rounding can take it just past 1 for opposite points of the globe.
  angle = 2.0 * haversine.clamp(0.0, 1.0).sqrt().asin()
  (angle * earth_radius_km).round().to_int() else panic("coordinates are finite")
}

fn invalid(reason: LogLine) -> settings.Invalid { settings.invalid("topology.json", reason) }
