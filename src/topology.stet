// Where the sites, the services and the visitors are, from topology.json.
import addr { Addr, Net }
import json { Json }
import settings
import ./name { Name }
import ./network { Network }
import ./zone { Zone }

const earth_radius_km = 6371.0
const service_characters = ascii_set_where(c => c is 'a'..='z' | 'A'..='Z' | '0'..='9' | '-')

// This size lets an explanation fit in a datagram.
pub type Label = Text where 1 <= it.size <= 63

pub type ServiceName = Text
  where 1 <= it.size <= 63 and it.bytes.all(c => service_characters.has(c)),
    "must be 1 to 63 ASCII letters, digits and hyphens"

pub type Family = ipv4 | ipv6
pub type Ipv4 = Addr where it is :v4(_), "must be an IPv4 address"
pub type Ipv6 = Addr where it is :v6(_, _), "must be an IPv6 address"
pub type Latitude = F64 where -90.0 <= it <= 90.0
pub type Longitude = F64 where -180.0 <= it <= 180.0

pub data Emergency { ipv4: Ipv4, ipv6: Ipv6? }
pub data Site { name: Label, ipv4: Ipv4, ipv6: Ipv6?, latitude: Latitude, longitude: Longitude }
pub data RegionEntry { name: Label, latitude: Latitude, longitude: Longitude, networks: List<Net> }

pub data Service { name: ServiceName, hosts: List<Text>, sites: List<Text>, emergency: Emergency? }

pub data File is Json {
  emergency: Emergency,
  sites: List<Site>,
  regions: List<RegionEntry>,
  default_region: Text,
  services: List<Service> = [],
}

// Hosts that are steered together. They're one service's, or else all those that are in no service.
pub data Group { service: ServiceName?, sites: Set<Text>, emergency: Emergency }

// The position of the group that has no service. The services follow it.
pub const common_group: Size = 0

// The name of a service at one site, in the health report.
pub fn service_at(site: Label, service: ServiceName) -> Text {
  claim result.bytes == site.bytes + ['/'] + service.bytes

  "{site}/{service}"
}

// Elsewhere, a site, a region or a group is known by its position in these lists.
pub type Topology {
  pub readonly sites: List<Site>,
  pub readonly regions: List<Text>,
  pub readonly km: List<List<Int>>,  // by region, and then by site
  pub readonly groups: List<Group>,
  service_hosts: Map<Name, Size>,
  blocks: addr.Table<Size>,
  default_region: Size,
}
  claim @km.size == @regions.size
  claim every row in @km { row.size == @sites.size }
  claim @default_region < @regions.size
  claim every _, region in @blocks.all { region < @regions.size }
  claim common_group < @groups.size
  claim every _, group in @service_hosts { group < @groups.size }

  // If two entries shared an address, a failed site could be returned under the other's name.
  claim every group in @groups { are_apart(group.emergency, @sites) }

  // So no entry in the health report is about two things.
  claim every group in @groups { group.service is none or have_no_slash(@sites) }

spec fn have_no_slash(sites: [Site]) -> Bool {
  every site in sites { not site.name.bytes.has('/') }
}

// Whether a visitor who's given this address ends up at the site. An IPv4 address may be written as
// an IPv6 one.
pub spec fn leads_to(address: Addr, site: Site) -> Bool {
  address.unmapped() == site.ipv4 or address.unmapped() == site.ipv6?.unmapped()
}

spec fn are_apart(emergency: Emergency, sites: [Site]) -> Bool {
  every at, site in sites {
    misses(emergency.ipv4, emergency.ipv6, site)
      and every other in sites[..at] { misses(other.ipv4, other.ipv6, site) }
  }
}

spec fn misses(ipv4: Ipv4, ipv6: Ipv6?, site: Site) -> Bool {
  not leads_to(ipv4, site) and not (ipv6 is some(second) and leads_to(second, site))
}

// Returns a site's address, or the group's emergency one for none. Not all have one for IPv6.
pub fn Topology.address(self, group: Size, site: Size?, family: Family) -> Addr? {
  claim if site is some(at) {
    if family == :ipv4 { result == @sites[at].ipv4 } else { result == @sites[at].ipv6 }
  } else {
    emergency = @groups[group].emergency
    if family == :ipv4 { result == emergency.ipv4 } else { result == emergency.ipv6 }
  }

  match family {
    :ipv4 => if site is some(at) { @sites[at].ipv4 } else { @groups[group].emergency.ipv4 }
    :ipv6 => if site is some(at) { @sites[at].ipv6 } else { @groups[group].emergency.ipv6 }
  }
}

pub fn Topology.group_of(self, host: Name) -> Size {
  claim result < @groups.size

  @service_hosts.get(host) else common_group
}

pub fn Topology.runs(self, service: ServiceName, site: Str) -> Bool {
  @groups.any(group => group.service == service and group.sites.has(site))
}

// `block` is the entry that matched, or none for a network that's in the default region.
pub data Placement { region: Size, block: Net? }

// The smallest listed block that holds the network decides.
pub fn Topology.place(self, visitor: Network) -> Placement {
  claim never panics
  claim result.region < @regions.size

  block = @blocks.supernets(visitor.block).first()
    else return Placement { region: @default_region, block: none }
  Placement { region: @blocks.get(block) else panic("supernets lists the table's keys"), block }
}

spec fn Service.lists(self, host: Name) -> Bool { @hosts.any(text => name.parse(text) == host) }

// The group has the service's name, just its sites, and its emergency address or else the common
// one.
spec fn Group.follows(self, service: Service, common: Emergency) -> Bool {
  @service == service.name
    and @emergency == (service.emergency else common)
    and every site: Text { @sites.has(site) == service.sites.has(site) }
}

// The hosts in no service come first, and have every site.
spec fn are_groups_of(groups: [Group], file: File) -> Bool {
  groups.size == 1 + file.services.size
    and groups[0].service is none
    and groups[0].emergency == file.emergency
    and (every site in file.sites { groups[0].sites.has(site.name) })
    and every at, service in file.services { groups[at + 1].follows(service, file.emergency) }
}

pub fn new(file: File, served: Zone) -> Topology fails settings.Invalid {
  claim if succeeds {
    identical(result.sites, file.sites) and are_groups_of(result.groups, file)
  }

  // A host is in a service's group just if that service lists it.
  claim if succeeds {
    every host: Name {
      every at, service in file.services {
        (result.group_of(host) == at + 1) == service.lists(host)
      }
    }
  }

  check_unique("site", file.sites.map(site => site.name))
  regions: List<Text> = file.regions.map(region => region.name)
  check_unique("region", regions)
  check_addresses(file.emergency, file.sites)

  default_region = regions.find(file.default_region)
    else fail invalid("the default region {file.default_region} isn't listed")
  Topology {
    sites: file.sites,
    regions,
    km: file.regions.map(region => file.sites.map(site => distance_km(region, site))),
    groups: list_groups(file),
    service_hosts: index_hosts(file.services, served),
    blocks: index_blocks(file.regions),
    default_region,
  }
}

fn list_groups(file: File) -> List<Group> {
  claim if succeeds { are_groups_of(result, file) }
  claim if succeeds {
    every group in result { group.service is none or have_no_slash(file.sites) }
  }

  claim if succeeds and are_apart(file.emergency, file.sites) {
    every group in result { are_apart(group.emergency, file.sites) }
  }

  check_unique("service", file.services.map(service => Text(service.name)))

  // Its name could be taken for a service's entry in the health report.
  if not file.services.is_empty()
      and file.sites.first_where(site => site.name.has('/')) is some(site) {
    fail invalid("there are services, so the site {site.name} can't have a slash in its name")
  }

  sites = Set.of(file.sites.map(site => Text(site.name)))
  common = Group { service: none, sites, emergency: file.emergency }
  [common] + file.services.map(service => service_group(service, common, file.sites))
}

fn service_group(service: Service, common: Group, all_sites: [Site]) -> Group {
  claim if succeeds { result.follows(service, common.emergency) }
  claim if succeeds {
    every site in all_sites { misses(result.emergency.ipv4, result.emergency.ipv6, site) }
  }

  subject: LogLine = "the service {service.name}"
  if service.sites.is_empty() { fail invalid("{subject} has no sites") }

  var sites = Set<Text>()
  for site in service.sites {
    if not common.sites.has(site) { fail invalid("{subject} has the unknown site {site}") }
    if not sites.add(site) { fail invalid("{subject} has the site {site} twice") }
  }

  emergency = service.emergency else common.emergency
  for site in all_sites {
    if site.has(emergency.ipv4) or emergency.ipv6 is some(second) and site.has(second) {
      fail invalid("{subject} has an emergency address that belongs to the site {site.name}")
    }
  }

  Group { service: service.name, sites, emergency }
}

fn Site.has(self, address: Addr) -> Bool {
  address.unmapped() == @ipv4 or address.unmapped() == @ipv6?.unmapped()
}

fn index_hosts(services: [Service], served: Zone) -> Map<Name, Size> {
  claim if succeeds {
    every _, group in result { 1 <= group <= services.size }
  }

  claim if succeeds {
    every host: Name {
      every at, service in services { (result.get(host) == at + 1) == service.lists(host) }
    }
  }

  var groups = Map<Name, Size>()
  for at, service in services {
    invariant every _, group in groups { 1 <= group <= at }

    add_hosts(edit groups, service, at + 1, served)
  }

  groups
}

fn add_hosts(edit groups: Map<Name, Size>, service: Service, group: Size, served: Zone) {
  claim if succeeds {
    every host: Name {
      before = (old groups).get(host)
      if service.lists(host) {
        before is none and groups.get(host) == group
      } else {
        groups.get(host) == before
      }
    }
  }

  if service.hosts.is_empty() { fail invalid("the service {service.name} has no hosts") }
  for at, text in service.hosts {
    invariant every known: Name {
      before = (old groups).get(known)
      if service.hosts[..at].any(done => name.parse(done) == known) {
        before is none and groups.get(known) == group
      } else {
        groups.get(known) == before
      }
    }

    host = name.parse(text) else fail invalid("{text} isn't a domain name")
    if not served.hosts.has(host) { fail invalid("the host {text} isn't in zone.json") }
    if groups.put(host, group) is not none { fail invalid("the host {text} is listed twice") }
  }
}

fn check_addresses(emergency: Emergency, sites: [Site]) {
  claim if succeeds { are_apart(emergency, sites) }

  var seen = Set<Addr>()
  add_addresses(edit seen, emergency.ipv4, emergency.ipv6)
  for at, site in sites {
    invariant are_apart(emergency, sites[..at])
    invariant has_both(seen, emergency.ipv4, emergency.ipv6)
    invariant every done in sites[..at] { has_both(seen, done.ipv4, done.ipv6) }

    add_addresses(edit seen, site.ipv4, site.ipv6)
  }
}

spec fn has_both(seen: Set<Addr>, ipv4: Ipv4, ipv6: Ipv6?) -> Bool {
  seen.has(ipv4) and if ipv6 is some(second) { seen.has(second.unmapped()) }
}

fn add_addresses(edit seen: Set<Addr>, ipv4: Ipv4, ipv6: Ipv6?) {
  add_address(edit seen, ipv4)
  if ipv6 is some(second) { add_address(edit seen, second.unmapped()) }
}

fn add_address(edit seen: Set<Addr>, address: Addr) {
  if not seen.add(address) { fail invalid("the address {address} is listed twice") }
}

fn check_unique(kind: Str, names: [Text]) {
  var seen = Set<Text>()
  for name in names {
    if not seen.add(name) { fail invalid("the {kind} {name} is listed twice") }
  }
}

fn index_blocks(regions: [RegionEntry]) -> addr.Table<Size> {
  claim if succeeds {
    every _, region in result.all { region < regions.size }
  }

  var blocks = addr.Table<Size>.new()
  for position, region in regions {
    for block in region.networks {
      // A smaller block would put one network in two regions.
      longest = network.prefix_length(block.first)
      if block.prefix_length > longest {
        fail invalid("the block {block} is smaller than a /{longest}")
      }

      if blocks.put(block, position) is not none {
        fail invalid("the block {block} is listed twice")
      }
    }
  }

  blocks
}

// The great-circle distance, by the haversine formula.
fn distance_km(region: RegionEntry, site: Site) -> Int {
  (from, to) = (region.latitude.to_radians(), site.latitude.to_radians())
  across = (site.longitude - region.longitude).to_radians()
  haversine =
    ((to - from) / 2.0).sin().powi(2) + from.cos() * to.cos() * (across / 2.0).sin().powi(2)

  // Rounding can take it just past 1 for opposite points of the globe.
  angle = 2.0 * haversine.clamp(0.0, 1.0).sqrt().asin()
  (angle * earth_radius_km).round().to_int() else panic("coordinates are finite")
}

fn invalid(reason: LogLine) -> settings.Invalid { settings.invalid("topology.json", reason) }
