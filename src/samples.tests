// Input files that several modules' tests share.
import addr
import json
import ./capacity { Capacity, Figures }
import ./health
import ./inputs { Inputs }
import ./maintenance { Maintenance }
import ./network { Network }
import ./topology { Topology }
import ./zone { Zone }

pub const zone_json = `
  {
    "origin": "agency.test",
    "hosts": ["www.agency.test", "forms.tax.agency.test"],
    "name_servers": ["ns1.example", "ns2.example"],
    "contact": "hostmaster.example",
    "ttl_seconds": 60
  }
  `

pub fn read_zone(text: Str = zone_json) -> Zone { zone.new(json.decode_strict<zone.File>(text)) }

// Adds a minimum to a zone whose usual lifetime is 60.
pub fn with_minimum(file: Str, minimum: Str, usual: Int = 60) -> Text {
  file.replace(": 60", ": {usual}, \"min_ttl_seconds\": {minimum}")
}

// From Boston the order is east, central, west. From Chicago it's central, east, west.
pub const topology_json = `
  {
    "emergency": {"ipv4": "192.0.2.99", "ipv6": "2001:db8::99"},
    "sites": [
      {"name": "east", "ipv4": "192.0.2.1", "ipv6": "2001:db8::1", "latitude": 39, "longitude": -77},
      {"name": "central", "ipv4": "192.0.2.2", "ipv6": "2001:db8::2", "latitude": 39, "longitude": -95},
      {"name": "west", "ipv4": "192.0.2.3", "latitude": 46, "longitude": -120}
    ],
    "regions": [
      {"name": "boston", "latitude": 42.4, "longitude": -71.1,
        "networks": ["127.0.0.0/8", "10.1.0.0/16", "10.2.7.0/24"]},
      {"name": "chicago", "latitude": 41.9, "longitude": -87.6, "networks": []},
      {"name": "seattle", "latitude": 47.6, "longitude": -122.3,
        "networks": ["10.2.0.0/16", "2001:db8:2::/48"]}
    ],
    "default_region": "chicago"
  }
  `

pub fn read_topology(text: Str = topology_json) -> Topology {
  topology.new(json.decode_strict<topology.File>(text), read_zone())
}

// Adds a member to a file that's a JSON object.
pub fn with_services(file: Str, services: Str) -> Text {
  "{file.trim_end().trim_suffix("}")}, \"services\": {services}}"
}

// Its sites aren't in the topology's order.
pub const tax_json = `
  {
    "name": "tax",
    "hosts": ["forms.tax.agency.test"],
    "sites": ["west", "central"],
    "emergency": {"ipv4": "192.0.2.98"}
  }
  `

pub fn tax_topology(service: Str = tax_json) -> Topology {
  read_topology(with_services(topology_json, "[{service}]"))
}

pub const health_json = `{"east": "up", "central": "up", "west": "up"}`

// There's room for every region at its nearest site.
pub const capacity_json = `
  {
    "capacity": {"east": 1000, "central": 1000, "west": 1000},
    "demand": {"boston": 400, "chicago": 300, "seattle": 200}
  }
  `

// The folder that the real main is started with.
pub const files: [(Str, [u8])] = [
  ("in/zone.json", zone_json),
  ("in/topology.json", topology_json),
  ("in/health.json", health_json),
  ("in/maintenance.json", "[]"),
  ("in/capacity.json", capacity_json),
]

pub const tax_figures_json = `
  {
    "tax": {
      "capacity": {"west": 50, "central": 70},
      "demand": {"boston": 40, "chicago": 30, "seattle": 20}
    }
  }
  `

pub fn read_capacity(text: Str = capacity_json, places: Topology = read_topology()) -> Capacity {
  capacity.new(json.decode_strict<capacity.File>(text), places)
}

// For a topology that has no services.
pub fn common_capacity(sites: List<u32>, demand: List<u32>) -> Capacity {
  Capacity { groups: [Figures { sites, demand }] }
}

pub fn sample_inputs() -> Inputs {
  Inputs {
    zone: read_zone(),
    topology: read_topology(),
    health: health.new(health.decode(health_json)),
    maintenance: Maintenance {},
    capacity: read_capacity(),
  }
}

// Tax runs in central and west, and has room for every region at the nearer one.
pub fn tax_inputs() -> Inputs {
  places = tax_topology()
  report = health_json.replace("}", `, "central/tax": "up", "west/tax": "up"}`)
  Inputs {
    zone: read_zone(),
    topology: places,
    health: health.new(health.decode(report)),
    maintenance: Maintenance {},
    capacity: read_capacity(with_services(capacity_json, tax_figures_json), places),
  }
}

pub const noon = Moment.from_seconds(1_803_902_400)  // on 2027-03-01, in UTC

pub fn address_of(text: Str) -> addr.Addr { addr.parse(text) else panic("{text} isn't an address") }

pub fn network_of(text: Str) -> Network { network.of(address_of(text)) }
