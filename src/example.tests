// The files of example/, for tests of the real main.
import ./samples { with_services }

pub const zone_json: Str = embed "../example/zone.json"
pub const topology_json: Str = embed "../example/topology.json"
pub const health_json: Str = embed "../example/health.json"
pub const maintenance_json: Str = embed "../example/maintenance.json"
pub const capacity_json: Str = embed "../example/capacity.json"

pub const files: [(Str, [u8])] = [
  ("in/zone.json", zone_json),
  ("in/topology.json", topology_json),
  ("in/health.json", health_json),
  ("in/maintenance.json", maintenance_json),
  ("in/capacity.json", capacity_json),
]

// The service that README.md shows, and the files that have it added.
pub const tax_json = `
  {
    "name": "tax",
    "hosts": ["forms.tax.web.agency.example"],
    "sites": ["virginia", "kansas"], "emergency": {"ipv4": "192.0.2.98"}
  }
  `

const tax_figures_json = `
  {
    "tax": {
      "capacity": {"virginia": 2000, "kansas": 3000},
      "demand": {"northeast": 1000, "midwest": 1000, "west": 500}
    }
  }
  `

pub const tax_topology_json: Text = with_services(topology_json, "[{tax_json}]")
pub const tax_capacity_json: Text = with_services(capacity_json, tax_figures_json)

pub const tax_health_json: Text =
  health_json.replace(" }", `, "virginia/tax": "up", "kansas/tax": "up" }`)

pub const tax_files: [(Str, [u8])] = [
  ("in/zone.json", zone_json),
  ("in/topology.json", tax_topology_json),
  ("in/health.json", tax_health_json),
  ("in/maintenance.json", maintenance_json),
  ("in/capacity.json", tax_capacity_json),
]
