// The files of example/, for tests of the real main.

pub const zone_json: Str = embed "../example/zone.json"
pub const topology_json: Str = embed "../example/topology.json"
pub const health_json: Str = embed "../example/health.json"
pub const maintenance_json: Str = embed "../example/maintenance.json"
pub const capacity_json: Str = embed "../example/capacity.json"

pub const files: [(Str, [u8])] = [
  ("in/zone.json", zone_json),
  ("in/topology.json", topology_json),
  ("in/health.json", health_json),
  ("in/maintenance.json", maintenance_json),
  ("in/capacity.json", capacity_json),
]
