// Input files that several modules' tests share.
import json
import ./zone { Zone }

pub const zone_json = `
  {
    "origin": "agency.test",
    "hosts": ["www.agency.test", "forms.tax.agency.test"],
    "name_servers": ["ns1.example", "ns2.example"],
    "contact": "hostmaster.example",
    "ttl_seconds": 60
  }
  `

pub fn read_zone(text: Str = zone_json) -> Zone { zone.new(json.decode_strict<zone.File>(text)) }
