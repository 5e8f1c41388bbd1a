// What each site can take and what each region is expected to ask for, from capacity.json.
import json { Json }
import settings
import ./allocation { Rate }
import ./topology { Topology }

pub data File is Json { capacity: Map<Text, Rate>, demand: Map<Text, Rate> }

// The lists are in the order of the topology's sites and regions.
pub data Capacity { sites: List<Rate>, demand: List<Rate> }

pub fn new(file: File, topology: Topology) -> Capacity fails settings.Invalid {
  claim if succeeds {
    result.sites.size == topology.sites.size
      and every at, site in topology.sites { file.capacity.get(site.name) == result.sites[at] }
  }

  claim if succeeds {
    result.demand.size == topology.regions.size
      and every at, region in topology.regions { file.demand.get(region) == result.demand[at] }
  }

  Capacity {
    sites: in_order(file.capacity, topology.sites.map(site => Text(site.name)), "site"),
    demand: in_order(file.demand, topology.regions, "region"),
  }
}

fn in_order(rates: Map<Text, Rate>, names: [Text], kind: Str) -> List<Rate> {
  known = Set.of(names)
  for name, _ in rates {
    if not known.has(name) { fail invalid("there's no {kind} named {name}") }
  }

  names.map(name => rates.get(name) else fail invalid("the {kind} {name} has no figure"))
}

fn invalid(reason: LogLine) -> settings.Invalid { settings.invalid("capacity.json", reason) }
