// What each site can take and what each region is expected to ask for, from capacity.json.
import json { Json }
import settings
import ./allocation { Rate, max_rates }
import ./topology { Group, Topology }

pub data Section { capacity: Map<Text, Rate>, demand: Map<Text, Rate> }

// The first two fields are for the hosts that are in no service.
pub data File is Json {
  capacity: Map<Text, Rate>,
  demand: Map<Text, Rate>,
  services: Map<Text, Section> = Map(),
}

// The lists are in the order of the topology's sites and regions. A site that doesn't run the
// group's service has a zero.
pub data Figures { sites: List<Rate>, demand: List<Rate> }
  where sites.size <= max_rates, demand.size <= max_rates

// It's in the order of the topology's groups.
pub data Capacity { groups: List<Figures> }

pub fn Capacity.fits(self, topology: Topology) -> Bool {
  @groups.size == topology.groups.size
    and @groups.all(
      figures => figures.sites.size == topology.sites.size
        and figures.demand.size == topology.regions.size
    )
}

// The group's sites and every region have the figures that these maps give for their names.
spec fn Figures.follow(
  self,
  capacity: Map<Text, Rate>,
  demand: Map<Text, Rate>,
  group: Group,
  topology: Topology,
) -> Bool {
  @sites.size == topology.sites.size
    and @demand.size == topology.regions.size
    and (every at, site in topology.sites {
      if group.sites.has(site.name) { capacity.get(site.name) == @sites[at] }
    })
    and every at, region in topology.regions { demand.get(region) == @demand[at] }
}

spec fn Figures.are_from(self, file: File, group: Group, topology: Topology) -> Bool {
  service = group.service else return @follow(file.capacity, file.demand, group, topology)
  file.services.get(service) is some(own) and @follow(own.capacity, own.demand, group, topology)
}

pub fn new(file: File, topology: Topology) -> Capacity fails settings.Invalid {
  claim if succeeds {
    result.groups.size == topology.groups.size
      and every at, group in topology.groups { result.groups[at].are_from(file, group, topology) }
  }

  for name, _ in file.services {
    if not topology.groups.any(group => group.service == name) {
      fail invalid("there's no service named {name}")
    }
  }

  Capacity { groups: topology.groups.map(group => figures_of(group, file, topology)) }
}

fn figures_of(group: Group, file: File, topology: Topology) -> Figures {
  claim if succeeds { result.are_from(file, group, topology) }

  service = group.service else return in_order(file.capacity, file.demand, group, topology)
  own = file.services.get(service) else fail invalid("the service {service} has no figures")
  in_order(own.capacity, own.demand, group, topology)
}

fn in_order(
  capacity: Map<Text, Rate>,
  demand: Map<Text, Rate>,
  group: Group,
  topology: Topology,
) -> Figures {
  claim if succeeds { result.follow(capacity, demand, group, topology) }

  whose: LogLine = if group.service is some(service) { "for the service {service}, " } else { "" }
  check_known(capacity, group.sites, "site", whose)
  sites = topology.sites.map(site => {
    if group.sites.has(site.name) { figure(capacity, site.name, "site", whose) } else { Rate(0) }
  })

  check_known(demand, Set.of(topology.regions), "region", whose)
  Figures { sites, demand: topology.regions.map(region => figure(demand, region, "region", whose)) }
}

fn check_known(rates: Map<Text, Rate>, known: Set<Text>, kind: Str, whose: LogLine) {
  for name, _ in rates {
    if not known.has(name) { fail invalid("{whose}there's no {kind} named {name}") }
  }
}

fn figure(rates: Map<Text, Rate>, name: Str, kind: Str, whose: LogLine) -> Rate {
  rates.get(name) else fail invalid("{whose}the {kind} {name} has no figure")
}

fn invalid(reason: LogLine) -> settings.Invalid { settings.invalid("capacity.json", reason) }
