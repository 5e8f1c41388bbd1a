// What each site can take and what each region is expected to ask for, from capacity.json.
import json { Json }
import settings
import ./allocation { Rate, max_rates }
import ./loose_json
import ./topology { Group, Topology }

// Figures by name. Any value may stand here, so that a wrong one can be refused by its name.
pub type Written = Map<Text, json.RawJson>

pub data Section { capacity: Written, demand: Written }

// The first two fields are for the hosts that are in no service.
pub data File is Json { capacity: Written, demand: Written, services: Map<Text, Section> = Map() }

// The lists are in the order of the topology's sites and regions. A site that doesn't run the
// group's service has a zero.
pub data Figures { sites: List<Rate>, demand: List<Rate> }
  where sites.size <= max_rates, demand.size <= max_rates

// It's in the order of the topology's groups.
pub data Capacity { groups: List<Figures> }

pub fn Capacity.fits(self, topology: Topology) -> Bool {
  @groups.size == topology.groups.size
    and @groups.all(
      figures => figures.sites.size == topology.sites.size
        and figures.demand.size == topology.regions.size
    )
}

pub fn all_zero(topology: Topology) -> Capacity {
  figures = Figures {
    sites: List.filled(topology.sites.size, Rate(0)),
    demand: List.filled(topology.regions.size, Rate(0)),
  }

  Capacity { groups: List.filled(topology.groups.size, figures) }
}

// The group's sites and every region have the figures that these maps give for their names.
spec fn Figures.follow(
  self,
  capacity: Written,
  demand: Written,
  group: Group,
  topology: Topology,
) -> Bool {
  @sites.size == topology.sites.size
    and @demand.size == topology.regions.size
    and (every at, site in topology.sites {
      if group.sites.has(site.name) { rate_for(capacity, site.name) == @sites[at] }
    })
    and every at, region in topology.regions { rate_for(demand, region) == @demand[at] }
}

spec fn Figures.are_from(self, file: File, group: Group, topology: Topology) -> Bool {
  service = group.service else return @follow(file.capacity, file.demand, group, topology)
  file.services.get(service) is some(own) and @follow(own.capacity, own.demand, group, topology)
}

pub fn new(file: File, topology: Topology) -> Capacity fails settings.Invalid {
  claim if succeeds {
    result.groups.size == topology.groups.size
      and every at, group in topology.groups { result.groups[at].are_from(file, group, topology) }
  }

  for name, _ in file.services {
    if not topology.groups.any(group => group.service == name) {
      fail invalid("there's no service named {name}")
    }
  }

  Capacity { groups: topology.groups.map(group => figures_of(group, file, topology)) }
}

// A figure such as NaN isn't JSON, and a syntax error doesn't say whose it is. So this reads a
// refused file loosely, and returns the complaint about its figures, if there's one.
pub fn wrong_figure(refused: [u8], topology: Topology) -> settings.Invalid? {
  file = json.decode_strict<File>(loose_json.to_strict(refused)) catch _ { return none }
  _ = new(file, topology) catch e { return e }
  none
}

fn figures_of(group: Group, file: File, topology: Topology) -> Figures {
  claim if succeeds { result.are_from(file, group, topology) }

  service = group.service else return in_order(file.capacity, file.demand, group, topology)
  own = file.services.get(service) else fail invalid("the service {service} has no figures")
  in_order(own.capacity, own.demand, group, topology)
}

fn in_order(capacity: Written, demand: Written, group: Group, topology: Topology) -> Figures {
  claim if succeeds { result.follow(capacity, demand, group, topology) }

  whose: LogLine = if group.service is some(service) { "for the service {service}, " } else { "" }
  check_known(capacity, group.sites, "site", whose)
  sites = topology.sites.map(site => {
    if group.sites.has(site.name) { figure(capacity, site.name, "site", whose) } else { Rate(0) }
  })

  check_known(demand, Set.of(topology.regions), "region", whose)
  Figures { sites, demand: topology.regions.map(region => figure(demand, region, "region", whose)) }
}

fn check_known(rates: Written, known: Set<Text>, kind: Str, whose: LogLine) {
  for name, _ in rates {
    if not known.has(name) { fail invalid("{whose}there's no {kind} named {name}") }
  }
}

fn figure(rates: Written, name: Str, kind: Str, whose: LogLine) -> Rate {
  if not rates.has(name) { fail invalid("{whose}the {kind} {name} has no figure") }
  rate_for(rates, name)
    else fail invalid("{whose}the {kind} {name} needs a whole number from 0 to {Rate.max_value()}")
}

// It's the exact value that counts, so 3000.0 and 3e3 are 3000, and nothing is rounded.
fn rate_for(rates: Written, name: Str) -> Rate? {
  number = try json.Number.of((try rates.get(name)).text())
  exact = json.parse(number.source).root().decimal(0, Rate.max_value(), places: 0) catch _ {
    return none
  }

  Rate(exact)
}

fn invalid(reason: LogLine) -> settings.Invalid { settings.invalid("capacity.json", reason) }
