// What each site can take and what each region is expected to ask for, from capacity.json.
import json { Json }
import settings
import ./allocation { Rate, max_rates }
import ./loose_json
import ./topology { Group, Topology }

// Figures by name. Any value may stand here, so that a wrong one can be refused by its name.
pub type Written = Map<Text, json.RawJson>

// One group's figures, as they're written.
pub data Section { capacity: Written, demand: Written }

// The first two fields are the section for the hosts in no service. With a `format.Flat<Section>`
// in their place, the decoder wouldn't always report a file's first mistake.
pub data File is Json { capacity: Written, demand: Written, services: Map<Text, Section> = Map() }

// What the hosts in no service are filed under. No service's name is empty.
const no_service = ""

// Returns every group's section, by its service.
fn File.into_sections(take self) -> Map<Text, Section> {
  File { capacity, demand, services } = take self
  var sections = services
  sections[no_service] = Section { capacity, demand }
  sections
}

// The lists are in the order of the topology's sites and regions. A site that doesn't run the
// group's service has a zero.
pub data Figures { sites: List<Rate>, demand: List<Rate> }
  where sites.size <= max_rates, demand.size <= max_rates

// It's in the order of the topology's groups.
pub data Capacity { groups: List<Figures> }

pub fn Capacity.fits(self, topology: Topology) -> Bool {
  @groups.size == topology.groups.size
    and @groups.all(
      figures => figures.sites.size == topology.sites.size
        and figures.demand.size == topology.regions.size
    )
}

pub fn all_zero(topology: Topology) -> Capacity {
  figures = Figures {
    sites: List.filled(topology.sites.size, Rate(0)),
    demand: List.filled(topology.regions.size, Rate(0)),
  }

  Capacity { groups: List.filled(topology.groups.size, figures) }
}

// The group's sites and every region have the figures that the section gives for their names.
spec fn Figures.follow(self, section: Section, group: Group, topology: Topology) -> Bool {
  @sites.size == topology.sites.size
    and @demand.size == topology.regions.size
    and (every at, site in topology.sites {
      if group.sites.has(site.name) { rate_for(section.capacity, site.name) == @sites[at] }
    })
    and every at, region in topology.regions { rate_for(section.demand, region) == @demand[at] }
}

spec fn Figures.are_from(self, file: File, group: Group, topology: Topology) -> Bool {
  common = Section { capacity: file.capacity, demand: file.demand }
  service = group.service else return @follow(common, group, topology)
  file.services.get(service) is some(own) and @follow(own, group, topology)
}

pub fn new(take file: File, topology: Topology) -> Capacity fails settings.Invalid {
  claim if succeeds {
    result.groups.size == topology.groups.size and every at, group in topology.groups {
      result.groups[at].are_from(old file, group, topology)
    }
  }

  for name, _ in file.services {
    if not topology.groups.any(group => group.service == name) {
      fail invalid("there's no service named {name}")
    }
  }

  sections = file.into_sections()
  groups = topology.groups.map(group => {
    service: Str = group.service else no_service
    section = sections.get(service) else fail invalid("the service {service} has no figures")
    check_figures(section, group, topology)
  })

  Capacity { groups }
}

// Returns the section's figures in the topology's order. Fails unless it has a valid one for each
// of the group's sites and for every region, and no others.
fn check_figures(section: Section, group: Group, topology: Topology) -> Figures {
  claim if succeeds { result.follow(section, group, topology) }

  whose: LogLine = if group.service is some(service) { "for the service {service}, " } else { "" }
  var sites = List<Rate>(), demand = List<Rate>()
  check_known(section.capacity, group.sites, "site", whose)
  for site in topology.sites {
    is_used = group.sites.has(site.name)
    sites.push(if is_used { figure(section.capacity, site.name, "site", whose) } else { 0 })
  }

  check_known(section.demand, Set.of(topology.regions), "region", whose)
  for region in topology.regions { demand.push(figure(section.demand, region, "region", whose)) }
  Figures { sites, demand }
}

fn check_known(rates: Written, known: Set<Text>, kind: Str, whose: LogLine) {
  for name, _ in rates {
    if not known.has(name) { fail invalid("{whose}there's no {kind} named {name}") }
  }
}

fn figure(rates: Written, name: Str, kind: Str, whose: LogLine) -> Rate {
  if not rates.has(name) { fail invalid("{whose}the {kind} {name} has no figure") }
  rate_for(rates, name)
    else fail invalid("{whose}the {kind} {name} needs a whole number from 0 to {Rate.max_value()}")
}

// It's the exact value that counts, so 3000.0 and 3e3 are 3000, and nothing is rounded.
fn rate_for(rates: Written, name: Str) -> Rate? {
  // `decimal` alone would accept a long number in quotes.
  number = try json.Number.of((try rates.get(name)).text())
  exact = json.parse(number.source).root().decimal(0, Rate.max_value(), places: 0) catch _ {
    return none
  }

  Rate(exact)
}

// A figure such as NaN isn't JSON, and a syntax error doesn't say whose it is. So this reads a
// refused file loosely, and returns the complaint about its figures, if there's one.
pub fn wrong_figure(refused: [u8], topology: Topology) -> settings.Invalid? {
  file = json.decode_strict<File>(loose_json.to_strict(refused)) catch _ { return none }
  _ = new(file, topology) catch e { return e }
  none
}

fn invalid(reason: LogLine) -> settings.Invalid { settings.invalid("capacity.json", reason) }
