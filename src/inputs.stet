// What the input files say, and which sites that leaves open.
import ./allocation { Rate }
import ./capacity { Capacity }
import ./health { Health }
import ./maintenance { Maintenance, Window }
import ./topology { Topology, service_at }
import ./zone { Zone }

// The last good contents of the five files.
pub data Inputs {
  zone: Zone,
  topology: Topology,
  health: Health,
  maintenance: Maintenance,
  capacity: Capacity,
} where capacity.fits(topology)

// No site is open until the other three files have been applied.
pub fn Inputs.without_live_files(take zone: Zone, take topology: Topology) -> Inputs {
  figures = capacity.all_zero(topology)
  Inputs {
    zone,
    topology,
    health: Health { working: Set() },
    maintenance: Maintenance {},
    capacity: figures,
  }
}

// The files that may change while the server runs, in the order that an explanation lists them.
pub type LiveFile = health | capacity | maintenance

pub fn LiveFile.file_name(self) -> Text { "{@name}.json" }

// The names are spelled out, since `file_name` would go into a path as data, and the log would then
// say less about a link that leads out of the folder.
pub fn LiveFile.path_in(self, folder: Path) -> Path {
  match self {
    :health => "{folder}/health.json"
    :capacity => "{folder}/capacity.json"
    :maintenance => "{folder}/maintenance.json"
  }
}

// The new contents of a live file.
pub type Update = health(Health) | maintenance(Maintenance) | capacity(Capacity)

pub fn Update.file(self) -> LiveFile {
  match self {
    :health(_) => :health
    :maintenance(_) => :maintenance
    :capacity(_) => :capacity
  }
}

pub fn Inputs.apply(edit self, take update: Update) {
  require if update is :capacity(figures) { figures.fits(@topology) }

  match take update {
    :health(report) => @health = report
    :maintenance(schedule) => @maintenance = schedule
    :capacity(figures) => @capacity = figures
  }
}

// Only an open site is given to anyone. An absent one doesn't run the group's service, and a
// drained one has a capacity of zero.
pub type Status = open | absent | failed | failed_for_service | in_maintenance | drained

pub fn Inputs.status(self, group: Size, site: Size, now: Moment) -> Status {
  name = @topology.sites[site].name
  if not @topology.groups[group].sites.has(name) { return :absent }
  if not @health.working.has(name) { return :failed }
  if @topology.groups[group].service is some(service)
      and not @health.working.has(service_at(name, service)) {
    return :failed_for_service
  }

  if maintenance.is_due(@windows(site), @topology.groups[group].service, now, @zone.min_ttl) {
    return :in_maintenance
  }

  if @capacity.groups[group].sites[site] == 0 { :drained } else { :open }
}

pub fn Inputs.windows(self, site: Size) -> [Window] {
  @maintenance.windows(@topology.sites[site].name)
}

// The rule for an open site, as the files put it.
pub spec fn is_open(inputs: Inputs, group: Int, site: Int, now: Moment) -> Bool {
  inputs.topology.groups.get(group) is some(hosts)
    and inputs.topology.sites.get(site) is some(entry)
    and hosts.sites.has(entry.name)
    and inputs.health.working.has(entry.name)
    and (if hosts.service is some(service) {
      inputs.health.working.has(service_at(entry.name, service))
    })
    and inputs.capacity.groups.get(group) is some(figures)
    and figures.sites.get(site) is some(rate)
    and rate > 0
    and is_clear(inputs, group, site, now, inputs.zone.min_ttl)
    and every window in planned(inputs, site) {
      not window.covers(hosts.service)
        or now.micros() < window.start.micros() - maintenance.promised_micros
        or window.end <= now
    }
}

// No maintenance that covers the group touches an answer that lives this long.
pub spec fn is_clear(inputs: Inputs, group: Int, site: Int, now: Moment, seconds: Int) -> Bool {
  inputs.topology.groups.get(group) is some(hosts)
    and maintenance.is_clear(planned(inputs, site), hosts.service, now, seconds)
}

pub spec fn planned(inputs: Inputs, site: Int) -> [Window] {
  entry = inputs.topology.sites.get(site) else return []
  inputs.maintenance.by_site.get(entry.name) else []
}

// Each site's capacity for the group, or zero if it isn't open.
pub fn Inputs.offers(self, group: Size, now: Moment) -> List<Rate> {
  require group < @topology.groups.size

  claim result.size == @topology.sites.size
  claim every site, offer in result {
    if is_open(self, group, site, now) {
      offer == @capacity.groups[group].sites[site]
    } else {
      offer == 0
    }
  }

  List.filled_by(@topology.sites.size, site => {
    if @status(group, site, now) is :open { @capacity.groups[group].sites[site] } else { Rate(0) }
  })
}
