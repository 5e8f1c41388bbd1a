// Chooses a site for a visitor's network. Each group of hosts is steered by itself.
import ./allocation { Rate, Shares, max_rates }
import ./capacity { Capacity }
import ./health { Health }
import ./maintenance { Maintenance, Window }
import ./network { Network }
import ./topology { Topology, service_at }
import ./zone { Ttl }

// `min_ttl` is the zone's. A site closes once its maintenance is too near for an answer that long.
pub data Inputs {
  topology: Topology,
  health: Health,
  maintenance: Maintenance,
  capacity: Capacity,
  min_ttl: Ttl,
} where capacity.fits(topology)

// Only an open site is given to anyone. An absent one doesn't run the group's service, and a
// drained one has a capacity of zero.
pub type Status = open | absent | failed | failed_for_service | in_maintenance | drained

pub fn Inputs.status(self, group: Size, site: Size, now: Moment) -> Status {
  name = @topology.sites[site].name
  if not @topology.groups[group].sites.has(name) { return :absent }
  if not @health.working.has(name) { return :failed }
  if @topology.groups[group].service is some(service)
      and not @health.working.has(service_at(name, service)) {
    return :failed_for_service
  }

  if maintenance.is_due(@windows(site), @topology.groups[group].service, now, @min_ttl) {
    return :in_maintenance
  }

  if @capacity.groups[group].sites[site] == 0 { :drained } else { :open }
}

pub fn Inputs.windows(self, site: Size) -> [Window] {
  @maintenance.windows(@topology.sites[site].name)
}

// The rule for an open site, as the files put it.
pub spec fn is_open(inputs: Inputs, group: Int, site: Int, now: Moment) -> Bool {
  inputs.topology.groups.get(group) is some(hosts)
    and inputs.topology.sites.get(site) is some(entry)
    and hosts.sites.has(entry.name)
    and inputs.health.working.has(entry.name)
    and (if hosts.service is some(service) {
      inputs.health.working.has(service_at(entry.name, service))
    })
    and inputs.capacity.groups.get(group) is some(figures)
    and figures.sites.get(site) is some(rate)
    and rate > 0
    and is_clear(inputs, group, site, now, inputs.min_ttl)
    and every window in planned(inputs, site) {
      not window.covers(hosts.service)
        or now.micros() < window.start.micros() - maintenance.promised_micros
        or window.end <= now
    }
}

// No maintenance that covers the group touches an answer that lives this long.
pub spec fn is_clear(inputs: Inputs, group: Int, site: Int, now: Moment, seconds: Int) -> Bool {
  inputs.topology.groups.get(group) is some(hosts)
    and maintenance.is_clear(planned(inputs, site), hosts.service, now, seconds)
}

pub spec fn planned(inputs: Inputs, site: Int) -> [Window] {
  entry = inputs.topology.sites.get(site) else return []
  inputs.maintenance.by_site.get(entry.name) else []
}

// Each site's capacity for the group, or zero if it isn't open.
fn Inputs.offers(self, group: Size, now: Moment) -> List<Rate> {
  require group < @topology.groups.size

  claim result.size == @topology.sites.size
  claim every site, offer in result {
    if is_open(self, group, site, now) {
      offer == @capacity.groups[group].sites[site]
    } else {
      offer == 0
    }
  }

  List.filled_by(@topology.sites.size, site => {
    if @status(group, site, now) is :open { @capacity.groups[group].sites[site] } else { Rate(0) }
  })
}

// The files that may change while the server runs, in the order that an explanation lists them.
pub type LiveFile = health | capacity | maintenance

// How one group's demand is shared among the sites that are open for it.
pub data Division { demand: List<Rate>, offers: List<Rate>, shares: Shares }

spec fn Division.is_planned(self, km: [List<Int>]) -> Bool {
  allocation.is_grid(km, @demand.size, @offers.size)
    and @demand.size <= max_rates
    and @offers.size <= max_rates
    and @shares == allocation.plan(km, @demand, @offers)
    and allocation.is_grid(@shares, @demand.size, @offers.size)
}

spec fn are_current(divisions: [Division], inputs: Inputs, now: Moment) -> Bool {
  divisions.size == inputs.topology.groups.size and every group, division in divisions {
    division.demand == inputs.capacity.groups[group].demand
      and division.offers == inputs.offers(group, now)
      and division.is_planned(inputs.topology.km)
  }
}

fn Inputs.divide(self, group: Size, now: Moment) -> Division {
  (demand, offers) = (@capacity.groups[group].demand, @offers(group, now))
  Division { demand, offers, shares: allocation.plan(@topology.km, demand, offers) }
}

// Divides the demand afresh for just the groups that need it. A monitor may rewrite its file every
// second, and seldom has news.
fn refresh(edit divisions: List<Division>, inputs: Inputs, now: Moment) {
  proved require divisions.size == inputs.topology.groups.size
  proved require every division in divisions { division.is_planned(inputs.topology.km) }

  claim never panics
  claim are_current(divisions, inputs, now)

  for group, edit division in divisions {
    if division.offers != inputs.offers(group, now)
        or division.demand != inputs.capacity.groups[group].demand {
      division = inputs.divide(group, now)
    }
  }
}

// All that a choice and its explanation depend on, at one moment. `divisions` has one for each
// group. It's a cache, since dividing the demand takes much longer than answering a query.
pub type Steering {
  pub readonly inputs: Inputs,
  pub readonly now: Moment,
  pub readonly divisions: List<Division>,
  // The files whose old contents are standing in for them, and when each was first found unusable.
  pub readonly stale_since: Map<LiveFile, Moment> = Map(),
}
  claim are_current(@divisions, @inputs, @now)

pub fn new(inputs: Inputs, now: Moment) -> Steering {
  claim result.stale_since.is_empty()

  divisions = List.filled_by(inputs.topology.groups.size, group => inputs.divide(group, now))
  Steering { inputs, now, divisions }
}

// The clock may move either way.
pub fn Steering.set_time(edit self, now: Moment) {
  claim never panics
  claim @now == now and identical(@inputs, old @inputs) and @stale_since == old @stale_since

  // This runs for every query, so it doesn't go through the groups unless it has to.
  if not @inputs.maintenance.is_steady(@now, now, @inputs.min_ttl) {
    refresh(edit @divisions, @inputs, now)
  }

  @now = now
}

// Notes that a file is missing or broken. Its last good contents stay in force.
pub fn Steering.mark_stale(edit self, file: LiveFile, now: Moment) {
  claim never panics
  claim identical(self, Steering { ..old self, stale_since: @stale_since })
  claim every each: LiveFile {
    since = (old @stale_since).get(each)
    @stale_since.get(each) == if each == file and since is none { now } else { since }
  }

  if not @stale_since.has(file) { @stale_since[file] = now }
}

// The new contents of a live file.
pub type Update = health(Health) | maintenance(Maintenance) | capacity(Capacity)

fn Update.file(self) -> LiveFile {
  match self {
    :health(_) => :health
    :maintenance(_) => :maintenance
    :capacity(_) => :capacity
  }
}

pub fn Steering.update(edit self, take update: Update) {
  require if update is :capacity(figures) { figures.fits(@inputs.topology) }

  claim never panics
  claim @now == old @now
  claim identical(@inputs, match old update {
    :health(report) => Inputs { ..old @inputs, health: report }
    :maintenance(schedule) => Inputs { ..old @inputs, maintenance: schedule }
    :capacity(figures) => Inputs { ..old @inputs, capacity: figures }
  })

  // That file is no longer stale, and the others are as they were.
  claim every file: LiveFile {
    @stale_since.get(file)
      == if file == (old update).file() { none } else { (old @stale_since).get(file) }
  }

  _ = @stale_since.swap_remove(update.file())
  match take update {
    :health(report) => @inputs.health = report
    :maintenance(schedule) => @inputs.maintenance = schedule
    :capacity(figures) => @inputs.capacity = figures
  }

  refresh(edit @divisions, @inputs, @now)
}

// `site` is none for the group's emergency site.
pub data Choice { site: Size?, ttl: Ttl }

pub fn Steering.choose(self, group: Size, visitor: Network, usual_ttl: Ttl) -> Choice {
  require group < @inputs.topology.groups.size

  claim never panics
  claim terminates
  claim if result.site is some(site) {
    is_open(@inputs, group, site, @now) and is_clear(@inputs, group, site, @now, result.ttl)
  }

  claim if result.site is none {
    every site in 0..@inputs.topology.sites.size { not is_open(@inputs, group, site, @now) }
  }

  claim if @inputs.min_ttl <= usual_ttl { @inputs.min_ttl <= result.ttl }

  // Only maintenance shortens an answer, and no more than it has to.
  claim result.ttl == usual_ttl
    or result.ttl < usual_ttl
      and result.site is some(site)
      and not is_clear(@inputs, group, site, @now, result.ttl + 1)

  // The answer follows the shares. A region has a ticket for each unit of its demand, and each site
  // is given to the holders of just as many tickets as its share.
  claim if result.site is some(site) {
    region = @inputs.topology.place(visitor).region
    (demand, row) =
      (@inputs.capacity.groups[group].demand[region], @divisions[group].shares[region])
    demand == 0 or row[..site].sum() <= visitor.ticket(demand) < row[..site].sum() + row[site]
  }

  // Where no demand was expected, the visitor gets the nearest open site.
  claim if result.site is some(site) {
    region = @inputs.topology.place(visitor).region
    km = @inputs.topology.km[region]
    @inputs.capacity.groups[group].demand[region] > 0 or every near in 0..km.size {
      km[near] >= km[site] or not is_open(@inputs, group, near, @now)
    }
  }

  // The visitor isn't sent past a closer site that's open and has room.
  claim if result.site is some(site) {
    km = @inputs.topology.km[@inputs.topology.place(visitor).region]
    every near, offer in @divisions[group].offers {
      km[near] >= km[site] or allocation.load(@divisions[group].shares, near) >= offer
    }
  }

  site = @site_for(group, visitor) else return Choice { site: none, ttl: usual_ttl }
  service = @inputs.topology.groups[group].service
  Choice { site, ttl: maintenance.lifetime(@inputs.windows(site), service, @now, usual_ttl) }
}

// A region that was expected to have no demand has no shares, and gets its nearest open site.
fn Steering.site_for(self, group: Size, visitor: Network) -> Size? {
  region = @inputs.topology.place(visitor).region
  ticket = visitor.ticket(@inputs.capacity.groups[group].demand[region])
  allocation.holder(@divisions[group].shares[region], ticket)
    else nearest_open(@inputs.topology.km[region], @divisions[group].offers)
}

// Of sites that are equally far, the first that's listed counts as nearer.
fn nearest_open(km: [Int], offers: [Rate]) -> Size? {
  require km.size == offers.size

  claim (result is none) == offers.all(offer => offer == 0)
  claim if result is some(best) {
    best < offers.size
      and offers[best] > 0
      and every site, offer in offers { offer == 0 or km[best] <= km[site] }
  }

  var nearest: Size? = none
  for site, offer in offers {
    if offer == 0 { continue }
    if nearest is some(best) and km[best] <= km[site] { continue }
    nearest = site
  }

  nearest
}

// Two servers with the same topology and the same figures for a group give a network the same site,
// whatever each has been through, as long as the same sites are open for that group. The time and
// all else in the files may differ.
pub proof fn same_inputs_give_the_same_site(
  a: Steering,
  b: Steering,
  group: Size,
  visitor: Network,
  ttl: Ttl,
) {
  require identical(a.inputs.topology, b.inputs.topology), group < a.inputs.topology.groups.size
  require a.inputs.capacity.groups[group] == b.inputs.capacity.groups[group]
  require every site in 0..a.inputs.topology.sites.size {
    is_open(a.inputs, group, site, a.now) == is_open(b.inputs, group, site, b.now)
  }

  claim if a.choose(group, visitor, ttl) returns first {
    if b.choose(group, visitor, ttl) returns second { first.site == second.site }
  }

  prove a.divisions[group].offers == b.divisions[group].offers
}
