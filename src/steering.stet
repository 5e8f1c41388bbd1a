// Chooses a site for a visitor's network.
import ./allocation { Rate, Shares, max_rates }
import ./capacity { Capacity }
import ./health { Health }
import ./maintenance { Maintenance, Window }
import ./network { Network }
import ./topology { Topology, common_group }
import ./zone { Ttl }

pub data Inputs { topology: Topology, health: Health, maintenance: Maintenance, capacity: Capacity }
  where capacity.fits(topology)

// Only an open site is given to anyone. A drained one has a capacity of zero.
pub type Status = open | failed | in_maintenance | drained

pub fn Inputs.status(self, site: Size, now: Moment) -> Status {
  if not @health.working.has(@topology.sites[site].name) { return :failed }
  if maintenance.is_due(@windows(site), now) { return :in_maintenance }
  if @capacity.groups[common_group].sites[site] == 0 { :drained } else { :open }
}

pub fn Inputs.windows(self, site: Size) -> [Window] {
  @maintenance.windows(@topology.sites[site].name)
}

// The rule for an open site, as the files put it.
pub spec fn is_open(inputs: Inputs, site: Int, now: Moment) -> Bool {
  0 <= site < inputs.topology.sites.size
    and inputs.health.working.has(inputs.topology.sites[site].name)
    and inputs.capacity.groups[common_group].sites.get(site) is some(rate)
    and rate > 0
    and every window in planned(inputs, site) {
      now.micros() < window.start.micros() - maintenance.promised_micros or window.end <= now
    }
}

pub spec fn planned(inputs: Inputs, site: Int) -> [Window] {
  entry = inputs.topology.sites.get(site) else return []
  inputs.maintenance.by_site.get(entry.name) else []
}

// Each site's capacity, or zero if it isn't open.
fn Inputs.offers(self, now: Moment) -> List<Rate> {
  claim result.size == @topology.sites.size
  claim every site, offer in result {
    if is_open(self, site, now) {
      offer == @capacity.groups[common_group].sites[site]
    } else {
      offer == 0
    }
  }

  List.filled_by(@topology.sites.size, site => {
    if @status(site, now) is :open { @capacity.groups[common_group].sites[site] } else { Rate(0) }
  })
}

fn plan(km: [List<Int>], demand: [Rate], offers: [Rate]) -> Shares {
  require allocation.is_grid(km, demand.size, offers.size)
  require demand.size <= max_rates, offers.size <= max_rates

  claim never panics
  claim terminates
  claim allocation.is_grid(result, demand.size, offers.size)
  claim every row in result {
    every site, offer in offers { offer > 0 or row[site] == 0 }
  }

  // While the open sites have enough between them, none is given more than its capacity.
  claim if demand.sum() <= offers.sum() {
    every site, offer in offers { allocation.load(result, site) <= offer }
  }

  // When they have too little, none is given more than its proportion of the demand, rounded up.
  claim if 0 < offers.sum() < demand.sum() {
    every site, offer in offers {
      (allocation.load(result, site) - 1) * offers.sum() < offer * demand.sum()
    }
  }

  // While any site is open, all of the demand is placed.
  claim if offers.any(offer => offer > 0) {
    every region, wanted in demand { result[region].sum() == wanted }
  }

  // A region only spills past a site that's full or closed.
  claim every region in 0..demand.size {
    every near in 0..offers.size {
      every far in 0..offers.size {
        if km[region][near] < km[region][far] and result[region][far] > 0 {
          allocation.load(result, near) >= offers[near]
        }
      }
    }
  }

  allocation.divide(km, demand, allocation.limits(offers, demand))
}

// The files that may change while the server runs, in the order that an explanation lists them.
pub type LiveFile = health | capacity | maintenance

// All that a choice and its explanation depend on, at one moment. `offers` and `shares` are a
// cache, since dividing the demand takes much longer than answering a query.
pub type Steering {
  pub readonly inputs: Inputs,
  pub readonly now: Moment,
  pub readonly offers: List<Rate>,
  pub readonly shares: Shares,
  // The files whose old contents are standing in for them, and when each was first found unusable.
  pub readonly stale_since: Map<LiveFile, Moment> = Map(),
}
  claim @offers == @inputs.offers(@now)
  claim @shares == plan(@inputs.topology.km, @inputs.capacity.groups[common_group].demand, @offers)
  claim allocation.is_grid(@shares, @inputs.topology.regions.size, @offers.size)

pub fn new(inputs: Inputs, now: Moment) -> Steering {
  claim result.stale_since.is_empty()

  offers = inputs.offers(now)
  Steering {
    inputs,
    now,
    offers,
    shares: plan(inputs.topology.km, inputs.capacity.groups[common_group].demand, offers),
  }
}

// The clock may move either way.
pub fn Steering.set_time(edit self, now: Moment) {
  claim never panics
  claim @now == now and identical(@inputs, old @inputs) and @stale_since == old @stale_since

  @now = now
  offers = @inputs.offers(now)
  if offers != @offers {
    @shares = plan(@inputs.topology.km, @inputs.capacity.groups[common_group].demand, offers)
    @offers = offers
  }
}

// Notes that a file is missing or broken. Its last good contents stay in force.
pub fn Steering.mark_stale(edit self, file: LiveFile, now: Moment) {
  claim never panics
  claim identical(self, Steering { ..old self, stale_since: @stale_since })
  claim every each: LiveFile {
    since = (old @stale_since).get(each)
    @stale_since.get(each) == if each == file and since is none { now } else { since }
  }

  if not @stale_since.has(file) { @stale_since[file] = now }
}

// The new contents of a live file.
pub type Update = health(Health) | maintenance(Maintenance) | capacity(Capacity)

fn Update.file(self) -> LiveFile {
  match self {
    :health(_) => :health
    :maintenance(_) => :maintenance
    :capacity(_) => :capacity
  }
}

pub fn Steering.update(edit self, take update: Update) {
  require if update is :capacity(figures) { figures.fits(@inputs.topology) }

  claim never panics
  claim @now == old @now
  claim identical(@inputs, match old update {
    :health(report) => Inputs { ..old @inputs, health: report }
    :maintenance(schedule) => Inputs { ..old @inputs, maintenance: schedule }
    :capacity(figures) => Inputs { ..old @inputs, capacity: figures }
  })

  // That file is no longer stale, and the others are as they were.
  claim every file: LiveFile {
    @stale_since.get(file)
      == if file == (old update).file() { none } else { (old @stale_since).get(file) }
  }

  _ = @stale_since.swap_remove(update.file())
  old_demand = copy @inputs.capacity.groups[common_group].demand
  match take update {
    :health(report) => @inputs.health = report
    :maintenance(schedule) => @inputs.maintenance = schedule
    :capacity(figures) => @inputs.capacity = figures
  }

  // A monitor may rewrite its file every second, and seldom has news.
  offers = @inputs.offers(@now)
  if offers != @offers or @inputs.capacity.groups[common_group].demand != old_demand {
    @shares = plan(@inputs.topology.km, @inputs.capacity.groups[common_group].demand, offers)
    @offers = offers
  }
}

// `site` is none for the emergency site.
pub data Choice { site: Size?, ttl: Ttl }

pub fn Steering.choose(self, visitor: Network, usual_ttl: Ttl) -> Choice {
  claim never panics
  claim terminates
  claim if result.site is some(site) {
    is_open(@inputs, site, @now) and maintenance.is_clear(planned(@inputs, site), @now, result.ttl)
  }

  claim if result.site is none {
    every site in 0..@inputs.topology.sites.size { not is_open(@inputs, site, @now) }
  }

  // Only maintenance shortens an answer, and no more than it has to.
  claim result.ttl == usual_ttl
    or result.ttl < usual_ttl
      and result.site is some(site)
      and not maintenance.is_clear(planned(@inputs, site), @now, result.ttl + 1)

  // The answer follows the shares. A region has a ticket for each unit of its demand, and each site
  // is given to the holders of just as many tickets as its share.
  claim if result.site is some(site) {
    region = @inputs.topology.place(visitor).region
    (demand, row) = (@inputs.capacity.groups[common_group].demand[region], @shares[region])
    demand == 0 or row[..site].sum() <= visitor.ticket(demand) < row[..site].sum() + row[site]
  }

  // Where no demand was expected, the visitor gets the nearest open site.
  claim if result.site is some(site) {
    region = @inputs.topology.place(visitor).region
    km = @inputs.topology.km[region]
    @inputs.capacity.groups[common_group].demand[region] > 0
      or every near in 0..km.size { km[near] >= km[site] or not is_open(@inputs, near, @now) }
  }

  // The visitor isn't sent past a closer site that's open and has room.
  claim if result.site is some(site) {
    km = @inputs.topology.km[@inputs.topology.place(visitor).region]
    every near, offer in @offers {
      km[near] >= km[site] or allocation.load(@shares, near) >= offer
    }
  }

  site = @site_for(visitor) else return Choice { site: none, ttl: usual_ttl }
  Choice { site, ttl: maintenance.lifetime(@inputs.windows(site), @now, usual_ttl) }
}

// A region that was expected to have no demand has no shares, and gets its nearest open site.
fn Steering.site_for(self, visitor: Network) -> Size? {
  region = @inputs.topology.place(visitor).region
  ticket = visitor.ticket(@inputs.capacity.groups[common_group].demand[region])
  allocation.holder(@shares[region], ticket) else nearest_open(@inputs.topology.km[region], @offers)
}

// Of sites that are equally far, the first that's listed counts as nearer.
fn nearest_open(km: [Int], offers: [Rate]) -> Size? {
  require km.size == offers.size

  claim (result is none) == offers.all(offer => offer == 0)
  claim if result is some(best) {
    best < offers.size
      and offers[best] > 0
      and every site, offer in offers { offer == 0 or km[best] <= km[site] }
  }

  var nearest: Size? = none
  for site, offer in offers {
    if offer == 0 { continue }
    if nearest is some(best) and km[best] <= km[site] { continue }
    nearest = site
  }

  nearest
}

// Two servers with the same topology and figures give a network the same site, whatever each has
// been through, as long as the same sites are open. The time and the other files may differ.
pub proof fn same_inputs_give_the_same_site(a: Steering, b: Steering, visitor: Network, ttl: Ttl) {
  require identical(a.inputs.topology, b.inputs.topology), a.inputs.capacity == b.inputs.capacity
  require every site in 0..a.inputs.topology.sites.size {
    is_open(a.inputs, site, a.now) == is_open(b.inputs, site, b.now)
  }

  claim if a.choose(visitor, ttl) returns first {
    if b.choose(visitor, ttl) returns second { first.site == second.site }
  }

  prove a.offers == b.offers
}
