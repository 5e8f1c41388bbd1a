// Chooses a site for a visitor's network.
import ./allocation { Rate, Shares }
import ./capacity { Capacity }
import ./health { Health }
import ./maintenance { Maintenance, Window }
import ./network { Network }
import ./topology { Topology }
import ./zone { Ttl }

pub data Inputs { topology: Topology, health: Health, maintenance: Maintenance, capacity: Capacity }

// Only an open site is given to anyone. A drained one has a capacity of zero.
pub type Status = open | failed | in_maintenance | drained

pub fn Inputs.status(self, site: Size, now: Moment) -> Status {
  if not @health.working.has(@topology.sites[site].name) { return :failed }
  if maintenance.is_due(@windows(site), now) { return :in_maintenance }
  if @capacity.sites[site] == 0 { :drained } else { :open }
}

pub fn Inputs.windows(self, site: Size) -> [Window] {
  @maintenance.windows(@topology.sites[site].name)
}

// Each site's capacity, or zero if it isn't open.
fn Inputs.offers(self, now: Moment) -> List<Rate> {
  List.filled_by(@topology.sites.size, site => {
    if @status(site, now) is :open { @capacity.sites[site] } else { Rate(0) }
  })
}

fn plan(km: [List<Int>], demand: [Rate], offers: [Rate]) -> Shares {
  allocation.divide(km, demand, allocation.limits(offers, demand))
}

// All that a choice depends on, at one moment. `offers` and `shares` are a cache, since dividing
// the demand takes much longer than answering a query.
pub type Steering {
  pub readonly inputs: Inputs,
  pub readonly now: Moment,
  pub readonly offers: List<Rate>,
  pub readonly shares: Shares,
}
  claim @offers == @inputs.offers(@now)
  claim @shares == plan(@inputs.topology.km, @inputs.capacity.demand, @offers)

pub fn new(inputs: Inputs, now: Moment) -> Steering {
  offers = inputs.offers(now)
  Steering { inputs, now, offers, shares: plan(inputs.topology.km, inputs.capacity.demand, offers) }
}

// The clock may move either way.
pub fn Steering.set_time(edit self, now: Moment) {
  @now = now
  offers = @inputs.offers(now)
  if offers != @offers {
    @shares = plan(@inputs.topology.km, @inputs.capacity.demand, offers)
    @offers = offers
  }
}

// The new contents of a file that may change while the server runs.
pub type Update = health(Health) | maintenance(Maintenance) | capacity(Capacity)

pub fn Steering.update(edit self, take update: Update) {
  old_demand = copy @inputs.capacity.demand
  match take update {
    :health(report) => @inputs.health = report
    :maintenance(planned) => @inputs.maintenance = planned
    :capacity(figures) => @inputs.capacity = figures
  }

  // A monitor may rewrite its file every second, and seldom has news.
  offers = @inputs.offers(@now)
  if offers != @offers or @inputs.capacity.demand != old_demand {
    @shares = plan(@inputs.topology.km, @inputs.capacity.demand, offers)
    @offers = offers
  }
}

// `site` is none for the emergency site.
pub data Choice { site: Size?, ttl: Ttl }

pub fn Steering.choose(self, visitor: Network, usual_ttl: Ttl) -> Choice {
  site = @site_for(visitor) else return Choice { site: none, ttl: usual_ttl }
  Choice { site, ttl: maintenance.lifetime(@inputs.windows(site), @now, usual_ttl) }
}

// A region that was expected to have no demand has no shares, and gets its nearest open site.
fn Steering.site_for(self, visitor: Network) -> Size? {
  region = @inputs.topology.place(visitor).region
  ticket = visitor.ticket(@inputs.capacity.demand[region])
  allocation.holder(@shares[region], ticket) else nearest_open(@inputs.topology.km[region], @offers)
}

// Of sites that are equally far, the first that's listed counts as nearer.
fn nearest_open(km: [Int], offers: [Rate]) -> Size? {
  var nearest: Size? = none
  for site, offer in offers {
    if offer == 0 { continue }
    if nearest is some(best) and km[best] <= km[site] { continue }
    nearest = site
  }

  nearest
}
