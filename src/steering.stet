// Chooses a site for a visitor's network. Each group of hosts is steered by itself.
import ./allocation { Rate }
import ./division { Division }
import ./inputs { Inputs, Update, is_clear, is_open }
import ./maintenance
import ./network { Network }
import ./zone { Ttl }

// All that a choice depends on, at one moment. `divisions` has one for each group.
pub type Steering {
  pub readonly inputs: Inputs,
  pub readonly now: Moment,
  pub readonly divisions: List<Division>,
}
  claim division.are_current(@divisions, @inputs, @now)

pub fn new(inputs: Inputs, now: Moment) -> Steering {
  Steering { inputs, now, divisions: division.divide_all(inputs, now) }
}

// The clock may move either way.
pub fn Steering.set_time(edit self, now: Moment) {
  claim never panics
  claim @now == now and identical(@inputs, old @inputs)

  // This runs for every query, so it doesn't go through the groups unless it has to.
  if not @inputs.maintenance.is_steady(@now, now, @inputs.zone.min_ttl) {
    division.refresh(edit @divisions, @inputs, now)
  }

  @now = now
}

pub fn Steering.update(edit self, take update: Update) {
  require if update is :capacity(figures) { figures.fits(@inputs.topology) }

  claim never panics
  claim @now == old @now
  claim identical(@inputs, match old update {
    :health(report) => Inputs { ..old @inputs, health: report }
    :maintenance(schedule) => Inputs { ..old @inputs, maintenance: schedule }
    :capacity(figures) => Inputs { ..old @inputs, capacity: figures }
  })

  @inputs.apply(update)
  division.refresh(edit @divisions, @inputs, @now)
}

// `site` is none for the group's emergency site.
pub data Choice { site: Size?, ttl: Ttl }

pub fn Steering.choose(self, group: Size, visitor: Network) -> Choice {
  require group < @inputs.topology.groups.size

  claim never panics
  claim terminates
  claim if result.site is some(site) {
    is_open(@inputs, group, site, @now) and is_clear(@inputs, group, site, @now, result.ttl)
  }

  claim if result.site is none {
    every site in 0..@inputs.topology.sites.size { not is_open(@inputs, group, site, @now) }
  }

  claim @inputs.zone.min_ttl <= result.ttl

  // Only maintenance shortens an answer, and no more than it has to.
  claim result.ttl == @inputs.zone.ttl
    or result.ttl < @inputs.zone.ttl
      and result.site is some(site)
      and not is_clear(@inputs, group, site, @now, result.ttl + 1)

  // The answer follows the shares. A region has a ticket for each unit of its demand, and each site
  // is given to the holders of just as many tickets as its share.
  claim if result.site is some(site) {
    region = @inputs.topology.place(visitor).region
    (demand, row) =
      (@inputs.capacity.groups[group].demand[region], @divisions[group].shares[region])
    demand == 0 or row[..site].sum() <= visitor.ticket(demand) < row[..site].sum() + row[site]
  }

  // Where no demand was expected, the visitor gets the nearest open site.
  claim if result.site is some(site) {
    region = @inputs.topology.place(visitor).region
    km = @inputs.topology.km[region]
    @inputs.capacity.groups[group].demand[region] > 0 or every near in 0..km.size {
      km[near] >= km[site] or not is_open(@inputs, group, near, @now)
    }
  }

  // The visitor isn't sent past a closer site that's open and has room.
  claim if result.site is some(site) {
    km = @inputs.topology.km[@inputs.topology.place(visitor).region]
    every near, offer in @divisions[group].offers {
      km[near] >= km[site] or allocation.load(@divisions[group].shares, near) >= offer
    }
  }

  usual_ttl = @inputs.zone.ttl
  site = @site_for(group, visitor) else return Choice { site: none, ttl: usual_ttl }
  service = @inputs.topology.groups[group].service
  Choice { site, ttl: maintenance.lifetime(@inputs.windows(site), service, @now, usual_ttl) }
}

// A region that was expected to have no demand has no shares, and gets its nearest open site.
fn Steering.site_for(self, group: Size, visitor: Network) -> Size? {
  region = @inputs.topology.place(visitor).region
  ticket = visitor.ticket(@inputs.capacity.groups[group].demand[region])
  allocation.holder(@divisions[group].shares[region], ticket)
    else nearest_open(@inputs.topology.km[region], @divisions[group].offers)
}

// Of sites that are equally far, the first that's listed counts as nearer.
fn nearest_open(km: [Int], offers: [Rate]) -> Size? {
  require km.size == offers.size

  claim (result is none) == offers.all(offer => offer == 0)
  claim if result is some(best) {
    best < offers.size
      and offers[best] > 0
      and every site, offer in offers { offer == 0 or km[best] <= km[site] }
  }

  var nearest: Size? = none
  for site, offer in offers {
    if offer == 0 { continue }
    if nearest is some(best) and km[best] <= km[site] { continue }
    nearest = site
  }

  nearest
}

// Two servers with the same topology and the same figures for a group give a network the same site,
// whatever each has been through, as long as the same sites are open for that group. The time and
// all else in the files may differ.
pub proof fn same_inputs_give_the_same_site(
  a: Steering,
  b: Steering,
  group: Size,
  visitor: Network,
) {
  require identical(a.inputs.topology, b.inputs.topology), group < a.inputs.topology.groups.size
  require a.inputs.capacity.groups[group] == b.inputs.capacity.groups[group]
  require every site in 0..a.inputs.topology.sites.size {
    is_open(a.inputs, group, site, a.now) == is_open(b.inputs, group, site, b.now)
  }

  claim if a.choose(group, visitor) returns first {
    if b.choose(group, visitor) returns second { first.site == second.site }
  }

  prove a.divisions[group].offers == b.divisions[group].offers
}
