// Chooses a site for a visitor's network.
import ./health { Health }
import ./maintenance { Maintenance, Window }
import ./network { Network }
import ./topology { Topology }
import ./zone { Ttl }

pub data Inputs { topology: Topology, health: Health, maintenance: Maintenance }

// Only an open site is given to anyone.
pub type Status = open | failed | in_maintenance

pub fn Inputs.status(self, site: Size, now: Moment) -> Status {
  if not @health.working.has(@topology.sites[site].name) { return :failed }
  if maintenance.is_due(@windows(site), now) { :in_maintenance } else { :open }
}

pub fn Inputs.windows(self, site: Size) -> [Window] {
  @maintenance.windows(@topology.sites[site].name)
}

// All that a choice depends on, at one moment.
pub type Steering { pub readonly inputs: Inputs, pub readonly now: Moment }

pub fn new(inputs: Inputs, now: Moment) -> Steering { Steering { inputs, now } }

// The clock may move either way.
pub fn Steering.set_time(edit self, now: Moment) { @now = now }

// The new contents of a file that may change while the server runs.
pub type Update = health(Health) | maintenance(Maintenance)

pub fn Steering.update(edit self, take update: Update) {
  match take update {
    :health(report) => @inputs.health = report
    :maintenance(planned) => @inputs.maintenance = planned
  }
}

// `site` is none for the emergency site.
pub data Choice { site: Size?, ttl: Ttl }

pub fn Steering.choose(self, visitor: Network, usual_ttl: Ttl) -> Choice {
  site = @nearest_open(@inputs.topology.place(visitor).region)
    else return Choice { site: none, ttl: usual_ttl }
  Choice { site, ttl: maintenance.lifetime(@inputs.windows(site), @now, usual_ttl) }
}

// Of sites that are equally far, the first that's listed counts as nearer.
fn Steering.nearest_open(self, region: Size) -> Size? {
  km = @inputs.topology.km[region]
  var nearest: Size? = none
  for site, distance in km {
    if @inputs.status(site, @now) is not :open { continue }
    if nearest is some(best) and km[best] <= distance { continue }
    nearest = site
  }

  nearest
}
