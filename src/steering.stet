// Chooses a site for a visitor's network.
import ./health { Health }
import ./network { Network }
import ./topology { Topology }

pub data Inputs { topology: Topology, health: Health }

// Only an open site is given to anyone.
pub type Status = open | failed

pub fn Inputs.status(self, site: Size) -> Status {
  if @health.working.has(@topology.sites[site].name) { :open } else { :failed }
}

pub type Steering { pub readonly inputs: Inputs }

pub fn new(inputs: Inputs) -> Steering { Steering { inputs } }

// The new contents of a file that may change while the server runs.
pub type Update = health(Health)

pub fn Steering.update(edit self, take update: Update) {
  match take update {
    :health(health) => @inputs.health = health
  }
}

// Returns none for the emergency site.
pub fn Steering.choose(self, visitor: Network) -> Size? {
  @nearest_open(@inputs.topology.place(visitor).region)
}

// Of sites that are equally far, the first that's listed counts as nearer.
fn Steering.nearest_open(self, region: Size) -> Size? {
  km = @inputs.topology.km[region]
  var nearest: Size? = none
  for site, distance in km {
    if @inputs.status(site) is not :open { continue }
    if nearest is some(best) and km[best] <= distance { continue }
    nearest = site
  }

  nearest
}
