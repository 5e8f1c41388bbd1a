// Says in words why a network gets its site.
import ./inputs { LiveFile }
import ./maintenance
import ./network { Network }
import ./stale { StaleFiles }
import ./steering { Choice, Steering }
import ./topology { Family, Placement, ServiceName }

// Returns the strings of a text record whose data may take `room` bytes. A long explanation loses
// its end, but never its essential lines, even if they don't fit.
pub fn explain(
  steering: Steering,
  stale: StaleFiles,
  group: Size,
  visitor: Network,
  room: Int,
) -> List<Text> {
  decision = Decision(steering, group, visitor)
  essential = decision.essential_lines(stale)
  kept = essential.size
  shorten(separated(essential + decision.details()), kept, room)
}

// One visitor's choice, and what it was made from.
type Decision {
  steering: read Steering,
  group: Size,
  service: ServiceName?,
  visitor: Network,
  placement: Placement,
  choice: Choice,
}

fn Decision.new(steering: Steering, group: Size, visitor: Network) -> Decision {
  topology = steering.inputs.topology
  Decision {
    steering,
    group,
    service: topology.groups[group].service,
    visitor,
    placement: topology.place(visitor),
    choice: steering.choose(group, visitor),
  }
}

// Without its stale lines an explanation would look as if all were well, and without its service as
// if it were about the whole site.
fn Decision.essential_lines(self, stale: StaleFiles) -> List<Text> {
  var lines: List<Text> = [@site_line()]
  for file in LiveFile.all {
    since = stale.since.get(file) else continue
    lines.push("stale: {file.file_name()} has been unusable since {since}")
  }

  if @service is some(service) { lines.push("service {service}") }
  lines
}

// The most important come first.
fn Decision.details(self) -> List<Text> {
  var lines: List<Text> = [@network_line(), @reason_line(), @ttl_line()]
  if @overload_line() is some(line) { lines.push(line) }

  topology = @steering.inputs.topology
  km = topology.km[@placement.region]
  for site in List.filled_by(km.size, site => Size(site)).sorted_by(site => km[site]) {
    if site == @choice.site { break }
    lines.push("closer: {topology.sites[site].name}, {km[site]} km, {@obstacle(site)}")
  }

  lines
}

fn Decision.site_line(self) -> Text {
  topology = @steering.inputs.topology
  site = @choice.site
  var line = if site is some(at) { "site {topology.sites[at].name}:" } else { "emergency site:" }
  for family in Family.all {
    if topology.address(@group, site, family) is some(address) { line.add(" {address}") }
  }

  line
}

fn Decision.network_line(self) -> Text {
  region = @steering.inputs.topology.regions[@placement.region]
  basis = if @placement.block is some(block) { "listed in {block}" } else { "the default" }
  "network {@visitor.block} is in region {region} ({basis})"
}

fn Decision.reason_line(self) -> Text {
  site = @choice.site else return "no site is open"
  region = @placement.region
  km = @steering.inputs.topology.km[region][site]
  division = @steering.divisions[@group]
  demand = division.demand[region]
  if demand == 0 {
    return "at {km} km it's the closest open site, and the region has no expected demand"
  }

  shares = division.shares[region]
  first = shares[..site].sum(share => Int(share)) + 1
  "at {km} km it takes units {first} to {first + shares[site] - 1} of the region's {demand}, "
    + "and the network hashes to {@visitor.ticket(demand) + 1}"
}

fn Decision.ttl_line(self) -> Text {
  zone = @steering.inputs.zone
  var line = "ttl {@choice.ttl}"
  if @choice.site is some(site) and @choice.ttl < zone.ttl {
    line.add(", down from {zone.ttl} for maintenance at {@next_start(site)}")
  }

  if zone.min_ttl > 0 { line.add(", minimum {zone.min_ttl}") }
  line
}

// When the maintenance starts that has shortened an answer for this site.
fn Decision.next_start(self, site: Size) -> Moment {
  coming = @steering.inputs.windows(site)
    .filter(window => @steering.now < window.end and window.covers(@service))
  next = coming.min_by(window => window.start) else panic("only maintenance shortens an answer")
  next.start
}

fn Decision.overload_line(self) -> Text? {
  if @choice.site is none { return none }
  division = @steering.divisions[@group]
  demand = division.demand.sum(rate => Int(rate))
  supply = division.offers.sum(rate => Int(rate))
  if demand <= supply { return none }
  "overloaded: the open sites share a demand of {demand} in proportion to their capacity of {supply}"
}

// Why a site that's closer than the chosen one was passed over.
fn Decision.obstacle(self, site: Size) -> Text {
  inputs = @steering.inputs
  now = @steering.now
  match inputs.status(@group, site, now) {
    :absent => "doesn't run {@service_name()}"
    :failed => "has failed"
    :failed_for_service => "has failed for {@service_name()}"
    :drained => "has no capacity"
    :open => {
      share = @steering.divisions[@group].shares[@placement.region][site]
      "is full, with {share} from this region"
    }
    :in_maintenance => {
      end = maintenance.next_free(inputs.windows(site), @service, now, inputs.zone.min_ttl)
      "is out for maintenance until {end}"
    }
  }
}

fn Decision.service_name(self) -> Str { @service else panic("only a service has this obstacle") }

// Some clients join a record's strings with nothing between them.
fn separated(lines: [Text]) -> List<Text> {
  List.filled_by(lines.size, at => if at == lines.size - 1 { lines[at] } else { "{lines[at]}; " })
}

// Drops lines from the end until they fit in `room` bytes, where each takes one more than its size.
// The first `kept` of them stay, even if they leave no room for a note or don't fit at all.
fn shorten(take lines: List<Text>, kept: Size, room: Int) -> List<Text> {
  claim (old lines).first_items(kept).is_prefix_of(result)

  var used = lines.sum(line => line.size + 1)
  if used <= room { return lines }

  count = lines.size
  while lines.size > kept and lines.pop() is some(dropped) {
    used -= dropped.size + 1
    note = "and {(count - lines.size).with_noun("more line", "more lines")}"
    if used + note.size + 1 <= room { return lines + [note] }
  }

  lines
}
