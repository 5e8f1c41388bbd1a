// Says in words why a network gets its site.
import ./inputs { LiveFile }
import ./maintenance
import ./network { Network }
import ./stale { StaleFiles }
import ./steering { Choice, Steering }
import ./topology { Family }

// The most important lines come first, since a long explanation loses its end.
pub fn explain(steering: Steering, stale: StaleFiles, group: Size, visitor: Network) -> List<Text> {
  topology = steering.inputs.topology
  choice = steering.choose(group, visitor)
  placement = topology.place(visitor)
  region = placement.region
  basis = if placement.block is some(block) { "listed in {block}" } else { "the default" }

  var lines: List<Text> = [describe_site(steering, group, choice.site)]
  for file in LiveFile.all {
    since = stale.since.get(file) else continue
    lines.push("stale: {file.file_name()} has been unusable since {since}")
  }

  if topology.groups[group].service is some(service) { lines.push("service {service}") }
  lines += [
    "network {visitor.block} is in region {topology.regions[region]} ({basis})",
    describe_reason(steering, group, visitor, region, choice.site),
    describe_ttl(steering, group, choice),
  ]
  if choice.site is not none and overload(steering, group) is some(line) { lines.push(line) }

  km = topology.km[region]
  for site in List.filled_by(km.size, site => Size(site)).sorted_by(site => km[site]) {
    if site == choice.site { break }
    lines.push(
      "closer: {topology.sites[site].name}, {km[site]} km, {obstacle(steering, group, region, site)}"
    )
  }

  lines
}

// How many of the first lines are never dropped. Without its stale lines an explanation would look
// as if all were well, and without its service as if it were about the whole site.
pub fn essential_count(steering: Steering, stale: StaleFiles, group: Size) -> Size {
  has_service = steering.inputs.topology.groups[group].service is not none
  1 + stale.since.size + if has_service { 1 } else { 0 }
}

// Some clients join a record's strings with nothing between them.
pub fn separated(lines: [Text]) -> List<Text> {
  List.filled_by(lines.size, at => if at == lines.size - 1 { lines[at] } else { "{lines[at]}; " })
}

// Drops lines from the end until they fit in `room` bytes, where each takes one more than its size.
// The first `kept` of them stay, even if they leave no room for a note or don't fit at all.
pub fn shorten(take lines: List<Text>, kept: Size, room: Int) -> List<Text> {
  claim (old lines).first_items(kept).is_prefix_of(result)

  var used = lines.sum(line => line.size + 1)
  if used <= room { return lines }

  count = lines.size
  while lines.size > kept and lines.pop() is some(dropped) {
    used -= dropped.size + 1
    note = "and {(count - lines.size).with_noun("more line", "more lines")}"
    if used + note.size + 1 <= room { return lines + [note] }
  }

  lines
}

fn describe_site(steering: Steering, group: Size, site: Size?) -> Text {
  topology = steering.inputs.topology
  var line = if site is some(at) { "site {topology.sites[at].name}:" } else { "emergency site:" }
  for family in Family.all {
    if topology.address(group, site, family) is some(address) { line.add(" {address}") }
  }

  line
}

fn describe_reason(
  steering: Steering,
  group: Size,
  visitor: Network,
  region: Size,
  choice: Size?,
) -> Text {
  site = choice else return "no site is open"
  km = steering.inputs.topology.km[region][site]
  demand = steering.inputs.capacity.groups[group].demand[region]
  if demand == 0 {
    return "at {km} km it's the closest open site, and the region has no expected demand"
  }

  shares = steering.divisions[group].shares[region]
  first = shares[..site].sum(share => Int(share)) + 1
  "at {km} km it takes units {first} to {first + shares[site] - 1} of the region's {demand}, "
    + "and the network hashes to {visitor.ticket(demand) + 1}"
}

fn describe_ttl(steering: Steering, group: Size, choice: Choice) -> Text {
  zone = steering.inputs.zone
  var line = "ttl {choice.ttl}"
  if choice.site is some(site) and choice.ttl < zone.ttl {
    line.add(", down from {zone.ttl} for maintenance at {next_start(steering, group, site)}")
  }

  if zone.min_ttl > 0 { line.add(", minimum {zone.min_ttl}") }
  line
}

// When the maintenance starts that has shortened an answer for this site.
fn next_start(steering: Steering, group: Size, site: Size) -> Moment {
  service = steering.inputs.topology.groups[group].service
  coming = steering.inputs.windows(site)
    .filter(window => steering.now < window.end and window.covers(service))
  next = coming.min_by(window => window.start) else panic("only maintenance shortens an answer")
  next.start
}

fn overload(steering: Steering, group: Size) -> Text? {
  demand = steering.inputs.capacity.groups[group].demand.sum(rate => Int(rate))
  supply = steering.divisions[group].offers.sum(rate => Int(rate))
  if demand <= supply { return none }
  "overloaded: the open sites share a demand of {demand} in proportion to their capacity of {supply}"
}

// Why a site that's closer than the chosen one was passed over.
fn obstacle(steering: Steering, group: Size, region: Size, site: Size) -> Text {
  match steering.inputs.status(group, site, steering.now) {
    :absent => "doesn't run {service_name(steering, group)}"
    :failed => "has failed"
    :failed_for_service => "has failed for {service_name(steering, group)}"
    :drained => "has no capacity"
    :open => "is full, with {steering.divisions[group].shares[region][site]} from this region"
    :in_maintenance => {
      service = steering.inputs.topology.groups[group].service
      end = maintenance.next_free(
        steering.inputs.windows(site),
        service,
        steering.now,
        steering.inputs.zone.min_ttl,
      )
      "is out for maintenance until {end}"
    }
  }
}

fn service_name(steering: Steering, group: Size) -> Str {
  steering.inputs.topology.groups[group].service else panic("only a service has this obstacle")
}
